#!/bin/sh
# Tests the output and exit codes of the built program, $PROGRAM. It runs in an empty folder.
set -eu

# Runs a command, saves what it prints in the files out and err, and checks its exit code.
expect_exit() {
  expected_code=$1
  shift
  code=0
  "$@" > out 2> err || code=$?
  if [ "$code" != "$expected_code" ]; then
    echo "$*: expected exit code $expected_code, but got $code: $(cat err)"
    exit 1
  fi
}

expect_text() {
  grep -qF -- "$2" "$1" || { echo "expected '$2' in $1, but got: $(cat "$1")"; exit 1; }
}

printf '=== junk\nwin cash\n=== good\nlunch\n' > training
printf '=== junk: Prize\nWin cash!\n' > mail
expect_exit 0 "$PROGRAM" training mail
expect_text out '1  junk   junk  unsure     0.9000  Prize'

expect_exit 1 "$PROGRAM" mail mail
expect_text err 'no good mail'

expect_exit 2 "$PROGRAM" training missing
expect_text err 'no such file or folder'

# The training mail is noticed behind a link, or in a pipe that can only be read once.
ln -s training link
expect_exit 1 "$PROGRAM" --suggest training link
expect_text err 'hold the same mail'
expect_exit 1 sh -c 'cat training | "$PROGRAM" --suggest /dev/stdin training'
expect_text err 'hold the same mail'
expect_exit 1 sh -c 'cat training | "$PROGRAM" --suggest training /dev/stdin'
expect_text err 'hold the same mail'

# Not every system has a device that's always full.
if [ -w /dev/full ]; then
  expect_exit 3 sh -c '"$PROGRAM" training mail > /dev/full'
  expect_text err 'the output is incomplete'
fi

expect_exit 0 "$PROGRAM" --help
expect_text out usage
