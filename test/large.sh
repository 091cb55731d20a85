#!/bin/sh
# Runs the built program, $PROGRAM, on large files. Each case has a folder of its own.
set -eu

small_training() {
  printf '=== junk\nwin the\n=== junk\nwin\n=== junk\nwin\n=== junk\nwin the\n=== junk\nwin\n'
  printf '=== good\nlunch the\n=== good\nlunch\n=== good\nthe\n=== good\nlunch\n=== good\nlunch\n'
}

# Prints that many junk and good messages of 300 words. Each kind has 1,000 words of its own, and
# 3,000 that it shares with the other.
labeled_mail() {
  awk -v junk="$1" -v good="$2" 'BEGIN {
    srand(junk)
    for (i = 0; i < junk + good; i++) {
      print (i < junk ? "=== junk" : "=== good")
      for (j = 0; j < 300; j++) print "w" int(rand() * 4000) + (i < junk ? 0 : 1000)
    }
  }'
}

a_million_words() {
  small_training > training
  awk 'BEGIN { print "=== junk: Long"; for (i = 0; i < 500000; i++) print "the win" }' > mail
  "$PROGRAM" training mail > report
  grep -qF '1  junk   inbox  junk     0.9167  Long' report
  grep -q 'inbox -> junk  underflow: .* of 1000000, and in the end both did' report
}

# None of their words is known, so they end up unsure wherever the inbox ends.
twenty_thousand_messages() {
  small_training > training
  awk 'BEGIN { for (i = 0; i < 20000; i++) print "=== good\na" i, "b" i, "c" i, "d" i }' > mail
  "$PROGRAM" training mail > report
  grep -qF 'Changed folder: 20000 of 20000' report
  "$PROGRAM" --inbox-below 0.9 training mail > wide_inbox_report
  grep -qE '^good mail, new filter +0 +20000 +0$' wide_inbox_report
}

long_lines_of_equals_signs() {
  small_training > training
  awk 'BEGIN {
    print "=== good: Rules"
    for (i = 0; i < 2000000; i++) printf "="
    print ""
    for (i = 0; i < 200000; i++) printf "== lunch "
  }' > mail
  "$PROGRAM" training mail > report
  grep -q '^1  good .* Rules$' report
}

# Each of 10,000 junk words is in all 60 junk messages, and each good word in all 60 good ones. So
# they're all beyond the old limits too.
twenty_thousand_tied_clues() {
  awk 'BEGIN {
    for (i = 0; i < 120; i++) {
      print (i % 2 ? "=== junk" : "=== good")
      for (j = 0; j < 10000; j++) print (i % 2 ? "j" : "g") j
    }
  }' > training
  (echo '=== junk: Tied'; grep -v = training | sort -u) > mail
  "$PROGRAM" --clues 200 training mail > report
  grep -q 'unsure -> inbox  *equally strong clues lost the tie .*: j0, .* and 9995 more$' report
}

a_suggestion_for_three_thousand_messages() {
  labeled_mail 3000 500 > training
  labeled_mail 1500 1500 > mail
  "$PROGRAM" --suggest training mail > suggestion
  grep -qE '^yes +150 +0.9000 +0 +0 +0$' suggestion
}

# A failure stops the script, so the last name that's printed is the case that failed.
run_case() {
  echo "$1"
  mkdir "$1"
  (cd "$1"; "$1")
}

run_case a_million_words
run_case twenty_thousand_messages
run_case long_lines_of_equals_signs
run_case twenty_thousand_tied_clues
run_case a_suggestion_for_three_thousand_messages
