#!/bin/sh
# Rescores a message of a million words, a file of 20,000 messages, and long lines of equals signs.
# Next come 20,000 clues that are tied and beyond the old limits. Then it suggests settings for 3,000
# messages of 300 words.
set -eu

printf '=== junk\nwin the\n=== junk\nwin\n=== junk\nwin\n=== junk\nwin the\n=== junk\nwin\n' > training
printf '=== good\nlunch the\n=== good\nlunch\n=== good\nthe\n=== good\nlunch\n=== good\nlunch\n' >> training

awk 'BEGIN { print "=== junk: Long"; for (i = 0; i < 500000; i++) print "the win" }' > mail
"$PROGRAM" training mail > out
grep -qF '1  junk   inbox  junk     0.9167  Long' out
grep -q 'inbox -> junk  underflow: .* of 1000000, and in the end both did' out

awk 'BEGIN { for (i = 0; i < 20000; i++) print "=== good\na" i, "b" i, "c" i, "d" i }' > mail
"$PROGRAM" training mail > out
grep -qF 'Changed folder: 20000 of 20000' out

# None of those words is known, so the messages stay unsure wherever the inbox ends.
"$PROGRAM" --inbox-below 0.9 training mail > out
grep -qE '^good mail, new filter +0 +20000 +0$' out

awk 'BEGIN {
  print "=== good: Rules"
  for (i = 0; i < 2000000; i++) printf "="
  print ""
  for (i = 0; i < 200000; i++) printf "== lunch "
}' > mail
"$PROGRAM" training mail > out
grep -q '^1  good .* Rules$' out

# Each of 10,000 junk words is in all 60 junk messages, and each good word in all 60 good ones.
awk 'BEGIN {
  for (i = 0; i < 120; i++) {
    print (i % 2 ? "=== junk" : "=== good")
    for (j = 0; j < 10000; j++) print (i % 2 ? "j" : "g") j
  }
}' > training
(echo '=== junk: Tied'; grep -v = training | sort -u) > mail
"$PROGRAM" --clues 200 training mail > out
grep -q 'unsure -> inbox  *equally strong clues lost the tie .*: j0, .* and 9995 more$' out

# Each kind has 1,000 words of its own, and 3,000 that it shares with the other.
labeled_mail() {
  awk -v junk="$1" -v good="$2" 'BEGIN {
    srand(junk)
    for (i = 0; i < junk + good; i++) {
      print (i < junk ? "=== junk" : "=== good")
      for (j = 0; j < 300; j++) print "w" int(rand() * 4000) + (i < junk ? 0 : 1000)
    }
  }'
}
labeled_mail 3000 500 > training
labeled_mail 1500 1500 > mail
"$PROGRAM" --suggest training mail > out
grep -qE '^yes +150 +0.9000 +0 +0 +0$' out
