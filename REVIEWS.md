# Reviews

## 2027-01-09, second review, of bb55c35
One more bug, again in an explanation. I found no wrong score or folder, and no input that causes a
panic. The code is the same as in the review below, so that review's bug and gaps are still open.

### Bug: clues that lost a tie are reported as "weaker clues"

    awk 'BEGIN { for (i = 0; i < 5; i++) {
                   print "=== junk"; for (w = 0; w < 20; w++) print "j" w
                   print "=== good"; for (w = 0; w < 15; w++) print "g" w } }' > training
    (echo '=== junk: Offer'; grep -v = training | sort -u) > mail
    tmp/main training mail

The program prints:

    #1 Offer (junk): junk -> inbox
      junk -> inbox  weaker clues are left out: j0, j1, j10, j11, j12 and 15 more
      new clues      g0 0.0833, g1 0.0833, g10 0.0833, g11 0.0833, g12 0.0833 and 10 more

The folders and score are right, but the only reason given is false. No word in this message is
weaker than any other. The 20 that were left out are 0.9167, which is exactly as far from 0.5 as the
15 that were kept.

The right answer says that only 15 clues are used, and that good words won the tie for those places.
SPEC.md has the command show what explains each changed folder, and rule 6 in NOTES.md says that each
cause that's blamed really moved the message. Here the owner is told that the junk words were poor
evidence, when each was in every junk message and no good one. The review below lists this tie as a
gap for the folder that it gives, but not that the report hides it.

Ties are common in ordinary mail:
- It's in samples/report.txt. #5 says `weaker clues are left out: kit, me, next, noon, plan`. All five
  are 0.25, and so are ten of the 15 clues that were kept, which just come earlier in the alphabet.
- On 2,000 generated messages, with 100 of each kind to learn from, 23 of the 28 steps for weaker
  clues named first a word that was as strong as a kept one. With 101 junk and 103 good it was 9 of
  15, and with 18,004 to learn from, neither of 2.

### Gaps for the owner to decide
Each does what README.md or NOTES.md says, but could hurt.
- **With unequal piles, training on a mistake can make it worse.** Train on 2,000 junk and 100 good,
  with "invoice" in just one good message. A junk message that only says "invoice" is unsure (0.2500).
  Add it twice to the training mail as junk, and it goes to the inbox (0.1931). It also works the
  other way. With 10 junk and 2,000 good, a word in one junk message is unsure (0.7500), and five good
  messages with that word send it to junk (0.9077). With `--balance`, both move the right way.
- **A copy of a training message counts as new evidence, with no warning.** Join samples/training.txt
  to itself, as overlapping exports might. Then the good "Raffle" in samples/mail.txt goes from unsure
  to junk, and the junk "Padded with stolen text" from unsure to the inbox.
- **`--suggest` takes the training file as MAIL, with no warning.** With 204 generated messages as both
  files, every row cost 0, and it suggested the defaults. On other mail those cost 54, and 50 clues 40.
- **Titles aren't scored, and only NOTES.md says so.** With samples/training.txt,
  `=== junk: Claim your cash prize now` with no text is unsure, at 0.5000.
- **Hidden characters inside a word defeat both filters.** With a soft hyphen (U+00AD) or a zero-width
  space (U+200B) in each, "cash prize claim" looks the same, but has no known word.

The owner has already accepted this one. If a file ends in an indented signature with no line end,
joining another to it loses that file's first heading. A good "lunch" took in "claim cash prize" that
way, and went to junk.

### What else I tried
- 3,000 messages against the model in test/reference.py, under random settings, with piles from 1 and
  1,500 to 1,500 and 1. Every line agreed, and so did 30 more runs of `--suggest`.
- Shuffling and repeating the words of 1,000 messages, with random capitals, line ends, dashes, hard
  spaces and zero bytes between them. No new score changed.
- About 40 odd command lines, with `--clues=5`, `1_0`, `0x10`, wide digits, `--balance=false` and `-`.
- Files: two pipes, one of them slow, both files replaced during a run, and a file cut inside a heading.
  Output that's full or closed exits with 3.
- Killing the C code's process during a run. The program panics, with 101, and prints no report.
- README.md's times and memory, which held. One message of 1.6 million words, with 18,004 to learn
  from, took 5 s, and 200,000 short messages took 4 s.

## 2027-01-09, of 911fec4
One bug, in an explanation. I found no wrong score or folder, and no panic.

### Bug: common words that got stronger are reported as "rare words are tempered"

    awk 'BEGIN { for (i = 0; i < 1000; i++) print "=== junk\nviagra"
                 for (i = 0; i < 100; i++) print "=== good\nmeeting" }' > training
    printf '=== good: Question\nviagra meeting\n' > mail
    tmp/main training mail

The program prints:

    #1 Question (good): unsure -> junk
      unsure -> junk  rare words are tempered: viagra
      new clues       viagra 0.9995, meeting 0.0050

The folders and scores are right, but the only reason given is false. "viagra" is the commonest word
there is, in every junk message. And it wasn't tempered: it went from 0.99 to 0.9995, which is 20
times the odds. Neither word is rare, and neither got weaker.

The right answer says that "viagra" counts for more because a word is no longer kept between 0.01
and 0.99. SPEC.md has the command show what explains each changed folder, and rule 6 in NOTES.md says
that each cause that's blamed really moved the message. README.md's table has the limit and the
tempering in one row, but the report only names the tempering. So someone who asks why good mail was
junked is told the opposite of what happened.

It doesn't take odd mail. A word that's in 50 or more messages of one kind, and none of the other,
is past the limit. On 2,000 generated messages, with 3,504 to learn from, 4 of the 223 steps for rare
words named first a word that had got stronger. One such word was in 517 training messages.

### Gaps for the owner to decide
Each does what README.md or NOTES.md says, but could hurt.
- **Fifteen good words can hide any amount of junk.** Train on five junk messages with the same 100
  words, and five good ones with the same 15. A message with all 115 goes from junk to the inbox,
  scoring <0.0001, since good words win every tie for a place among the clues.
- **A mistyped heading still joins two messages with no warning.** `== good B` does, and so does
  `== good: B` if its first space is a hard one (U+00A0). The other way round, a pasted line
  `=== junk: You won` splits a message in two.
- **A file that can only be read once gives an empty report.**
  `cat training | tmp/main /dev/stdin /dev/stdin` reports on no messages, and exits with 0, since the
  mail to rescore may be empty.
- **With Y above 0.5, one junky word can put a message in the inbox.** With samples/training.txt and
  `--inbox-below 0.9`, "qqq zzz" is unsure, but "qqq free" (0.6429) is in the inbox. That follows
  from the open question in NOTES.md.

The owner has already accepted these two:
- Three orders can miss one that matters. Train on ten messages of each kind, with a in 6 junk and 9
  good, b in 9 and 3, and c in 9 and 2. The old filter calls "a b c" unsure and "a c b" junk, but
  "a b c" is only blamed on rounding. Shuffling each of the 2,000 messages 30 times found no miss.
- The splitter misses words with an emoji attached, so "claim💰 cash💰 prize🎁" has no known word.
  It also takes a whole Chinese sentence as one word.

### What else I tried
- Y: its limits, bad and missing values, other options after it, Y equal to X, and scores on it or
  rounding to it.
- Files: links, a folder, an empty one, a name that isn't UTF-8, one cut inside a character, the same
  mail twice, the report as input, control characters in a title, and text that looks like a heading.
- Joining 4,000 random pairs of accepted files, with odd spaces and line ends. Rule 10 held.
- 500 of the generated messages against the model in test/reference.py. Their scores, folders and
  explanations all agreed.
- Size: a 25 MB attachment in base64 took 3 s, a message of 4 million words 14 s, and a 1 MB title
  among 20,000 messages under 1 s.
