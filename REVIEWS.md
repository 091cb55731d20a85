# Reviews

## 2027-01-09, of 911fec4
One bug, in an explanation. I found no wrong score or folder, and no panic.

### Bug: common words that got stronger are reported as "rare words are tempered"

    awk 'BEGIN { for (i = 0; i < 1000; i++) print "=== junk\nviagra"
                 for (i = 0; i < 100; i++) print "=== good\nmeeting" }' > training
    printf '=== good: Question\nviagra meeting\n' > mail
    tmp/main training mail

The program prints:

    #1 Question (good): unsure -> junk
      unsure -> junk  rare words are tempered: viagra
      new clues       viagra 0.9995, meeting 0.0050

The folders and scores are right, but the only reason given is false. "viagra" is the commonest word
there is, in every junk message. And it wasn't tempered: it went from 0.99 to 0.9995, which is 20
times the odds. Neither word is rare, and neither got weaker.

The right answer says that "viagra" counts for more because a word is no longer kept between 0.01
and 0.99. SPEC.md has the command show what explains each changed folder, and rule 6 in NOTES.md says
that each cause that's blamed really moved the message. README.md's table has the limit and the
tempering in one row, but the report only names the tempering. So someone who asks why good mail was
junked is told the opposite of what happened.

It doesn't take odd mail. A word that's in 50 or more messages of one kind, and none of the other,
is past the limit. On 2,000 generated messages, with 3,504 to learn from, 4 of the 223 steps for rare
words named first a word that had got stronger. One such word was in 517 training messages.

### Gaps for the owner to decide
Each does what README.md or NOTES.md says, but could hurt.
- **Fifteen good words can hide any amount of junk.** Train on five junk messages with the same 100
  words, and five good ones with the same 15. A message with all 115 goes from junk to the inbox,
  scoring <0.0001, since good words win every tie for a place among the clues.
- **A mistyped heading still joins two messages with no warning.** `== good B` does, and so does
  `== good: B` if its first space is a hard one (U+00A0). The other way round, a pasted line
  `=== junk: You won` splits a message in two.
- **A file that can only be read once gives an empty report.**
  `cat training | tmp/main /dev/stdin /dev/stdin` reports on no messages, and exits with 0, since the
  mail to rescore may be empty.
- **With Y above 0.5, one junky word can put a message in the inbox.** With samples/training.txt and
  `--inbox-below 0.9`, "qqq zzz" is unsure, but "qqq free" (0.6429) is in the inbox. That follows
  from the open question in NOTES.md.

The owner has already accepted these two:
- Three orders can miss one that matters. Train on ten messages of each kind, with a in 6 junk and 9
  good, b in 9 and 3, and c in 9 and 2. The old filter calls "a b c" unsure and "a c b" junk, but
  "a b c" is only blamed on rounding. Shuffling each of the 2,000 messages 30 times found no miss.
- The splitter misses words with an emoji attached, so "claim💰 cash💰 prize🎁" has no known word.
  It also takes a whole Chinese sentence as one word.

### What else I tried
- Y: its limits, bad and missing values, other options after it, Y equal to X, and scores on it or
  rounding to it.
- Files: links, a folder, an empty one, a name that isn't UTF-8, one cut inside a character, the same
  mail twice, the report as input, control characters in a title, and text that looks like a heading.
- Joining 4,000 random pairs of accepted files, with odd spaces and line ends. Rule 10 held.
- 500 of the generated messages against the model in test/reference.py. Their scores, folders and
  explanations all agreed.
- Size: a 25 MB attachment in base64 took 3 s, a message of 4 million words 14 s, and a 1 MB title
  among 20,000 messages under 1 s.
