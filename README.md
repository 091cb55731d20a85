# rescore
A hobbyist's mail filter multiplies a chance for every word of a message, and long messages drive
its products to zero. That filter is the C module in legacy/. This command keeps its word splitter,
replaces its scoring, runs both on labeled mail, and explains each message that changes folder. It
also points out old verdicts that came from vanishing products or from the order of the words.

## Running it
Build it on a machine with a C compiler, and give it mail to learn from and mail to rescore.

    stet build
    tmp/main samples/training.txt samples/mail.txt

That prints [samples/report.txt](samples/report.txt), which has entries like these:

    #3 The merchant's fortune (junk): inbox -> junk
      inbox -> junk  underflow: a product began to vanish at word 91 of 187, and in the end both did
      new clues      click 0.9167, cash 0.9000, claim 0.9000, account 0.8750, offer 0.8750 and 10 more

    #7 Kittens (good): junk -> unsure
      junk -> unsure  repeated words count once: free
      new clues       free 0.6429

Both files are UTF-8 text, in which a heading starts each message:

    === junk: You are a winner
    Click to claim your prize now.
    === good: Lunch
    Are you free on Friday?

It exits with 1 for a mistake in a file, 2 for a wrong command line or a file that can't be read,
and 3 if the output was lost. Both files are held in memory. Learning from 30 MB of mail and
rescoring 15 MB takes about 3 seconds and 400 MB.

## The two filters
A word's chance p is j / (j + g), where j is the share of the junk training messages that have it,
and g is the share of the good ones. A score is J / (J + G), where J is the product of the chances,
and G is the product of 1 minus each. Below 0.2 is the inbox, and what's not inbox or junk is unsure.

| | Old | New |
|-|-|-|
| Arithmetic | 32-bit floats, and 0 / 0 scores 0 | exact whole numbers of any size |
| An unknown word | has a chance of 0.4 | is ignored |
| A repeated word | counts each time | counts once |
| A word that's in n training messages | p, kept between 0.01 and 0.99 | (0.5 + n p) / (1 + n) |
| Words used | all | the 15 farthest from 0.5, and good ones win a tie |
| Junk | 0.9 or more | more than 0.9 |

To explain a change, the command repairs the old filter one row at a time, from the top, and lists
each repair that moves the message, with the words that moved it. To test word order, it runs the C
scorer again with the words reversed, junkiest first and junkiest last. A message that survives
those three might still be moved by some other order.

## What's proved
These hold for any list of words and any training counts.
- Reordering or repeating a message's words never changes its new score.
- A message with no known words is unsure.
- A message is junk exactly when its new score is above 0.9, so one on the threshold is unsure.
- The new score is the exact product of its clues. They're at most 15 different known words of the
  message, tempered as above, and a known word is only left out for 15 that are at least as strong.
- Tempering never changes which way a word points, and a word that's in n messages is never
  stronger than 2n + 1 to 1.
- A junk message has a word that's commoner in junk than in good mail.
- A message's steps lead from its old folder to its new one with no gap, so every change has one.
- The orders that are tried have exactly the message's words.

## What's only tested
All of the C, which runs in a sandbox, is only tested. So are reading the files, counting the
training words, which cause and which words a step blames, spotting underflow, that a reported order
really moves the message, and printing the report. test/reference.py compares the built program's
folders, scores, steps and orders with a separate model, on random mail.
