# rescore
A hobbyist's mail filter multiplies a chance for every word of a message, and long messages drive
its products to zero, which can send them to the wrong folder. That old filter is the C module in
legacy/. This command has a new filter, which splits words in the same way but scores them exactly.

You give it mail that you've labeled as junk or good. It runs both filters on that mail, and explains
each message that they put in different folders. It also points out old verdicts that came from
vanishing products or from the order of the words. It only prints a report, and never changes a file.

## Running it
You need Stet and a C compiler. From the top of the project, build the command, and give it a file
of mail to learn from and a file of mail to rescore.

    stet build
    tmp/main samples/training.txt samples/mail.txt

Both files are UTF-8 text, in which a heading starts each message:

    === junk: You are a winner
    Click to claim your prize now.
    === good: Lunch
    Are you free on Friday?

A heading has the message's label, which is `junk` or `good`, and may have a title. The training mail
needs at least one message with each label. In the mail to rescore, a label never affects a score.

The command exits with 1 for a mistake in a file, 2 for a wrong command line or a file that can't be
read, and 3 if the output was lost.

## Reading the report
The command above prints [samples/report.txt](samples/report.txt). It begins with a row for each
message, such as these:

    #  label  old    new     new score  title
    3  junk   inbox  junk      >0.9999  The merchant's fortune
    7  good   junk   unsure     0.6429  Kittens

The label is what you said the message is, and `old` and `new` are the folders that the two filters
chose. By default, the new filter sends a score above 0.9 to junk and one below 0.2 to the inbox, and
marks the rest unsure. Scores are shown to four places. One gets a `<` or a `>` if it would otherwise
seem to be exactly 0, 1, 0.2, 0.9 or a threshold that you chose.

Next, each message that changed folder is explained:

    #3 The merchant's fortune (junk): inbox -> junk
      inbox -> junk  underflow: a product began to vanish at word 91 of 187, and in the end both did
      new clues      click 0.9167, cash 0.9000, claim 0.9000, account 0.8750, offer 0.8750 and 10 more

    #7 Kittens (good): junk -> unsure
      junk -> unsure  repeated words count once: free
      new clues       free 0.6429

- An indented line with an arrow is a *step*. It names a fault of the old filter, and shows where the
  message moves when that's repaired. The steps lead from the old folder to the new one. *Underflow*
  means that a product became too small for the old filter's floats.
- The *clues* are the words that the new score is made from, each with its own chance of meaning
  junk. A list of clues or words shows the five that matter most, and says how many more there are.
- A line such as `junk by luck` means that both of the old filter's products vanished, but that it
  would have chosen the same folder if they hadn't.
- A `word order` line means that the old filter puts the same words in another folder when they come
  in another order.

A message whose folder stays the same is only explained if its old verdict was an *accident*, which
means that it came from vanishing products, rounding or word order. The report ends with a table of
where each filter put the good mail and the junk, and with counts of the changed folders, and of the
old verdicts that came from vanishing products or word order.

## Fitting it to your mail
Four settings go before the files. They combine in any order, and only affect the new filter. If any
isn't its default, the report begins with a line that gives them.

    tmp/main --clues 50 --junk-above 0.95 samples/training.txt samples/mail.txt

| Setting | What it does | Default |
|-|-|-|
| `--balance` | counts words as if both training piles were the size of the smaller | off |
| `--clues N` | uses the N strongest words, from 1 to 200 | 15 |
| `--junk-above X` | junks a score above X, which is `0.` and one to four digits, and at least 0.5 | 0.9 |
| `--inbox-below Y` | sends a score below Y to the inbox. Y is written like X, and is above 0 and at most X | 0.2 |

**A higher Y lets more junk into the inbox,** as well as leaving less good mail unsure. Above 0.5, it
lets in messages whose words lean toward junk. So check the report's last table for junk in the inbox
before you settle on a Y. A score exactly on Y is unsure. So is a message with no known words,
whatever Y is, though its score of 0.5 may be below Y.

**Try `--balance` when you have far more of one kind of training mail than the other.** With 3,000
junk and 500 good, many harmless words turn up only in junk, just because there's more of it. They
look well tried, and send good mail to junk. With equal piles, `--balance` changes no score.

## Getting a suggestion
To find out which settings to try, use `--suggest`, with none of the four. The second file needs mail
with both labels.

    tmp/main --suggest samples/training.txt samples/mail.txt

On so little mail every row costs the same, so it suggests the defaults:

    balance  clues  junk above  good junked  junk missed  cost
    no          15      0.9000            0            2     2
    no          50      0.9000            0            2     2
    no         150      0.9000            0            2     2
    yes         15      0.9000            0            2     2
    yes         50      0.9000            0            2     2
    yes        150      0.9000            0            2     2

    Cost of the defaults: 2
    Suggested: --clues 15 --junk-above 0.9000

In place of the report, it compares 24 settings: without balance and then with it, for each of those
15, 50 and 150 clues, and for each of those X of 0.9, 0.99, 0.999 and 0.9999. A setting costs 10 for
each good message in junk, and 1 for each junk message anywhere else. Each balance and number of
clues gets a row, with its cheapest X. Then come the cost of the defaults, and the cheapest setting
of all. Every tie goes to the setting that's tried first. Y changes no cost, so none is suggested.

**A suggestion only fits the mail that it was tried on, and that shouldn't be the training mail.**
The filter has already seen every word of that, so it does far better there than it will on new
mail. Keep some of your mail out of training, and try the settings on that. If the two files have
exactly the same bytes, under any names, `--suggest` refuses them and exits with 1. **Any other overlap
goes unnoticed,** even if every message is the same and only their order or line ends differ. The
ordinary report accepts one file as both.

## Limits to know about
**Titles aren't scored.** Only the text below a heading is. A message that has the title "Claim your
cash prize" and no text has no known word, so it's unsure.

**A copy of a training message counts again,** with no warning, and makes its words look better
tried. If samples/training.txt is joined to itself, as overlapping exports might be, the good
"Raffle" in samples/mail.txt goes to junk (0.9444).

**With unequal piles, training on a mistake can make it worse.** Say that you have 2,000 junk and
100 good, with "invoice" in one good message. A junk message that only says "invoice" is unsure
(0.2500). Add it twice to the training mail as junk, and it goes to the inbox (0.1931), since the
word is still commoner in good mail and now looks better tried. With `--balance` it rises, to
0.2857.

**Some characters hide a word from both filters,** since both use the old word splitter. It joins
emoji and wide spaces (U+3000) to words, and only lowers A to Z, so "cash💰" isn't "cash", and "É"
isn't "é". An invisible soft hyphen (U+00AD) or zero-width space (U+200B) splits a word in two. With
one inside each word, "cash prize claim" looks the same but has no known word.

**A mistyped heading can join two messages.** To catch most slips, a line with a hidden heading is
refused. A hidden heading is two or more `=` anywhere in the line, then `junk` or `good` in any
capitals, and then a colon or the end of the line, with any white space between them. So
`win cash=== good: B`, `==== JUNK` and `=== good: Q=== junk: R` are refused, while `== Agenda ==`,
`==== good news ====` and `status = good` are text. A line that begins with a space or a tab is always
text.

That rule can't catch every slip. `= good: B`, `== good B` and `== god: B` are text, and so is a
heading that's indented, or joined to a file that ends in an indented line with no line end. Each of
those still adds its message to the one before, with no warning.

**Both files are held in memory.** Learning from 30 MB of mail and rescoring 15 MB takes about 3
seconds and 400 MB. A suggestion takes about 3 seconds for 5,000 messages of 600 words.

## The two filters
A word is *known* if it's in at least one training message. Its chance p is j / (j + g), where j is
the share of the junk training messages that have it, and g is the share of the good ones. A score is
J / (J + G), where J is the product of the chances, and G is the product of 1 minus each. A message
that goes neither to the inbox nor to junk is unsure.

| | Old | New |
|-|-|-|
| Arithmetic | 32-bit floats, and 0 / 0 scores 0 | exact whole numbers of any size |
| An unknown word | has a chance of 0.4 | is ignored |
| A repeated word | counts each time | counts once |
| A word that's in n training messages | p, kept between 0.01 and 0.99 | (0.5 + n p) / (1 + n) |
| Words used | all | the N farthest from 0.5, and good ones win a tie |
| Junk | 0.9 or more | more than X |
| Inbox | less than 0.2 | less than Y, if any word is known |

With `--balance`, the n in that formula is m (j + g), where m is the smaller of the junk and good
training totals. It may be a fraction, and is exact. The formula *tempers* a word, by pulling its
chance toward 0.5, and pulls hardest on a word that's rare.

## How a change is explained
The command repairs the old filter one row of that table at a time, from the top. It lists each
repair that moves the message, with the words that moved it.

Arithmetic takes two repairs, underflow and then rounding. Between them lies the folder that the old
filter would choose if its floats rounded just as they do, but could be as small as they like with no
loss of precision. A message can have both steps, even where the second undoes the first.

A known word's chance takes two repairs as well. The first gives each word its new chance, but still
kept between 0.01 and 0.99, and reads "rare words are tempered". Each word that it lists moved
toward 0.5, but a common word may have done so too. The second lifts those limits, which doesn't
change a chance that's exactly on one.

Choosing the words used also takes two repairs. The first leaves out the words that are weaker than
every clue that's used. The second leaves out the rest, which are as strong as the weakest clue but
lost the tie for a place.

The repairs up to the words used are judged by the old filter's thresholds, whatever X and Y are. The
next step is for X, if that moves the message while the inbox still ends at 0.2. It says that the
score is exactly on the junk threshold if it is, and otherwise that the threshold has moved. The last
step is for Y, if that then moves the message.

To test word order, it runs the C scorer again with the words reversed, junkiest first and junkiest
last. A message that survives those three might still be moved by some other order, so the report's
count can be too low.

## What's proved
Stet has proved the rules below for all mail and every setting, and `stet prove` checks them again.
The proofs begin once the files and options have been read, and each message has been split into
words. They end before anything is printed, and say nothing about time or memory. As above, N is the
number of clues, X the junk threshold and Y the inbox threshold.

**Training**
- A word counts once for each training message that has it, and is known if any does.
- Training mail that could be read is only refused if it lacks junk or good messages.

**The new score**
- Reordering or repeating a message's words never changes its new score.
- A message that shares no word with the training mail is unsure.
- A message is junk exactly when its new score is above X, so one on the threshold is unsure.
- A message is in the inbox exactly when it has a known word and its new score is below Y.
- Y never changes a score or its clues, and never moves a message into junk or out of it. Raising Y
  never takes a message out of the inbox.
- The new score combines its clues exactly, with nothing rounded. The clues are at most N different
  known words of the message, and a known word is only left out for N that are at least as strong.
- Each clue is tempered by the formula in "The two filters". That never changes which way a word
  points, and a word that's in n training messages never has odds beyond 2n + 1 to 1.
- With `--balance`, no word has odds beyond 2m + 1 to 1, where m is the size of the smaller training
  pile. With equal piles, `--balance` changes no word's odds.
- A junk message has a word that's commoner in junk than in good mail.

**The explanations.** These rules take the C code's answers as given, since the C is only tested.
- The old verdict is the C scorer's answer for the message's words, in the order they were written.
- A message's steps lead from its old folder to its new one with no gap, so every change has one.
- There's a step for each repair that moves the message, and for no other. After the steps for
  underflow and rounding, a step's two folders come from the exact scores before and after its repair.
- A step for unknown words, repeats, tempering, the limits, weaker clues or tied clues has at least
  one word. It has exactly the words that the repair pushed the way that the message went, each once.
- A word that's listed as tempered has a new chance nearer to 0.5 than its old one. One that's listed
  for the limits has a new chance above 0.99 or below 0.01.
- A word that's listed as a weaker clue is weaker than every clue that's used. One that's listed as
  losing a tie is exactly as strong as the weakest of them. Neither kind is used.
- A step only says that a score is on the junk threshold if it's exactly X. Otherwise, an X below 0.9
  is only blamed for taking a message from unsure to junk, one above 0.9 for the reverse, and 0.9
  itself for nothing.
- A Y above 0.2 is only blamed for taking a message from unsure to the inbox, one below 0.2 for the
  reverse, and 0.2 itself for nothing. Y has no say in which other steps there are, or in their
  folders and the words that they blame.
- An old verdict that the floats got wrong always has a step. Underflow is blamed exactly when the C
  would choose another folder without it. Rounding is blamed exactly when the folder without
  underflow isn't the one that exact arithmetic gives.
- An old verdict counts as coming from vanishing products exactly when underflow is blamed, or both
  products vanished. It counts as an accident exactly when it came from vanishing products, or
  rounding or word order is blamed.
- When word order is blamed, the C scorer really filed the same words, in the order that's named, in
  the other folder that's named. When it isn't blamed, all three orders gave the old folder. Nothing
  is proved about any other order.
- No setting has a say in the old verdict, or in what counts as an accident.

**Suggestions**
- Each row, the suggestion and the defaults have the counts that the new score gives with those
  settings, on the same training and mail. The suggestion is one of the six rows.
- None of the 24 settings costs less than the suggestion, and none that's tried before it costs the
  same. In the same way, each row has the first of its four values of X that costs least.
- Mail that could be read, and isn't the same bytes as the training mail, is only refused if it lacks
  junk or good messages.

## What's only tested
The rest is only tried on examples and on random mail, by `stet test --scripts`.
- All of the C is only tested, and it runs in a sandbox. That covers the splitter, the float scorer,
  its folder without underflow, and spotting where a product began to vanish and whether both did.
  The splitter is compared with its rule on every character.
- Two rankings use floats, and are only tested. One decides which words are junkiest, for the two
  sorted orders. The other decides which of a step's words matter most, and so which five are shown.
- Reading the files is only tested, including the refusal of hidden headings and what happens when
  files are joined. So is refusing a suggestion when both files have the same bytes.
- Reading the options and choosing the exit code are only tested. So is printing the comparison and
  the report, with its sections, totals and rounded scores.

test/reference.py compares every line of the built program's report with a separate model, on random
mail. It fails unless that mail reaches each cause of a changed folder, each kind of accident by
itself in a folder that stays, and rounding together with each kind of underflow. It does
the same comparison under random settings, including Y, and for `--suggest`, whose suggestions it
then runs.

Indexes, counts and the C's answers are checked against their types as the program runs, wherever
the compiler can't prove that they fit. A failed check stops the program.
