# Notes

## Open questions about the spec
- The spec gives no thresholds, no number of clues, no formula for tempering and no format for mail.
  The ones that were chosen are in README.md.
- "Known" is taken to mean that the word is in at least one training message.
- "Repeating a message's words" is taken to cover any of them, any number of times.
- Is trying three other word orders enough? It misses some verdicts that depend on order. With ten
  training messages of each kind, and ant, bee and cat in 1, 1 and 4 junk ones and 2, 8 and 1 good
  ones, the old filter calls "bee ant cat" unsure and puts "bee cat ant" in the inbox, but only the
  second is reported. On long random mail, 300 shuffles of each message found 8 more than the 2,387
  that were reported. More orders would take longer and miss fewer, but there are too many to try all.
- Should underflow be blamed only if the folder would have been right without it? Today it's blamed
  for any wrong folder once a product has lost precision. So a message that rounding misfiles is
  blamed on underflow once 122 words of even odds are added, which falls short of rule 6.
- Should the splitter know more of Unicode? The spec keeps it, so "cash💰" is an unknown word, a wide
  space (U+3000) doesn't separate words, and "É" isn't "é". Junk can hide its words that way.

## Rules that must always hold
1. Reordering or repeating a message's words never changes its new score.
2. A message with no known words is always marked unsure.
3. A score exactly on the junk threshold never sends a message to the junk folder.
4. However long a message is, its new score is exact. Nothing is rounded, and nothing vanishes.
5. A message is never sent to junk unless one of its own words points to junk.
6. Every changed folder is explained, all the way from the old folder to the new one, and each
   cause and word that's blamed really moved the message.
7. Word order is only blamed when the old filter really files the same words somewhere else.
8. A word counts once for each training message that has it.
9. An old verdict that the floats got wrong is always reported, even if the folder stays.
10. If two files are each accepted, then joining them gives every message of both or is refused,
    unless the first ends in an indented line with no line end.

## Other rules
- A word is a run of letters, digits, `$` and characters beyond ASCII, apart from the signs and
  punctuation in U+0080 to U+00BF and U+2000 to U+207F. Only A to Z are put in lower case.
- A line ends with LF, CR LF or CR. A byte order mark (U+FEFF) is dropped wherever it is, before
  headings and words are looked for, so that files can be joined.
- A title is optional, and isn't scored. A message's label in MAIL never affects its score.
- A line that begins with `===` is a heading, and has to be a valid one, unless nothing or another
  `=` follows. Indent such a line to make it text. Only blank lines may come before the first heading.
- The white space that a heading allows, hidden or not, is spaces, tabs and form feeds. A line with a
  hidden heading is refused for that, even if it's also a bad heading or comes before the first one.
- Training mail needs at least one message of each label. The mail to rescore may be empty.
- If the C scorer's folder differs from the exact one, underflow is blamed when either product fell
  below a float's full precision, and rounding otherwise.
- An old verdict also counts as coming from vanishing products if both products became too small for
  any float, even when exact arithmetic gives the same folder. The report calls that luck.
- A message whose folder stays the same is only explained if its old verdict came from underflow,
  rounding or word order.
- Scores are shown to four places, with `<` or `>` where rounding would suggest 0, 1 or a threshold.
- Clues that are equally strong and point the same way go in the order of their bytes, which also
  decides which of them are among the 15.
- A list of words or clues shows the five that matter most, and says how many more there are.
