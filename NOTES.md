# Notes

## Open questions about the spec
None.

## Rules that must always hold
They hold under every setting. The junk threshold is the one that `--junk-above` sets, and the inbox
threshold is the one that `--inbox-below` sets.

1. Reordering a message's words, or repeating any of them any number of times, never changes its new
   score.
2. A message with no known words is always marked unsure, even if the inbox threshold is above 0.5.
3. A message only goes to junk if one of its own words points to junk, and its score is above the
   junk threshold. A score exactly on that threshold never sends it there.
4. However long a message is, its new score is exact. Nothing is rounded, and nothing vanishes.
5. A word counts once for each training message that has it.
6. Every changed folder is explained, all the way from the old folder to the new one, and every
   reason that's given is true.
   - Each cause and word that's blamed really moved the message.
   - A tempered word moved toward 0.5, and a word that's listed for the limits is now beyond one.
   - A weaker clue is weaker than every clue that's used, and a tied one is exactly as strong as the
     weakest.
   - Word order is only blamed when the old filter really files the same words somewhere else.
7. An old verdict that the floats got wrong is always reported, even if the folder stays. No setting
   changes an old verdict, or whether it counts as an accident.
8. The inbox threshold only moves messages between the inbox and unsure, and never changes a score.
   Raising it never takes a message out of the inbox.
9. The suggested settings, run on the same files, give exactly the counts in their row, and none of
   the 24 that are tried costs less. None are suggested if the two files have exactly the same bytes.
10. If two files are each accepted, then joining them gives every message of both or is refused,
    unless the first ends in an indented line with no line end.

## Other rules

**Mail files**
- A word is a run of letters, digits, `$` and characters beyond ASCII, apart from the signs and
  punctuation in U+0080 to U+00BF and U+2000 to U+207F.
- A line ends with LF, CR LF or CR. A byte order mark (U+FEFF) is dropped wherever it is, before
  headings and words are looked for, so that files can be joined.
- A line that begins with `===` is a heading, and has to be a valid one, unless nothing or another
  `=` follows. Only blank lines may come before the first heading.
- A line with only a wide space (U+3000) is blank before the first heading, though it's a word in a
  message. So when its file is joined to another, the message before may gain that word.
- The white space that a heading allows, hidden or not, is spaces, tabs and form feeds. A line with a
  hidden heading is refused for that, even if it's also a bad heading or comes before the first one.
- The mail to rescore may be empty.

**The report**
- A product begins to vanish at the first word that leaves its float below full precision. The last
  word also counts if it moves the message by rounding a product up to the smallest full float.
- Clues that are equally strong and point the same way go in the order of their bytes, which also
  decides which of them are among those that are used.
- The Settings line only gives `--inbox-below` if it isn't 0.2, and then gives it last.

**Options**
- If an option is given twice, both values are checked, and the last is used. Options may also come
  after the files, and N may have a `+` or zeros before it.
- Every Y that's given has to be at most the junk threshold that's used, wherever that's given.
- `--suggest` refuses a setting even if it's given its default value.
- Two files with the same bytes are only refused for that if nothing else is wrong with them or the
  options.
