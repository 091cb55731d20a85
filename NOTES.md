# Notes

## Open questions about the spec
- The spec gives no thresholds, no number of clues, no formula for tempering and no format for mail.
  The ones that were chosen are in README.md.
- "Known" is taken to mean that the word is in at least one training message.
- "Repeating a message's words" is taken to cover any of them, any number of times.

## Rules that must always hold
1. Reordering or repeating a message's words never changes its new score.
2. A message with no known words is always marked unsure.
3. A score exactly on the junk threshold never sends a message to the junk folder.
4. However long a message is, its new score is exact. Nothing is rounded, and nothing vanishes.
5. A message is never sent to junk unless one of its own words points to junk.
6. Every changed folder is explained, all the way from the old folder to the new one.
7. Word order is only blamed when the old filter really files the same words somewhere else.
