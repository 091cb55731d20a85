/* The older mail filter. It's plain C, and knows nothing about the command that calls it. */
#ifndef MAILFILTER_H
#define MAILFILTER_H

#include <stddef.h>

/* Finds the next word of the UTF-8 text, starting at *at, and moves *at past it. The word is copied
   in lower case to `word`, which needs room for `size` bytes. Returns the word's length, or 0 if
   there are no more words. */
size_t mf_next_word(const char *text, size_t size, size_t *at, char *word);

/* Numbers of training messages: all of them, or those that contain some word. */
struct mf_counts { size_t junk, good; };

/* The running products of the words' chances of being junk, and of being good. */
struct mf_tally { float junk, good; };

enum mf_folder { MF_INBOX, MF_UNSURE, MF_JUNK };

/* To score a message, start a tally, and add each of its words in turn. `trained` needs at least
   one message of each kind. The scorer's faults are kept on purpose, since the command's job is to
   show them. */
struct mf_tally mf_start(void);
void mf_add_word(struct mf_tally *tally, struct mf_counts word, struct mf_counts trained);
enum mf_folder mf_choose_folder(struct mf_tally tally);

#endif
