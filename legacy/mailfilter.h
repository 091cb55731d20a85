/* The older mail filter. It's plain C, and knows nothing about the command that calls it. */
#ifndef MAILFILTER_H
#define MAILFILTER_H

#include <stddef.h>

/* Finds the next word of the UTF-8 text, starting at *at, and moves *at past it. The word is copied
   in lower case to `word`, which needs room for `size` bytes. Returns the word's length, or 0 if
   there are no more words. */
size_t mf_next_word(const char *text, size_t size, size_t *at, char *word);

#endif
