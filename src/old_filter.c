// Answers the port in old_filter.stet by calling the older filter.
// files: legacy
// cc: -Ilegacy legacy/mailfilter.c
#include <stdlib.h>
#include "mailfilter.h"
#include "stet.h"

static TextList old_filter_split(Text text) {
  char *word = malloc(text.size + 1);
  if (!word) abort();

  TextList words = {0};
  size_t at = 0, length;
  while ((length = mf_next_word(text.data, text.size, &at, word)) > 0) {
    stet_push(&words, stet_text(word, length));
  }

  free(word);
  return words;
}
