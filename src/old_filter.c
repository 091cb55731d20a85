// Answers the port in old_filter.stet by calling the older filter.
// files: legacy
// cc: -ffp-contract=off -Ilegacy legacy/mailfilter.c
#include <float.h>
#include <stdlib.h>
#include "mailfilter.h"
#include "stet.h"

static TextList old_filter_split(Text text) {
  char *word = malloc(text.size + 1);
  if (!word) abort();

  TextList words = {0};
  size_t at = 0, length;
  while ((length = mf_next_word(text.data, text.size, &at, word)) > 0) {
    stet_push(&words, stet_text(word, length));
  }

  free(word);
  return words;
}

static Verdict old_filter_score(CountsList words, Totals totals) {
  static const Folder folders[] = {
    [MF_INBOX] = Folder_inbox, [MF_UNSURE] = Folder_unsure, [MF_JUNK] = Folder_junk,
  };

  struct mf_counts trained = {totals.junk, totals.good};
  struct mf_tally tally = mf_start();
  UnderflowOrNone underflow = {0};
  for (size_t i = 0; i < words.size; i++) {
    mf_add_word(&tally, (struct mf_counts){words.data[i].junk, words.data[i].good}, trained);
    if (!underflow.is_some && (tally.junk < FLT_MIN || tally.good < FLT_MIN)) {
      underflow.is_some = true;
      underflow.value.position = i;
    }
  }

  underflow.value.both_are_zero = tally.junk == 0 && tally.good == 0;
  return (Verdict){.folder = folders[mf_choose_folder(tally)], .underflow = underflow};
}
