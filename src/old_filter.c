// Answers the port in old_filter.stet by calling the older filter.
// files: legacy
// cc: -ffp-contract=off -Ilegacy legacy/mailfilter.c
#include <float.h>
#include <stdlib.h>
#include "mailfilter.h"
#include "stet.h"

static TextList old_filter_split(Text text) {
  char *word = malloc(text.size + 1);
  if (!word) abort();

  TextList words = {0};
  size_t at = 0, length;
  while ((length = mf_next_word(text.data, text.size, &at, word)) > 0) {
    stet_push(&words, stet_text(word, length));
  }

  free(word);
  return words;
}

// A float can stick just above zero long after the product that it stands for has become too small
// for it, so the same product is also kept in a double.
static bool has_vanished(float product, double wide_product) {
  return product == 0 || wide_product < FLT_TRUE_MIN;
}

static Verdict old_filter_score(CountsList words, Totals totals) {
  static const Folder folders[] = {
    [MF_INBOX] = Folder_inbox, [MF_UNSURE] = Folder_unsure, [MF_JUNK] = Folder_junk,
  };

  struct mf_counts trained = {totals.junk, totals.good};
  struct mf_tally tally = mf_start();
  double wide_junk = 1, wide_good = 1;
  UnderflowOrNone underflow = {0};
  for (size_t i = 0; i < words.size; i++) {
    struct mf_counts word = {words.data[i].junk, words.data[i].good};
    mf_add_word(&tally, word, trained);

    struct mf_tally factors = mf_start();
    mf_add_word(&factors, word, trained);
    wide_junk *= factors.junk;
    wide_good *= factors.good;

    if (!underflow.is_some && (tally.junk < FLT_MIN || tally.good < FLT_MIN)) {
      underflow.is_some = true;
      underflow.value.position = i;
    }
  }

  underflow.value.both_vanished =
    has_vanished(tally.junk, wide_junk) && has_vanished(tally.good, wide_good);
  return (Verdict){.folder = folders[mf_choose_folder(tally)], .underflow = underflow};
}
