// Answers the port in old_filter.stet by calling the older filter.
// files: legacy
// cc: -ffp-contract=off -Ilegacy legacy/mailfilter.c
#include <float.h>
#include <stdlib.h>
#include "mailfilter.h"
#include "stet.h"

static TextList old_filter_split(Text text) {
  char *word = malloc(text.size + 1);
  if (!word) abort();

  TextList words = {0};
  size_t at = 0, length;
  while ((length = mf_next_word(text.data, text.size, &at, word)) > 0) {
    stet_push(&words, stet_text(word, length));
  }

  free(word);
  return words;
}

// A float can stick just above zero long after the product that it stands for has become too small
// for it, so the same product is also kept in a double.
static bool has_vanished(float product, double wide_product) {
  return product == 0 || wide_product < FLT_TRUE_MIN;
}

// Returns the folder that the old filter would choose if its floats could be as small as they like.
// A product that's getting small is lifted by a power of two, which doesn't change how it rounds.
static enum mf_folder folder_without_underflow(CountsList words, struct mf_counts trained) {
  const float lift = 0x1p32f;
  struct mf_tally tally = mf_start();
  size_t junk_lifts = 0, good_lifts = 0;
  for (size_t i = 0; i < words.size; i++) {
    mf_add_word(&tally, (struct mf_counts){words.data[i].junk, words.data[i].good}, trained);
    for (; tally.junk < 1 / lift; junk_lifts++) tally.junk *= lift;
    for (; tally.good < 1 / lift; good_lifts++) tally.good *= lift;
  }

  // Lifts that both products had cancel out. Undoing the rest can only make one underflow when it's
  // so far below the other that the score is nowhere near a threshold.
  for (; junk_lifts > good_lifts; junk_lifts--) tally.junk /= lift;
  for (; good_lifts > junk_lifts; good_lifts--) tally.good /= lift;
  return mf_choose_folder(tally);
}

static Verdict old_filter_score(CountsList words, Totals totals) {
  static const Folder folders[] = {
    [MF_INBOX] = Folder_inbox, [MF_UNSURE] = Folder_unsure, [MF_JUNK] = Folder_junk,
  };

  struct mf_counts trained = {totals.junk, totals.good};
  struct mf_tally tally = mf_start();
  double wide_junk = 1, wide_good = 1;
  UnderflowOrNone underflow = {0};
  for (size_t i = 0; i < words.size; i++) {
    struct mf_counts word = {words.data[i].junk, words.data[i].good};
    mf_add_word(&tally, word, trained);

    struct mf_tally factors = mf_start();
    mf_add_word(&factors, word, trained);
    wide_junk *= factors.junk;
    wide_good *= factors.good;

    if (!underflow.is_some && (tally.junk < FLT_MIN || tally.good < FLT_MIN)) {
      underflow.is_some = true;
      underflow.value.position = i;
    }
  }

  Folder folder = folders[mf_choose_folder(tally)];
  underflow.value.folder_without = folders[folder_without_underflow(words, trained)];

  // A product just below FLT_MIN can lose its last digit by rounding up to it. The loop sees that
  // at the next word, so it only misses it at the last.
  if (!underflow.is_some && underflow.value.folder_without != folder) {
    underflow.is_some = true;
    underflow.value.position = words.size - 1;
  }

  underflow.value.both_vanished =
    has_vanished(tally.junk, wide_junk) && has_vanished(tally.good, wide_good);
  return (Verdict){.folder = folder, .underflow = underflow};
}
