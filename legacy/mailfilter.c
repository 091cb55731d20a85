#include "mailfilter.h"

/* Returns the length in bytes of the separator that `text` starts with, or 0 if it starts with part
   of a word. `left` is at least 1. */
static size_t separator_length(const unsigned char *text, size_t left) {
  unsigned char c = text[0];
  if (c < 0x80) {
    int is_letter = (c >= 'a' && c <= 'z') || (c >= 'A' && c <= 'Z');
    return is_letter || (c >= '0' && c <= '9') || c == '$' ? 0 : 1;
  }

  /* U+0080 to U+00BF: the hard space, angle quotes and other signs. */
  if (c == 0xc2 && left >= 2) return 2;

  /* U+2000 to U+207F: curly quotes, dashes and odd spaces. */
  if (c == 0xe2 && left >= 3 && (text[1] == 0x80 || text[1] == 0x81)) return 3;

  return 0;
}

size_t mf_next_word(const char *text, size_t size, size_t *at, char *word) {
  size_t length = 0;
  while (*at < size) {
    size_t gap = separator_length((const unsigned char *)text + *at, size - *at);
    if (gap == 0) {
      char c = text[(*at)++];
      word[length++] = c >= 'A' && c <= 'Z' ? c - 'A' + 'a' : c;
    } else if (length == 0) {
      *at += gap;
    } else {
      break;
    }
  }

  return length;
}

/* Returns the chance that a message with this word is junk. */
static float junk_chance(struct mf_counts word, struct mf_counts trained) {
  if (word.junk == 0 && word.good == 0) return 0.4f; /* New words are usually innocent. */

  float junk_rate = (float)word.junk / trained.junk;
  float good_rate = (float)word.good / trained.good;
  float chance = junk_rate / (junk_rate + good_rate);
  return chance < 0.01f ? 0.01f : chance > 0.99f ? 0.99f : chance;
}

struct mf_tally mf_start(void) { return (struct mf_tally){1, 1}; }

void mf_add_word(struct mf_tally *tally, struct mf_counts word, struct mf_counts trained) {
  float chance = junk_chance(word, trained);
  tally->junk *= chance;
  tally->good *= 1 - chance;
}

enum mf_folder mf_choose_folder(struct mf_tally tally) {
  float total = tally.junk + tally.good;
  float score = total == 0 ? 0 : tally.junk / total; /* Long messages used to score NaN. */
  return score >= 0.9f ? MF_JUNK : score < 0.2f ? MF_INBOX : MF_UNSURE;
}
