#include "mailfilter.h"

/* Returns the length in bytes of the separator that `text` starts with, or 0 if it starts with part
   of a word. `left` is at least 1. */
static size_t separator_length(const unsigned char *text, size_t left) {
  unsigned char c = text[0];
  if (c < 0x80) {
    int is_letter = (c >= 'a' && c <= 'z') || (c >= 'A' && c <= 'Z');
    return is_letter || (c >= '0' && c <= '9') || c == '$' ? 0 : 1;
  }

  /* U+0080 to U+00BF: the hard space, angle quotes and other signs. */
  if (c == 0xc2 && left >= 2) return 2;

  /* U+2000 to U+207F: curly quotes, dashes and odd spaces. */
  if (c == 0xe2 && left >= 3 && (text[1] == 0x80 || text[1] == 0x81)) return 3;

  return 0;
}

size_t mf_next_word(const char *text, size_t size, size_t *at, char *word) {
  size_t length = 0;
  while (*at < size) {
    size_t gap = separator_length((const unsigned char *)text + *at, size - *at);
    if (gap == 0) {
      char c = text[(*at)++];
      word[length++] = c >= 'A' && c <= 'Z' ? c - 'A' + 'a' : c;
    } else if (length == 0) {
      *at += gap;
    } else {
      break;
    }
  }

  return length;
}
