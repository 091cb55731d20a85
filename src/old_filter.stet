// The older filter in legacy/, which is written in C. old_filter.c answers the port.

pub port OldFilter {
  // Returns the text's words in order, repeats and all, with A to Z in lower case.
  split(text: Str) readonly -> List<Text>
}
