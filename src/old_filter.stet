// The older filter in legacy/, which is written in C. old_filter.c answers the port.
import ./mail { Counts, Folder, Totals }

pub data Underflow {
  position: Size,          // of the word that first took a product below a float's full precision
  both_vanished: Bool,     // at the end, so that the folder owes nothing to the words
  folder_without: Folder,  // if the floats rounded as they do, but could be as small as they like
}

pub data Verdict { folder: Folder, underflow: Underflow? }

pub fn Verdict.folder_without_underflow(self) -> Folder { @underflow?.folder_without else @folder }

pub port OldFilter {
  // Returns the text's words in order, repeats and all, with A to Z in lower case.
  split(text: Str) readonly -> List<Text>

  // Takes the counts of each of a message's words, in order. An unknown word's are both 0.
  score(words: [Counts], totals: Totals) readonly -> Verdict
}
