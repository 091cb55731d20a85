// Looks for an order of a message's words that the old filter files somewhere else.
import ./mail { Counts, Folder, Totals }
import ./old_filter { OldFilter }

// A product that's nearly gone can stick just above zero while its factors are over a half, so the
// two sorted orders give each product its best chance, and its worst.
pub table Order  | description: Str {
  reversed       | "its words reversed"
  junkiest_first | "its junkiest words first"
  junkiest_last  | "its junkiest words last"
}

pub data Reordering { order: Order, folder: Folder }

// Returns the first order that leads to a folder other than `as_written`.
pub fn find_reordering(words: [Counts], totals: Totals, as_written: Folder) -> Reordering? {
  // **Really moved.** The folder is the old scorer's own for that order, and is a different one.
  claim if result is some(found) {
    was_filed_in(found.folder, words, totals, found.order) and found.folder != as_written
  }

  // **None missed.** Order is only cleared if all three orders left the message where it was.
  claim if result is none {
    every order: Order { was_filed_in(as_written, words, totals, order) }
  }

  for order in Order.all {
    folder = OldFilter.score(arranged(words, totals, order), totals).folder
    if folder != as_written { return Reordering { order, folder } }
  }

  none
}

// True if the C scorer was given the words in that order, and answered with that folder.
pub spec fn was_filed_in(folder: Folder, words: [Counts], totals: Totals, order: Order) -> Bool {
  any OldFilter.score(asked, trained) returned verdict {
    is_arranged(asked, words, totals, order) and trained == totals and verdict.folder == folder
  }
}

// True if `list` has the same words, with none added or dropped, in the order that's named.
spec fn is_arranged(list: [Counts], words: [Counts], totals: Totals, order: Order) -> Bool {
  is_permutation(list, words) and match order {
    :reversed => list == words.reversed()
    :junkiest_first => list.sorted((a, b) => junkiness(a, totals) > junkiness(b, totals))
    :junkiest_last => list.sorted((a, b) => junkiness(a, totals) < junkiness(b, totals))
  }
}

fn arranged(take words: List<Counts>, totals: Totals, order: Order) -> List<Counts> {
  claim is_arranged(result, old words, totals, order)

  match order {
    :reversed => words.reverse()
    :junkiest_first => words.sort_by(counts => -junkiness(counts, totals))
    :junkiest_last => words.sort_by(counts => junkiness(counts, totals))
  }

  words
}

// Sorts words as the old filter's chances would.
fn junkiness(counts: Counts, totals: Totals) -> F64 {
  if not counts.is_known() { return 0.4 }
  junk_rate = F64(counts.junk) / F64(totals.junk)
  junk_rate / (junk_rate + F64(counts.good) / F64(totals.good))
}
