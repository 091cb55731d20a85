// Looks for an order of a message's words that the old filter files somewhere else.
import ./mail { Counts, Folder, Totals }
import ./old_filter { OldFilter }

// A product that's nearly gone can stick just above zero while its factors are over a half, so the
// two sorted orders give each product its best chance, and its worst.
pub table Order  | description: Str {
  reversed       | "its words reversed"
  junkiest_first | "its junkiest words first"
  junkiest_last  | "its junkiest words last"
}

pub data Reordering { order: Order, folder: Folder }

// Returns the first order that leads to a folder other than `as_written`.
pub fn find_reordering(words: [Counts], totals: Totals, as_written: Folder) -> Reordering? {
  claim if result is some(found) { found.folder != as_written }

  for order in Order.all {
    folder = OldFilter.score(arranged(words, totals, order), totals).folder
    if folder != as_written { return Reordering { order, folder } }
  }

  none
}

fn arranged(take words: List<Counts>, totals: Totals, order: Order) -> List<Counts> {
  // **Same words.** Reordering adds no word, and drops none.
  claim is_permutation(result, old words)

  match order {
    :reversed => words.reverse()
    :junkiest_first => words.sort_by(counts => -junkiness(counts, totals))
    :junkiest_last => words.sort_by(counts => junkiness(counts, totals))
  }

  words
}

// Sorts words as the old filter's chances would.
fn junkiness(counts: Counts, totals: Totals) -> F64 {
  if not counts.is_known() { return 0.4 }
  junk_rate = F64(counts.junk) / F64(totals.junk)
  junk_rate / (junk_rate + F64(counts.good) / F64(totals.good))
}
