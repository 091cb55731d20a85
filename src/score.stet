// The new scorer, which multiplies the tempered odds of a message's strongest distinct words.
import ./clue { Clue, tempered_odds }
import ./mail { Folder }
import ./odds { Odds }
import ./training { Training }

pub const max_clues = 15

// The clues are in order of rank, and `odds` is their product.
pub data Score { clues: List<Clue>, odds: Odds }

pub fn Score.folder(self) -> Folder { @odds.folder() }

pub fn score(training: Training, words: [Text]) -> Score {
  score_distinct(training, distinct(words))
}

fn distinct(words: [Text]) -> List<Text> {
  var sorted = words.sorted()
  sorted.dedup()
  sorted
}

fn score_distinct(training: Training, words: [Text]) -> Score {
  known = words.filter(word => training.knows(word))
  clues = strongest(known.map(word => clue_for(training, word)))
  Score { odds: combined(clues), clues }
}

fn clue_for(training: Training, word: Str) -> Clue {
  Clue { word, odds: tempered_odds(training.counts_of(word), training.totals) }
}

fn strongest(take clues: List<Clue>) -> List<Clue> {
  clues.sort_with((a, b) => a.outranks(b))
  clues.truncate(max_clues)
  clues
}

fn combined(clues: [Clue]) -> Odds {
  var product = odds.even()
  for clue in clues { product = product.times(clue.odds) }
  product
}
