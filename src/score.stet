// The new scorer, which multiplies the tempered odds of a message's strongest distinct words.
import ./clue { Clue, tempered_odds }
import ./mail { Folder }
import ./odds { Odds }
import ./training { Training }

pub const max_clues = 15

// The clues are in order of rank, and `odds` is their product.
pub data Score { clues: List<Clue>, odds: Odds }

pub fn Score.folder(self) -> Folder { @odds.folder() }

pub fn score(training: Training, words: [Text]) -> Score {
  // **No known words.** Such a message is always unsure.
  claim if every word in words { not training.knows(word) } { result.folder() == :unsure }

  // **Exact.** The score is the product of its clues, with nothing rounded.
  claim is_product(result.odds, result.clues)

  // **Its own words.** Each clue is a known word of the message, with that word's tempered odds.
  claim every clue in result.clues { is_clue_from(training, words, clue) }

  // **No junk without cause.** A junk message has a word that's commoner in junk than in good mail.
  claim if result.folder() == :junk {
    any word in words { is_commoner_in_junk(training, word) }
  }

  scored = score_distinct(training, distinct(words))
  prove if scored.clues.size > 0 { is_clue_from(training, words, scored.clues[0]) }
  prove every clue in scored.clues {
    if clue.points_to_junk() { is_commoner_in_junk(training, clue.word) }
  }

  scored
}

// **Order and repeats.** Two messages that are made of the same words get the same score.
pub proof fn order_and_repeats_are_ignored(training: Training, first: [Text], second: [Text]) {
  require every word in first { second.has(word) }
  require every word in second { first.has(word) }

  claim score(training, first) == score(training, second)

  same_members_sorted(distinct(first), distinct(second), (a, b) => a < b)
}

spec fn is_commoner_in_junk(training: Training, word: Text) -> Bool {
  counts = training.counts_of(word)
  counts.junk * training.totals.good > counts.good * training.totals.junk
}

spec fn is_clue_from(training: Training, words: [Text], clue: Clue) -> Bool {
  words.has(clue.word)
    and training.knows(clue.word)
    and clue.is_tempered_from(training.counts_of(clue.word), training.totals)
}

spec fn junk_product(clues: [Clue]) -> Int {
  last = clues.last() else return 1
  junk_product(clues[..clues.size - 1]) * last.odds.junk.value()
}

spec fn good_product(clues: [Clue]) -> Int {
  last = clues.last() else return 1
  good_product(clues[..clues.size - 1]) * last.odds.good.value()
}

spec fn is_product(odds: Odds, clues: [Clue]) -> Bool {
  odds.junk.value() == junk_product(clues) and odds.good.value() == good_product(clues)
}

fn distinct(words: [Text]) -> List<Text> {
  claim result.strictly_sorted((a, b) => a < b)
  claim every word in result { words.has(word) }
  claim every word in words { result.has(word) }

  var sorted = copy words
  sorted.sort()
  sorted.dedup()
  sorted
}

fn score_distinct(training: Training, words: [Text]) -> Score {
  claim is_product(result.odds, result.clues)
  claim every clue in result.clues { is_clue_from(training, words, clue) }
  claim if result.folder() == :junk {
    any clue in result.clues { clue.points_to_junk() }
  }

  clues = strongest(known_clues(training, words))
  Score { odds: combined(clues), clues }
}

fn known_clues(training: Training, words: [Text]) -> List<Clue> {
  claim every clue in result { is_clue_from(training, words, clue) }

  var clues = List<Clue>()
  for word in words {
    invariant every clue in clues { is_clue_from(training, words, clue) }

    if training.knows(word) { clues.push(clue_for(training, word)) }
  }

  clues
}

fn clue_for(training: Training, word: Str) -> Clue {
  Clue { word, odds: tempered_odds(training.counts_of(word), training.totals) }
}

fn strongest(take clues: List<Clue>) -> List<Clue> {
  claim result.size == min(old clues.size, max_clues)
  claim every clue in result { (old clues).has(clue) }

  clues.sort_with((a, b) => a.outranks(b))
  clues.truncate(max_clues)
  clues
}

fn combined(clues: [Clue]) -> Odds {
  claim is_product(result, clues)
  claim if every clue in clues { not clue.points_to_junk() } {
    result.junk.value() <= result.good.value()
  }

  var product = odds.even()
  for at, clue in clues {
    invariant is_product(product, clues[..at])
    invariant if every done in clues[..at] { not done.points_to_junk() } {
      product.junk.value() <= product.good.value()
    }

    product = product.times(clue.odds)
  }

  product
}
