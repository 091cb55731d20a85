// The rules of the new scorer that compare two runs or start from the training mail, and then the
// terms that its claims use. None of this runs.
part of score

// **Order and repeats.** Two messages that are made of the same words get the same score.
pub proof fn order_and_repeats_are_ignored(
  training: Training,
  first: [Text],
  second: [Text],
  settings: Settings,
) {
  require every word in first { second.has(word) }
  require every word in second { first.has(word) }

  claim score(training, first, settings) == score(training, second, settings)

  same_members_sorted(distinct(first), distinct(second), (a, b) => a < b)
}

// **Fewer clues.** One ranking serves for every lower limit, and for every threshold.
pub proof fn fewer_clues_are_the_first(
  training: Training,
  words: [Text],
  more: Settings,
  fewer: Settings,
) {
  require fewer.balance == more.balance and fewer.clues <= more.clues

  claim if score(training, words, more) returns wide
      and score(training, words, fewer) returns narrow {
    narrow.clues == wide.clues.first_items(fewer.clues)
  }
}

// **Moving the inbox threshold.** These compare two runs that differ in nothing else.
pub proof fn inbox_threshold_only_moves_the_inbox(
  training: Training,
  words: [Text],
  lower: Settings,
  higher: Settings,
) {
  require lower.balance == higher.balance and lower.clues == higher.clues
  require lower.junk_above == higher.junk_above
  require lower.inbox_below.ten_thousandths <= higher.inbox_below.ten_thousandths

  // It never changes a score.
  claim if score(training, words, lower) returns low
      and score(training, words, higher) returns high {
    low.clues == high.clues and low.odds.ratio() == high.odds.ratio()
  }

  // It never moves a message into junk or out of it.
  claim (score(training, words, lower).folder() == :junk)
    == (score(training, words, higher).folder() == :junk)

  // Raising it never takes a message out of the inbox.
  claim if score(training, words, lower).folder() == :inbox {
    score(training, words, higher).folder() == :inbox
  }

  if score(training, words, lower) returns low {
    below_one_is_below_a_higher(low.odds.ratio(), lower.inbox_below, higher.inbox_below)
  }
}

// **From the training mail.** These leave out the counts, so a slip in counting can't satisfy them.
pub proof fn folders_rest_on_the_training_mail(
  training_mail: [Message],
  words: [Text],
  settings: Settings,
) {
  // A message that shares no word with the training mail is unsure.
  claim if Training(training_mail) returns training {
    if every message in training_mail {
      every word in words { not message.words.has(word) }
    } {
      score(training, words, settings).folder() == :unsure
    }
  }

  // A message is never junk unless it shares a word with a junk message.
  claim if Training(training_mail) returns training {
    if score(training, words, settings).folder() == :junk {
      any word in words {
        any message in training_mail { message.label == :junk and message.words.has(word) }
      }
    }
  }
}

// This is positive above the junk threshold, and 0 exactly on it.
pub spec fn Score.excess(self) -> Int { @odds.ratio().excess_over(@settings.junk_above) }

// What an explanation relies on, which follows from the claims of `score`.
pub spec fn Score.is_drawn_from(self, training: Training, words: [Text]) -> Bool {
  is_product(@odds, @clues)
    and has_distinct_words(@clues)
    and is_ranked(@clues)
    and every clue in @clues { is_clue_from(training, words, clue, @settings.balance) }
}

// True if the word is a clue, or every place is taken by a clue that it doesn't outrank.
pub spec fn Score.uses_or_beats(self, training: Training, word: Text) -> Bool {
  ratio = new_ratio(training, word, @settings.balance)
  (any clue in @clues { clue.word == word })
    or (@clues.size == @settings.clues
      and every clue in @clues { not ratio.ranks_before(clue.odds.ratio()) })
}

// The odds that the new filter gives to a known word.
pub spec fn new_ratio(training: Training, word: Text, balance: Bool) -> Ratio {
  tempered_ratio(training.counts_of(word), training.totals, balance)
}

spec fn is_commoner_in_junk(training: Training, word: Text) -> Bool {
  counts = training.counts_of(word)
  counts.junk * training.totals.good > counts.good * training.totals.junk
}

spec fn is_clue_from(training: Training, words: [Text], clue: Clue, balance: Bool) -> Bool {
  words.has(clue.word)
    and training.knows(clue.word)
    and clue.odds.ratio() == new_ratio(training, clue.word, balance)
}

spec fn has_distinct_words(clues: [Clue]) -> Bool {
  every j in 0..clues.size {
    every i in 0..j { clues[i].word != clues[j].word }
  }
}

spec fn is_ranked(clues: [Clue]) -> Bool { clues.sorted((a, b) => a.ranks_before(b)) }

pub spec fn junk_product(clues: [Clue]) -> Int {
  last = clues.last() else return 1
  junk_product(clues[..clues.size - 1]) * last.odds.junk.value()
}

pub spec fn good_product(clues: [Clue]) -> Int {
  last = clues.last() else return 1
  good_product(clues[..clues.size - 1]) * last.odds.good.value()
}

spec fn is_product(odds: Odds, clues: [Clue]) -> Bool {
  odds.junk.value() == junk_product(clues) and odds.good.value() == good_product(clues)
}
