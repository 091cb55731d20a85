// Shows that a word which a repair is blamed for is just what the step's reason says that it is.
part of review

proof fn blamed_words_fit_their_reasons(scoring: Scoring, steps: [Step]) {
  require scoring.score.is_drawn_from(scoring.training, scoring.words)
  require every word in scoring.words {
    if scoring.training.knows(word) { scoring.score.uses_or_beats(scoring.training, word) }
  }

  require every step in steps { scoring.bears_out(step) }

  claim every step in steps {
    every word in step.words {
      if step.cause is :weights(repair) { fits_its_reason(scoring, repair, word) }
    }
  } by {
    if step.cause is :weights(repair) {
      blamed_word_fits(scoring, repair, word, Int(step.to) > Int(step.from))
    }
  }
}

proof fn blamed_word_fits(scoring: Scoring, repair: Reweighing, word: Text, is_upward: Bool) {
  require scoring.score.is_drawn_from(scoring.training, scoring.words)
  require if scoring.training.knows(word) { scoring.score.uses_or_beats(scoring.training, word) }
  require scoring.blames(repair, word, is_upward)
  claim fits_its_reason(scoring, repair, word)

  if repair == :rare_words {
    counts = scoring.training.counts_of(word)
    tempering_weakens(counts, scoring.training.totals, scoring.score.settings.balance)
  }
}

// Tempering adds the same amount to both sides of a word's odds, so within the limits it either
// weakens the word or leaves it as it was.
proof fn tempering_weakens(counts: Counts, totals: Totals, balance: Bool) {
  require counts.is_known()

  before = old_ratio(counts, totals)
  after = tempered_ratio(counts, totals, balance)
  claim if before.is_above(limited(after)) or limited(after).is_above(before) {
    after.is_weaker_than(before)
  }

  rates = Ratio { junk: counts.junk * totals.good, good: counts.good * totals.junk }
  if balance {
    padding_weakens(rates, 2, max(totals.junk, totals.good), after)
  } else {
    padding_weakens(rates, 2 * (counts.junk + counts.good), rates.junk + rates.good, after)
  }
}

proof fn padding_weakens(rates: Ratio, weight: Int, padding: Int, after: Ratio) {
  require rates.junk >= 0 and rates.good >= 0 and rates.junk + rates.good > 0
  require weight > 0 and padding > 0
  require after
    == Ratio { junk: padding + weight * rates.junk, good: padding + weight * rates.good }

  before = limited(rates)
  claim if before.is_above(limited(after)) or limited(after).is_above(before) {
    after.is_weaker_than(before)
  }
}
