// A message's terms as the old filter weighs them, and after each repair to how it does that.
import ./clue { tempered_odds }
import ./explain { Reweighing }
import ./repairs { Scoring, stages_around }
import ./score { Score, new_ratio }
import ./training { Training }
import ./weighing { Term, limited, old_odds, old_ratio, within_old_limits }

// Makes one repair, to terms that have had all the earlier ones.
pub fn reweighed(
  scoring: ProofOnly<Scoring>,
  repair: Reweighing,
  before: [Term],
  training: Training,
  scored: Score,
) -> List<Term> {
  proved require scoring.is_of(training, scored)
  proved require scoring.has_terms(stages_around(repair).0, before)
  claim scoring.has_terms(stages_around(repair).1, result) by { cases repair }

  balance = scored.settings.balance
  match repair {
    :unknown_words => before.filter(term => training.knows(term.word))
    :repeats => before.map(term => Term { ..term, times: 1 })
    :rare_words => before.map(term => tempered(term, training, balance))
    :limits => before.map(term => unlimited(term, training, balance))
    :weak_clues => before.filter(term => not scored.outweighs(term.odds))
    :tied_clues => scored.clues.map(clue => Term { word: clue.word, odds: clue.odds, times: 1 })
  }
}

// Gives the word its new chance, but still keeps that between 0.01 and 0.99.
fn tempered(term: Term, training: Training, balance: Bool) -> Term {
  odds = tempered_odds(training.counts_of(term.word), training.totals, balance)
  Term { ..term, odds: within_old_limits(odds.junk, odds.good) }
}

// A chance that was held back is now 99 to 1 or 1 to 99, so no other is worked out again.
fn unlimited(term: Term, training: Training, balance: Bool) -> Term {
  spec new_odds = new_ratio(training, term.word, balance)
  claim result.word == term.word and result.times == term.times
  claim if term.odds.ratio() == limited(new_odds) { result.odds.ratio() == new_odds }

  if term.odds.junk.to_int() != 99 and term.odds.good.to_int() != 99 { return term }
  Term { ..term, odds: tempered_odds(training.counts_of(term.word), training.totals, balance) }
}

// The terms before any repair.
pub fn old_terms(training: Training, words: [Text]) -> List<Term> {
  claim result.all_distinct(term => term.word)
  claim every word in words {
    any term in result { term.word == word }
  }

  claim every term in result {
    words.has(term.word)
      and term.times == words.count_of(term.word)
      and term.odds.ratio() == old_ratio(training.counts_of(term.word), training.totals)
  }

  var occurrences = Map<Text, Size>()
  for at, word in words {
    invariant every seen in words[..at] { occurrences.has(seen) }
    invariant every seen, times in occurrences { times > 0 and times == words[..at].count_of(seen) }

    occurrences.get_or_insert(word, 0) += 1
  }

  occurrences.map((word, times) => {
    Term { word, odds: old_odds(training.counts_of(word), training.totals), times }
  })
}
