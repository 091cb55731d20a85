// Ties the lists of terms that explain.stet multiplies to the stages that they stand for.
part of repairs

pub spec fn Scoring.times_counted(self, stage: Stage, words: [Text], word: Text) -> Int {
  if not @counts_word(stage, word) { return 0 }
  if counts_repeats(stage) { words.count_of(word) } else if words.has(word) { 1 } else { 0 }
}

// True if the terms, in any order, count each of the words as the stage does.
pub spec fn Scoring.tallies(self, stage: Stage, terms: [Term], words: [Text]) -> Bool {
  terms.all_distinct(term => term.word)
    and (every term in terms {
      term.odds.ratio() == @odds_of(stage, term.word)
        and term.times == @times_counted(stage, words, term.word)
    })
    and every word in words {
      if @counts_word(stage, word) {
        any term in terms { term.word == word }
      }
    }
}

pub proof fn tally_has_the_product(scoring: Scoring, stage: Stage, terms: [Term], words: [Text]) {
  require scoring.tallies(stage, terms, words)
  claim product_of(terms) == scoring.product(stage, words)
  decreases words.size

  if words.size == 0 {
    uncounted_terms_say_nothing(terms)
    return
  }

  word = words[words.size - 1]
  earlier = words[..words.size - 1]
  prove every other: Text {
    words.count_of(other) == earlier.count_of(other) + (if other == word { 1 } else { 0 })
  }

  if scoring.counts_word(stage, word) and (counts_repeats(stage) or not earlier.has(word)) {
    at = terms.find_where(term => term.word == word) else 0
    prove at < terms.size and terms[at].word == word and terms[at].times > 0
    fewer = terms.with_item_at(at, Term { ..terms[at], times: terms[at].times - 1 })
    tally_has_the_product(scoring, stage, fewer, earlier)
    one_more_time(terms, fewer, at)
  } else {
    tally_has_the_product(scoring, stage, terms, earlier)
  }
}

proof fn uncounted_terms_say_nothing(terms: [Term]) {
  require every term in terms { term.times == 0 }
  claim product_of(terms) == no_evidence()
}

proof fn one_more_time(terms: [Term], fewer: [Term], at: Int) {
  require 0 <= at < terms.size and fewer.size == terms.size
  require every other in 0..terms.size { other == at or fewer[other] == terms[other] }
  require fewer[at].odds == terms[at].odds and fewer[at].times == terms[at].times - 1
  claim product_of(terms) == product_of(fewer).times(terms[at].odds.ratio())

  last = terms.size - 1
  if at < last {
    one_more_time(terms[..last], fewer[..last], at)
  } else {
    prove fewer[..last] == terms[..last]
  }
}

pub proof fn clues_have_the_product(clues: [Clue], terms: [Term]) {
  require terms.size == clues.size
  require every at, term in terms { term.odds == clues[at].odds and term.times == 1 }
  claim product_of(terms) == Ratio { junk: junk_product(clues), good: good_product(clues) }

  if clues.size > 0 {
    clues_have_the_product(clues[..clues.size - 1], terms[..terms.size - 1])
  }
}
