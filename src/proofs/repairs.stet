// Ties the lists of terms in stages.stet to the stages that they stand for.
part of repairs

pub spec fn Scoring.times_counted(self, stage: Stage, words: [Text], word: Text) -> Int {
  if not @counts_word(stage, word) { return 0 }
  if counts_repeats(stage) { words.count_of(word) } else if words.has(word) { 1 } else { 0 }
}

// True if the terms, in any order, count each of the words as the stage does.
pub spec fn Scoring.tallies(self, stage: Stage, terms: [Term], words: [Text]) -> Bool {
  terms.all_distinct(term => term.word)
    and (every term in terms {
      term.odds.ratio() == @odds_of(stage, term.word)
        and term.times == @times_counted(stage, words, term.word)
    })
    and every word in words {
      if @counts_word(stage, word) {
        any term in terms { term.word == word }
      }
    }
}

// Each word that's taken off the end takes at most one repeat off its term.
pub proof fn tally_has_the_product(scoring: Scoring, stage: Stage, terms: [Term], words: [Text]) {
  require scoring.tallies(stage, terms, words)
  claim product_of(terms) == scoring.product(stage, words)
  decreases words.size

  if words.size == 0 {
    uncounted_terms_say_nothing(terms)
    return
  }

  word = words[words.size - 1]
  earlier = words[..words.size - 1]

  if scoring.counts_word(stage, word) and (counts_repeats(stage) or not earlier.has(word)) {
    at = terms.find_where(term => term.word == word) else 0
    fewer = terms.with_item_at(at, Term { ..terms[at], times: terms[at].times - 1 })
    tally_has_the_product(scoring, stage, fewer, earlier)
    one_more_time(terms, fewer, at)
  } else {
    tally_has_the_product(scoring, stage, terms, earlier)
  }
}

proof fn uncounted_terms_say_nothing(terms: [Term]) {
  require every term in terms { term.times == 0 }
  claim product_of(terms) == no_evidence()
}

proof fn one_more_time(terms: [Term], fewer: [Term], at: Int) {
  require 0 <= at < terms.size and fewer.size == terms.size
  require every other in 0..terms.size { other == at or fewer[other] == terms[other] }
  require fewer[at].odds == terms[at].odds and fewer[at].times == terms[at].times - 1
  claim product_of(terms) == product_of(fewer).times(terms[at].odds.ratio())

  last = terms.size - 1
  if at < last {
    one_more_time(terms[..last], fewer[..last], at)
  } else {
    prove fewer[..last] == terms[..last]
  }
}

pub proof fn last_stage_is_the_new_score(scoring: Scoring) {
  require scoring.score.is_drawn_from(scoring.training, scoring.words)
  claim scoring.product(:strongest, scoring.words) == scoring.score.odds.ratio()

  terms = scoring.score.clues.map(clue => Term { word: clue.word, odds: clue.odds, times: 1 })
  tally_has_the_product(scoring, :strongest, terms, scoring.words)
  clues_have_the_product(scoring.score.clues, terms)
}

proof fn clues_have_the_product(clues: [Clue], terms: [Term]) {
  require terms.size == clues.size
  require every at, term in terms { term.odds == clues[at].odds and term.times == 1 }
  claim product_of(terms) == Ratio { junk: junk_product(clues), good: good_product(clues) }

  if clues.size > 0 {
    clues_have_the_product(clues[..clues.size - 1], terms[..terms.size - 1])
  }
}

pub proof fn clues_are_strong_enough(scoring: Scoring) {
  require scoring.score.is_drawn_from(scoring.training, scoring.words)
  claim every clue in scoring.score.clues { scoring.counts_word(:strong_enough, clue.word) }
}

// True if the terms are the stage's, with none left over from an earlier one.
pub spec fn Scoring.has_terms(self, stage: Stage, terms: [Term]) -> Bool {
  @tallies(stage, terms, @words) and every term in terms { term.times > 0 }
}

// True if the training and the score that the code has are this scoring's, and belong together.
pub spec fn Scoring.is_of(self, training: Training, scored: Score) -> Bool {
  identical(@training, training)
    and identical(@score, scored)
    and scored.is_drawn_from(training, @words)
}

pub spec fn Scoring.reweighs(self, repair: Reweighing, before: [Term], after: [Term]) -> Bool {
  @has_terms(stages_around(repair).0, before)
    and @has_terms(stages_around(repair).1, after)
    and every clue in @score.clues { @counts_word(:strong_enough, clue.word) }
}

proof fn shifted_terms_are_blamed(
  scoring: Scoring,
  repair: Reweighing,
  before: [Term],
  after: [Term],
  is_upward: Bool,
) {
  require scoring.reweighs(repair, before, after)
  claim every term in before {
    term.is_shifted_in(after, is_upward) == scoring.blames(repair, term.word, is_upward)
  } by {
    cases repair
  }
}

// A score can't move unless some word's weight does, in the same direction.
proof fn a_shift_has_a_word(scoring: Scoring, repair: Reweighing, size: Int, is_upward: Bool) {
  require 0 <= size <= scoring.words.size
  require every clue in scoring.score.clues { scoring.counts_word(:strong_enough, clue.word) }
  require every word in scoring.words { not scoring.blames(repair, word, is_upward) }

  first = stages_around(repair).0
  second = stages_around(repair).1
  before = scoring.product(first, scoring.words[..size])
  after = scoring.product(second, scoring.words[..size])
  claim before.is_positive() and after.is_positive() and not before.shifts_to(after, is_upward)

  if size == 0 { return }
  a_shift_has_a_word(scoring, repair, size - 1, is_upward)
  word = scoring.words[size - 1]
  earlier = scoring.words[..size - 1]
  prove if earlier.has(word) { scoring.words.count_of(word) > 1 }
  factors_keep_their_order(
    scoring.product(first, earlier),
    scoring.product(second, earlier),
    scoring.weight(first, earlier, word),
    scoring.weight(second, earlier, word),
    is_upward,
  )
}

proof fn factors_keep_their_order(a: Ratio, b: Ratio, c: Ratio, d: Ratio, is_upward: Bool) {
  require a.is_positive() and b.is_positive() and c.is_positive() and d.is_positive()
  require not a.shifts_to(b, is_upward) and not c.shifts_to(d, is_upward)
  claim a.times(c).is_positive() and b.times(d).is_positive()
  claim not a.times(c).shifts_to(b.times(d), is_upward)
}

// What `movers` returns for a changed folder is the blamed words, and there's at least one.
pub proof fn movers_are_blamed(
  scoring: Scoring,
  repair: Reweighing,
  before: [Term],
  after: [Term],
  named: [Text],
  is_upward: Bool,
) {
  require scoring.reweighs(repair, before, after)

  first = stages_around(repair).0
  second = stages_around(repair).1

  require scoring.folder_at(first) != scoring.folder_at(second)
  require is_upward == (Int(scoring.folder_at(second)) > Int(scoring.folder_at(first)))
  require are_shifted_words(named, before, after, is_upward)

  claim scoring.blames_just(repair, named, is_upward) and named.size > 0

  shifted_terms_are_blamed(scoring, repair, before, after, is_upward)
  if named.size == 0 {
    a_shift_has_a_word(scoring, repair, scoring.words.size, is_upward)
  }
}
