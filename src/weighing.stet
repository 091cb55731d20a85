// A message's evidence, weighed word by word in exact arithmetic. It can stand for the old filter,
// the new one, or any filter in between.
import big
import ./clue { rates }
import ./mail { Counts, Folder, Totals }
import ./odds { Odds, Ratio, no_evidence }
import ./threshold { old_inbox_threshold, old_junk_threshold }

// A distinct word, whose odds are multiplied in `times` times.
pub data Term { word: Text, odds: Odds, times: Size }

// The odds that legacy/mailfilter.c means a word to have, before they're rounded to floats.
pub fn old_odds(counts: Counts, totals: Totals) -> Odds {
  claim result.ratio() == old_ratio(counts, totals)

  if not counts.is_known() { return Odds(2, 3) }

  (junk, good) = rates(counts, totals)
  within_old_limits(junk, good)
}

// The odds of `junk` to `good`, with the chance kept between 0.01 and 0.99.
pub fn within_old_limits(junk: big.Integer, good: big.Integer) -> Odds {
  proved require junk.value() >= 0 and good.value() >= 0 and junk.value() + good.value() > 0
  claim result.ratio() == limited(Ratio { junk: junk.value(), good: good.value() })

  if junk.compare(good.mul_int(99)) > 0 { return Odds(99, 1) }
  if good.compare(junk.mul_int(99)) > 0 { return Odds(1, 99) }
  Odds { junk, good }
}

// An unknown word has a chance of 0.4, and a known word's is kept between 0.01 and 0.99.
pub spec fn old_ratio(counts: Counts, totals: Totals) -> Ratio {
  claim result.is_positive()

  if counts.junk + counts.good == 0 { return Ratio { junk: 2, good: 3 } }
  limited(Ratio { junk: counts.junk * totals.good, good: counts.good * totals.junk })
}

// A chance that's above 0.99 or below 0.01 is brought back to that limit.
pub spec fn limited(ratio: Ratio) -> Ratio {
  total = ratio.junk + ratio.good
  if 100 * ratio.junk > 99 * total { return Ratio { junk: 99, good: 1 } }
  if 100 * ratio.junk < total { Ratio { junk: 1, good: 99 } } else { ratio }
}

// By the old rule, junk takes a score of 0.9 or more, and the inbox takes one below 0.2.
pub spec fn old_rule(ratio: Ratio) -> Folder {
  total = ratio.junk + ratio.good
  if 10 * ratio.junk >= 9 * total { return :junk }
  if 10 * ratio.junk < 2 * total { :inbox } else { :unsure }
}

pub spec fn product_of(terms: [Term]) -> Ratio {
  last = terms.last() else return no_evidence()
  product_of(terms[..terms.size - 1]).times(last.odds.ratio().power(last.times))
}

// The folder under the old filter's thresholds, by which a tie is junk.
pub fn old_rule_folder(terms: [Term]) -> Folder {
  claim result == old_rule(product_of(terms))

  total = product(terms)
  if not total.is_under(old_junk_threshold) { return :junk }
  if total.is_under(old_inbox_threshold) { :inbox } else { :unsure }
}

// Multiplying halves keeps the two factors about the same size, which is much quicker for a long
// message than multiplying in one term at a time.
fn product(terms: [Term]) -> Odds {
  claim result.ratio() == product_of(terms)

  proof product_splits(terms, terms.size / 2)

  match terms {
    [] => odds.even()
    [term] => Odds { junk: term.odds.junk.pow(term.times), good: term.odds.good.pow(term.times) }
    else => product(terms[..terms.size / 2]).times(product(terms[terms.size / 2..]))
  }
}

proof fn product_splits(terms: [Term], at: Int) {
  require 0 <= at <= terms.size
  claim product_of(terms) == product_of(terms[..at]).times(product_of(terms[at..]))

  if at < terms.size { product_splits(terms[..terms.size - 1], at) }
}

// Returns the words whose change of weight moved the score up, or else down, most influential
// first. `after` has no words that `before` lacks, and a word in it has either other odds or fewer
// repeats, but not both.
pub fn movers(before: [Term], after: [Term], is_upward: Bool) -> List<Text> {
  proved require before.all_distinct(term => term.word) and after.all_distinct(term => term.word)
  claim are_shifted_words(result, before, after, is_upward)

  repaired = Map.of(after, term => (term.word, term))
  var moves = List<(Text, F64)>()
  for at, term in before {
    invariant moves.all_distinct(move => move.0)
    invariant every move in moves {
      any done in before[..at] { done.word == move.0 and done.is_shifted_in(after, is_upward) }
    }

    invariant every done in before[..at] {
      if done.is_shifted_in(after, is_upward) {
        any move in moves { move.0 == done.word }
      }
    }

    next = repaired.get(term.word)
    prove next == after.first_where(other => other.word == term.word)
    if term.is_shifted(next, is_upward) {
      moves.push((term.word, ((next?.pull() else 0.0) - term.pull()).abs()))
    }
  }

  moves.sort_by(((word, distance)) => (-distance, word[..]))
  moves.map(((word, _)) => word)
}

// True if the score moves that way when the term becomes `next`, or is dropped.
fn Term.is_shifted(self, next: read Term?, is_upward: Bool) -> Bool {
  // Each time that the word no longer counts, even odds take its place.
  new_odds = if next is some(kept) and kept.times == @times { kept.odds } else { odds.even() }
  if is_upward { new_odds.is_above(@odds) } else { @odds.is_above(new_odds) }
}

pub spec fn are_shifted_words(
  words: [Text],
  before: [Term],
  after: [Term],
  is_upward: Bool,
) -> Bool {
  words.all_distinct(word => word)
    and (every word in words {
      any term in before { term.word == word and term.is_shifted_in(after, is_upward) }
    })
    and every term in before {
      if term.is_shifted_in(after, is_upward) { words.has(term.word) }
    }
}

pub spec fn Term.is_shifted_in(self, after: [Term], is_upward: Bool) -> Bool {
  match after.first_where(term => term.word == @word) {
    some(kept) if kept.times == @times => @odds.ratio().shifts_to(kept.odds.ratio(), is_upward)
    else => @odds.ratio().shifts_to(no_evidence(), is_upward)
  }
}

// What the term adds to the logarithm of the odds. This only ranks words, and never picks a folder.
fn Term.pull(self) -> F64 {
  ratio = @odds.junk.divide_to_float(@odds.good) else panic("one word's odds fit in a float")
  F64(@times) * ratio.ln()
}
