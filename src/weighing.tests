import ./fixtures { is_same_score }
import ./old_filter { OldFilter }

const totals = Totals { junk: 200, good: 400 }

fn term(word: Str, junk: Int, good: Int, times: Size = 1) -> Term {
  Term { word, odds: Odds(junk, good), times }
}

test "the old odds come from a word's rates, up to 99 to 1" {
  expect is_same_score(old_odds(Counts { junk: 3, good: 2 }, totals), Odds(3, 1))
  expect is_same_score(old_odds(Counts { junk: 1, good: 0 }, totals), Odds(99, 1))
  expect is_same_score(old_odds(Counts { junk: 1, good: 400 }, totals), Odds(1, 99))
  expect is_same_score(old_odds(Counts { junk: 0, good: 0 }, totals), Odds(4, 6))
}

test "the old limits leave a chance of exactly 0.01 or 0.99 as it is" {
  (given, kept) =
    each((Odds(198, 2), Odds(99, 1)), (Odds(199, 2), Odds(99, 1)), (Odds(197, 2), Odds(197, 2)))
  expect is_same_score(within_old_limits(given.junk, given.good), kept)
  expect is_same_score(within_old_limits(given.good, given.junk), Odds {
    junk: kept.good,
    good: kept.junk,
  })
}

test "thousands of words cancel exactly, and a tie is junk by the old rule" {
  balanced = [term("a", 99, 1, 5000), term("b", 1, 9, 5000), term("c", 1, 11, 5000)]
  expect old_rule_folder(balanced) == :unsure
  expect old_rule_folder(balanced + [term("d", 3, 1, 2)]) == :junk
  expect old_rule_folder(balanced + [term("d", 899, 100)]) == :unsure
}

type Seen = Size where it <= 200

// Twelve words are too few to underflow, so the two can only differ by rounding at a threshold.
test "it agrees with the C scorer on short messages" (seen: List<(Seen, Seen)>) {
  words = seen.first_items(12).map(((junk, good)) => Counts { junk, good })
  terms = words.map(counts => Term { word: "", odds: old_odds(counts, totals), times: 1 })
  verdict = OldFilter.score(words, totals)
  expect verdict.underflow is none

  nudged = [term("", 10_000, 10_001), term("", 10_001, 10_000)]
  expect nudged.any(nudge => old_rule_folder(terms + [nudge]) == verdict.folder)
}

test "movers are the words that pulled the way that the score went" {
  before = [term("up", 1, 4), term("same", 2, 1), term("far", 1, 9, 3), term("down", 5, 1)]
  after = [term("same", 4, 2), term("far", 1, 9), term("down", 2, 1)]
  expect movers(before, after, is_upward: true) == ["far", "up"]
  expect movers(before, after, is_upward: false) == ["down"]
}

test "a word is a mover even if its weight changed by too little for a float" {
  before = [term("slight", 1 << 60, (1 << 60) + 1)]
  expect movers(before, [], is_upward: true) == ["slight"]
  expect movers(before, [], is_upward: false).is_empty()
}
