import ./fixtures { is_same_score }

fn tempered(junk: Size, good: Size, totals: Totals = Totals { junk: 10, good: 10 }) -> Odds {
  tempered_odds(Counts { junk, good }, totals, balance: false)
}

fn balanced(junk: Size, good: Size, totals: Totals) -> Odds {
  tempered_odds(Counts { junk, good }, totals, balance: true)
}

test "a word gets stronger the more it's seen" {
  expect is_same_score(tempered(1, 0), Odds(3, 1))
  expect is_same_score(tempered(4, 0), Odds(9, 1))
  expect is_same_score(tempered(0, 10), Odds(1, 21))
  expect is_same_score(tempered(3, 1), Odds(7, 3))
}

test "a word is judged by its rates, and not its counts" {
  expect is_same_score(tempered(1, 10, Totals { junk: 10, good: 100 }), Odds(1, 1))
}

test "balance counts a word as if both piles were the smaller, even in part of a message" {
  expect is_same_score(balanced(6, 0, Totals { junk: 3000, good: 500 }), Odds(3, 1))
  expect is_same_score(balanced(1, 0, Totals { junk: 3000, good: 500 }), Odds(4, 3))
  expect is_same_score(balanced(0, 1, Totals { junk: 3000, good: 500 }), Odds(1, 3))
  expect is_same_score(balanced(0, 1, Totals { junk: 500, good: 3000 }), Odds(3, 4))
  expect is_same_score(balanced(3, 1, Totals { junk: 10, good: 10 }), tempered(3, 1))
}

test "the largest counts don't overflow" {
  most: Size = 1 << 48
  expect is_same_score(tempered(most, 0, Totals { junk: most, good: most }), Odds(2 * most + 1, 1))
  expect is_same_score(
    balanced(most, 0, Totals { junk: most, good: most - 1 }),
    Odds(2 * most - 1, 1),
  )
}

test "the stronger clue goes first, and good mail wins a tie" {
  junk = Clue { word: "a", odds: Odds(3, 1) }
  good = Clue { word: "b", odds: Odds(2, 6) }
  strong = Clue { word: "c", odds: Odds(4, 1) }
  expect strong.outranks(good) and not good.outranks(strong)
  expect good.outranks(junk) and not junk.outranks(good)
  expect not junk.outranks(junk) and not good.outranks(good)
}
