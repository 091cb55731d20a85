fn tempered(junk: Size, good: Size, totals: Totals = Totals { junk: 10, good: 10 }) -> Odds {
  tempered_odds(Counts { junk, good }, totals, balance: false)
}

fn balanced(junk: Size, good: Size, totals: Totals) -> Odds {
  tempered_odds(Counts { junk, good }, totals, balance: true)
}

test "a word gets stronger the more it's seen" {
  expect tempered(1, 0).equals(Odds(3, 1))
  expect tempered(4, 0).equals(Odds(9, 1))
  expect tempered(0, 10).equals(Odds(1, 21))
  expect tempered(3, 1).equals(Odds(7, 3))
}

test "a word is judged by its rates, and not its counts" {
  expect tempered(1, 10, Totals { junk: 10, good: 100 }).equals(Odds(1, 1))
}

test "balance counts a word as if both piles were the smaller, even in part of a message" {
  expect balanced(6, 0, Totals { junk: 3000, good: 500 }).equals(Odds(3, 1))
  expect balanced(1, 0, Totals { junk: 3000, good: 500 }).equals(Odds(4, 3))
  expect balanced(0, 1, Totals { junk: 3000, good: 500 }).equals(Odds(1, 3))
  expect balanced(0, 1, Totals { junk: 500, good: 3000 }).equals(Odds(3, 4))
  expect balanced(3, 1, Totals { junk: 10, good: 10 }).equals(tempered(3, 1))
}

test "the largest counts don't overflow" {
  most: Size = 1 << 48
  expect tempered(most, 0, Totals { junk: most, good: most }).equals(Odds(2 * most + 1, 1))
  expect balanced(most, 0, Totals { junk: most, good: most - 1 }).equals(Odds(2 * most - 1, 1))
}

test "the stronger clue goes first, and good mail wins a tie" {
  junk = Clue { word: "a", odds: Odds(3, 1) }
  good = Clue { word: "b", odds: Odds(2, 6) }
  strong = Clue { word: "c", odds: Odds(4, 1) }
  expect strong.outranks(good) and not good.outranks(strong)
  expect good.outranks(junk) and not junk.outranks(good)
  expect not junk.outranks(junk) and not good.outranks(good)
}
