import ./fixtures { threshold }

expect even().folder(threshold(9000)) == :unsure
expect Odds(91, 9).folder(threshold(9000)) == :junk
expect Odds(19, 81).folder(threshold(9000)) == :inbox

test "a score on either threshold is unsure" {
  expect Odds(3, 1).times(Odds(21, 7)).folder(threshold(9000)) == :unsure
  expect Odds(20, 80).folder(threshold(9000)) == :unsure
}

test "the folder turns on a difference that no float could hold" {
  huge = big.Integer.from_int(10).pow(400)
  expect Odds { junk: huge.mul_int(9), good: huge }.folder(threshold(9000)) == :unsure
  expect Odds { junk: huge.mul_int(9).add_int(1), good: huge }.folder(threshold(9000)) == :junk
  expect Odds { junk: huge, good: huge.mul_int(4).add_int(1) }.folder(threshold(9000)) == :inbox
}

test "junk begins just above every threshold, and even odds are never junk" {
  for units in 5000..10_000 {
    (junk, good) = (units << 40, (10_000 - units) << 40)
    expect Odds(junk, good).folder(threshold(units)) == :unsure
    expect Odds(junk + 1, good).folder(threshold(units)) == :junk
    expect even().folder(threshold(units)) == :unsure
  }
}
