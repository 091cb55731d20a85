expect even().folder() == :unsure
expect Odds(91, 9).folder() == :junk
expect Odds(19, 81).folder() == :inbox

test "a score on either threshold is unsure" {
  expect Odds(3, 1).times(Odds(21, 7)).folder() == :unsure
  expect Odds(20, 80).folder() == :unsure
}

test "the folder turns on a difference that no float could hold" {
  huge = big.Integer.from_int(10).pow(400)
  expect Odds { junk: huge.mul_int(9), good: huge }.folder() == :unsure
  expect Odds { junk: huge.mul_int(9).add_int(1), good: huge }.folder() == :junk
  expect Odds { junk: huge, good: huge.mul_int(4).add_int(1) }.folder() == :inbox
}
