import ./fixtures { threshold_at }

fn Odds.filed(self, junk_above: Int = 9000, inbox_below: Int = 2000) -> Folder {
  @folder(threshold_at(junk_above), threshold_at(inbox_below))
}

expect even().filed() == :unsure
expect Odds(91, 9).filed() == :junk
expect Odds(19, 81).filed() == :inbox

test "a score on either threshold is unsure" {
  expect Odds(3, 1).times(Odds(21, 7)).filed() == :unsure
  expect Odds(20, 80).filed() == :unsure
}

test "the folder turns on a difference that no float could hold" {
  huge = big.Integer.from_int(10).pow(400)
  expect Odds { junk: huge.mul_int(9), good: huge }.filed() == :unsure
  expect Odds { junk: huge.mul_int(9).add_int(1), good: huge }.filed() == :junk
  expect Odds { junk: huge, good: huge.mul_int(4).add_int(1) }.filed() == :inbox
}

test "junk begins just above every threshold, and even odds are never junk" {
  for units in 5000..10_000 {
    (junk, good) = (units << 40, (10_000 - units) << 40)
    expect Odds(junk, good).filed(units) == :unsure
    expect Odds(junk + 1, good).filed(units) == :junk
    expect even().filed(units) == :unsure
  }
}

test "the inbox ends just below every threshold, even one that's also the junk threshold" {
  for units in 1..10_000 {
    (junk, good) = (units << 40, (10_000 - units) << 40)
    expect Odds(junk, good).filed(max(units, 5000), units) == :unsure
    expect Odds(junk - 1, good).filed(max(units, 5000), units) == :inbox
  }
}
