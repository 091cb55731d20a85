import ./fixtures { threshold_at }

test "odds are over a threshold, on it or under it" {
  quarter = threshold_at(2500)
  for (odds, expected) in [
    (Odds(1001, 3000), (true, false, false)),
    (Odds(1000, 3000), (false, true, false)),
    (Odds(999, 3000), (false, false, true)),
  ] {
    expect (odds.is_over(quarter), odds.is_on(quarter), odds.is_under(quarter)) == expected
  }
}
