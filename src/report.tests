import ./fixtures { threshold_at }

fn shown(score: Odds, junk_above: Int = 9000, inbox_below: Int = 2000) -> Text {
  settings = Settings {
    junk_above: threshold_at(junk_above),
    inbox_below: threshold_at(inbox_below),
  }

  score_text(score, settings)
}

expect shown(Odds(1, 1)) == "0.5000"
expect shown(Odds(1, 21)) == "0.0455"

test "a score never looks certain" {
  expect shown(Odds(1_000_000, 1)) == ">0.9999"
  expect shown(Odds(1, 1_000_000)) == "<0.0001"
}

test "a score only looks to be on a threshold if it is" {
  expect shown(Odds(18, 2)) == "0.9000"
  expect shown(Odds(900_001, 100_000)) == ">0.9000"
  expect shown(Odds(899_999, 100_000)) == "<0.9000"
  expect shown(Odds(1, 4)) == "0.2000"
  expect shown(Odds(100_000, 400_001)) == "<0.2000"
}

test "nor does it look to be on the chosen threshold, and 0.9 keeps its marks" {
  expect shown(Odds(19, 1), 9500) == "0.9500"
  expect shown(Odds(950_001, 50_000), 9500) == ">0.9500"
  expect shown(Odds(949_999, 50_000), 9500) == "<0.9500"
  expect shown(Odds(900_001, 100_000), 9500) == ">0.9000"
  expect shown(Odds(950_001, 50_000)) == "0.9500"
  expect shown(Odds(99_999, 100_000), 5000) == "<0.5000"
  expect shown(Odds(9998, 1), 9999) == "<0.9999"
  expect shown(Odds(9999, 1), 9999) == "0.9999"
  expect shown(Odds(10_000, 1), 9999) == ">0.9999"
}

test "nor on the chosen inbox threshold, and 0.2 keeps its marks" {
  expect shown(Odds(7, 3), inbox_below: 7000) == "0.7000"
  expect shown(Odds(700_001, 300_000), inbox_below: 7000) == ">0.7000"
  expect shown(Odds(699_999, 300_000), inbox_below: 7000) == "<0.7000"
  expect shown(Odds(100_000, 400_001), inbox_below: 7000) == "<0.2000"
  expect shown(Odds(699_999, 300_000)) == "0.7000"
  expect shown(Odds(1, 10_000), inbox_below: 1) == "<0.0001"
  expect shown(Odds(1, 9999), inbox_below: 1) == "0.0001"
  expect shown(Odds(1, 9998), inbox_below: 1) == ">0.0001"
}
