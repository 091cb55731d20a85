expect score_text(Odds(1, 1)) == "0.5000"
expect score_text(Odds(1, 21)) == "0.0455"

test "a score never looks certain" {
  expect score_text(Odds(1_000_000, 1)) == ">0.9999"
  expect score_text(Odds(1, 1_000_000)) == "<0.0001"
}

test "a score only looks to be on a threshold if it is" {
  expect score_text(Odds(18, 2)) == "0.9000"
  expect score_text(Odds(900_001, 100_000)) == ">0.9000"
  expect score_text(Odds(899_999, 100_000)) == "<0.9000"
  expect score_text(Odds(1, 4)) == "0.2000"
  expect score_text(Odds(100_000, 400_001)) == "<0.2000"
}
