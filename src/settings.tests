test "every threshold is read exactly, however many of its zeros are written" {
  for ten_thousandths in 0..10_000 {
    var text = "0.{ten_thousandths.zero_pad(4)}"
    expected: JunkThreshold? = if ten_thousandths < 5000 {
      none
    } else {
      JunkThreshold { ten_thousandths }
    }

    if expected is some(threshold) { expect "{threshold}" == text }
    loop {
      expect JunkThreshold.read(text) == expected
      if text.pop() != '0' { break }
    }
  }
}

test "so is every inbox threshold, which is printed with four digits" {
  for ten_thousandths in 1..10_000 {
    var text = "0.{ten_thousandths.zero_pad(4)}"
    expect "{InboxThreshold { ten_thousandths }}" == text
    loop {
      expect InboxThreshold.read(text) == InboxThreshold { ten_thousandths }
      if text.pop() != '0' { break }
    }
  }
}

expect InboxThreshold.read("0.0") is none
expect InboxThreshold.read("0.0000") is none

test "a threshold has to be `0.` and one to four digits" {
  text = each(
    "",
    "0",
    "0.",
    ".9",
    "00.9",
    "0,9",
    "1",
    "1.0",
    "0.90000",
    "0.99999",
    "+0.9",
    "0.+999",
    "0.-9",
    " 0.9",
    "0.9 ",
    "0.9e0",
    "0.9_9",
    "0.\u{669}",
  )
  expect JunkThreshold.read(text) is none
  expect InboxThreshold.read(text) is none
}
