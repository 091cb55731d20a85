test "every junk threshold is read exactly, however many of its zeros are written" {
  for ten_thousandths in 0..10_000 {
    var text = "0.{ten_thousandths.zero_pad(4)}"
    expected: JunkOption? = if ten_thousandths < 5000 {
      none
    } else {
      JunkOption { threshold: Threshold { ten_thousandths } }
    }

    if expected is some(option) { expect "{option}" == text }
    loop {
      expect JunkOption.read(text) == expected
      if text.pop() != '0' { break }
    }
  }
}

test "so is every inbox threshold, which is printed with four digits" {
  for ten_thousandths in 1..10_000 {
    var text = "0.{ten_thousandths.zero_pad(4)}"
    expect "{Threshold { ten_thousandths }}" == text
    loop {
      expect Threshold.read(text) == Threshold { ten_thousandths }
      if text.pop() != '0' { break }
    }
  }
}

expect Threshold.read("0.0") is none
expect Threshold.read("0.0000") is none

test "a threshold has to be `0.` and one to four digits" {
  text = each(
    "",
    "0",
    "0.",
    ".9",
    "00.9",
    "0,9",
    "1",
    "1.0",
    "0.90000",
    "0.99999",
    "+0.9",
    "0.+999",
    "0.-9",
    " 0.9",
    "0.9 ",
    "0.9e0",
    "0.9_9",
    "0.\u{669}",
  )
  expect JunkOption.read(text) is none
  expect Threshold.read(text) is none
}
