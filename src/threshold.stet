// A score that divides two folders.

// It has four places, and is from 0.0001 to 0.9999.
pub data Threshold { ten_thousandths: Int } where 1 <= ten_thousandths <= 9999

// Those of legacy/mailfilter.c, which no setting or default changes.
pub const old_junk_threshold = Threshold { ten_thousandths: 9000 }
pub const old_inbox_threshold = Threshold { ten_thousandths: 2000 }

pub Threshold is Shown {
  fn text(self) -> Text { "0.{@ten_thousandths.zero_pad(4)}" }
}

pub Threshold is FromText {
  misfit = "has to be `0.` and one to four digits, and above 0"

  fn read(text: Str) -> Threshold? {
    digits = try text.strip_prefix("0.")
    if not (1 <= digits.size <= 4) { return none }
    ten_thousandths = try digits.pad_end(4, '0').parse_digits(10)
    if 1 <= ten_thousandths <= 9999 { Threshold { ten_thousandths } } else { none }
  }
}
