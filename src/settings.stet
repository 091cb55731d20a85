// What the user may adjust. These only affect the new filter.

// A score from 0.5 to 0.9999. Below 0.5, a message with no known words would be junk.
pub data JunkThreshold { ten_thousandths: Int } where 5000 <= ten_thousandths <= 9999

pub JunkThreshold is Shown {
  fn text(self) -> Text { "0.{@ten_thousandths}" }
}

pub JunkThreshold is FromText {
  misfit = "has to be `0.` and one to four digits, and at least 0.5"

  fn read(text: Str) -> JunkThreshold? {
    ten_thousandths = try parse_ten_thousandths(text)
    if 5000 <= ten_thousandths <= 9999 { JunkThreshold { ten_thousandths } } else { none }
  }
}

// A score from 0.0001 to 0.9999.
pub data InboxThreshold { ten_thousandths: Int } where 1 <= ten_thousandths <= 9999

pub InboxThreshold is Shown {
  fn text(self) -> Text { "0.{@ten_thousandths.zero_pad(4)}" }
}

pub InboxThreshold is FromText {
  misfit = "has to be `0.` and one to four digits, and above 0"

  fn read(text: Str) -> InboxThreshold? {
    ten_thousandths = try parse_ten_thousandths(text)
    if 1 <= ten_thousandths <= 9999 { InboxThreshold { ten_thousandths } } else { none }
  }
}

// Reads `0.` and one to four digits.
fn parse_ten_thousandths(text: Str) -> Int? {
  digits = try text.strip_prefix("0.")
  if not (1 <= digits.size <= 4) { return none }
  digits.pad_end(4, '0').parse_digits(10)
}

pub type ClueLimit = Int where 1 <= it <= 200

pub data Settings {
  balance: Bool = false,
  clues: ClueLimit = 15,
  junk_above: JunkThreshold = JunkThreshold { ten_thousandths: 9000 },
  inbox_below: InboxThreshold = InboxThreshold { ten_thousandths: 2000 },
} where inbox_below.ten_thousandths <= junk_above.ten_thousandths

pub const defaults = Settings {}

// Returns the options that choose these settings.
pub fn Settings.as_options(self) -> Text {
  var options = if @balance { "--balance " } else { "" }
  options.add("--clues {@clues} --junk-above {@junk_above}")
  if @inbox_below != defaults.inbox_below { options.add(" --inbox-below {@inbox_below}") }
  options
}
