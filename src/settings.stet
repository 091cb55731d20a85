// What the user may adjust. These only affect the new filter.
import ./threshold { Threshold }

// Below 0.5, a message with no known words would be junk.
pub type JunkThreshold = Threshold where it.ten_thousandths >= 5000

// The value of --junk-above. It's only a type of its own so that a refusal can give its range.
pub data JunkOption { threshold: JunkThreshold }

pub JunkOption is Shown {
  fn text(self) -> Text { "{@threshold}" }
}

pub JunkOption is FromText {
  misfit = "has to be `0.` and one to four digits, and at least 0.5"

  fn read(text: Str) -> JunkOption? {
    JunkOption { threshold: try JunkThreshold.of(try Threshold.read(text)) }
  }
}

pub type ClueLimit = Int where 1 <= it <= 200

pub data Settings {
  balance: Bool = false,
  clues: ClueLimit = 15,
  junk_above: JunkThreshold = Threshold { ten_thousandths: 9000 },
  inbox_below: Threshold = Threshold { ten_thousandths: 2000 },
} where inbox_below.ten_thousandths <= junk_above.ten_thousandths

pub const defaults = Settings {}

// Returns the options that choose these settings.
pub fn Settings.as_options(self) -> Text {
  var options = if @balance { "--balance " } else { "" }
  options.add("--clues {@clues} --junk-above {@junk_above}")
  if @inbox_below != defaults.inbox_below { options.add(" --inbox-below {@inbox_below}") }
  options
}
