// Tries settings on labeled mail, and finds the ones whose mistakes cost least.
import ./mail { Folder, Label, Message }
import ./odds { Odds }
import ./score { score }
import ./settings { ClueLimit, Settings, Threshold }
import ./training { Training }

const clue_limits: [ClueLimit; 3] = [15, 50, 150]
const most_clues = 150

const thresholds: [Threshold; 4] = [
  Threshold { ten_thousandths: 9000 },
  Threshold { ten_thousandths: 9900 },
  Threshold { ten_thousandths: 9990 },
  Threshold { ten_thousandths: 9999 },
]

// The mistakes that the new filter makes with these settings.
pub data Trial { settings: Settings, good_junked: Size, junk_missed: Size }

pub fn Trial.cost(self) -> Int { 10 * @good_junked + @junk_missed }

// Each row has the cheapest threshold for one balance and number of clues.
pub data Comparison { rows: List<Trial>, with_defaults: Trial, suggested: Trial }

// No message has this label, so the mail can't show what a setting does to that kind.
pub data NothingToTry { label: Label }

pub fn compare(training: Training, mail: [Message]) -> Comparison {
  for label in [Label.junk, Label.good] {
    if not mail.any(message => message.label == label) { fail NothingToTry { label } }
  }

  trials = trials_for(training, mail, balance: false) + trials_for(training, mail, balance: true)
  Comparison {
    rows: List.filled_by(6, row => cheapest(trials[4 * row..4 * row + 4])),
    with_defaults: trials[0],
    suggested: cheapest(trials),
  }
}

// A tie goes to the first.
fn cheapest(trials: [Trial]) -> Trial {
  require trials.size > 0

  trials.min_by(trial => trial.cost()) else panic("there's a trial")
}

fn trials_for(training: Training, mail: [Message], balance: Bool) -> List<Trial> {
  scores = mail.map(message => odds_by_limit(training, message.words, balance))
  var trials = List<Trial>()
  for at, clues in clue_limits {
    for junk_above in thresholds {
      folders = scores.map(odds => odds[at].folder(junk_above))
      trials.push(count_mistakes(Settings { balance, clues, junk_above }, mail, folders))
    }
  }

  trials
}

// Ranking a message's words is the slow part, so it's done once for all of `clue_limits`.
fn odds_by_limit(training: Training, words: [Text], balance: Bool) -> List<Odds> {
  widest = score(training, words, Settings { balance, clues: most_clues })
  clue_limits.map(limit => widest.odds_of_first(limit))
}

fn count_mistakes(settings: Settings, mail: [Message], folders: [Folder]) -> Trial {
  var trial = Trial { settings, good_junked: 0, junk_missed: 0 }
  for at, message in mail {
    if message.label == :good and folders[at] == :junk { trial.good_junked += 1 }
    if message.label == :junk and folders[at] != :junk { trial.junk_missed += 1 }
  }

  trial
}
