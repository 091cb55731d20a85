// Tries settings on labeled mail, and finds the ones whose mistakes cost least.
part proofs/suggest

import ./mail { Label, Message }
import ./odds { Odds }
import ./score { fewer_clues_are_the_first, score }
import ./settings { ClueLimit, JunkThreshold, Settings, defaults }
import ./threshold { Threshold }
import ./training { Training }

// Every pair of these is tried, first without balance and then with it.
const clue_limits: [ClueLimit; 3] = [15, 50, 150]

const thresholds: [JunkThreshold; 4] = [
  Threshold { ten_thousandths: 9000 },
  Threshold { ten_thousandths: 9900 },
  Threshold { ten_thousandths: 9990 },
  Threshold { ten_thousandths: 9999 },
]

const most_clues = clue_limits.max() else panic("there's a limit")

// A row has a trial for each threshold.
const row_size = thresholds.size
const row_count = 2 * clue_limits.size  // Each limit has a row without balance, and one with it.

// The mistakes that the new filter makes with these settings.
pub data Trial { settings: Settings, good_junked: Size, junk_missed: Size }

pub fn Trial.cost(self) -> Int {
  claim result == @exact_cost()

  10 * @good_junked + @junk_missed
}

// Each row has the cheapest threshold for one balance and number of clues.
pub data Comparison { rows: List<Trial>, with_defaults: Trial, suggested: Trial }

// No message has this label, so the mail can't show what a setting does to that kind.
pub data NothingToTry { label: Label }

// The claims take their 24 settings, in six rows of four, from README.md and not from the constants
// above, so that they check those too.
pub fn compare(training: Training, mail: [Message]) -> Comparison {
  // **Both labels.** Mail is only refused for a label that no message has.
  claim succeeds == every label: Label {
    any message in mail { message.label == label }
  }

  // **Suggested.** Its counts are those of a run with its settings, and none of the 24 beats it.
  claim if succeeds { result.suggested.is_best_of(training, mail, 0, 24) }

  // **Rows.** The same goes for each row among its four, and the suggestion is one of the rows.
  claim if succeeds {
    result.rows.size == 6
      and result.rows.has(result.suggested)
      and every row, trial in result.rows { trial.is_best_of(training, mail, 4 * row, 4 * row + 4) }
  }

  // **Defaults.** They're really what's compared with, and a suggestion never does worse.
  claim if succeeds {
    result.with_defaults.settings == defaults
      and result.with_defaults.is_true_of(training, mail)
      and result.suggested.exact_cost() <= result.with_defaults.exact_cost()
  }

  for label in [Label.junk, Label.good] {
    if not mail.any(message => message.label == label) { fail NothingToTry { label } }
  }

  trials = trials_for(training, mail, balance: false) + trials_for(training, mail, balance: true)
  rows = List.filled_by(row_count, row => cheapest(trials[row_size * row..row_size * (row + 1)]))
  suggested = cheapest(rows)
  prove every row in 0..6 { rows[row].is_best_of(training, mail, 4 * row, 4 * row + 4) } by {
    first_cheapest_is_best(training, mail, trials, 4 * row, 4 * row + 4, rows[row])
  }

  Comparison { rows, with_defaults: trials[0], suggested }
}

// A tie goes to the first.
fn cheapest(trials: [Trial]) -> Trial {
  require trials.size > 0
  claim result.is_first_cheapest_of(trials)

  trials.min_by(trial => trial.cost()) else panic("there's a trial")
}

fn trials_for(training: Training, mail: [Message], balance: Bool) -> List<Trial> {
  spec count = clue_limits.size * row_size
  spec first = if balance { count } else { 0 }
  claim result.size == count and are_trials_from(first, result, training, mail)

  scores = mail.map(message => odds_by_limit(training, message.words, balance))
  var trials = List<Trial>()
  for at, clues in clue_limits {
    invariant trials.size == row_size * at and are_trials_from(first, trials, training, mail)

    for done, junk_above in thresholds {
      invariant trials.size == row_size * at + done
        and are_trials_from(first, trials, training, mail)

      // The odds alone decide what's junk, and a cost doesn't depend on where the rest goes.
      junked = scores.map(odds => odds[at].is_over(junk_above))
      trials.push(
        count_mistakes(proof_only(training), Settings { balance, clues, junk_above }, mail, junked)
      )
    }
  }

  trials
}

// Ranking a message's words is the slow part, so it's done once for all of `clue_limits`.
fn odds_by_limit(training: Training, words: [Text], balance: Bool) -> List<Odds> {
  claim result.size == clue_limits.size
  claim every at in 0..clue_limits.size {
    every settings: Settings {
      if settings.balance == balance
          and settings.clues == clue_limits[at]
          and score(training, words, settings) returns scored {
        result[at].ratio() == scored.odds.ratio()
      }
    }
  }

  most = Settings { balance, clues: most_clues }
  widest = score(training, words, most)
  prove every settings: Settings {
    if settings.balance == balance
        and settings.clues <= most_clues
        and score(training, words, settings) returns scored {
      scored.clues == widest.clues.first_items(settings.clues)
    }
  } by {
    if settings.balance == balance and settings.clues <= most_clues {
      fewer_clues_are_the_first(training, words, most, settings)
    }
  }

  clue_limits.map(limit => widest.odds_of_first(limit))
}

fn count_mistakes(
  training: ProofOnly<Training>,
  settings: Settings,
  mail: [Message],
  junked: [Bool],
) -> Trial {
  proved require junked.size == mail.size and every at, message in mail {
    if score(training, message.words, settings) returns scored {
      junked[at] == (scored.excess() > 0)
    }
  }

  claim result.settings == settings and result.is_true_of(training, mail)

  var trial = Trial { settings, good_junked: 0, junk_missed: 0 }
  for at, message in mail {
    if message.label == :good and junked[at] { trial.good_junked += 1 }
    if message.label == :junk and not junked[at] { trial.junk_missed += 1 }
  }

  trial
}
