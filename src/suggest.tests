import random
import ./fixtures { message, seen, threshold_at, training_with }
import ./settings { defaults }

test "when every setting costs the same, the first is suggested" {
  training = training_with(junk: 1, good: 1, words: [])
  comparison = compare(training, [message(:good, "hi"), message(:junk, "")])
  expect comparison.suggested == Trial { settings: defaults, good_junked: 0, junk_missed: 1 }
  expect comparison.rows.all(row => row.settings.junk_above == threshold_at(9000))
}

test "a good message in junk costs as much as ten that are missed" {
  (junk, expected) = each((9, 9900), (10, 9000), (11, 9000))
  mail = [message(:good, "win")] + List.filled(junk, message(:junk, "win"))
  comparison = compare(training_with(junk: 10, good: 10, words: [seen("win", junk: 10)]), mail)
  expect comparison.suggested.settings == Settings { junk_above: threshold_at(expected) }
}

test "the mail needs both labels" {
  training = training_with(junk: 1, good: 1, words: [])
  expect compare(training, [message(:good, "")]) fails NothingToTry { label: :junk }
  expect compare(training, [message(:junk, "")]) fails NothingToTry { label: :good }
  expect compare(training, []) fails NothingToTry { .. }
}

// Scores all the mail afresh for each of the 24 settings that README.md gives for --suggest.
fn plain_trials(training: Training, mail: [Message]) -> List<Trial> {
  var trials = List<Trial>()
  for balance in [false, true] {
    for clues in [15, 50, 150] {
      for units in [9000, 9900, 9990, 9999] {
        settings = Settings { balance, clues, junk_above: threshold_at(units) }
        junked = mail.filter(letter => score(training, letter.words, settings).folder() == :junk)
        good_junked = junked.count(letter => letter.label == :good)
        junk_missed = mail.count(letter => letter.label == :junk) - (junked.size - good_junked)
        trials.push(Trial { settings, good_junked, junk_missed })
      }
    }
  }

  trials
}

test "it matches trying each setting by itself, on messages with many tied clues" {
  var rng = random.new(each(0..20))
  (junk, good) = (1 + rng.below(8), 1 + rng.below(8))
  rows =
    List.filled_by(220, at => seen("w{at}", junk: rng.below(junk + 1), good: rng.below(good + 1)))
  mail = List.filled_by(8, at => {
    words = List.filled_by(rng.below(600), _ => rows[rng.below(rows.size)].word)
    Message { label: Label.all[at % 2], title: "", words }
  })

  training = training_with(junk, good, rows)
  trials = plain_trials(training, mail)
  expect compare(training, mail) == Comparison {
    rows: trials.chunks(4).map(row => row.sorted_by(trial => trial.cost())[0]),
    with_defaults: trials.first_where(trial => trial.settings == defaults) else panic("not tried"),
    suggested: trials.sorted_by(trial => trial.cost())[0],
  }
}
