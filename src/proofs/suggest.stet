// What it means for a suggestion to be right, in terms of a plain run with each of the settings.
part of suggest

// The settings that are tried, numbered from 0 to 23 in the order that README.md gives.
spec fn is_tried_at(settings: Settings, number: Int) -> Bool {
  0 <= number < 24
    and settings.balance == (number >= 12)
    and settings.clues == [15, 50, 150][number / 4 % 3]
    and settings.junk_above.ten_thousandths == [9000, 9900, 9990, 9999][number % 4]
    and settings.inbox_below.ten_thousandths == 2000
}

spec fn finishes(training: Training, mail: [Message], settings: Settings) -> Bool {
  every message in mail { score(training, message.words, settings) returns _ }
}

spec fn is_junked(training: Training, message: Message, settings: Settings) -> Bool {
  if score(training, message.words, settings) returns scored { scored.excess() > 0 }
}

spec fn good_junked_by(training: Training, mail: [Message], settings: Settings) -> Int {
  mail.count(message => message.label == :good and is_junked(training, message, settings))
}

spec fn junk_missed_by(training: Training, mail: [Message], settings: Settings) -> Int {
  mail.count(message => message.label == :junk and not is_junked(training, message, settings))
}

// True if a run with the trial's settings makes just those mistakes.
spec fn Trial.is_true_of(self, training: Training, mail: [Message]) -> Bool {
  if finishes(training, mail, @settings) {
    @good_junked == good_junked_by(training, mail, @settings)
      and @junk_missed == junk_missed_by(training, mail, @settings)
  }
}

spec fn Trial.exact_cost(self) -> Int { 10 * @good_junked + @junk_missed }

// True if the trial is one of those numbered `from..to`, a run with any other of them costs at
// least as much, and one with an earlier one costs more.
spec fn Trial.is_best_of(self, training: Training, mail: [Message], from: Int, to: Int) -> Bool {
  @is_true_of(training, mail) and any own in from..to {
    is_tried_at(@settings, own) and every number in from..to {
      every rival: Settings {
        if is_tried_at(rival, number) and finishes(training, mail, rival) {
          cost = 10 * good_junked_by(training, mail, rival) + junk_missed_by(training, mail, rival)
          cost > @exact_cost() or (cost == @exact_cost() and number >= own)
        }
      }
    }
  }
}

spec fn are_trials_from(first: Int, trials: [Trial], training: Training, mail: [Message]) -> Bool {
  every at, trial in trials {
    is_tried_at(trial.settings, first + at) and trial.is_true_of(training, mail)
  }
}

spec fn Trial.is_first_cheapest_of(self, trials: [Trial]) -> Bool {
  any own in 0..trials.size {
    trials[own] == self and every at, rival in trials {
      rival.exact_cost() > @exact_cost() or (rival.exact_cost() == @exact_cost() and at >= own)
    }
  }
}

proof fn first_cheapest_is_best(
  training: Training,
  mail: [Message],
  trials: [Trial],
  from: Int,
  to: Int,
  chosen: Trial,
) {
  require 0 <= from < to <= trials.size and are_trials_from(0, trials, training, mail)
  require chosen.is_first_cheapest_of(trials[from..to])
  claim chosen.is_best_of(training, mail, from, to)
}
