import ./fixtures { inbox_threshold, threshold, training_with, words_of }
import ./old_filter { OldFilter }
import ./settings { Settings, defaults }

fn steps_for(rows: [(Text, Int, Int)], text: Str, settings: Settings = defaults) -> List<Step> {
  training = training_with(10, 10, rows)
  words = words_of(text)
  verdict = OldFilter.score(words.map(word => training.counts_of(word)), training.totals)
  explain(training, words, verdict, score.score(training, words, settings))
}

test "a message that no repair moves has no steps" {
  expect steps_for([("win", 10, 0)], "win").is_empty()
  expect steps_for([], "").is_empty()
}

test "underflow" {
  expect steps_for([("win", 10, 0), ("the", 9, 9)], "win " + "the ".repeat(200))
    == [Step { cause: :underflow, from: :inbox, to: :junk }]
}

test "rounding" {
  // These odds are exactly 1 to 4, but the floats come out just below that.
  expect steps_for([("half", 1, 2), ("some", 1, 2)], "half some")
    == [Step { cause: :rounding, from: :inbox, to: :unsure }]
}

// A word of even odds halves both products. That changes nothing in exact arithmetic, and nothing
// about how a float rounds until it underflows.
test "words of even odds never change what rounding is blamed for" {
  counts: List<(Int, Int)> = each(
    [(1, 2), (1, 2)],
    [(1, 8), (4, 1), (1, 2)],
    [(1, 8), (1, 2), (4, 1)],
    [(6, 1), (9, 6)],
    [(9, 1)],
    [(1, 5), (3, 1), (1, 4), (5, 3)],
    [(10, 0), (1, 9)],
  )
  rows = List.filled_by(counts.size, at => ("w{at}", counts[at].0, counts[at].1))
  text = rows.map(row => row.0).join(" ")
  rounding = steps_for(rows, text).filter(step => step.cause == :rounding)
  for padding in List.filled_by(50, at => 110 + at) + [1_100, 20_000] {
    evens = " even ".repeat(padding)
    for padded in [text + evens, evens + text] {
      steps = steps_for(rows + [("even", 5, 5)], padded)
      expect steps.filter(step => step.cause == :rounding) == rounding
    }
  }
}

test "unknown words" {
  expect steps_for([], "a b c c")
    == [Step { cause: :weights(:unknown_words), from: :inbox, to: :unsure, words: ["c", "a", "b"] }]
}

test "repeats, without the repeated words that pulled the other way" {
  expect steps_for([("free", 8, 2), ("tea", 4, 5)], "free tea free tea free")
    == [Step { cause: :weights(:repeats), from: :junk, to: :unsure, words: ["free"] }]
}

test "rare words" {
  expect steps_for([("zurich", 1, 0), ("the", 9, 9)], "the zurich")
    == [Step { cause: :weights(:rare_words), from: :junk, to: :unsure, words: ["zurich"] }]
}

test "weak clues" {
  // Fourteen strong clues cancel out, which leaves "win" against two weaker words.
  var rows: List<(Text, Int, Int)> = [("win", 10, 0), ("soon", 3, 7), ("tea", 1, 9)]
  for number in 0..7 { rows += [("ad{number}", 10, 0), ("note{number}", 0, 10)] }

  expect steps_for(rows, rows.map(row => row.0).join(" "))
    == [Step { cause: :weights(:weak_clues), from: :unsure, to: :junk, words: ["tea", "soon"] }]
}

test "tied clues may undo what leaving out the weaker ones did" {
  rows: List<(Text, Int, Int)> = [("cash", 5, 0), ("win", 5, 0), ("lunch", 0, 5), ("tea", 4, 6)]
  expect steps_for(rows, "cash win lunch tea", Settings { clues: 2 }).last_items(2) == [
    Step { cause: :weights(:weak_clues), from: :unsure, to: :junk, words: ["tea"] },
    Step { cause: :weights(:tied_clues), from: :junk, to: :unsure, words: ["win"] },
  ]
}

test "a score on the junk threshold" {
  expect steps_for([("prize", 4, 0)], "prize")
    == [Step { cause: :score_on_threshold, from: :junk, to: :unsure }]
}

test "a score on the chosen threshold is only a step if the old one junked it" {
  higher = Settings { junk_above: threshold(9500) }
  expect steps_for([("cash", 9, 0)], "cash", higher)
    == [Step { cause: :score_on_threshold, from: :junk, to: :unsure }]
  expect steps_for([("free", 3, 1)], "free", Settings { junk_above: threshold(7000) }).is_empty()
}

test "another junk threshold follows the other steps, which are judged by 0.9" {
  expect steps_for([("prize", 4, 0)], "prize", Settings { junk_above: threshold(9500) })
    == [Step { cause: :junk_threshold, from: :junk, to: :unsure }]
  expect steps_for([("zurich", 1, 0)], "zurich", Settings { junk_above: threshold(7000) }) == [
    Step { cause: :weights(:rare_words), from: :junk, to: :unsure, words: ["zurich"] },
    Step { cause: :junk_threshold, from: :unsure, to: :junk },
  ]
}

test "the inbox threshold is the last step, and earlier ones are judged by 0.2" {
  expect steps_for([("lunch", 0, 4)], "lunch", Settings { inbox_below: inbox_threshold(500) })
    == [Step { cause: :inbox_threshold, from: :inbox, to: :unsure }]
  expect steps_for([("shed", 0, 1)], "shed", Settings { inbox_below: inbox_threshold(7000) }) == [
    Step { cause: :weights(:rare_words), from: :inbox, to: :unsure, words: ["shed"] },
    Step { cause: :inbox_threshold, from: :unsure, to: :inbox },
  ]
}

test "a message may have a step for each threshold" {
  settings = Settings { junk_above: threshold(9900), inbox_below: inbox_threshold(9500) }
  expect steps_for([("prize", 4, 0)], "prize", settings) == [
    Step { cause: :junk_threshold, from: :junk, to: :unsure },
    Step { cause: :inbox_threshold, from: :unsure, to: :inbox },
  ]
}

test "the inbox threshold doesn't move a message with no known words" {
  settings = Settings { inbox_below: inbox_threshold(7000) }
  expect steps_for([], "", settings).is_empty()
  expect steps_for([], "a b c c", settings) == steps_for([], "a b c c")
}

type Seen = Int where 0 <= it <= 10

table Repeats | times: Size {
  once        | 1
  twice       | 2
  often       | 60
}

test "each step names what it blames" (entries: List<(Seen, Seen, Repeats)>, chosen: Settings) {
  settings = each(defaults, chosen)
  rows = List.filled_by(entries.size, at => ("w{at}", Int(entries[at].0), Int(entries[at].1)))
  text = List.filled_by(entries.size, at => "w{at} ".repeat(entries[at].2.times)).join("")
  training = training_with(10, 10, rows)
  scored = score.score(training, words_of(text), settings)
  on_threshold = scored.odds.equals(odds.on(settings.junk_above))
  for step in steps_for(rows, text, settings) {
    expect step.words.is_empty() == (step.cause is not :weights(_))
    expect match step.cause {
      :underflow | :rounding => true
      :weights(:unknown_words) => step.words.all(word => not training.knows(word))
      :weights(:repeats) => step.words.all(word => text.count("{word} ") > 1)
      :weights(:rare_words | :limits) => step.words.all(word => training.knows(word))
      :weights(:weak_clues | :tied_clues) =>
        step.words.all(word => scored.clues.all(clue => clue.word != word))
      :score_on_threshold => on_threshold and step.from == :junk
      :junk_threshold => not on_threshold and settings.junk_above != defaults.junk_above
      :inbox_threshold =>
        settings.inbox_below != defaults.inbox_below and step.from != :junk and step.to != :junk
    }
  }
}
