import ./fixtures { Seen, seen, threshold_at, training_with, words_of }
import ./old_filter { OldFilter }
import ./settings { Settings, defaults }
import ./threshold { old_junk_threshold }

fn steps_for(rows: [Seen], text: Str, settings: Settings = defaults) -> List<Step> {
  training = training_with(junk: 10, good: 10, words: rows)
  words = words_of(text)
  verdict = OldFilter.score(words.map(word => training.counts_of(word)), training.totals)
  explain(training, words, verdict, score.score(training, words, settings))
}

test "a message that no repair moves has no steps" {
  expect steps_for([seen("win", junk: 10)], "win").is_empty()
  expect steps_for([], "").is_empty()
}

test "underflow" {
  rows = [seen("win", junk: 10), seen("the", junk: 9, good: 9)]
  expect steps_for(rows, "win " + "the ".repeat(200))
    == [Step { cause: :underflow, from: :inbox, to: :junk }]
}

test "rounding" {
  // These odds are exactly 1 to 4, but the floats come out just below that.
  expect steps_for([seen("half", junk: 1, good: 2), seen("some", junk: 1, good: 2)], "half some")
    == [Step { cause: :rounding, from: :inbox, to: :unsure }]
}

// A word of even odds halves both products. That changes nothing in exact arithmetic, and nothing
// about how a float rounds until it underflows.
test "words of even odds never change what rounding is blamed for" {
  counts: List<(Int, Int)> = each(
    [(1, 2), (1, 2)],
    [(1, 8), (4, 1), (1, 2)],
    [(1, 8), (1, 2), (4, 1)],
    [(6, 1), (9, 6)],
    [(9, 1)],
    [(1, 5), (3, 1), (1, 4), (5, 3)],
    [(10, 0), (1, 9)],
  )
  rows = List.filled_by(counts.size, at => seen("w{at}", junk: counts[at].0, good: counts[at].1))
  text = rows.map(row => row.word).join(" ")
  rounding = steps_for(rows, text).filter(step => step.cause == :rounding)
  for padding in List.filled_by(50, at => 110 + at) + [1_100, 20_000] {
    evens = " even ".repeat(padding)
    for padded in [text + evens, evens + text] {
      steps = steps_for(rows + [seen("even", junk: 5, good: 5)], padded)
      expect steps.filter(step => step.cause == :rounding) == rounding
    }
  }
}

test "unknown words" {
  expect steps_for([], "a b c c")
    == [Step { cause: :weights(:unknown_words), from: :inbox, to: :unsure, words: ["c", "a", "b"] }]
}

test "repeats, without the repeated words that pulled the other way" {
  rows = [seen("free", junk: 8, good: 2), seen("tea", junk: 4, good: 5)]
  expect steps_for(rows, "free tea free tea free")
    == [Step { cause: :weights(:repeats), from: :junk, to: :unsure, words: ["free"] }]
}

test "rare words" {
  expect steps_for([seen("zurich", junk: 1), seen("the", junk: 9, good: 9)], "the zurich")
    == [Step { cause: :weights(:rare_words), from: :junk, to: :unsure, words: ["zurich"] }]
}

test "weak clues" {
  // Fourteen strong clues cancel out, which leaves "win" against two weaker words.
  var rows: List<Seen> = [
    seen("win", junk: 10),
    seen("soon", junk: 3, good: 7),
    seen("tea", junk: 1, good: 9),
  ]
  for number in 0..7 {
    rows += [seen("ad{number}", junk: 10), seen("note{number}", good: 10)]
  }

  expect steps_for(rows, rows.map(row => row.word).join(" "))
    == [Step { cause: :weights(:weak_clues), from: :unsure, to: :junk, words: ["tea", "soon"] }]
}

test "tied clues may undo what leaving out the weaker ones did" {
  rows = [
    seen("cash", junk: 5),
    seen("win", junk: 5),
    seen("lunch", good: 5),
    seen("tea", junk: 4, good: 6),
  ]
  expect steps_for(rows, "cash win lunch tea", Settings { clues: 2 }).last_items(2) == [
    Step { cause: :weights(:weak_clues), from: :unsure, to: :junk, words: ["tea"] },
    Step { cause: :weights(:tied_clues), from: :junk, to: :unsure, words: ["win"] },
  ]
}

test "a score on the junk threshold" {
  expect steps_for([seen("prize", junk: 4)], "prize")
    == [Step { cause: :score_on_threshold, from: :junk, to: :unsure }]
}

test "a score on the chosen threshold is only a step if the old one junked it" {
  higher = Settings { junk_above: threshold_at(9500) }
  expect steps_for([seen("cash", junk: 9)], "cash", higher)
    == [Step { cause: :score_on_threshold, from: :junk, to: :unsure }]

  lower = Settings { junk_above: threshold_at(7000) }
  expect steps_for([seen("free", junk: 3, good: 1)], "free", lower).is_empty()
}

test "another junk threshold follows the other steps, which are judged by 0.9" {
  higher = Settings { junk_above: threshold_at(9500) }
  expect steps_for([seen("prize", junk: 4)], "prize", higher)
    == [Step { cause: :junk_threshold, from: :junk, to: :unsure }]

  lower = Settings { junk_above: threshold_at(7000) }
  expect steps_for([seen("zurich", junk: 1)], "zurich", lower) == [
    Step { cause: :weights(:rare_words), from: :junk, to: :unsure, words: ["zurich"] },
    Step { cause: :junk_threshold, from: :unsure, to: :junk },
  ]
}

test "the inbox threshold is the last step, and earlier ones are judged by 0.2" {
  lower = Settings { inbox_below: threshold_at(500) }
  expect steps_for([seen("lunch", good: 4)], "lunch", lower)
    == [Step { cause: :inbox_threshold, from: :inbox, to: :unsure }]

  higher = Settings { inbox_below: threshold_at(7000) }
  expect steps_for([seen("shed", good: 1)], "shed", higher) == [
    Step { cause: :weights(:rare_words), from: :inbox, to: :unsure, words: ["shed"] },
    Step { cause: :inbox_threshold, from: :unsure, to: :inbox },
  ]
}

test "a message may have a step for each threshold" {
  settings = Settings { junk_above: threshold_at(9900), inbox_below: threshold_at(9500) }
  expect steps_for([seen("prize", junk: 4)], "prize", settings) == [
    Step { cause: :junk_threshold, from: :junk, to: :unsure },
    Step { cause: :inbox_threshold, from: :unsure, to: :inbox },
  ]
}

test "the inbox threshold doesn't move a message with no known words" {
  settings = Settings { inbox_below: threshold_at(7000) }
  expect steps_for([], "", settings).is_empty()
  expect steps_for([], "a b c c", settings) == steps_for([], "a b c c")
}

type Count = Int where 0 <= it <= 10

table Repeats | times: Size {
  once        | 1
  twice       | 2
  often       | 60
}

test "each step names what it blames" (entries: List<(Count, Count, Repeats)>, chosen: Settings) {
  settings = each(defaults, chosen)
  rows = List.filled_by(
    entries.size,
    at => seen("w{at}", junk: Int(entries[at].0), good: Int(entries[at].1)),
  )
  text = List.filled_by(entries.size, at => "w{at} ".repeat(entries[at].2.times)).join("")
  training = training_with(junk: 10, good: 10, words: rows)
  scored = score.score(training, words_of(text), settings)
  on_threshold = scored.odds.is_on(settings.junk_above)
  for step in steps_for(rows, text, settings) {
    expect step.words.is_empty() == (step.cause is not :weights(_))
    expect match step.cause {
      :underflow | :rounding => true
      :weights(:unknown_words) => step.words.all(word => not training.knows(word))
      :weights(:repeats) => step.words.all(word => text.count("{word} ") > 1)
      :weights(:rare_words | :limits) => step.words.all(word => training.knows(word))
      :weights(:weak_clues | :tied_clues) =>
        step.words.all(word => scored.clues.all(clue => clue.word != word))
      :score_on_threshold => on_threshold and step.from == :junk
      :junk_threshold => not on_threshold and settings.junk_above != old_junk_threshold
      :inbox_threshold =>
        settings.inbox_below != old_inbox_threshold and step.from != :junk and step.to != :junk
    }
  }
}
