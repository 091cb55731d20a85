import big
import random
import ./fixtures { Seen, is_same_score, seen, threshold_at, training_with, words_of }
import ./settings { defaults }

fn small_training() -> Training {
  training_with(junk: 10, good: 10, words: [
    seen("win", junk: 10),
    seen("prize", junk: 4),
    seen("cash", junk: 1),
    seen("lunch", good: 10),
    seen("the", junk: 9, good: 9),
  ])
}

fn score_of(text: Str, settings: Settings = defaults) -> Score {
  score(small_training(), words_of(text), settings)
}

// The folder of a message with one clue, which has these odds.
fn Odds.filed(self, junk_above: Int = 9000, inbox_below: Int = 2000) -> Folder {
  settings = Settings {
    junk_above: threshold_at(junk_above),
    inbox_below: threshold_at(inbox_below),
  }

  Score { settings, clues: [Clue { word: "only", odds: self }], odds: self }.folder()
}

test "the clues' odds are multiplied" {
  scored = score_of("the cash prize for lunch")
  expect scored.clues.map(clue => clue.word) == ["lunch", "prize", "cash", "the"]
  expect is_same_score(scored.odds, Odds(27, 21))
  expect score_of("win").folder() == :junk and score_of("lunch").folder() == :inbox
}

test "a message with no known words is unsure" {
  expect score_of("").folder() == :unsure
  expect score_of("quite new words").folder() == :unsure
}

test "it stays unsure when the inbox takes other scores of 0.5" {
  settings = Settings { inbox_below: threshold_at(each(5001, 7000, 9000)) }
  expect score_of("", settings).folder() == :unsure
  expect score_of("quite new words", settings).folder() == :unsure
  expect score_of("the new words", settings).folder() == :inbox
  expect score_of("win lunch", settings).folder() == :inbox
}

test "a score exactly on the junk threshold is unsure" {
  expect is_same_score(score_of("prize").odds, Odds(9, 1))
  expect score_of("prize").folder() == :unsure
  expect score_of("win prize lunch the").folder() == :unsure
}

test "a long message doesn't vanish" {
  expect score_of("the unknown ".repeat(5000) + "win").folder() == :junk
}

test "when clues tie for the last place, good mail keeps it" {
  var rows = List<Seen>()
  for number in 0..10 {
    rows += [seen("ad{number}", junk: 1), seen("note{number}", good: 1)]
  }

  scored = score(training_with(junk: 1, good: 1, words: rows), rows.map(row => row.word), defaults)
  expect scored.clues.count(clue => clue.points_to_junk()) == 5
  expect is_same_score(scored.odds, Odds(1, 243))
}

test "one clue is the strongest word, and 200 can be far beyond a float" {
  rows = List.filled_by(250, at => seen("w{at.zero_pad(3)}", junk: 100)) + [seen("x", good: 100)]
  training = training_with(junk: 100, good: 100, words: rows)
  words = rows.map(row => row.word)
  expect score(training, words, Settings { clues: 1 }).clues.map(clue => clue.word) == ["x"]

  most = score(training, words, Settings { clues: 200 })
  expect most.clues.map(clue => clue.word) == ["x"] + words[..199]
  expect is_same_score(most.odds, Odds { junk: Odds(201, 1).junk.pow(198), good: odds.even().good })
}

expect odds.even().filed() == :unsure
expect Odds(91, 9).filed() == :junk
expect Odds(19, 81).filed() == :inbox

test "a score on either threshold is unsure" {
  expect Odds(3, 1).times(Odds(21, 7)).filed() == :unsure
  expect Odds(20, 80).filed() == :unsure
}

test "the folder turns on a difference that no float could hold" {
  huge = big.Integer.from_int(10).pow(400)
  expect Odds { junk: huge.mul_int(9), good: huge }.filed() == :unsure
  expect Odds { junk: huge.mul_int(9).add_int(1), good: huge }.filed() == :junk
  expect Odds { junk: huge, good: huge.mul_int(4).add_int(1) }.filed() == :inbox
}

test "junk begins just above every threshold, and even odds are never junk" {
  for units in 5000..10_000 {
    (junk, good) = (units << 40, (10_000 - units) << 40)
    expect Odds(junk, good).filed(units) == :unsure
    expect Odds(junk + 1, good).filed(units) == :junk
    expect odds.even().filed(units) == :unsure
  }
}

test "the inbox ends just below every threshold, even one that's also the junk threshold" {
  for units in 1..10_000 {
    (junk, good) = (units << 40, (10_000 - units) << 40)
    expect Odds(junk, good).filed(max(units, 5000), units) == :unsure
    expect Odds(junk - 1, good).filed(max(units, 5000), units) == :inbox
  }
}

// The score as README.md words it, in floats, which are close enough for 40 clues.
fn model_log_odds(
  junk_total: Int,
  good_total: Int,
  counts: [(Int, Int)],
  settings: Settings,
) -> F64 {
  var chances = List<F64>()
  for (junk, good) in counts {
    if junk + good == 0 { continue }
    junk_rate = F64(junk) / F64(junk_total)
    both_rates = junk_rate + F64(good) / F64(good_total)
    tried = if settings.balance {
      F64(min(junk_total, good_total)) * both_rates
    } else {
      F64(junk + good)
    }

    chances.push((0.5 + tried * junk_rate / both_rates) / (1.0 + tried))
  }

  chances.sort_by(chance => (-((chance - 0.5).abs() * 1e9).round(), chance))
  var log_odds = 0.0
  for chance in chances.first_items(settings.clues) { log_odds += (chance / (1.0 - chance)).ln() }
  log_odds
}

test "it matches a plain model, whatever the order and repeats" (seed: u64, chosen: Settings) {
  settings = each(defaults, chosen)
  var rng = random.new(seed)
  junk_total = 1 + rng.below(6)
  good_total = 1 + rng.below(6)
  counts =
    List.filled_by(rng.below(40), _ => (rng.below(junk_total + 1), rng.below(good_total + 1)))
  words = List.filled_by(counts.size, at => "w{at}")
  training = training_with(
    junk_total,
    good_total,
    List.filled_by(counts.size, at => seen(words[at], junk: counts[at].0, good: counts[at].1)),
  )

  scored = score(training, words, settings)
  ratio = scored.odds.junk.divide_to_float(scored.odds.good) else panic("40 clues fit in a float")
  expect (ratio.ln() - model_log_odds(junk_total, good_total, counts, settings)).abs() < 1e-9

  var jumbled = words.flat_map(word => List.filled(1 + rng.below(3), word))
  rng.shuffle(edit jumbled)
  expect score(training, jumbled, settings) == scored
}
