// Words the reviews, or a comparison of settings, for a person to read.
import printf
import unicode
import ./explain { Step }
import ./mail { Folder, Label }
import ./odds { Odds }
import ./review { Review }
import ./settings { Settings, defaults }
import ./suggest { Comparison }
import ./threshold { Threshold, old_inbox_threshold, old_junk_threshold }

const max_words_shown = 5

pub fn report(reviews: [Review], settings: Settings) -> Text {
  var text = if settings == defaults { "" } else { "Settings: {settings.as_options()}\n\n" }
  text += listing(reviews)
  text += section("Changed folders", reviews, review => review.is_changed())
  text += section("Same folder, but the old verdict was an accident", reviews, review => {
    not review.is_changed() and review.was_accident()
  })

  text + "\n" + summary(reviews)
}

fn listing(reviews: [Review]) -> Text {
  var rows: List<List<Text>> = [["#", "label", "old", "new", "new score", "title"]]
  for at, review in reviews {
    rows.push([
      "{at + 1}",
      review.label.name,
      review.verdict.folder.name,
      review.score.folder().name,
      score_text(review.score.odds, review.score.settings),
      review.title,
    ])
  }

  unicode.format_table(rows, [:right, :left, :left, :left, :right])
}

// Returns nothing if no review belongs in the section.
fn section(heading: Str, reviews: [Review], belongs: fn(Review) -> Bool) -> Text {
  var text = ""
  for at, review in reviews {
    if belongs(review) { text.add("\n{details(at + 1, review)}") }
  }

  if text.is_empty() { "" } else { "\n== {heading} ==\n{text}" }
}

fn details(number: Int, review: Review) -> Text {
  var rows = List<List<Text>>()
  if review.came_from_underflow() and not review.has_step(:underflow) {
    rows.push(["{review.verdict.folder} by luck", underflow_reason(review)])
  }

  for step in review.steps {
    rows.push(["{step.from} -> {step.to}", reason(review, step)])
  }

  if review.reordering is some(found) {
    rows.push(["word order", "the old filter says {found.folder} with {found.order.description}"])
  }

  settings = review.score.settings
  clues = review.score.clues.map(clue => "{clue.word} {score_text(clue.odds, settings)}")
  rows.push(["new clues", if clues.is_empty() { "none" } else { first_few(clues) }])

  title = printf.replace_control_chars(review.title)
  "#{number} {title} ({review.label}): {review.verdict.folder} -> {review.score.folder()}\n"
    + unicode.format_table(rows.map(row => [""] + row), [])
}

fn reason(review: Review, step: Step) -> Text {
  words = first_few(step.words)
  match step.cause {
    :underflow => underflow_reason(review)
    :rounding => "rounding: the floats landed on the wrong side of a threshold"
    :weights(:unknown_words) => "unknown words no longer count as good: {words}"
    :weights(:repeats) => "repeated words count once: {words}"
    :weights(:rare_words) => "rare words are tempered: {words}"
    :weights(:limits) => "chances are no longer kept between 0.01 and 0.99: {words}"
    :weights(:weak_clues) => "weaker clues are left out: {words}"
    :weights(:tied_clues) => "equally strong clues lost the tie for a place: {words}"
    :score_on_threshold => "a score exactly on the junk threshold is no longer junk"
    :junk_threshold => "the junk threshold is now {review.score.settings.junk_above}"
    :inbox_threshold => "the inbox threshold is now {review.score.settings.inbox_below}"
  }
}

fn underflow_reason(review: Review) -> Text {
  underflow = review.verdict.underflow else panic("underflow is only blamed when there was some")
  start =
    "underflow: a product began to vanish at word {underflow.position + 1} of {review.word_count}"
  if underflow.both_vanished { "{start}, and in the end both did" } else { start }
}

fn first_few(items: [Text]) -> Text {
  shown = items.first_items(max_words_shown).join(", ")
  hidden = items.size - max_words_shown
  if hidden > 0 { "{shown} and {hidden} more" } else { shown }
}

// Rounds a score to four places, but never so that it seems to be certain, or on a threshold, when
// it isn't.
fn score_text(score: Odds, settings: Settings) -> Text {
  rounded = score.junk.mul_int(10_000).div_rounded(score.junk.add(score.good), :half_even)
  units = rounded?.to_int() else panic("a score is between 0 and 1")
  if units == 0 { return "<0.0001" }
  if units == 10_000 { return ">0.9999" }

  shown = Threshold { ten_thousandths: units }
  thresholds = [old_inbox_threshold, old_junk_threshold, settings.inbox_below, settings.junk_above]
  if not thresholds.has(shown) or score.is_on(shown) { return "{shown}" }
  if score.is_over(shown) { ">{shown}" } else { "<{shown}" }
}

fn summary(reviews: [Review]) -> Text {
  var rows: List<List<Text>> = [["", "inbox", "unsure", "junk"]]
  for label in Label.all {
    rows.push(
      ["{label.name} mail, old filter"] + tally(reviews, label, review => review.verdict.folder)
    )
    rows.push(
      ["{label.name} mail, new filter"] + tally(reviews, label, review => review.score.folder())
    )
  }

  changed = reviews.count(review => review.is_changed())
  vanished = reviews.count(review => review.came_from_underflow())
  ordered = reviews.count(review => review.reordering is not none)
  unicode.format_table(rows, [:left, :right, :right, :right])
    + "\nChanged folder: {changed} of {reviews.size}\n"
    + "Old verdict came from vanishing products: {vanished}\n"
    + "Old verdict depended on word order: {ordered}\n"
}

// Counts the messages with this label in each folder.
fn tally(reviews: [Review], label: Label, folder_of: fn(Review) -> Folder) -> List<Text> {
  Folder.all.map(folder => {
    "{reviews.count(review => review.label == label and folder_of(review) == folder)}"
  })
}

pub fn suggestion(comparison: Comparison) -> Text {
  var rows: List<List<Text>> = [
    ["balance", "clues", "junk above", "good junked", "junk missed", "cost"],
  ]
  for trial in comparison.rows {
    rows.push([
      if trial.settings.balance { "yes" } else { "no" },
      "{trial.settings.clues}",
      "{trial.settings.junk_above}",
      "{trial.good_junked}",
      "{trial.junk_missed}",
      "{trial.cost()}",
    ])
  }

  unicode.format_table(rows, [:left, :right, :right, :right, :right, :right])
    + "\nCost of the defaults: {comparison.with_defaults.cost()}\n"
    + "Suggested: {comparison.suggested.settings.as_options()}\n"
}
