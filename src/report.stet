// Words the reviews for a person to read.
import unicode
import ./mail { Folder, Label }
import ./odds { Odds }
import ./review { Review }

pub fn report(reviews: [Review]) -> Text { [listing(reviews), summary(reviews)].join("\n") }

fn listing(reviews: [Review]) -> Text {
  var rows: List<List<Text>> = [["#", "label", "old", "new", "new score", "title"]]
  for at, review in reviews {
    rows.push([
      "{at + 1}",
      review.label.name,
      review.old_folder.name,
      review.score.folder().name,
      score_text(review.score.odds),
      review.title,
    ])
  }

  unicode.format_table(rows, [:right, :left, :left, :left, :right])
}

// Rounds a score to four places, but never so that it seems to be certain, or on a threshold, when
// it isn't.
fn score_text(score: Odds) -> Text {
  rounded = score.junk.mul_int(10_000).div_rounded(score.junk.add(score.good), :half_even)
  units = rounded?.to_int() else panic("a score is between 0 and 1")
  if units == 0 { return "<0.0001" }
  if units == 10_000 { return ">0.9999" }

  digits = "0.{units.zero_pad(4)}"
  shown = Odds(units, 10_000 - units)
  is_threshold = shown.equals(odds.junk_threshold()) or shown.equals(odds.inbox_threshold())
  if not is_threshold or score.equals(shown) { return digits }
  if score.is_above(shown) { ">{digits}" } else { "<{digits}" }
}

fn summary(reviews: [Review]) -> Text {
  var rows: List<List<Text>> = [["", "inbox", "unsure", "junk"]]
  for label in Label.all {
    rows.push(
      ["{label.name} mail, old filter"] + tally(reviews, label, review => review.old_folder)
    )
    rows.push(
      ["{label.name} mail, new filter"] + tally(reviews, label, review => review.score.folder())
    )
  }

  changed = reviews.count(review => review.is_changed())
  unicode.format_table(rows, [:left, :right, :right, :right])
    + "\nChanged folder: {changed} of {reviews.size}\n"
}

// Counts the messages with this label in each folder.
fn tally(reviews: [Review], label: Label, folder_of: fn(Review) -> Folder) -> List<Text> {
  Folder.all.map(folder => {
    "{reviews.count(review => review.label == label and folder_of(review) == folder)}"
  })
}
