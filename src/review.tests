import ./explain { Cause }
import ./fixtures { message, seen, training_with }
import ./old_filter { Underflow }
import ./settings { defaults }

fn review_of(text: Str, settings: Settings = defaults) -> Review {
  rows = [
    seen("the", junk: 9, good: 9),
    seen("win", junk: 10),
    seen("cash", junk: 6, good: 1),
    seen("now", junk: 9, good: 6),
    seen("soon", junk: 4, good: 6),
    seen("tea", junk: 2, good: 8),
  ]
  Review(training_with(junk: 10, good: 10, words: rows), message(:good, text), settings)
}

fn causes(review: Review) -> List<Cause> { review.steps.map(step => step.cause) }

test "a verdict that exact arithmetic agrees with is no accident, even if it changes" {
  expect not review_of("win").was_accident()

  review = review_of("some quite new words")
  expect review.is_changed() and not review.was_accident()
}

test "a product that vanishes harmlessly isn't blamed" {
  review = review_of("win ".repeat(60))
  expect review.verdict.underflow
    == Underflow { position: 18, both_vanished: false, folder_without: :junk }
  expect not review.came_from_underflow() and not review.was_accident()
}

test "one vanished product is blamed if it gave the wrong folder, even one that stays" {
  review = review_of("the ".repeat(144) + "soon ".repeat(4))
  expect review.verdict.underflow
    == Underflow { position: 126, both_vanished: false, folder_without: :inbox }
  expect causes(review) == [:underflow, :weights(:repeats)] and review.reordering is none
  expect not review.is_changed() and review.came_from_underflow() and review.was_accident()
}

test "two vanished products are blamed even if they gave the right folder" {
  review = review_of("tea " + "unknown ".repeat(300))
  expect review.verdict.folder == :inbox and not review.has_step(:underflow)
  expect review.came_from_underflow() and review.was_accident()
}

test "rounding is an accident, but isn't underflow" {
  review = review_of("cash now")
  expect causes(review) == [:rounding, :weights(:rare_words)] and review.reordering is none
  expect review.was_accident() and not review.came_from_underflow()
}

test "word order is an accident even if the order that was written gave the right folder" {
  review = review_of("now soon now cash")
  expect not review.has_step(:rounding) and not review.came_from_underflow()
  expect review.reordering == Reordering { order: :reversed, folder: :unsure }
  expect review.was_accident()
}

test "no setting changes an old verdict, or whether it was an accident" (settings: Settings) {
  for text in [
    "win",
    "cash now",
    "now soon now cash",
    "the ".repeat(144) + "soon ".repeat(4),
    "tea " + "unknown ".repeat(300),
  ] {
    (usual, chosen) = (review_of(text), review_of(text, settings))
    expect chosen.verdict == usual.verdict and chosen.reordering == usual.reordering
    expect chosen.was_accident() == usual.was_accident()
    expect chosen.came_from_underflow() == usual.came_from_underflow()
  }
}
