// Runs one message through both filters, and finds out why they differ.
part proofs/review

import ./clue { tempered_ratio }
import ./explain { Cause, Reweighing, Step, leads }
import ./mail { Counts, Label, Message, Totals }
import ./odds { Ratio }
import ./old_filter { OldFilter, Verdict }
import ./repairs { Scoring }
import ./score { Score, new_ratio }
import ./settings { Settings }
import ./training { Training }
import ./weighing { limited, old_ratio }
import ./word_order { Order, Reordering, find_reordering, was_filed_in }

pub type Review {
  pub readonly label: Label,
  pub readonly title: Text,
  pub readonly word_count: Size,
  pub readonly verdict: Verdict,  // the old filter's
  pub readonly score: Score,
  pub readonly steps: List<Step>,
  pub readonly reordering: Reordering?,
}
  // **Explained.** The steps lead from the old folder to the new one, so a change always has one.
  claim leads(@steps, @verdict.folder, @score.folder())

pub fn Review.new(training: Training, message: Message, settings: Settings) -> Review {
  spec evidence = message.words.map(word => training.counts_of(word))
  claim result.score == score.score(training, message.words, settings)
  claim result.label == message.label and result.title == message.title
  claim result.word_count == message.words.size

  // **Old verdict.** It's the C scorer's answer for this message's words, as they were written.
  claim any OldFilter.score(asked, totals) returned answer {
    asked == evidence and totals == training.totals and answer == result.verdict
  }

  // **Word order.** It's blamed exactly when the C scorer filed one of the three orders elsewhere.
  claim match result.reordering {
    some(found) => found.folder != result.verdict.folder
      and was_filed_in(found.folder, evidence, training.totals, found.order)
    none => every order: Order {
      was_filed_in(result.verdict.folder, evidence, training.totals, order)
    }
  }

  // **True causes.** The steps are those that this message bears out.
  claim result.scoring(training, message).is_explained_by(result.steps)

  // **No false blame.** A reader who checks a step against the message never finds it untrue.
  claim every step in result.steps {
    (every word in step.words { message.words.has(word) }) and match step.cause {
      :underflow => result.verdict.underflow is some(underflow)
        and (step.from, step.to) == (result.verdict.folder, underflow.folder_without)
      :weights(repair) => every word in step.words {
        fits_its_reason(result.scoring(training, message), repair, word)
      }
      :score_on_threshold => result.score.odds.ratio().excess_over(settings.junk_above) == 0
      :junk_threshold => settings.junk_above.ten_thousandths != 9000
      :inbox_threshold => settings.inbox_below.ten_thousandths != 2000
      :rounding => true
    }
  }

  // **Vanishing products.** They're blamed exactly when the folder would have been another without
  // underflow, or when both vanished.
  claim result.came_from_underflow()
    == (result.verdict.underflow is some(underflow)
      and (underflow.both_vanished or underflow.folder_without != result.verdict.folder))

  // **Accidents.** No verdict that the floats got wrong goes unreported, whatever the new folder.
  claim result.was_accident()
    == (result.floats_erred(training, message)
      or result.came_from_underflow()
      or result.reordering is not none)

  counts = message.words.map(word => training.counts_of(word))
  verdict = OldFilter.score(counts, training.totals)
  scored = score.score(training, message.words, settings)
  steps = explain.explain(training, message.words, verdict, scored)
  spec scoring = Scoring { training, words: message.words, verdict, score: scored }
  proof blamed_words_fit_their_reasons(scoring, steps)

  Review {
    label: message.label,
    title: message.title,
    word_count: message.words.size,
    steps,
    reordering: find_reordering(counts, training.totals, verdict.folder),
    verdict,
    score: scored,
  }
}

// True if a word is just what the reason for the repair says that it is.
spec fn fits_its_reason(scoring: Scoring, repair: Reweighing, word: Text) -> Bool {
  opaque
  ratio = new_ratio(scoring.training, word, scoring.score.settings.balance)
  is_unused = every clue in scoring.score.clues { clue.word != word }
  match repair {
    :unknown_words => not scoring.training.knows(word)
    :repeats => scoring.words.count_of(word) > 1

    // Its new chance is nearer to 0.5 than its old one.
    :rare_words =>
      ratio.is_weaker_than(old_ratio(scoring.training.counts_of(word), scoring.training.totals))

    // Its new chance is above 0.99 or below 0.01.
    :limits => ratio.junk > 99 * ratio.good or ratio.good > 99 * ratio.junk

    // It's weaker than every clue that's used.
    :weak_clues => is_unused
      and every clue in scoring.score.clues { ratio.is_weaker_than(clue.odds.ratio()) }

    // It's exactly as strong as the weakest of them.
    :tied_clues => is_unused
      and (every clue in scoring.score.clues { not clue.odds.ratio().is_weaker_than(ratio) })
      and any clue in scoring.score.clues { not ratio.is_weaker_than(clue.odds.ratio()) }
  }
}

spec fn Review.scoring(self, training: Training, message: Message) -> Scoring {
  Scoring { training, words: message.words, verdict: @verdict, score: @score }
}

// True if the old filter's folder isn't the one that its own formula gives in exact arithmetic.
spec fn Review.floats_erred(self, training: Training, message: Message) -> Bool {
  @verdict.folder != @scoring(training, message).folder_at(:exact)
}

pub fn Review.is_changed(self) -> Bool { @verdict.folder != @score.folder() }

// True if underflow changed the message's folder, or left no products to choose one by.
pub fn Review.came_from_underflow(self) -> Bool {
  @has_step(:underflow) or (@verdict.underflow is some(underflow) and underflow.both_vanished)
}

// True if the old filter's arithmetic decided the folder, and not just the message's words.
pub fn Review.was_accident(self) -> Bool {
  @came_from_underflow() or @has_step(:rounding) or @reordering is not none
}

pub fn Review.has_step(self, cause: Cause) -> Bool { @steps.any(step => step.cause == cause) }
