// Runs one message through both filters, and finds out why they differ.
import ./explain { Step, leads }
import ./mail { Folder, Label, Message }
import ./old_filter { OldFilter, Verdict }
import ./score { Score }
import ./training { Training }
import ./word_order { Reordering, find_reordering }

pub type Review {
  pub readonly label: Label,
  pub readonly title: Text,
  pub readonly word_count: Size,
  pub readonly verdict: Verdict,  // the old filter's
  pub readonly score: Score,
  pub readonly steps: List<Step>,
  pub readonly reordering: Reordering?,
}
  // **Explained.** The steps lead from the old folder to the new one, so a change always has one.
  claim leads(@steps, @verdict.folder, @score.folder())

pub fn Review.new(training: Training, message: Message) -> Review {
  claim result.score == score.score(training, message.words)

  counts = message.words.map(word => training.counts_of(word))
  verdict = OldFilter.score(counts, training.totals)
  scored = score.score(training, message.words)
  Review {
    label: message.label,
    title: message.title,
    word_count: message.words.size,
    steps: explain.explain(training, message.words, verdict, scored),
    reordering: find_reordering(counts, training.totals, verdict.folder),
    verdict,
    score: scored,
  }
}

pub fn Review.is_changed(self) -> Bool { @verdict.folder != @score.folder() }

// True if underflow put the message in the wrong folder, or left no products to choose one by.
pub fn Review.came_from_underflow(self) -> Bool {
  @has_step(:underflow) or (@verdict.underflow is some(underflow) and underflow.both_vanished)
}

// True if the old filter's arithmetic decided the folder, and not just the message's words.
pub fn Review.was_accident(self) -> Bool {
  @came_from_underflow() or @has_step(:rounding) or @reordering is not none
}

pub fn Review.has_step(self, cause: explain.Cause) -> Bool {
  @steps.any(step => step.cause == cause)
}
