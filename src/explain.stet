// Explains a changed folder. The old filter is turned into the new one, one repair at a time, and
// each repair that moves the message is a step.
part proofs/explain

import ./mail { Folder }
import ./old_filter { Verdict }
import ./repairs {
  Scoring, clues_are_strong_enough, last_stage_is_the_new_score, movers_are_blamed, place_of,
  stages_around, tally_has_the_product,
}
import ./score { Score }
import ./stages { old_terms, reweighed }
import ./threshold { old_inbox_threshold }
import ./training { Training }
import ./weighing { Term, movers, old_rule_folder }

// The faults of the old filter, in the order that they're repaired.
pub type Cause =
  | underflow
  | rounding
  | weights(Reweighing)
  | score_on_threshold  // The score is exactly the junk threshold, which the old filter junks.
  | junk_threshold      // Junk begins somewhere else, and the score isn't exactly there.
  | inbox_threshold

// The faults in how the old filter weighs words, in the order that they're repaired.
pub type Reweighing = unknown_words | repeats | rare_words | limits | weak_clues | tied_clues

// `words` are those that moved the message, most influential first. Only a step for `weights` has
// any.
pub data Step { cause: Cause, from: Folder, to: Folder, words: List<Text> = [] }

pub fn explain(training: Training, words: [Text], verdict: Verdict, scored: Score) -> List<Step> {
  proved require scored.is_drawn_from(training, words)
  spec scoring = Scoring { training, words, verdict, score: scored }
  claim leads(result, verdict.folder, scored.folder())

  // **True causes.** There's a step for each repair that moves the message, and for no other.
  claim scoring.is_explained_by(result)

  // **On the threshold.** That's only blamed for a score exactly on it, which it takes out of junk.
  claim every step in result {
    if step.cause == :score_on_threshold {
      scored.excess() == 0 and step.from == :junk and step.to == :unsure
    }
  }

  // **Junk.** A lower threshold is only blamed for junking a message, a higher one for sparing it,
  // and 0.9 for nothing.
  claim every step in result {
    if step.cause == :junk_threshold {
      chosen = scored.settings.junk_above.ten_thousandths
      (chosen < 9000 and scored.excess() > 0 and step.from == :unsure and step.to == :junk)
        or (chosen > 9000 and scored.excess() < 0 and step.from == :junk and step.to == :unsure)
    }
  }

  // **The inbox.** A threshold above 0.2 is only blamed for taking a message from unsure to the
  // inbox, one below it for the reverse, and 0.2 for nothing.
  claim every step in result {
    if step.cause == :inbox_threshold {
      chosen = scored.settings.inbox_below.ten_thousandths
      (chosen > 2000 and step.from == :unsure and step.to == :inbox)
        or (chosen < 2000 and step.from == :inbox and step.to == :unsure)
    }
  }

  var trail = Trail { scoring: proof_only(scoring), start: verdict.folder, folder: verdict.folder }
  exact = old_terms(training, words)
  trail.repair_arithmetic(verdict, exact)
  trail.repair_weights(exact, training, scored)
  trail.repair_thresholds(scored)

  proof thresholds_move_it_their_own_way(scoring)
  trail.steps
}

// The steps so far, which have brought the message to `folder`.
type Trail { scoring: ProofOnly<Scoring>, start: Folder, folder: Folder, steps: List<Step> = [] }
  claim leads(@steps, @start, @folder)
  claim every method { @start == old @start and identical(@scoring, old @scoring) }

fn Trail.repair_arithmetic(edit self, verdict: Verdict, exact: [Term]) {
  proved require verdict == @scoring.verdict and @scoring.has_terms(:exact, exact)
  proved require @has_reached(:underflow)
  claim @has_passed(:rounding)

  proof tally_has_the_product(@scoring, :exact, exact, @scoring.words)
  @move(:underflow, verdict.folder_without_underflow())
  @move(:rounding, old_rule_folder(exact))
}

fn Trail.repair_weights(edit self, take exact: List<Term>, training: Training, scored: Score) {
  proved require @scoring.is_of(training, scored) and @scoring.has_terms(:exact, exact)
  proved require @has_passed(:rounding)
  claim @has_reached(:score_on_threshold)

  proof clues_are_strong_enough(@scoring)
  var terms = exact
  for at, repair in Reweighing.all {
    invariant @start == old @start and identical(@scoring, old @scoring)
    invariant if at < Reweighing.all.size {
      next = Reweighing.all[at]
      @has_reached(:weights(next)) and @scoring.has_terms(stages_around(next).0, terms)
    } else {
      @has_reached(:score_on_threshold)
    }

    repaired = reweighed(@scoring, repair, terms, training, scored)
    @reweigh(repair, terms, repaired)
    terms = repaired
  }
}

// Adds a step if the change of terms moves the message, with the words that moved it.
fn Trail.reweigh(edit self, repair: Reweighing, before: [Term], after: [Term]) {
  proved require @scoring.reweighs(repair, before, after) and @has_reached(:weights(repair))
  claim @has_passed(:weights(repair))

  proof tally_has_the_product(@scoring, stages_around(repair).1, after, @scoring.words)

  // Multiplying the terms is the slow part, and a repair often changes none of them.
  if after == before { return }

  to = old_rule_folder(after)
  if to != @folder {
    is_upward = Int(to) > Int(@folder)
    words = movers(before, after, is_upward)
    proof movers_are_blamed(@scoring, repair, before, after, words, is_upward)
    @move(:weights(repair), to, words)
  }
}

// The weights are now the new filter's, so all that's left is where junk begins, and then where the
// inbox ends.
fn Trail.repair_thresholds(edit self, scored: Score) {
  proved require identical(scored, @scoring.score) and @has_reached(:score_on_threshold)
  proved require scored.is_drawn_from(@scoring.training, @scoring.words)
  claim @has_passed(:inbox_threshold)

  proof last_stage_is_the_new_score(@scoring)
  is_on_threshold = scored.odds.is_on(scored.settings.junk_above)
  cause: Cause = if is_on_threshold { :score_on_threshold } else { :junk_threshold }
  @move(cause, scored.folder_with(old_inbox_threshold))
  @move(:inbox_threshold, scored.folder())
}

// Adds a step, unless the repair leaves the message where it is.
fn Trail.move(edit self, cause: Cause, to: Folder, take words: List<Text> = []) {
  proved require @has_reached(cause) and to == @scoring.folders_around(cause).1
  proved require if to != @folder { @scoring.bears_out(Step { cause, from: @folder, to, words }) }
  claim @has_passed(cause)

  if to == @folder { return }
  @steps.push(Step { cause, from: @folder, to, words })
  @folder = to
}

// True if the steps go from `start` to `end` with no gap, and each one changes the folder.
pub spec fn leads(steps: [Step], start: Folder, end: Folder) -> Bool {
  if steps.size == 0 { return start == end }
  steps[0].from == start
    and steps[steps.size - 1].to == end
    and (every step in steps { step.from != step.to })
    and every at in 1..steps.size { steps[at - 1].to == steps[at].from }
}
