// Explains a changed folder. The old filter is turned into the new one, one repair at a time, and
// each repair that moves the message is a step.
import ./clue { tempered_odds }
import ./mail { Folder }
import ./odds { Ratio }
import ./old_filter { Verdict }
import ./repairs {
  Scoring, clues_are_strong_enough, clues_have_the_product, movers_are_blamed, place_of,
  tally_has_the_product,
}
import ./score { Score }
import ./settings { defaults }
import ./training { Training }
import ./weighing {
  Term, movers, old_odds, old_ratio, old_rule, old_rule_folder, product_of, within_old_limits,
}

// The faults of the old filter, in the order that they're repaired.
pub type Cause =
  | underflow
  | rounding
  | weights(Reweighing)
  | score_on_threshold  // The score is exactly the junk threshold, which the old filter junks.
  | junk_threshold      // Junk begins somewhere else, and the score isn't exactly there.
  | inbox_threshold

// The faults in how the old filter weighs words, in the order that they're repaired.
pub type Reweighing = unknown_words | repeats | rare_words | limits | weak_clues | tied_clues

// `words` are those that moved the message, most influential first. Only a step for `weights` has
// any.
pub data Step { cause: Cause, from: Folder, to: Folder, words: List<Text> = [] }

// True if the steps go from `start` to `end` with no gap, and each one changes the folder.
pub spec fn leads(steps: [Step], start: Folder, end: Folder) -> Bool {
  if steps.size == 0 { return start == end }
  steps[0].from == start
    and steps[steps.size - 1].to == end
    and (every step in steps { step.from != step.to })
    and every at in 1..steps.size { steps[at - 1].to == steps[at].from }
}

// The steps so far, which have brought the message to `folder`.
type Trail { scoring: ProofOnly<Scoring>, start: Folder, folder: Folder, steps: List<Step> = [] }
  claim leads(@steps, @start, @folder)

fn Trail.move(edit self, cause: Cause, to: Folder, take words: List<Text> = []) {
  proved require @scoring.is_explained_up_to(@steps, place_of(cause))
  proved require @scoring.is_moved_by(cause) == (to != @folder)
  proved require if to != @folder { @scoring.bears_out(Step { cause, from: @folder, to, words }) }
  claim @scoring.is_explained_up_to(@steps, place_of(cause) + 1)
  claim @folder == to and @start == old @start and identical(@scoring, old @scoring)

  if to == @folder { return }
  @steps.push(Step { cause, from: @folder, to, words })
  @folder = to
}

// Records a repair that changes how words are weighed.
fn Trail.reweigh(edit self, repair: Reweighing, before: [Term], after: [Term]) {
  proved require @scoring.reweighs(repair, before, after)
  proved require @scoring.is_explained_up_to(@steps, place_of(:weights(repair)))
  proved require (@folder, old_rule(product_of(after))) == @scoring.folders_around(:weights(repair))
  claim @scoring.is_explained_up_to(@steps, place_of(:weights(repair)) + 1)
  claim @folder == old_rule(product_of(after))
  claim @start == old @start and identical(@scoring, old @scoring)

  to = old_rule_folder(after)
  if to != @folder {
    is_upward = Int(to) > Int(@folder)
    words = movers(before, after, is_upward)
    proof movers_are_blamed(@scoring, repair, before, after, words, is_upward)
    @move(:weights(repair), to, words)
  }
}

pub fn explain(training: Training, words: [Text], verdict: Verdict, scored: Score) -> List<Step> {
  proved require scored.is_drawn_from(training, words)
  spec scoring = Scoring { training, words, verdict, score: scored }
  claim leads(result, verdict.folder, scored.folder())

  // **True causes.** There's a step for each repair that moves the message, and for no other.
  claim scoring.is_explained_by(result)

  // **Ties.** A tie is only blamed on a score exactly on the threshold, which it takes out of junk.
  claim every step in result {
    if step.cause == :score_on_threshold {
      scored.excess() == 0 and step.from == :junk and step.to == :unsure
    }
  }

  // **Junk.** A lower threshold is only blamed for junking a message, a higher one for sparing it,
  // and 0.9 for nothing.
  claim every step in result {
    if step.cause == :junk_threshold {
      chosen = scored.settings.junk_above.ten_thousandths
      (chosen < 9000 and scored.excess() > 0 and step.from == :unsure and step.to == :junk)
        or (chosen > 9000 and scored.excess() < 0 and step.from == :junk and step.to == :unsure)
    }
  }

  // **The inbox.** A threshold above 0.2 is only blamed for taking a message from unsure to the
  // inbox, one below it for the reverse, and 0.2 for nothing.
  claim every step in result {
    if step.cause == :inbox_threshold {
      chosen = scored.settings.inbox_below.ten_thousandths
      (chosen > 2000 and step.from == :unsure and step.to == :inbox)
        or (chosen < 2000 and step.from == :inbox and step.to == :unsure)
    }
  }

  proof clues_are_strong_enough(scoring)
  var trail = Trail { scoring: proof_only(scoring), start: verdict.folder, folder: verdict.folder }
  trail.move(:underflow, verdict.folder_without_underflow())

  exact = old_terms(training, words)
  proof tally_has_the_product(scoring, :exact, exact, words)
  trail.move(:rounding, old_rule_folder(exact))

  known = exact.filter(term => training.knows(term.word))
  proof tally_has_the_product(scoring, :known_only, known, words)
  trail.reweigh(:unknown_words, exact, known)

  once = known.map(term => Term { ..term, times: 1 })
  proof tally_has_the_product(scoring, :once_each, once, words)
  trail.reweigh(:repeats, known, once)

  tempered = once.map(term => {
    counts = training.counts_of(term.word)
    Term { ..term, odds: tempered_odds(counts, training.totals, scored.settings.balance) }
  })

  limited =
    tempered.map(term => Term { ..term, odds: within_old_limits(term.odds.junk, term.odds.good) })
  proof tally_has_the_product(scoring, :limited, limited, words)
  trail.reweigh(:rare_words, once, limited)

  proof tally_has_the_product(scoring, :tempered, tempered, words)
  trail.reweigh(:limits, limited, tempered)

  strong_enough = without_weaker(proof_only(scoring), tempered, scored)
  proof tally_has_the_product(scoring, :strong_enough, strong_enough, words)
  trail.reweigh(:weak_clues, tempered, strong_enough)

  strongest = scored.clues.map(clue => Term { word: clue.word, odds: clue.odds, times: 1 })
  prove strongest.all_distinct(term => term.word)
  prove every term in strongest {
    words.has(term.word) and scoring.counts_word(:strongest, term.word)
  }

  prove every term in strongest { term.odds.ratio() == scoring.odds_of(:strongest, term.word) }
  proof tally_has_the_product(scoring, :strongest, strongest, words)
  trail.reweigh(:tied_clues, strong_enough, strongest)

  // The weights are now the new filter's, so all that's left is where junk begins, and then
  // where the inbox ends.
  proof clues_have_the_product(scored.clues, strongest)
  proof junk_step_follows_the_threshold(scored, product_of(strongest))
  junk_above = scored.settings.junk_above
  with_old_inbox = scored.odds.folder(junk_above, defaults.inbox_below)
  if scored.odds.equals(odds.on(junk_above)) { trail.move(:score_on_threshold, with_old_inbox) }
  trail.move(:junk_threshold, with_old_inbox)
  proof inbox_step_follows_the_threshold(scored, with_old_inbox)
  trail.move(:inbox_threshold, scored.folder())
  trail.steps
}

// Keeps the clues that are used, and the words that tied with the weakest of them.
fn without_weaker(scoring: ProofOnly<Scoring>, tempered: [Term], scored: Score) -> List<Term> {
  proved require scored == scoring.score and scored.is_drawn_from(scoring.training, scoring.words)
  proved require scoring.has_terms(:tempered, tempered)
  claim scoring.has_terms(:strong_enough, result)

  var kept = List<Term>()
  for at, term in tempered {
    invariant kept.all_distinct(other => other.word)
    invariant every other in kept {
      tempered[..at].has(other) and not scoring.is_outweighed(other.word)
    }

    invariant every done in tempered[..at] { scoring.is_outweighed(done.word) or kept.has(done) }

    if not scored.outweighs(term.odds) { kept.push(term) }
  }

  kept
}

proof fn junk_step_follows_the_threshold(scored: Score, ratio: Ratio) {
  require ratio == scored.odds.ratio()

  chosen = scored.settings.junk_above.ten_thousandths
  from = old_rule(ratio)
  to = scored.odds.folder(scored.settings.junk_above, defaults.inbox_below)
  claim if from != to {
    (chosen < 9000 and scored.excess() > 0 and from == :unsure and to == :junk)
      or (chosen > 9000 and scored.excess() < 0 and from == :junk and to == :unsure)
      or (scored.excess() == 0 and from == :junk and to == :unsure)
  }
}

proof fn inbox_step_follows_the_threshold(scored: Score, from: Folder) {
  require from == scored.odds.folder(scored.settings.junk_above, defaults.inbox_below)
  require if scored.clues.size == 0 { scored.odds.ratio() == odds.no_evidence() }

  chosen = scored.settings.inbox_below.ten_thousandths
  to = scored.folder()
  claim if from != to {
    (chosen > 2000 and from == :unsure and to == :inbox)
      or (chosen < 2000 and from == :inbox and to == :unsure)
  }
}

fn old_terms(training: Training, words: [Text]) -> List<Term> {
  claim result.all_distinct(term => term.word)
  claim every word in words {
    any term in result { term.word == word }
  }

  claim every term in result {
    words.has(term.word)
      and term.times == words.count_of(term.word)
      and term.odds.ratio() == old_ratio(training.counts_of(term.word), training.totals)
  }

  var occurrences = Map<Text, Size>()
  for at, word in words {
    invariant every seen in words[..at] { occurrences.has(seen) }
    invariant every seen, times in occurrences { times > 0 and times == words[..at].count_of(seen) }

    occurrences.get_or_insert(word, 0) += 1
  }

  occurrences.map((word, times) => {
    Term { word, odds: old_odds(training.counts_of(word), training.totals), times }
  })
}
