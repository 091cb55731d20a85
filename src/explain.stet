// Explains a changed folder. The old filter is turned into the new one, one repair at a time, and
// each repair that moves the message is a step.
import ./clue { tempered_odds }
import ./mail { Folder }
import ./old_filter { Verdict }
import ./score { Score }
import ./training { Training }
import ./weighing { Term, movers, old_odds, old_rule_folder }

// The faults of the old filter, in the order that they're repaired.
pub type Cause = underflow | rounding | unknown_words | repeats | rare_words | weak_clues | tie

// `words` are those that moved the message, most influential first. Arithmetic faults have none.
pub data Step { cause: Cause, from: Folder, to: Folder, words: List<Text> = [] }

// True if the steps go from `start` to `end` with no gap, and each one changes the folder.
pub spec fn leads(steps: [Step], start: Folder, end: Folder) -> Bool {
  if steps.size == 0 { return start == end }
  steps[0].from == start
    and steps[steps.size - 1].to == end
    and (every step in steps { step.from != step.to })
    and every at in 1..steps.size { steps[at - 1].to == steps[at].from }
}

// The steps so far, which have brought the message to `folder`.
type Trail { start: Folder, folder: Folder, steps: List<Step> = [] }
  claim leads(@steps, @start, @folder)

fn Trail.move(edit self, cause: Cause, to: Folder, take words: List<Text> = []) {
  claim @folder == to and @start == old @start

  if to == @folder { return }
  @steps.push(Step { cause, from: @folder, to, words })
  @folder = to
}

// Records a repair that changes how words are weighed.
fn Trail.reweigh(edit self, cause: Cause, before: [Term], after: [Term]) {
  claim @start == old @start

  to = old_rule_folder(after)
  if to != @folder {
    @move(cause, to, movers(before, after, is_upward: Int(to) > Int(@folder)))
  }
}

pub fn explain(training: Training, words: [Text], verdict: Verdict, score: Score) -> List<Step> {
  claim leads(result, verdict.folder, score.folder())

  var trail = Trail { start: verdict.folder, folder: verdict.folder }
  exact = old_terms(training, words)
  trail.move(if verdict.underflow is none { :rounding } else { :underflow }, old_rule_folder(exact))

  known = exact.filter(term => training.knows(term.word))
  trail.reweigh(:unknown_words, exact, known)

  once = known.map(term => Term { ..term, times: 1 })
  trail.reweigh(:repeats, known, once)

  tempered = once.map(term => {
    Term { ..term, odds: tempered_odds(training.counts_of(term.word), training.totals) }
  })

  trail.reweigh(:rare_words, once, tempered)

  strongest = score.clues.map(clue => Term { word: clue.word, odds: clue.odds, times: 1 })
  trail.reweigh(:weak_clues, tempered, strongest)

  // The weights are now the new filter's, so the only difference left is where a tie goes.
  trail.move(:tie, score.folder())
  trail.steps
}

fn old_terms(training: Training, words: [Text]) -> List<Term> {
  var occurrences = Map<Text, Size>()
  for word in words { occurrences.get_or_insert(word, 0) += 1 }

  occurrences.map((word, times) => {
    Term { word, odds: old_odds(training.counts_of(word), training.totals), times }
  })
}
