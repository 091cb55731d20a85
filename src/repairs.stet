// What it means for a cause to be true of a message. Only claims use this module. It multiplies the
// words in one at a time, as README.md describes, and shares no arithmetic with explain.stet.
part proofs/repairs

import ./clue { Clue, tempered_ratio }
import ./explain { Cause, Step }
import ./mail { Folder }
import ./odds { Ratio, no_evidence }
import ./old_filter { Verdict }
import ./score { Score, good_product, junk_product }
import ./training { Training }
import ./weighing { Term, old_ratio, old_rule, product_of }

// A message's words, and what each filter made of them.
pub data Scoring { training: Training, words: List<Text>, verdict: Verdict, score: Score }

// The old filter in exact arithmetic, and then after each repair to how it weighs words.
pub spec type Stage = exact | known_only | once_each | tempered | strongest

pub spec fn Scoring.counts_word(self, stage: Stage, word: Text) -> Bool {
  match stage {
    :exact => true
    :known_only | :once_each | :tempered => @training.knows(word)
    :strongest => any clue in @score.clues { clue.word == word }
  }
}

pub spec fn counts_repeats(stage: Stage) -> Bool { stage is :exact | :known_only }

pub spec fn Scoring.odds_of(self, stage: Stage, word: Text) -> Ratio {
  counts = @training.counts_of(word)
  match stage {
    :exact | :known_only | :once_each => old_ratio(counts, @training.totals)
    :tempered | :strongest => tempered_ratio(counts, @training.totals)
  }
}

// The odds that the stage gives to the words.
pub spec fn Scoring.product(self, stage: Stage, words: [Text]) -> Ratio {
  word = words.last() else return no_evidence()
  earlier = words[..words.size - 1]
  is_counted = @counts_word(stage, word) and (counts_repeats(stage) or not earlier.has(word))
  so_far = @product(stage, earlier)
  if is_counted { so_far.times(@odds_of(stage, word)) } else { so_far }
}

pub spec fn Scoring.folder_at(self, stage: Stage) -> Folder { old_rule(@product(stage, @words)) }

// The message's folder just before the fault is repaired, and just after.
pub spec fn Scoring.folders_around(self, cause: Cause) -> (Folder, Folder) {
  match cause {
    :underflow | :rounding => (@verdict.folder, @folder_at(:exact))
    :unknown_words => (@folder_at(:exact), @folder_at(:known_only))
    :repeats => (@folder_at(:known_only), @folder_at(:once_each))
    :rare_words => (@folder_at(:once_each), @folder_at(:tempered))
    :weak_clues => (@folder_at(:tempered), @folder_at(:strongest))
    :tie => (@folder_at(:strongest), @score.folder())
  }
}

// True if repairing the fault moves the message. The floats' error is called underflow if the C
// saw a product fall below full precision, and rounding otherwise.
pub spec fn Scoring.is_moved_by(self, cause: Cause) -> Bool {
  (before, after) = @folders_around(cause)
  before != after and match cause {
    :underflow => @verdict.underflow is not none
    :rounding => @verdict.underflow is none
    :unknown_words | :repeats | :rare_words | :weak_clues | :tie => true
  }
}

pub spec fn Scoring.bears_out(self, step: Step) -> Bool {
  @is_moved_by(step.cause) and (step.from, step.to) == @folders_around(step.cause)
}

// True if there's a true step for each of the first `repaired` faults that moves the message, in
// order, and no other step.
pub spec fn Scoring.is_explained_by(self, steps: [Step], repaired: Int) -> Bool {
  (every step in steps { Int(step.cause) < repaired and @bears_out(step) })
    and (every at in 1..steps.size { Int(steps[at - 1].cause) < Int(steps[at].cause) })
    and every cause: Cause {
      if Int(cause) < repaired and @is_moved_by(cause) {
        any step in steps { step.cause == cause }
      }
    }
}
