// What it means for a cause to be true of a message. Only claims use this module. It multiplies the
// words in one at a time, as README.md describes, and shares no arithmetic with stages.stet.
part proofs/repairs

import ./clue { Clue }
import ./explain { Cause, Reweighing, Step }
import ./mail { Folder }
import ./odds { Ratio, no_evidence }
import ./old_filter { Verdict }
import ./score { Score, good_product, junk_product, new_ratio }
import ./settings { Settings }
import ./threshold { Threshold }
import ./training { Training }
import ./weighing { Term, are_shifted_words, limited, old_ratio, old_rule, product_of }

// A message's words, and what each filter made of them.
pub data Scoring { training: Training, words: List<Text>, verdict: Verdict, score: Score }

// The old filter in exact arithmetic, and then after each repair to how it weighs words. At
// `tempered`, a word has its new chance, but that's still kept between 0.01 and 0.99.
pub spec type Stage =
  | exact
  | known_only
  | once_each
  | tempered
  | unlimited
  | strong_enough
  | strongest

pub spec fn Scoring.counts_word(self, stage: Stage, word: Text) -> Bool {
  match stage {
    :exact => true
    :known_only | :once_each | :tempered | :unlimited => @training.knows(word)
    :strong_enough => @training.knows(word) and not @is_outweighed(word)
    :strongest => any clue in @score.clues { clue.word == word }
  }
}

// True if the word is weaker than every clue that's used.
pub spec fn Scoring.is_outweighed(self, word: Text) -> Bool {
  every clue in @score.clues { @odds_of(:unlimited, word).is_weaker_than(clue.odds.ratio()) }
}

pub spec fn counts_repeats(stage: Stage) -> Bool { stage is :exact | :known_only }

pub spec fn Scoring.odds_of(self, stage: Stage, word: Text) -> Ratio {
  new_odds = new_ratio(@training, word, @score.settings.balance)
  match stage {
    :exact | :known_only | :once_each => old_ratio(@training.counts_of(word), @training.totals)
    :tempered => limited(new_odds)
    :unlimited | :strong_enough | :strongest => new_odds
  }
}

// What the stage multiplies in when it meets the word after those others.
pub spec fn Scoring.weight(self, stage: Stage, earlier: [Text], word: Text) -> Ratio {
  is_counted = @counts_word(stage, word) and (counts_repeats(stage) or not earlier.has(word))
  if is_counted { @odds_of(stage, word) } else { no_evidence() }
}

// The odds that the stage gives to the words.
pub spec fn Scoring.product(self, stage: Stage, words: [Text]) -> Ratio {
  word = words.last() else return no_evidence()
  earlier = words[..words.size - 1]
  @product(stage, earlier).times(@weight(stage, earlier, word))
}

pub spec fn Scoring.folder_at(self, stage: Stage) -> Folder { old_rule(@product(stage, @words)) }

// The stages just before a repair to how words are weighed, and just after.
pub spec fn stages_around(repair: Reweighing) -> (Stage, Stage) {
  match repair {
    :unknown_words => (:exact, :known_only)
    :repeats => (:known_only, :once_each)
    :rare_words => (:once_each, :tempered)
    :limits => (:tempered, :unlimited)
    :weak_clues => (:unlimited, :strong_enough)
    :tied_clues => (:strong_enough, :strongest)
  }
}

// A score that's exactly on the new junk threshold is unsure, and any other stays where it was.
pub spec fn Scoring.folder_if_on_threshold(self) -> Folder {
  if @score.excess() == 0 { :unsure } else { @folder_at(:strongest) }
}

// Junk begins where it was chosen to, but the inbox still ends at 0.2.
pub spec fn Scoring.folder_with_old_inbox(self) -> Folder {
  if @score.excess() > 0 { return :junk }
  if @folder_at(:strongest) == :inbox { :inbox } else { :unsure }
}

// The message's folder just before the fault is repaired, and just after.
pub spec fn Scoring.folders_around(self, cause: Cause) -> (Folder, Folder) {
  match cause {
    :underflow => (@verdict.folder, @verdict.folder_without_underflow())
    :rounding => (@verdict.folder_without_underflow(), @folder_at(:exact))
    :weights(repair) => (@folder_at(stages_around(repair).0), @folder_at(stages_around(repair).1))
    :score_on_threshold => (@folder_at(:strongest), @folder_if_on_threshold())
    :junk_threshold => (@folder_if_on_threshold(), @folder_with_old_inbox())
    :inbox_threshold => (@folder_with_old_inbox(), @score.folder())
  }
}

// True if repairing the fault moves the message.
pub spec fn Scoring.is_moved_by(self, cause: Cause) -> Bool {
  (before, after) = @folders_around(cause)
  before != after
}

// True if the repair changes the weight of this word of the message, in that direction.
pub spec fn Scoring.blames(self, repair: Reweighing, word: Text, is_upward: Bool) -> Bool {
  is_known = @training.knows(word)
  old_odds = @odds_of(:exact, word)
  limited_odds = @odds_of(:tempered, word)
  new_odds = @odds_of(:unlimited, word)
  @words.has(word) and match repair {
    :unknown_words => not is_known and is_upward
    :repeats =>
      is_known and @words.count_of(word) > 1 and old_odds.shifts_to(no_evidence(), is_upward)
    :rare_words => is_known and old_odds.shifts_to(limited_odds, is_upward)
    :limits => is_known and limited_odds.shifts_to(new_odds, is_upward)
    :weak_clues =>
      is_known and @is_outweighed(word) and new_odds.shifts_to(no_evidence(), is_upward)
    :tied_clues => @counts_word(:strong_enough, word)
      and not @counts_word(:strongest, word)
      and new_odds.shifts_to(no_evidence(), is_upward)
  }
}

// True if `named` has each word that the repair pushes in that direction once, and no others.
pub spec fn Scoring.blames_just(self, repair: Reweighing, named: [Text], is_upward: Bool) -> Bool {
  named.all_distinct(word => word)
    and (every word in named { @blames(repair, word, is_upward) })
    and every word in @words {
      if @blames(repair, word, is_upward) { named.has(word) }
    }
}

pub spec fn Scoring.bears_out(self, step: Step) -> Bool {
  @is_moved_by(step.cause)
    and (step.from, step.to) == @folders_around(step.cause)
    and if step.cause is :weights(repair) {
      step.words.size > 0 and @blames_just(repair, step.words, Int(step.to) > Int(step.from))
    } else {
      step.words.size == 0
    }
}

// How many faults are repaired before this one.
pub spec fn place_of(cause: Cause) -> Int {
  after_weights = 2 + Reweighing.all.size
  match cause {
    :underflow => 0
    :rounding => 1
    :weights(repair) => 2 + Int(repair)
    :score_on_threshold => after_weights
    :junk_threshold => after_weights + 1
    :inbox_threshold => after_weights + 2
  }
}

// True if there's a true step for each of the first `repaired` faults that moves the message, in
// order, and no other step.
pub spec fn Scoring.is_explained_up_to(self, steps: [Step], repaired: Int) -> Bool {
  (every step in steps { place_of(step.cause) < repaired and @bears_out(step) })
    and (every at in 1..steps.size { place_of(steps[at - 1].cause) < place_of(steps[at].cause) })
    and every cause: Cause {
      if place_of(cause) < repaired and @is_moved_by(cause) {
        any step in steps { step.cause == cause }
      }
    }
}

// The same, for all the faults.
pub spec fn Scoring.is_explained_by(self, steps: [Step]) -> Bool {
  @is_explained_up_to(steps, place_of(:inbox_threshold) + 1)
}

// **Settings.** No new score, whatever its settings, changes what the floats are blamed for.
pub proof fn accidents_ignore_the_settings(scoring: Scoring, other: Score) {
  rescored = Scoring { ..scoring, score: other }
  claim rescored.folders_around(:underflow) == scoring.folders_around(:underflow)
  claim rescored.folders_around(:rounding) == scoring.folders_around(:rounding)
}

// **The other steps.** The inbox threshold has no say in any step but its own.
pub proof fn other_steps_ignore_the_inbox_threshold(
  scoring: Scoring,
  inbox_below: Threshold,
  step: Step,
) {
  require inbox_below.ten_thousandths <= scoring.score.settings.junk_above.ten_thousandths
  require step.cause != :inbox_threshold

  settings = Settings { ..scoring.score.settings, inbox_below }
  rescored = Scoring { ..scoring, score: Score { ..scoring.score, settings } }
  claim rescored.folders_around(step.cause) == scoring.folders_around(step.cause)
  claim rescored.bears_out(step) == scoring.bears_out(step)
}
