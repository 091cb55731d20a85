// How far a trail of steps has got, and which way each threshold can move a message.
part of explain

// True if every fault before this one has been repaired, and explained.
spec fn Trail.has_reached(self, cause: Cause) -> Bool {
  @scoring.is_explained_up_to(@steps, place_of(cause))
    and @folder == @scoring.folders_around(cause).0
}

// The same, once this one has been too.
spec fn Trail.has_passed(self, cause: Cause) -> Bool {
  @scoring.is_explained_up_to(@steps, place_of(cause) + 1)
    and @folder == @scoring.folders_around(cause).1
}

proof fn thresholds_move_it_their_own_way(scoring: Scoring) {
  scored = scoring.score

  require scored.is_drawn_from(scoring.training, scoring.words)

  junk_above = scored.settings.junk_above.ten_thousandths
  inbox_below = scored.settings.inbox_below.ten_thousandths

  claim if scoring.is_moved_by(:score_on_threshold) {
    scored.excess() == 0 and scoring.folders_around(:score_on_threshold) == (:junk, :unsure)
  }

  claim if scoring.is_moved_by(:junk_threshold) {
    move = scoring.folders_around(:junk_threshold)
    (junk_above < 9000 and scored.excess() > 0 and move == (:unsure, :junk))
      or (junk_above > 9000 and scored.excess() < 0 and move == (:junk, :unsure))
  }

  claim if scoring.is_moved_by(:inbox_threshold) {
    move = scoring.folders_around(:inbox_threshold)
    (inbox_below > 2000 and move == (:unsure, :inbox))
      or (inbox_below < 2000 and move == (:inbox, :unsure))
  }

  last_stage_is_the_new_score(scoring)
}
