// What the proofs need to know about the order that `strongest` keeps clues in.
part of score

// All the clues in order of rank, with equal ones in the order that they came.
spec fn ranking(clues: [Clue]) -> [Clue] {
  last = clues.last() else return []
  with_clue(ranking(clues[..clues.size - 1]), last)
}

spec fn with_clue(ranked: [Clue], clue: Clue) -> [Clue] {
  place = ranked.find_where(rival => clue.ranks_before(rival)) else ranked.size
  ranked[..place] + [clue] + ranked[place..]
}

spec fn is_kept_or_beaten(clue: Clue, kept: [Clue], limit: Int) -> Bool {
  kept.has(clue) or (kept.size == limit and every rival in kept { not clue.ranks_before(rival) })
}

proof fn neighbors_settle_the_place(ranked: [Clue], clue: Clue, place: Int) {
  require is_ranked(ranked) and 0 <= place <= ranked.size
  require place == 0 or not clue.ranks_before(ranked[place - 1])
  require place == ranked.size or clue.ranks_before(ranked[place])
  claim every at in 0..place { not clue.ranks_before(ranked[at]) }
  claim every at in place..ranked.size { clue.ranks_before(ranked[at]) }

  strengths_are_ordered()
}
