// Shows that a word which a repair is blamed for is just what the step's reason says that it is.
part of review

proof fn left_out_words_are_weaker_or_tied(scoring: Scoring, steps: [Step]) {
  require scoring.score.is_drawn_from(scoring.training, scoring.words)
  require every word in scoring.words {
    if scoring.training.knows(word) { scoring.score.uses_or_matches(scoring.training, word) }
  }

  require every step in steps { scoring.bears_out(step) }

  claim every step in steps {
    every word in step.words {
      if step.cause == :weak_clues { is_weaker_clue(scoring.training, word, scoring.score) }
    }
  }

  claim every step in steps {
    every word in step.words {
      if step.cause == :tied_clues { is_tied_clue(scoring.training, word, scoring.score) }
    }
  }

  clues_are_strong_enough(scoring)
}
