// The new scorer, which multiplies the tempered odds of a message's strongest distinct words.
part score_rules, proofs/score

import ./clue { Clue, tempered_odds, tempered_ratio }
import ./mail { Folder, Message }
import ./odds { Odds, Ratio, below_one_is_below_a_higher, strengths_are_ordered }
import ./settings { ClueLimit, Settings }
import ./threshold { Threshold }
import ./training { Training }

// The clues are in order of rank, and `odds` is their product.
pub data Score { settings: Settings, clues: List<Clue>, odds: Odds }

pub fn score(training: Training, words: [Text], settings: Settings) -> Score {
  claim result.settings == settings

  // **No known words.** Such a message is always unsure.
  claim if every word in words { not training.knows(word) } { result.folder() == :unsure }

  // **The inbox.** It takes any other message exactly when its score is below the inbox threshold.
  claim if any word in words { training.knows(word) } {
    (result.folder() == :inbox) == result.odds.ratio().is_below(settings.inbox_below)
  }

  // **Exact.** The score is the product of its clues, with nothing rounded.
  claim is_product(result.odds, result.clues)

  // **Its own words.** Each clue is a known word of the message, with that word's tempered odds.
  claim every clue in result.clues { is_clue_from(training, words, clue, settings.balance) }

  // **Distinct.** There are no more clues than were asked for, and no word is used twice.
  claim result.clues.size <= settings.clues and has_distinct_words(result.clues)

  // **Ranked.** No clue comes after one that it outranks.
  claim is_ranked(result.clues)

  // **Strongest.** A known word is only left out for that many that rank at least as high, so it's
  // never stronger than a clue that's used.
  claim every word in words {
    if training.knows(word) { result.uses_or_beats(training, word) }
  }

  // **No junk without cause.** A junk message has a word that's commoner in junk than in good mail.
  claim if result.folder() == :junk {
    any word in words { is_commoner_in_junk(training, word) }
  }

  scored = score_distinct(training, distinct(words), settings)
  prove if scored.clues.size > 0 {
    is_clue_from(training, words, scored.clues[0], settings.balance)
  }

  prove every clue in scored.clues {
    if clue.points_to_junk() { is_commoner_in_junk(training, clue.word) }
  }

  scored
}

fn distinct(words: [Text]) -> List<Text> {
  claim result.strictly_sorted((a, b) => a < b)
  claim every word in result { words.has(word) }
  claim every word in words { result.has(word) }

  var sorted = copy words
  sorted.sort()
  sorted.dedup()
  sorted
}

fn score_distinct(training: Training, words: [Text], settings: Settings) -> Score {
  proved require words.strictly_sorted((a, b) => a < b)
  claim result.settings == settings and is_product(result.odds, result.clues)
  claim result.clues.size <= settings.clues and has_distinct_words(result.clues)
  claim is_ranked(result.clues)
  claim every clue in result.clues { is_clue_from(training, words, clue, settings.balance) }
  claim every word in words {
    if training.knows(word) { result.uses_or_beats(training, word) }
  }

  claim if result.folder() == :junk {
    any clue in result.clues { clue.points_to_junk() }
  }

  known = known_clues(training, words, settings.balance)
  clues = strongest(known, settings.clues)
  Score { settings, odds: combined(clues), clues }
}

fn known_clues(training: Training, words: [Text], balance: Bool) -> List<Clue> {
  proved require words.strictly_sorted((a, b) => a < b)
  claim every clue in result { is_clue_from(training, words, clue, balance) }
  claim has_distinct_words(result)
  claim every word in words {
    if training.knows(word) { result.has(clue_for(training, word, balance)) }
  }

  claim every word in words {
    if training.knows(word) {
      any clue in result { clue.word == word }
    }
  }

  var clues = List<Clue>()
  for at, word in words {
    invariant every clue in clues { words[..at].has(clue.word) }
    invariant has_distinct_words(clues)
    invariant every done in words[..at] {
      if training.knows(done) { clues.has(clue_for(training, done, balance)) }
    }

    if training.knows(word) { clues.push(clue_for(training, word, balance)) }
  }

  clues
}

fn clue_for(training: Training, word: Str, balance: Bool) -> Clue {
  Clue { word, odds: tempered_odds(training.counts_of(word), training.totals, balance) }
}

// Most of a long message's clues are turned away by one comparison, so this is quicker than a sort.
fn strongest(clues: [Clue], limit: ClueLimit) -> List<Clue> {
  proved require has_distinct_words(clues)
  claim result == ranking(clues).first_items(limit)
  claim result.size <= limit and is_ranked(result) and has_distinct_words(result)
  claim every clue in result { clues.has(clue) }
  claim every clue in clues { is_kept_or_beaten(clue, result, limit) }

  var kept = List<Clue>()
  for at, clue in clues {
    invariant kept == ranking(clues[..at]).first_items(limit)
    invariant every rival in kept { clues[..at].has(rival) }

    // The bar only rises, so a clue that's turned away never deserves a place later.
    invariant every done in clues[..at] { is_kept_or_beaten(done, kept, limit) }

    offer(edit kept, clue, limit)
  }

  kept
}

// Gives the clue its place among those that are kept, and drops the last if there are too many.
fn offer(edit kept: List<Clue>, clue: Clue, limit: ClueLimit) {
  proved require kept.size <= limit and is_ranked(kept) and has_distinct_words(kept)
  proved require every rival in kept { rival.word != clue.word }
  claim kept == with_clue(old kept, clue).first_items(limit)
  claim kept.size <= limit and is_ranked(kept) and has_distinct_words(kept)
  claim every rival in kept { rival == clue or (old kept).has(rival) }
  claim is_kept_or_beaten(clue, kept, limit)
  claim every other: Clue {
    if is_kept_or_beaten(other, old kept, limit) { is_kept_or_beaten(other, kept, limit) }
  }

  proof strengths_are_ordered()
  if kept.size == limit and not clue.outranks(kept[limit - 1]) { return }

  place = kept.partition_point(rival => not clue.outranks(rival))
  proof neighbors_settle_the_place(kept, clue, place)
  kept.insert(place, clue)
  kept.truncate(limit)
}

fn combined(clues: [Clue]) -> Odds {
  claim is_product(result, clues)
  claim if every clue in clues { not clue.points_to_junk() } {
    result.junk.value() <= result.good.value()
  }

  var product = odds.even()
  for clue in clues { product = product.times(clue.odds) }

  product
}

pub fn Score.folder(self) -> Folder {
  // **The threshold.** Junk takes a score above it, so one that's exactly on it isn't junk.
  claim (result == :junk) == (@excess() > 0)
  claim (result == :inbox) == (@clues.size > 0 and @odds.ratio().is_below(@settings.inbox_below))

  @folder_with(@settings.inbox_below)
}

// The folder that the message would have had with another inbox threshold.
pub fn Score.folder_with(self, inbox_below: Threshold) -> Folder {
  require inbox_below.ten_thousandths <= @settings.junk_above.ten_thousandths
  spec junk = @odds.junk.value()
  spec total = junk + @odds.good.value()

  // **Thresholds.** Junk takes a score above its own. The inbox takes one below its own, if the
  // message has a known word.
  claim (result == :junk) == (10_000 * junk > @settings.junk_above.ten_thousandths * total)
  claim (result == :inbox)
    == (@clues.size > 0 and 10_000 * junk < inbox_below.ten_thousandths * total)

  // **On the threshold.** A score exactly on the junk threshold is unsure.
  claim if @odds.is_on(@settings.junk_above) { result == :unsure }

  if @odds.is_over(@settings.junk_above) { return :junk }

  // With no known words the score is 0.5, which may be below the inbox threshold.
  if not @clues.is_empty() and @odds.is_under(inbox_below) { :inbox } else { :unsure }
}

// The odds that the message would have had with a lower limit on its clues.
pub fn Score.odds_of_first(self, limit: ClueLimit) -> Odds {
  require limit <= @settings.clues
  claim is_product(result, @clues.first_items(limit))

  combined(@clues.first_items(limit))
}

// True if every clue that's used is stronger than a word with these odds.
pub fn Score.outweighs(self, word_odds: Odds) -> Bool {
  claim if is_ranked(@clues) {
    result == every clue in @clues { word_odds.ratio().is_weaker_than(clue.odds.ratio()) }
  }

  weakest = @clues.last() else return true
  prove every clue in @clues {
    if is_ranked(@clues) and word_odds.ratio().is_weaker_than(weakest.odds.ratio()) {
      word_odds.ratio().is_weaker_than(clue.odds.ratio())
    }
  } by {
    strengths_are_ordered()
  }

  word_odds.compare_strength(weakest.odds) < 0
}
