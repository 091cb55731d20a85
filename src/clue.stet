// What one known word says about a message.
import big
import ./mail { Counts, Totals }
import ./odds { Odds, Ratio }

pub data Clue { word: Text, odds: Odds }

// The word's rate in junk and its rate in good mail, over a common denominator. Either may be 0.
pub fn rates(counts: Counts, totals: Totals) -> (big.Integer, big.Integer) {
  claim result.0.value() == counts.junk * totals.good
  claim result.1.value() == counts.good * totals.junk

  (
    big.Integer.from_int(counts.junk).mul_int(totals.good),
    big.Integer.from_int(counts.good).mul_int(totals.junk),
  )
}

// Returns a word's odds as if it had been seen once more, in a message that was half junk. If its
// rates give a chance p from n messages, that's the chance (1/2 + n p) / (1 + n). With `balance`,
// n is the number of messages that would have had the word if both piles were as small as the
// smaller.
pub fn tempered_odds(counts: Counts, totals: Totals, balance: Bool) -> Odds {
  require counts.is_known()
  spec junk_rate = counts.junk * totals.good
  spec good_rate = counts.good * totals.junk
  spec seen = counts.junk + counts.good
  spec smaller = min(totals.junk, totals.good)

  // n is the fraction `tried / per`.
  spec tried = if balance { smaller * (junk_rate + good_rate) } else { seen }
  spec per = if balance { totals.junk * totals.good } else { 1 }

  claim result.ratio() == tempered_ratio(counts, totals, balance)

  // **Tempering.** This is the formula above, with its denominators multiplied out.
  claim result.junk.value() * 2 * (per + tried) * (junk_rate + good_rate)
    == (result.junk.value() + result.good.value())
      * (per * (junk_rate + good_rate) + 2 * tried * junk_rate)

  // **Sides.** Tempering never changes which way a word points.
  claim (result.junk.value() > result.good.value()) == (junk_rate > good_rate)
  claim (result.junk.value() < result.good.value()) == (junk_rate < good_rate)

  // **Rare words.** A word from n messages is never stronger than 2n + 1 to 1, either way.
  claim result.junk.value() <= (2 * seen + 1) * result.good.value()
  claim result.good.value() <= (2 * seen + 1) * result.junk.value()

  // **Balance.** However large one pile grows, no word is stronger than the smaller pile allows.
  claim if balance and counts.junk <= totals.junk and counts.good <= totals.good {
    result.junk.value() <= (2 * smaller + 1) * result.good.value()
      and result.good.value() <= (2 * smaller + 1) * result.junk.value()
  }

  // The odds are 1 + 2 n p to 1 + 2 n (1 - p), scaled up to whole numbers. A balanced n is the sum
  // of the rates over the larger total.
  (junk, good) = rates(counts, totals)
  proof if balance {
    balanced_formula(junk_rate, good_rate, smaller, max(totals.junk, totals.good), per)
  }

  prove if counts.junk <= totals.junk and counts.good <= totals.good {
    junk_rate <= totals.junk * totals.good and good_rate <= totals.junk * totals.good
  }

  prove totals.junk * totals.good == smaller * max(totals.junk, totals.good)
  prove (2 * smaller + 1) * junk_rate >= 0 and (2 * smaller + 1) * good_rate >= 0
  scale = if balance { big.Integer.from_int(max(totals.junk, totals.good)) } else { junk.add(good) }
  weight = if balance { 2 } else { 2 * (counts.junk + counts.good) }
  Odds { junk: scale.add(junk.mul_int(weight)), good: scale.add(good.mul_int(weight)) }
}

// The odds that `tempered_odds` gives for these counts.
pub spec fn tempered_ratio(counts: Counts, totals: Totals, balance: Bool) -> Ratio {
  junk_rate = counts.junk * totals.good
  good_rate = counts.good * totals.junk
  larger = max(totals.junk, totals.good)
  if balance {
    return Ratio { junk: larger + 2 * junk_rate, good: larger + 2 * good_rate }
  }

  weight = 2 * (counts.junk + counts.good)
  Ratio {
    junk: junk_rate + good_rate + weight * junk_rate,
    good: junk_rate + good_rate + weight * good_rate,
  }
}

proof fn balanced_formula(junk: Int, good: Int, smaller: Int, larger: Int, per: Int) {
  require per == smaller * larger
  claim (larger + 2 * junk) * 2 * (per + smaller * (junk + good)) * (junk + good)
    == (2 * larger + 2 * junk + 2 * good)
      * (per * (junk + good) + 2 * smaller * (junk + good) * junk)
}

// **Equal piles.** With as much junk as good mail, balance changes no word's odds.
pub proof fn equal_piles_need_no_balance(counts: Counts, totals: Totals) {
  require totals.junk == totals.good

  plain = tempered_ratio(counts, totals, false)
  balanced = tempered_ratio(counts, totals, true)
  claim plain.junk * balanced.good == balanced.junk * plain.good
}

pub fn Clue.points_to_junk(self) -> Bool { @odds.junk.compare(@odds.good) > 0 }

// The stronger clue goes first. Of two that are equally strong, one that points to good mail goes
// first, since a lost letter is worse than a stray advertisement.
pub fn Clue.outranks(self, other: Clue) -> Bool {
  claim result == @ranks_before(other)

  order = @odds.compare_strength(other.odds)
  order > 0 or (order == 0 and other.points_to_junk() and not @points_to_junk())
}

pub spec fn Clue.ranks_before(self, other: Clue) -> Bool {
  @odds.ratio().ranks_before(other.odds.ratio())
}
