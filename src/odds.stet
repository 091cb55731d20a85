// Exact odds that a message is junk.
import big
import ./threshold { Threshold }

type Positive = big.Integer where it.sign() > 0

// Odds of `junk` to `good`, which make a score of junk / (junk + good). They aren't kept in lowest
// terms, so compare them with `is_above`.
pub data Odds { junk: Positive, good: Positive }

pub fn Odds.new(junk: Int, good: Int) -> Odds {
  require junk > 0 and good > 0
  claim result.junk.value() == junk and result.good.value() == good

  Odds { junk: big.Integer.from_int(junk), good: big.Integer.from_int(good) }
}

pub fn even() -> Odds { Odds(1, 1) }

// Combines two pieces of evidence.
pub fn Odds.times(self, other: Odds) -> Odds {
  claim result.junk.value() == @junk.value() * other.junk.value()
  claim result.good.value() == @good.value() * other.good.value()

  Odds { junk: @junk.mul(other.junk), good: @good.mul(other.good) }
}

pub fn Odds.is_above(self, other: Odds) -> Bool {
  claim result == (@junk.value() * other.good.value() > other.junk.value() * @good.value())

  @junk.mul(other.good).compare(other.junk.mul(@good)) > 0
}

pub fn Odds.is_over(self, threshold: Threshold) -> Bool { @compare_with(threshold) > 0 }
pub fn Odds.is_on(self, threshold: Threshold) -> Bool { @compare_with(threshold) == 0 }
pub fn Odds.is_under(self, threshold: Threshold) -> Bool { @compare_with(threshold) < 0 }

fn Odds.compare_with(self, threshold: Threshold) -> Int {
  claim result.sign() == @ratio().excess_over(threshold).sign()

  units = threshold.ten_thousandths
  @junk.mul_int(10_000 - units).compare(@good.mul_int(units))
}

// The odds in favor of whichever side they point to, as (for, against).
fn Odds.strength(self) -> (read big.Integer, read big.Integer) {
  if @junk.compare(@good) > 0 { (@junk, @good) } else { (@good, @junk) }
}

// This is positive if these odds are farther from even than the others, and negative if nearer.
pub fn Odds.compare_strength(self, other: Odds) -> Int {
  claim (result < 0) == @ratio().is_weaker_than(other.ratio())
  claim (result > 0) == other.ratio().is_weaker_than(@ratio())

  (ours_for, ours_against) = @strength()
  (theirs_for, theirs_against) = other.strength()
  ours_for.mul(theirs_against).compare(theirs_for.mul(ours_against))
}

// Odds as claims see them, in numbers that have no limit.
pub spec data Ratio { junk: Int, good: Int }

pub spec fn Odds.ratio(self) -> Ratio { Ratio { junk: @junk.value(), good: @good.value() } }

pub spec fn no_evidence() -> Ratio { Ratio { junk: 1, good: 1 } }

pub spec fn Ratio.is_positive(self) -> Bool { @junk > 0 and @good > 0 }

// How far the score is above the threshold, in units that only keep its sign.
pub spec fn Ratio.excess_over(self, threshold: Threshold) -> Int {
  10_000 * @junk - threshold.ten_thousandths * (@junk + @good)
}

pub spec fn Ratio.is_below(self, threshold: Threshold) -> Bool {
  10_000 * @junk < threshold.ten_thousandths * (@junk + @good)
}

pub proof fn below_one_is_below_a_higher(ratio: Ratio, lower: Threshold, higher: Threshold) {
  require ratio.is_positive() and lower.ten_thousandths <= higher.ten_thousandths
  claim if ratio.is_below(lower) { ratio.is_below(higher) }
}

pub spec fn Ratio.is_above(self, other: Ratio) -> Bool { @junk * other.good > other.junk * @good }

// True if the chance is nearer to 0.5 than the other's, whichever side each is on.
pub spec fn Ratio.is_weaker_than(self, other: Ratio) -> Bool {
  opaque
  (@junk - @good).abs() * (other.junk + other.good)
    < (other.junk - other.good).abs() * (@junk + @good)
}

// Strengths never go round in a circle.
pub proof fn strengths_are_ordered() {
  claim every a: Odds, b: Odds, c: Odds {
    not (a.ratio().is_weaker_than(b.ratio()) and b.ratio().is_weaker_than(a.ratio()))
      and if a.ratio().is_weaker_than(c.ratio()) {
        a.ratio().is_weaker_than(b.ratio()) or b.ratio().is_weaker_than(c.ratio())
      }
  }
}

// The stronger goes first. Of two that are equally strong, one that points to junk goes last.
pub spec fn Ratio.ranks_before(self, other: Ratio) -> Bool {
  other.is_weaker_than(self)
    or (not @is_weaker_than(other) and other.junk > other.good and @junk <= @good)
}

// True if going from these odds to the others moves a score up, or else down.
pub spec fn Ratio.shifts_to(self, other: Ratio, is_upward: Bool) -> Bool {
  if is_upward { other.is_above(self) } else { @is_above(other) }
}

pub spec fn Ratio.times(self, other: Ratio) -> Ratio {
  Ratio { junk: @junk * other.junk, good: @good * other.good }
}

pub spec fn Ratio.power(self, exponent: Int) -> Ratio {
  Ratio { junk: big.power(@junk, exponent), good: big.power(@good, exponent) }
}
