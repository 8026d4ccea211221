// Exact (Clopper-Pearson) confidence bounds on a germination rate, rounded outward.
//
// The exact lower bound is the rate at which a count this high or higher has half of the chance
// that the level leaves over. It's never worked out. The search goes through the printable rates
// themselves, and tests each exactly, so there's no rounding error to allow for.
part proofs/bounds

import ./binomial { Chance }
import ./distribution { at_least, at_most }
import ./lots { Count }
import ./percent { Hundredths, Percent }

// A confidence level in percent. One below 1 is refused, since 0.95 is surely meant as 95.
pub type Level = Millionths
  where 1 <= it < 100, "must be a percentage from 1 to below 100, such as 95"

pub type Millionths = Decimal(6)

const certainty = 100_000_000  // 100% in a Level's units

pub data Bounds { lower: Percent, upper: Percent }

// Whether a tail's chance is at most half of what the level leaves over, such as 2.5% at 95%. The
// specs and claims here repeat `certainty` and `percent.max_units` on purpose, so that a slip in
// either fails the proof.
pub spec fn is_rare(tail: Int, sown: Int, level: Level) -> Bool {
  tail * 200_000_000 <= Int(10_000).power(sown) * (100_000_000 - level.units)
}

// Whether so many sprouts would be rare at this true rate, which is in hundredths of a percent.
pub spec fn is_too_low(rate: Int, count: Count, level: Level) -> Bool {
  is_rare(at_least(count.sown, count.sprouted, rate, 10_000 - rate), count.sown, level)
}

// Whether so few sprouts would be.
pub spec fn is_too_high(rate: Int, count: Count, level: Level) -> Bool {
  is_rare(at_most(count.sown, count.sprouted, rate, 10_000 - rate), count.sown, level)
}

// Returns the highest printable rate that isn't above the exact lower bound.
fn lower_bound(count: Count, level: Level) -> Percent {
  claim if count.sprouted == 0 { result == 0 }
  claim if count.sprouted > 0 {
    is_too_low(result.units, count, level)
      and result < 100
      and not is_too_low(result.units + 1, count, level)
  }

  if count.sprouted == 0 { return 0 }
  risk = Chance { parts: certainty - level.units, out_of: 2 * certainty }

  // At 0% no seed can sprout, and at 100% they all must, so neither end needs a test.
  proof distribution.sure_outcomes(count.sown, count.sprouted, percent.max_units)
  var safe = 0, unsafe = percent.max_units
  while unsafe - safe > 1 {
    // The exact bound stays at or above `safe`, and below `unsafe`.
    invariant is_too_low(safe, count, level) and not is_too_low(unsafe, count, level)

    middle = (safe + unsafe) / 2
    if binomial.tail_is_within(count, middle, percent.max_units - middle, risk) {
      safe = middle
    } else {
      unsafe = middle
    }
  }

  Hundredths.units(safe)
}

pub fn of(count: Count, level: Level) -> Bounds {
  claim terminates

  // Each bound leaves out only rates that the count rules out, and no printable one could leave
  // out more. That is the exact bound, rounded outward.
  claim if count.sprouted == 0 {
    result.lower == 0
  } else {
    every rate in 0..=10_000 {
      (rate <= result.lower.units) == is_too_low(rate, count, level)
    }
  }

  claim if count.sprouted == count.sown {
    result.upper == 100
  } else {
    every rate in 0..=10_000 {
      (rate >= result.upper.units) == is_too_high(rate, count, level)
    }
  }

  // No test, however large, is reported as leaving no doubt about the rate.
  claim result.lower < result.upper

  // The most that can sprout is what's left by the least that can fail to.
  failures = Count { sown: count.sown, sprouted: count.sown - count.sprouted }
  lower = lower_bound(count, level)
  upper = 100 - lower_bound(failures, level)
  proof lower_bound_is_a_boundary(count, level, lower.units)
  proof lower_bound_is_a_boundary(failures, level, 10_000 - upper.units)
  prove every rate in 0..=10_000 {
    is_too_high(rate, count, level) == is_too_low(10_000 - rate, failures, level)
  } by {
    distribution.mirrors(count.sown, count.sprouted, rate, 10_000 - rate)
  }

  proof no_rate_is_ruled_out_twice(count, level, lower.units)
  Bounds { lower, upper }
}
