// Exact (Clopper-Pearson) confidence bounds on a germination rate, rounded outward.
//
// The exact lower bound is the rate at which a count this high or higher has half of the chance
// that the level leaves over. It's never worked out. The search goes through the printable rates
// themselves, and tests each exactly, so there's no rounding error to allow for.
import ./binomial { Chance }
import ./lots { Count }
import ./percent { Hundredths, Percent }

// A confidence level in percent. One below 1 is refused, since 0.95 is surely meant as 95.
pub type Level = Millionths
  where 1 <= it < 100, "must be a percentage from 1 to below 100, such as 95"

pub type Millionths = Decimal(6)

const certainty = 100_000_000  // 100% in a Level's units

pub data Bounds { lower: Percent, upper: Percent }

// Returns the highest printable rate that isn't above the exact lower bound.
fn lower_bound(count: Count, level: Level) -> Percent {
  if count.sprouted == 0 { return 0 }
  risk = Chance { parts: certainty - level.units, out_of: 2 * certainty }

  // At 0% no seed can sprout, and at 100% they all must, so neither end needs a test.
  var safe = 0, too_high = percent.whole
  while too_high - safe > 1 {
    middle = (safe + too_high) / 2
    if binomial.tail_is_within(count, middle, percent.whole - middle, risk) {
      safe = middle
    } else {
      too_high = middle
    }
  }

  Hundredths.units(safe)
}

pub fn of(count: Count, level: Level) -> Bounds {
  // The most that can sprout is what's left by the least that can fail to.
  failures = Count { sown: count.sown, sprouted: count.sown - count.sprouted }
  Bounds { lower: lower_bound(count, level), upper: 100 - lower_bound(failures, level) }
}
