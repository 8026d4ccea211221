// Compares a binomial tail probability with a limit, in exact whole numbers.
//
// Each of `n` seeds sprouts with odds of `hit` to `miss`. The chance of one count of sprouts is a
// simple multiple of its neighbor's, so the chances on each side of the observed count are added up
// from there outward, as fractions of that count's own chance. A geometric series bounds what's
// left, and the sums stop as soon as that can't change the answer, usually within a few times
// sqrt(n) terms. At worst they run to their ends, which settles even an exact tie.
import big { Integer }
import ./lots { Count, Seeds }
import ./percent

// One side of the odds that a seed sprouts.
pub type Weight = Int where 1 <= it <= percent.whole

// The probability `parts / out_of`.
pub data Chance { parts: Size, out_of: Size } where parts <= out_of

data Fraction { top: Integer, bottom: Integer }

// The chance of more than `start` hits, as a multiple of the chance of exactly `start`. The counts
// up to `at` have been added into `sum / scale`, and `term / scale` is the one for `at`.
type Series {
  n: Seeds,
  hit: Weight,
  miss: Weight,
  start: Seeds,
  at: Seeds,
  term: Integer,
  sum: Integer,
  scale: Integer,
} where start <= at <= n

fn Series.new(n: Seeds, start: Seeds, hit: Weight, miss: Weight) -> Series {
  require start <= n

  one = Integer.from_int(1)
  Series { n, hit, miss, start, at: start, term: one, sum: Integer.from_int(0), scale: one }
}

// The next term is the current one times the first number, divided by the second.
fn Series.ratio(self) -> (Int, Int) { ((@n - @at) * @hit, (@at + 1) * @miss) }

fn Series.add_term(edit self) {
  require @at < @n

  (grow, shrink) = @ratio()
  @term = @term.mul_int(grow)
  @sum = @sum.mul_int(shrink).add(@term)
  @scale = @scale.mul_int(shrink)
  @at += 1
}

// Adds a quarter as many terms again, since a comparison costs much more than a term.
fn Series.refine(edit self) {
  goal = min(@at + 4 + (@at - @start) / 4, @n)
  while @at < goal { @add_term() }
}

fn Series.lower(self) -> Fraction { Fraction { top: @sum, bottom: @scale } }

// Returns none while the terms are still growing. Once they shrink, each does so faster than the
// one before, so the rest add up to at most `term * ratio / (1 - ratio)`.
fn Series.upper(self) -> Fraction? {
  if @at == @n { return @lower() }
  (grow, shrink) = @ratio()
  if grow >= shrink { return none }
  Fraction {
    top: @sum.mul_int(shrink - grow).add(@term.mul_int(grow)),
    bottom: @scale.mul_int(shrink - grow),
  }
}

// Returns whether `(1 + above) / (1 + above + below)` is at most `limit`.
fn share_is_within(above: Fraction, below: Fraction, limit: Chance) -> Bool {
  tail = above.bottom.add(above.top).mul(below.bottom)
  rest = below.top.mul(above.bottom)
  tail.mul_int(limit.out_of - limit.parts).compare(rest.mul_int(limit.parts)) <= 0
}

// Returns whether the chance that at least `count.sprouted` seeds sprout is at most `limit`.
pub fn tail_is_within(count: Count, hit: Weight, miss: Weight, limit: Chance) -> Bool {
  var above = Series(count.sown, count.sprouted, hit, miss)

  // Fewer sprouts means more seeds that fail to sprout.
  var below = Series(count.sown, count.sown - count.sprouted, miss, hit)
  loop {
    if above.upper() is some(most) and share_is_within(most, below.lower(), limit) { return true }
    if below.upper() is some(most) and not share_is_within(above.lower(), most, limit) {
      return false
    }

    above.refine()
    below.refine()
  }
}
