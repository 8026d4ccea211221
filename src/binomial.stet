// Compares a binomial tail probability with a limit, in exact whole numbers.
//
// Each of `n` seeds sprouts with odds of `hit` to `miss`. The chance of one count of sprouts is a
// simple multiple of its neighbor's, so the chances on each side of the observed count are added up
// from there outward, as fractions of that count's own chance. A geometric series bounds what's
// left, and the sums stop as soon as that can't change the answer, usually within a few times
// sqrt(n) terms. At worst they run to their ends, which settles even an exact tie.
part proofs/binomial

import big { Integer }
import ./distribution { at_least, exactly }
import ./lots { Count, Seeds }
import ./percent

// One side of the odds that a seed sprouts.
pub type Weight = Int where 1 <= it <= percent.max_units

// The probability `parts / out_of`.
pub data Chance { parts: Size, out_of: Size } where parts <= out_of

// Whether a tail, on the scale of the `distribution` module, has a chance of at most `limit`.
pub spec fn is_within(tail: Int, all_outcomes: Int, limit: Chance) -> Bool {
  tail * limit.out_of <= all_outcomes * limit.parts
}

data Fraction { top: Integer, bottom: Integer }

spec fn Fraction.is_at_most(self, top: Int, bottom: Int) -> Bool {
  @bottom.value() > 0 and @top.value() * bottom <= top * @bottom.value()
}

spec fn Fraction.is_at_least(self, top: Int, bottom: Int) -> Bool {
  @bottom.value() > 0 and @top.value() * bottom >= top * @bottom.value()
}

// The chance of more than `start` hits, as a multiple of the chance of exactly `start`. The counts
// up to `at` have been added into `sum / scale`, and `term / scale` is the one for `at`.
type Series {
  n: Seeds,
  hit: Weight,
  miss: Weight,
  start: Seeds,
  at: Seeds,
  term: Integer,
  sum: Integer,
  scale: Integer,
} where start <= at <= n
  claim @scale.value() > 0
  claim @term.value() * @chance_of(@start) == @scale.value() * @chance_of(@at)
  claim @sum.value() * @chance_of(@start)
    == @scale.value() * (@chance_above(@start) - @chance_above(@at))

spec fn Series.chance_of(self, k: Int) -> Int { exactly(@n, k, @hit, @miss) }
spec fn Series.chance_above(self, k: Int) -> Int { at_least(@n, k + 1, @hit, @miss) }

fn Series.new(n: Seeds, start: Seeds, hit: Weight, miss: Weight) -> Series {
  require start <= n

  one = Integer.from_int(1)
  Series { n, hit, miss, start, at: start, term: one, sum: Integer.from_int(0), scale: one }
}

// The next term is the current one times the first number, divided by the second.
fn Series.ratio(self) -> (Int, Int) { ((@n - @at) * @hit, (@at + 1) * @miss) }

fn Series.add_term(edit self) {
  require @at < @n

  proof distribution.neighbors_ratio(@n, @at, @hit, @miss)
  proof distribution.tail_splits(@n, @at + 1, @hit, @miss)
  (grow, shrink) = @ratio()
  @term = @term.mul_int(grow)
  @sum = @sum.mul_int(shrink).add(@term)
  @scale = @scale.mul_int(shrink)
  @at += 1
}

// Adds a quarter as many terms again, since a comparison costs much more than a term.
fn Series.refine(edit self) {
  claim @at > old @at or @at == @n
  claim @at >= old @at

  goal = min(@at + 4 + (@at - @start) / 4, @n)
  while @at < goal { @add_term() }
}

fn Series.lower(self) -> Fraction {
  claim result.is_at_most(@chance_above(@start), @chance_of(@start))

  Fraction { top: @sum, bottom: @scale }
}

// Returns none while the terms are still growing. Once they shrink, each does so faster than the
// one before, so the rest add up to at most `term * ratio / (1 - ratio)`.
fn Series.upper(self) -> Fraction? {
  claim if result is some(most) { most.is_at_least(@chance_above(@start), @chance_of(@start)) }

  if @at == @n { return @lower() }
  (grow, shrink) = @ratio()
  if grow >= shrink { return none }
  proof rest_is_covered(self, grow, shrink - grow)
  Fraction {
    top: @sum.mul_int(shrink - grow).add(@term.mul_int(grow)),
    bottom: @scale.mul_int(shrink - grow),
  }
}

spec fn share_fits(above: Fraction, below: Fraction, limit: Chance) -> Bool {
  (above.bottom.value() + above.top.value()) * below.bottom.value() * (limit.out_of - limit.parts)
    <= below.top.value() * above.bottom.value() * limit.parts
}

// Returns whether `(1 + above) / (1 + above + below)` is at most `limit`.
fn share_is_within(above: Fraction, below: Fraction, limit: Chance) -> Bool {
  claim result == share_fits(above, below, limit)

  tail = above.bottom.add(above.top).mul(below.bottom)
  rest = below.top.mul(above.bottom)
  tail.mul_int(limit.out_of - limit.parts).compare(rest.mul_int(limit.parts)) <= 0
}

// Returns whether the chance that at least `count.sprouted` seeds sprout is at most `limit`.
pub fn tail_is_within(count: Count, hit: Weight, miss: Weight, limit: Chance) -> Bool {
  claim terminates
  claim result == is_within(
    at_least(count.sown, count.sprouted, hit, miss),
    (hit + miss).power(count.sown),
    limit,
  )

  proof three_parts_make_the_whole(count.sown, count.sprouted, hit, miss)
  var above = Series(count.sown, count.sprouted, hit, miss)

  // Fewer sprouts means more seeds that fail to sprout.
  var below = Series(count.sown, count.sown - count.sprouted, miss, hit)
  spec here = above.chance_of(above.start)
  spec more = above.chance_above(above.start)
  spec fewer = below.chance_above(below.start)
  loop {
    decreases (above.n - above.at) + (below.n - below.at)

    if above.upper() is some(most) and share_is_within(most, below.lower(), limit) {
      proof estimates_decide(most, below.lower(), here, more, fewer, limit)
      return true
    }

    if below.upper() is some(most) and not share_is_within(above.lower(), most, limit) {
      proof estimates_decide(above.lower(), most, here, more, fewer, limit)
      return false
    }

    above.refine()
    below.refine()
  }
}
