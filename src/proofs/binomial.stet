part of binomial

// The sum so far and a geometric series for the rest are together at least the whole.
proof fn rest_is_covered(series: Series, grow: Int, slack: Int) {
  require grow == (series.n - series.at) * series.hit
  require slack == (series.at + 1) * series.miss - grow
  claim (series.sum.value() * slack + series.term.value() * grow) * series.chance_of(series.start)
    >= series.chance_above(series.start) * (series.scale.value() * slack)

  distribution.geometric_bound(series.n, series.at, series.hit, series.miss)
  rest = series.chance_above(series.at)
  mul_monotonic(rest * slack, series.chance_of(series.at) * grow, series.scale.value())
}

// There are `k` sprouts, or more, or fewer. The last is counted by the seeds that fail.
proof fn three_parts_make_the_whole(n: Int, k: Int, hit: Int, miss: Int) {
  require n >= 0
  claim exactly(n, n - k, miss, hit) == exactly(n, k, hit, miss)
  claim at_least(n, k, hit, miss) == exactly(n, k, hit, miss) + at_least(n, k + 1, hit, miss)
  claim at_least(n, k, hit, miss) + at_least(n, n - k + 1, miss, hit) == (hit + miss).power(n)
}

// Estimates that err against an answer, and still give it, are right.
proof fn estimates_decide(
  above: Fraction,
  below: Fraction,
  here: Int,
  more: Int,
  fewer: Int,
  limit: Chance,
) {
  require here > 0, above.bottom.value() > 0, below.bottom.value() > 0

  spec fits = share_fits(above, below, limit)
  spec truth = is_within(here + more, here + more + fewer, limit)
  claim if fits and above.is_at_least(more, here) and below.is_at_most(fewer, here) { truth }
  claim if truth and above.is_at_most(more, here) and below.is_at_least(fewer, here) { fits }

  // Both comparisons are brought to the denominator `a * b * here`.
  a = above.bottom.value()
  b = below.bottom.value()
  rest = limit.out_of - limit.parts
  scaling_keeps_order(more * a, above.top.value() * here, b * rest)
  scaling_keeps_order(fewer * b, below.top.value() * here, a * limit.parts)
  scaling_keeps_order((a + above.top.value()) * b * rest, below.top.value() * a * limit.parts, here)
}
