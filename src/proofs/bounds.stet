part of bounds

// The rates that are too low all come before those that aren't.
proof fn lower_bound_is_a_boundary(count: Count, level: Level, bound: Int) {
  require 0 <= bound < 10_000
  claim if is_too_low(bound, count, level) and not is_too_low(bound + 1, count, level) {
    every rate in 0..=10_000 { (rate <= bound) == is_too_low(rate, count, level) }
  }

  prove every rate in 0..=bound {
    if is_too_low(bound, count, level) { is_too_low(rate, count, level) }
  } by {
    distribution.tail_grows_with_rate(count.sown, count.sprouted, rate, bound, 10_000)
  }

  prove every rate in bound + 1..=10_000 {
    if is_too_low(rate, count, level) { is_too_low(bound + 1, count, level) }
  } by {
    distribution.tail_grows_with_rate(count.sown, count.sprouted, bound + 1, rate, 10_000)
  }
}

// The two tails cover every outcome between them, so they can't both be rare.
proof fn no_rate_is_ruled_out_twice(count: Count, level: Level, rate: Int) {
  require 0 <= rate <= 10_000
  claim not (is_too_low(rate, count, level) and is_too_high(rate, count, level))

  distribution.tail_splits(count.sown, count.sprouted, rate, 10_000 - rate)
  distribution.tails_make_the_whole(count.sown, count.sprouted + 1, rate, 10_000 - rate)
}
