// The binomial distribution, defined one seed at a time, and the facts about it that proofs use.
// None of this is built into the program.
//
// Each of `n` seeds sprouts with odds of `hit` to `miss`. To stay in whole numbers, every chance is
// multiplied by `(hit + miss)^n`.

// The chance that exactly `k` seeds sprout.
pub spec fn exactly(n: Int, k: Int, hit: Int, miss: Int) -> Int {
  claim if k < 0 or k > max(n, 0) { result == 0 }
  claim if hit >= 0 and miss >= 0 { result >= 0 }
  claim if hit > 0 and miss > 0 and 0 <= k <= n { result > 0 }

  if n <= 0 {
    return if k == 0 { 1 } else { 0 }
  }

  hit * exactly(n - 1, k - 1, hit, miss) + miss * exactly(n - 1, k, hit, miss)
}

// The chance that `k` seeds or more sprout.
pub spec fn at_least(n: Int, k: Int, hit: Int, miss: Int) -> Int {
  claim if k > max(n, 0) { result == 0 }
  claim if hit >= 0 and miss >= 0 { result >= 0 }

  if n <= 0 {
    return if k <= 0 { 1 } else { 0 }
  }

  hit * at_least(n - 1, k - 1, hit, miss) + miss * at_least(n - 1, k, hit, miss)
}

// The chance that `k` seeds or fewer sprout.
pub spec fn at_most(n: Int, k: Int, hit: Int, miss: Int) -> Int {
  if n <= 0 {
    return if k >= 0 { 1 } else { 0 }
  }

  hit * at_most(n - 1, k - 1, hit, miss) + miss * at_most(n - 1, k, hit, miss)
}

pub proof fn tail_splits(n: Int, k: Int, hit: Int, miss: Int) {
  require n >= 0
  claim at_least(n, k, hit, miss) == exactly(n, k, hit, miss) + at_least(n, k + 1, hit, miss)

  if n > 0 {
    tail_splits(n - 1, k - 1, hit, miss)
    tail_splits(n - 1, k, hit, miss)
  }
}

pub proof fn tails_make_the_whole(n: Int, k: Int, hit: Int, miss: Int) {
  require n >= 0
  claim at_most(n, k - 1, hit, miss) + at_least(n, k, hit, miss) == (hit + miss).power(n)

  if n > 0 {
    tails_make_the_whole(n - 1, k - 1, hit, miss)
    tails_make_the_whole(n - 1, k, hit, miss)
  }
}

// Counting the seeds that fail to sprout gives the same chances.
pub proof fn mirrors(n: Int, k: Int, hit: Int, miss: Int) {
  require n >= 0
  claim exactly(n, k, hit, miss) == exactly(n, n - k, miss, hit)
  claim at_most(n, k, hit, miss) == at_least(n, n - k, miss, hit)

  if n > 0 {
    mirrors(n - 1, k - 1, hit, miss)
    mirrors(n - 1, k, hit, miss)
  }
}

pub proof fn neighbors_ratio(n: Int, k: Int, hit: Int, miss: Int) {
  require n >= 0
  claim exactly(n, k + 1, hit, miss) * ((k + 1) * miss)
    == exactly(n, k, hit, miss) * ((n - k) * hit)

  if n > 0 {
    neighbors_ratio(n - 1, k - 1, hit, miss)
    neighbors_ratio(n - 1, k, hit, miss)
  }
}

// The chances above `k` add up to no more than a geometric series with the first of their ratios.
pub proof fn geometric_bound(n: Int, k: Int, hit: Int, miss: Int) {
  require 0 <= k <= n, hit > 0, miss > 0
  claim at_least(n, k + 1, hit, miss) * ((k + 1) * miss - (n - k) * hit)
    <= exactly(n, k, hit, miss) * ((n - k) * hit)
  decreases n - k

  if k < n {
    geometric_bound(n, k + 1, hit, miss)
    tail_splits(n, k + 1, hit, miss)
    neighbors_ratio(n, k, hit, miss)
  }
}

// Seeds that are likelier to sprout make a high count likelier.
pub proof fn tail_grows_with_rate(n: Int, k: Int, low: Int, high: Int, total: Int) {
  require n >= 0, 0 <= low <= high <= total
  claim at_least(n, k, low, total - low) <= at_least(n, k, high, total - high)

  if n > 0 {
    tail_grows_with_rate(n - 1, k - 1, low, high, total)
    tail_grows_with_rate(n - 1, k, low, high, total)
    tail_splits(n - 1, k - 1, low, total - low)
  }
}

// Seeds that can't sprout never do, and seeds that can't fail all sprout.
pub proof fn sure_outcomes(n: Int, k: Int, total: Int) {
  require n >= 0
  claim if k > 0 { at_least(n, k, 0, total) == 0 }
  claim if k <= n { at_least(n, k, total, 0) == total.power(n) }

  if n > 0 {
    sure_outcomes(n - 1, k - 1, total)
    sure_outcomes(n - 1, k, total)
  }
}
