// Tries every way that the seeds could come up, and returns the chance of `k` sprouts or more.
fn tail_by_enumeration(n: Int, k: Int, hit: Int, miss: Int) -> Chance {
  var parts = 0, out_of = 0
  for outcome in 0..1 << n {
    var weight = 1, sprouts = 0
    for seed in 0..n {
      if (outcome >> seed) % 2 == 1 {
        weight *= hit
        sprouts += 1
      } else {
        weight *= miss
      }
    }

    out_of += weight
    if sprouts >= k { parts += weight }
  }

  Chance { parts, out_of }
}

test "a tail is within its own exact value, and not within the least bit less" {
  n = each(1, 2, 3, 7, 12)
  k = each(0..=n)
  (hit, miss) = each((1, 1), (1, 9), (9, 1), (3, 7))
  count = Count { sown: n, sprouted: k }
  exact = tail_by_enumeration(n, k, hit, miss)
  expect tail_is_within(count, hit, miss, exact)
  expect not tail_is_within(count, hit, miss, Chance { ..exact, parts: exact.parts - 1 })
}

test "a tie is settled in a long series too" {
  // With even odds and an odd number of seeds, a majority sprouts exactly half of the time.
  count = Count { sown: 1001, sprouted: 501 }
  expect tail_is_within(count, 5000, 5000, Chance { parts: 1, out_of: 2 })
  expect not tail_is_within(count, 5000, 5000, Chance { parts: (1 << 50) - 1, out_of: 1 << 51 })
}

test "a count that's far from the odds is settled at once, however many seeds there are" {
  count = Count { sown: lots.max_seeds, sprouted: lots.max_seeds / 2 }
  expect tail_is_within(count, 1, 9999, Chance { parts: 1, out_of: 40 })
  expect not tail_is_within(count, 9999, 1, Chance { parts: 1, out_of: 40 })
}
