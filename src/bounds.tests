fn bounds_of(sown: Int, sprouted: Int, level: Level) -> (Percent, Percent) {
  bounds = of(Count { sown, sprouted }, level)
  (bounds.lower, bounds.upper)
}

// The comments give the unrounded bounds, from mpmath's incomplete beta function.
test "the bounds are the exact ones, rounded outward" {
  expect bounds_of(10, 5, 95) == (18.70, 81.30)       // 18.7086, 81.2914
  expect bounds_of(400, 360, 95) == (86.63, 92.76)    // 86.6322, 92.7594
  expect bounds_of(400, 1, 95) == (0, 1.39)           // 0.0063, 1.3850
  expect bounds_of(400, 399, 95) == (98.61, 100)      // 98.6150, 99.9937
  expect bounds_of(2000, 1777, 95) == (87.38, 90.20)  // 87.3882, 90.1967
}

test "the level sets the width" {
  expect bounds_of(400, 360, 1) == (89.82, 90.12)          // 89.8228, 90.1102
  expect bounds_of(400, 360, 90) == (87.18, 92.37)         // 87.1819, 92.3650
  expect bounds_of(400, 360, 99) == (85.52, 93.50)         // 85.5216, 93.4921
  expect bounds_of(400, 360, 99.999999) == (79.12, 96.49)  // 79.1213, 96.4859
}

test "no seeds sprout, or all of them do" {
  expect bounds_of(10, 0, 95) == (0, 30.85)  // 1 - 0.025^(1/10) is 30.8497%
  expect bounds_of(10, 10, 95) == (69.15, 100)
  expect bounds_of(400, 0, 95) == (0, 0.92)
  expect bounds_of(400, 400, 95) == (99.08, 100)
  expect bounds_of(lots.max_seeds, 0, 95) == (0, 0.01)
  expect bounds_of(lots.max_seeds, lots.max_seeds, 95) == (99.99, 100)
}

test "a bound that can be printed exactly isn't moved" {
  expect bounds_of(1, 1, 95) == (2.5, 100)
  expect bounds_of(1, 0, 95) == (0, 97.5)
  expect bounds_of(2, 2, 98) == (10, 100)   // 10% of 10% is 1%
  expect bounds_of(2, 1, 96.02) == (1, 99)  // 1 - 0.99^2 is 1.99%
}

test "the bounds hold the rate, and a higher level never narrows them" (
  sprouted: u8,
  failed: u8,
  a: Level,
  b: Level,
) {
  count = Count { sown: Int(sprouted) + failed + 1, sprouted: Int(sprouted) + 1 }
  narrow = of(count, min(a, b))
  wide = of(count, max(a, b))
  expect wide.lower <= narrow.lower <= count.rate() <= narrow.upper <= wide.upper
}
