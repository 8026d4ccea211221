import ./helpers { between_table, group_of, lot_with }
import ./tolerance { Comparison, Lookup }
import ./percent

// Compares tests of 400 seeds, and returns the set that it ends with and whether that set agrees.
fn compared(sprouted: [Int]) -> (List<Int>, Agreement) {
  lot = lot_with(sprouted.map(count => group_of(400, [count])))
  trial = compare(lot, between_table())
  numbers = lot.tests.map(test => Int(test.number)).filter(number => is_in(number, trial.set))
  (numbers, trial.agreement)
}

fn no_row(tests: Size, average: percent.WholePercent) -> Agreement {
  :not_covered(:no_row(Lookup { replicates: tests, seeds_each: 400, average }))
}

test "a gap that equals the allowance passes, and the rate is rounded to look it up" {
  expect compared([350, 366]) == ([1, 2], :agree(Comparison { gap: 4, allowed: 4 }))
  expect compared([349, 367]) == ([1, 2], :disagree(Comparison { gap: 4.5, allowed: 4 }))
  expect compared([349, 366]) == ([1, 2], :agree(Comparison { gap: 4.25, allowed: 5 }))
}

test "a larger set that agrees comes before a smaller one with a higher rate" {
  expect compared([336, 358, 348]) == ([1, 2, 3], :agree(Comparison { gap: 5.5, allowed: 6 }))
  expect compared([352, 352, 280, 344]) == ([1, 2, 4], :agree(Comparison { gap: 2, allowed: 6 }))
}

test "the set with the highest rate is chosen, and in a tie the one with later tests" {
  expect compared([360, 328, 344]).0 == [1, 3]
  expect compared([328, 360, 344]).0 == [2, 3]
  expect compared([366, 366, 347]).0 == [2, 3]
}

test "earlier tests that agree can't pass without the latest" {
  expect compared([320, 320, 376]) == ([1, 2, 3], :disagree(Comparison { gap: 14, allowed: 6 }))
}

test "a set with no row stops the comparison, even if another agrees" {
  expect compared([264, 352, 344]).1 == no_row(2, 76)
  expect compared([360, 360, 360, 360, 360]).1 == no_row(5, 90)
}

test "the lowest rate that has no row is the one that's given" {
  expect compared([272, 280, 348]).1 == no_row(2, 78)
  expect compared([280, 272, 348]).1 == no_row(2, 78)
}

test "nine tests can come down to a pair" {
  var between = Table()
  for replicates in 2..=9 {
    between.add(tolerance.Row { replicates, seeds_each: 9, rate_from: 0, rate_to: 100, max_gap: 0 })
  }

  lot = lot_with([0, 1, 2, 3, 4, 5, 6, 7, 0].map(count => group_of(9, [count])))
  expect compare(lot, between)
    == Trial { set: 0b1_0000_0001, agreement: :agree(Comparison { gap: 0, allowed: 0 }) }
}
