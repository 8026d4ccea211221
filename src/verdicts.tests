import ./lots { Group }
import ./helpers { group_of, lab_tables, lot_with }
import ./tolerance { Lookup }

// Tests of 4 x 100 seeds. The first two have the same rate, and the table has no row for the third.
fn even() -> Group { group_of(100, [90, 90, 90, 90]) }
fn uneven() -> Group { group_of(100, [97, 82, 91, 90]) }
fn poor() -> Group { group_of(100, [50, 50, 50, 50]) }

fn outcome_of(tests: [Group]) -> Outcome { outcome(lot_with(tests), lab_tables()) }

test "a lot of one test goes by its trays alone" {
  expect outcome_of([even()])
    == Outcome { set: 1, verdict: :pass(Comparison { gap: 0, allowed: 11 }) }
  expect outcome_of([uneven()]).verdict == :retest(:trays(Comparison { gap: 15, allowed: 11 }))
  expect outcome_of([poor()]).verdict is :not_covered(:trays(:no_row(_)))
}

test "the latest test's trays come before all else" {
  expect outcome_of([each(even(), poor(), group_of(100, [90, 90])), uneven()])
    == Outcome { set: 0b11, verdict: :retest(:trays_of(2)) }
}

test "an earlier test takes part even if its trays disagreed" {
  expect outcome_of([uneven(), even()])
    == Outcome { set: 0b11, verdict: :pass(Comparison { gap: 0, allowed: 4 }) }
}

test "the earliest test that isn't covered is named, even if the later ones agree" {
  reason = Uncovered.no_row(Lookup { replicates: 4, seeds_each: 100, average: 50 })
  expect outcome_of([even(), poor(), group_of(100, [90]), even(), even()])
    == Outcome { set: 0b11111, verdict: :not_covered(:trays_of(2, reason)) }
  expect outcome_of([even(), poor()]).verdict == :not_covered(:trays_of(2, reason))
}

test "tests that differ in size aren't compared, even if the later ones agree" {
  expect outcome_of([group_of(100, [90, 90]), even(), even()])
    == Outcome { set: 0b111, verdict: :not_covered(:tests(:unequal_sizes)) }
}

test "only a pass is about fewer than all the tests" {
  expect outcome_of([group_of(100, [80, 80, 80, 80]), even(), even()]).set == 0b110
  low = outcome_of([group_of(100, [66, 66, 66, 66]), even(), even()])
  expect low.set == 0b111 and low.verdict is :not_covered(:tests(:no_row(_)))
}
