import ./lots { Group }
import ./helpers { group_of, lab_tables, lot_with }
import ./tolerance { Comparison, Lookup }

// Tests of 4 x 100 seeds. The first two have the same rate, and the table has no row for the third.
fn even() -> Group { group_of(100, [90, 90, 90, 90]) }
fn uneven() -> Group { group_of(100, [97, 82, 91, 90]) }
fn poor() -> Group { group_of(100, [50, 50, 50, 50]) }

fn outcome_of(tests: [Group]) -> Outcome { outcome(lot_with(tests), lab_tables()) }

test "the latest test's trays come before all else" {
  expect outcome_of([each(even(), poor(), group_of(100, [90, 90])), uneven()])
    == Outcome { set: 0b11, ruling: :trays_disagree(2) }
}

test "an earlier test takes part even if its trays disagreed" {
  expect outcome_of([uneven(), even()])
    == Outcome { set: 0b11, ruling: :compared(:agree(Comparison { gap: 0, allowed: 4 })) }
}

test "the earliest test that isn't covered is named, even if the later ones agree" {
  reason = Uncovered.no_row(Lookup { replicates: 4, seeds_each: 100, average: 50 })
  expect outcome_of([even(), poor(), group_of(100, [90]), even(), even()])
    == Outcome { set: 0b11111, ruling: :test_not_covered(2, reason) }
  expect outcome_of([even(), poor()]).ruling == :test_not_covered(2, reason)
}

test "tests that differ in size aren't compared, even if the later ones agree" {
  expect outcome_of([group_of(100, [90, 90]), even(), even()])
    == Outcome { set: 0b111, ruling: :compared(:not_covered(:unequal_sizes)) }
}

test "only a pass is about fewer than all the tests" {
  expect outcome_of([group_of(100, [80, 80, 80, 80]), even(), even()]).set == 0b110
  low = outcome_of([group_of(100, [66, 66, 66, 66]), even(), even()])
  expect low.set == 0b111 and low.ruling is :compared(:not_covered(:no_row(_)))
}
