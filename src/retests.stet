// The result of a lot that has been tested more than once.
import ./comparing { TestSet, Trial, all_tests, is_in, totals_in }
import ./lots { Lot, TestNumber }
import ./tolerance { Table, Uncovered, Agreement }

// `trays` limits the gap between one test's trays, and `tests` the gap between a lot's tests.
pub data Tables { trays: Table, tests: Table }

pub type Ruling =
  | trays_disagree(TestNumber)
  | test_not_covered(TestNumber, Uncovered)
  | compared(Agreement)

// The ruling on a lot, and the tests that it's reported for.
pub data Outcome { set: TestSet, ruling: Ruling }

// Whether this is what the first of the lab's steps that applies gives the lot.
pub spec fn Outcome.is_for(self, lot: Lot, tables: Tables) -> Bool {
  if tables.trays.demands_retest(lot.latest().trays.counts) {
    @set == all_tests(lot) and @ruling is :trays_disagree(number) and number == lot.tests.size
  } else if lot.tests.any(test => not tables.trays.has_row_for(test.trays.counts)) {
    @set == all_tests(lot)
      and @ruling is :test_not_covered(number, reason)
      and number <= lot.tests.size
      and tables.trays.gives(:not_covered(reason), lot.tests[number - 1].trays.counts)
      and every at in 0..number - 1 { tables.trays.has_row_for(lot.tests[at].trays.counts) }
  } else if lot.tests.any(test => test.trays.total.sown != lot.tests[0].trays.total.sown) {
    @set == all_tests(lot) and @ruling is :compared(:not_covered(:unequal_sizes))
  } else {
    @ruling is :compared(agreement) and any set: TestSet {
      Trial { set, agreement }.is_last(lot, tables.tests)
        and @set == if agreement is :agree(_) { set } else { all_tests(lot) }
    }
  }
}

// Whether the lot may be shown as passing, on the strength of this set of its tests.
pub spec fn may_pass(lot: Lot, set: TestSet, tables: Tables) -> Bool {
  lot.tests.all(test => tables.trays.has_row_for(test.trays.counts))
    and tables.trays.allows(lot.latest().trays.counts)
    and is_in(lot.latest().number, set)
    and totals_in(set, lot).size >= 2
    and tables.tests.allows(totals_in(set, lot))
}

pub fn outcome(lot: Lot, tables: Tables) -> Outcome {
  require lot.tests.size >= 2
  claim result.is_for(lot, tables)
  claim if result.ruling is :compared(:agree(_)) { may_pass(lot, result.set, tables) }

  all = all_tests(lot)
  if tables.trays.judge(lot.latest().trays) is :disagree(_) {
    return Outcome { set: all, ruling: :trays_disagree(lot.latest().number) }
  }

  for test in lot.tests {
    if tables.trays.judge(test.trays) is :not_covered(reason) {
      return Outcome { set: all, ruling: :test_not_covered(test.number, reason) }
    }
  }

  // No row covers tests that differ in size, so those stop at the first set, which has them all.
  Trial { set, agreement } = comparing.compare(lot, tables.tests)
  Outcome { set: if agreement is :agree(_) { set } else { all }, ruling: :compared(agreement) }
}
