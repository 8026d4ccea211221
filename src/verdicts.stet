// The verdict on a lot, whether it has been tested once or several times.
import ./comparing { TestSet, Trial, all_tests, is_in, totals_in }
import ./lots { Lot, TestNumber }
import ./tolerance { Comparison, Table, Uncovered }

// `trays` limits the gap between one test's trays, and `tests` the gap between a lot's tests.
pub data Tables { trays: Table, tests: Table }

// Only a lot has a verdict. One of its several tests has just a `tolerance.Agreement`.
pub type Verdict = pass(Comparison) | retest(WhyRetest) | not_covered(WhyNotCovered)

// In both of these, `trays` is about a lot's only test, `trays_of` about one of several, and
// `tests` about comparing them.
pub type WhyRetest = trays(Comparison) | trays_of(TestNumber) | tests(Comparison)
pub type WhyNotCovered = trays(Uncovered) | trays_of(TestNumber, Uncovered) | tests(Uncovered)

// The verdict on a lot, and the tests that it's reported for.
pub data Outcome { set: TestSet, verdict: Verdict }

// Whether this is what the lab's rules give the lot. For a retested lot, that's the first of their
// steps that applies.
pub spec fn Outcome.is_for(self, lot: Lot, tables: Tables) -> Bool {
  if lot.tests.size == 1 {
    @set == all_tests(lot) and is_for_only_test(@verdict, lot, tables.trays)
  } else if tables.trays.demands_retest(lot.latest().trays.counts) {
    @set == all_tests(lot) and @verdict is :retest(:trays_of(number)) and number == lot.tests.size
  } else if lot.tests.any(test => not tables.trays.has_row_for(test.trays.counts)) {
    @set == all_tests(lot)
      and @verdict is :not_covered(:trays_of(number, reason))
      and number <= lot.tests.size
      and tables.trays.gives(:not_covered(reason), lot.tests[number - 1].trays.counts)
      and every at in 0..number - 1 { tables.trays.has_row_for(lot.tests[at].trays.counts) }
  } else if lot.tests.any(test => test.trays.total.sown != lot.tests[0].trays.total.sown) {
    @set == all_tests(lot) and @verdict is :not_covered(:tests(:unequal_sizes))
  } else {
    @is_from_comparing(lot, tables.tests)
  }
}

spec fn is_for_only_test(verdict: Verdict, lot: Lot, tolerances: Table) -> Bool {
  counts = lot.tests[0].trays.counts
  match verdict {
    :pass(shown) => tolerances.gives(:agree(shown), counts)
    :retest(:trays(shown)) => tolerances.gives(:disagree(shown), counts)
    :not_covered(:trays(reason)) => tolerances.gives(:not_covered(reason), counts)
    else => false
  }
}

spec fn Outcome.is_from_comparing(self, lot: Lot, between: Table) -> Bool {
  match @verdict {
    :pass(shown) => Trial { set: @set, agreement: :agree(shown) }.is_last(lot, between)
    :retest(:tests(shown)) => @set == all_tests(lot)
      and Trial { set: @set, agreement: :disagree(shown) }.is_last(lot, between)
    :not_covered(:tests(reason)) => @set == all_tests(lot) and any set: TestSet {
      Trial { set, agreement: :not_covered(reason) }.is_last(lot, between)
    }
    else => false
  }
}

pub spec fn passes(lot: Lot, tables: Tables) -> Bool {
  if lot.tests.size == 1 {
    tables.trays.allows(lot.tests[0].trays.counts)
  } else {
    any outcome: Outcome { outcome.is_for(lot, tables) and outcome.verdict is :pass(_) }
  }
}

// Whether a retested lot may be shown as passing, on the strength of this set of its tests.
pub spec fn may_pass(lot: Lot, set: TestSet, tables: Tables) -> Bool {
  lot.tests.all(test => tables.trays.has_row_for(test.trays.counts))
    and tables.trays.allows(lot.latest().trays.counts)
    and is_in(lot.latest().number, set)
    and totals_in(set, lot).size >= 2
    and tables.tests.allows(totals_in(set, lot))
}

pub fn outcome(lot: Lot, tables: Tables) -> Outcome {
  claim result.is_for(lot, tables)
  claim (result.verdict is :pass(_)) == passes(lot, tables)
  claim if lot.tests.size > 1 and result.verdict is :pass(_) { may_pass(lot, result.set, tables) }

  if lot.tests.size > 1 { return outcome_of_retests(lot, tables) }

  verdict: Verdict = match tables.trays.judge(lot.latest().trays) {
    :agree(shown) => :pass(shown)
    :disagree(shown) => :retest(:trays(shown))
    :not_covered(reason) => :not_covered(:trays(reason))
  }

  Outcome { set: all_tests(lot), verdict }
}

fn outcome_of_retests(lot: Lot, tables: Tables) -> Outcome {
  require lot.tests.size >= 2
  claim result.is_for(lot, tables)

  all = all_tests(lot)
  if tables.trays.judge(lot.latest().trays) is :disagree(_) {
    return Outcome { set: all, verdict: :retest(:trays_of(lot.latest().number)) }
  }

  for test in lot.tests {
    if tables.trays.judge(test.trays) is :not_covered(reason) {
      return Outcome { set: all, verdict: :not_covered(:trays_of(test.number, reason)) }
    }
  }

  // No row covers tests that differ in size, so those stop at the first set, which has them all.
  Trial { set, agreement } = comparing.compare(lot, tables.tests)
  match agreement {
    :agree(shown) => Outcome { set, verdict: :pass(shown) }
    :disagree(shown) => Outcome { set: all, verdict: :retest(:tests(shown)) }
    :not_covered(reason) => Outcome { set: all, verdict: :not_covered(:tests(reason)) }
  }
}
