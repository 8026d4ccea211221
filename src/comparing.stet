// Compares a lot's tests with each other, and chooses the set of them to report.
import ./lots { Count, Group, Lot, Seeds, Test, TestNumber, max_tests }
import ./tolerance { Table, Agreement }

// Test n is in a set if bit n - 1 is. So of two sets, the one with the later tests, comparing from
// the latest back, is the larger number.
pub type TestSet = Int where 1 <= it < (1 << max_tests)

// A set of tests, and what the table for comparing tests says about it.
pub data Trial { set: TestSet, agreement: Agreement }

pub fn is_in(number: TestNumber, set: TestSet) -> Bool { ((set >> (number - 1)) & 1) == 1 }

pub fn all_tests(lot: Lot) -> TestSet {
  claim tests_in(result, lot) == lot.tests

  all: TestSet = (1 << lot.tests.size) - 1
  prove every test in lot.tests { is_in(test.number, all) }
  all
}

// Of two sets, the one with the latest test that they don't share is the larger.
pub proof fn later_is_larger(a: TestSet, b: TestSet, number: TestNumber) {
  require is_in(number, a), not is_in(number, b)
  require every later in number + 1..=max_tests { is_in(later, a) == is_in(later, b) }
  claim a > b
}

pub spec fn tests_in(set: TestSet, lot: Lot) -> [Test] {
  lot.tests.filter(test => is_in(test.number, set))
}

pub spec fn totals_in(set: TestSet, lot: Lot) -> [Count] {
  tests_in(set, lot).map(test => test.trays.total)
}

// Whether the set is two or more of the lot's tests, with the latest among them.
pub spec fn is_candidate(set: TestSet, lot: Lot) -> Bool {
  set <= all_tests(lot) and is_in(lot.latest().number, set) and totals_in(set, lot).size >= 2
}

// Whether a row covers every candidate of more than `size` tests, and none of them agrees.
pub spec fn all_disagree_above(size: Int, lot: Lot, between: Table) -> Bool {
  every set: TestSet {
    if is_candidate(set, lot) and totals_in(set, lot).size > size {
      between.demands_retest(totals_in(set, lot))
    }
  }
}

// Whether `trial` is the one that ends the comparison, among the candidates of its size. Those that
// the table covers all have as many seeds, so the one with more sprouts has the higher exact rate.
pub spec fn Trial.is_decisive(self, lot: Lot, between: Table) -> Bool {
  totals = totals_in(@set, lot)
  sprouted = totals.sum(total => total.sprouted)
  is_candidate(@set, lot) and between.gives(@agreement, totals) and every set: TestSet {
    rival = totals_in(set, lot)
    rival_sprouted = rival.sum(total => total.sprouted)
    if is_candidate(set, lot) and rival.size == totals.size {
      match @agreement {
        :not_covered(_) => between.has_row_for(rival) or sprouted <= rival_sprouted
        :agree(_) => between.demands_retest(rival)
          or (between.allows(rival)
            and (rival_sprouted < sprouted or (rival_sprouted == sprouted and set <= @set)))
        :disagree(_) => false
      }
    }
  }
}

// Whether comparing the lot's tests, from all of them down to pairs, ends with this trial.
pub spec fn Trial.is_last(self, lot: Lot, between: Table) -> Bool {
  if @agreement is :disagree(_) {
    @set == all_tests(lot)
      and between.gives(@agreement, totals_in(@set, lot))
      and all_disagree_above(1, lot, between)
  } else {
    @is_decisive(lot, between) and all_disagree_above(totals_in(@set, lot).size, lot, between)
  }
}

// Returns the set that agrees, or the one that has no row. If every set disagrees, it returns the
// set of all the tests.
pub fn compare(lot: Lot, between: Table) -> Trial {
  require lot.tests.size >= 2
  claim result.is_last(lot, between)
  claim if lot.tests.any(test => test.trays.total.sown != lot.tests[0].trays.total.sown) {
    result.agreement is :not_covered(:unequal_sizes)
  }

  // The first set has every test, so no row covers it if the tests differ in size.
  spec all_totals = totals_in(all_tests(lot), lot)
  prove all_totals.size == lot.tests.size and is_candidate(all_tests(lot), lot)
  prove every at, test in lot.tests { all_totals[at] == test.trays.total }
  prove if lot.tests.any(test => test.trays.total.sown != lot.tests[0].trays.total.sown) {
    not between.has_row_for(all_totals)
  }

  for size in reverse 2..lot.tests.size + 1 {
    invariant all_disagree_above(size - 1, lot, between)

    if decide_at(size, lot, between) is some(trial) { return trial }
  }

  Trial { set: all_tests(lot), agreement: between.judge(totals_of(all_tests(lot), lot)) }
}

// Returns none if every candidate of `size` tests has a row, and none of them agrees.
fn decide_at(size: Size, lot: Lot, between: Table) -> Trial? {
  require size >= 2
  claim if result is some(trial) {
    trial.is_decisive(lot, between) and totals_in(trial.set, lot).size == size
  }

  claim if result is none {
    every set: TestSet {
      if is_candidate(set, lot) and totals_in(set, lot).size == size {
        between.demands_retest(totals_in(set, lot))
      }
    }
  }

  tried = try_all(size, lot, between)
  uncovered = tried.filter(entry => entry.trial.agreement is :not_covered(_))
  if uncovered.min_by(entry => entry.sprouted) is some(lowest) { return lowest.trial }

  agreeing = tried.filter(entry => entry.trial.agreement is :agree(_))
  agreeing.max_by(entry => (entry.sprouted, entry.trial.set))?.trial
}

// A trial, and the number of seeds that sprouted in its tests.
data Entry { trial: Trial, sprouted: Seeds }

// Returns a trial for each candidate of `size` tests.
fn try_all(size: Size, lot: Lot, between: Table) -> List<Entry> {
  require size >= 2
  claim every entry in result {
    totals = totals_in(entry.trial.set, lot)
    is_candidate(entry.trial.set, lot)
      and totals.size == size
      and between.gives(entry.trial.agreement, totals)
      and entry.sprouted == totals.sum(total => total.sprouted)
  }

  claim every set: TestSet {
    if is_candidate(set, lot) and totals_in(set, lot).size == size {
      result.any(entry => entry.trial.set == set)
    }
  }

  var tried = List<Entry>()
  for set in 1..all_tests(lot) + 1 {
    if not is_in(lot.latest().number, set) { continue }
    totals = totals_of(set, lot)
    if totals.counts.size == size {
      trial = Trial { set, agreement: between.judge(totals) }
      tried.push(Entry { trial, sprouted: totals.total.sprouted })
    }
  }

  tried
}

// The set has to have one of the lot's tests.
fn totals_of(set: TestSet, lot: Lot) -> Group {
  claim result.counts == totals_in(set, lot)

  var totals = List<Count>()
  for test in lot.tests {
    if is_in(test.number, set) { totals.push(test.trays.total) }
  }

  Group(totals)
}
