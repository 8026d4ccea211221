// What's found about a lot: its verdict, and the figures for that and for each of its tests.
import ./bounds { Bounds, Level }
import ./comparing { TestSet, is_in, tests_in }
import ./lots { Count, Group, Lot, Test, TestNumber }
import ./tolerance { Agreement }
import ./verdicts { Outcome, Tables, Verdict }

// `figures` are those of the tests that the verdict is about. `tests` is empty for a lot of one
// test, since it would only repeat them.
pub data Finding { verdict: Verdict, figures: Figures, tests: List<TestFinding> }

pub data TestFinding { agreement: Agreement, figures: Figures }

// The figures of some of a lot's tests, which are those of their seeds together.
pub data Figures { lot: Text, tests: List<TestNumber>, trays: Size, total: Count, bounds: Bounds }

// Whether these are the figures of just these tests of the lot, with their bounds at this level.
pub spec fn Figures.are_of(self, lot: Lot, tests: [Test], level: Level) -> Bool {
  @lot == lot.name
    and @tests == tests.map(test => test.number)
    and @trays == tests.sum(test => test.trays.counts.size)
    and @total.sown == tests.sum(test => test.trays.total.sown)
    and @total.sprouted == tests.sum(test => test.trays.total.sprouted)
    and @bounds == bounds.of(@total, level)
}

fn Figures.new(lot: Lot, tests: [Test], level: Level) -> Figures {
  claim result.are_of(lot, tests, level)

  total = Group(tests.map(test => test.trays.total)).total
  Figures {
    lot: lot.name,
    tests: tests.map(test => test.number),
    trays: tests.sum(test => Int(test.trays.counts.size)),
    total,
    bounds: bounds.of(total, level),
  }
}

// Whether the verdict is the one that the tables give the lot, and each of several tests has its
// own figures and agreement.
pub spec fn Finding.is_about(self, lot: Lot, tables: Tables, level: Level) -> Bool {
  has_outcome = any set: TestSet {
    Outcome { set, verdict: @verdict }.is_for(lot, tables)
      and @figures.are_of(lot, tests_in(set, lot), level)
  }

  has_outcome
    and if lot.tests.size == 1 {
      @tests.size == 0 and @figures.are_of(lot, lot.tests, level)
    } else {
      @tests.size == lot.tests.size and every at, test in lot.tests {
        @tests[at].figures.are_of(lot, [test], level)
          and tables.trays.gives(@tests[at].agreement, test.trays.counts)
      }
    }
}

pub fn Finding.new(lot: Lot, tables: Tables, level: Level) -> Finding {
  claim result.is_about(lot, tables, level)
  claim (result.verdict is :pass(_)) == verdicts.passes(lot, tables)

  // A retested lot passes only if the tests that its figures are of allow that.
  claim if lot.tests.size > 1 and result.verdict is :pass(_) {
    any set: TestSet {
      verdicts.may_pass(lot, set, tables) and result.figures.are_of(lot, tests_in(set, lot), level)
    }
  }

  Outcome { set, verdict } = verdicts.outcome(lot, tables)
  if lot.tests.size == 1 {
    return Finding { verdict, figures: Figures(lot, lot.tests, level), tests: [] }
  }

  reported = lot.tests.filter(test => is_in(test.number, set))
  tests = lot.tests.map(test => TestFinding {
    agreement: tables.trays.judge(test.trays),
    figures: Figures(lot, [test], level),
  })

  Finding { verdict, figures: Figures(lot, reported, level), tests }
}
