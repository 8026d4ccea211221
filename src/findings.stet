// What's found about a lot: a line for each of its tests, and one for its result.
import ./bounds { Bounds, Level }
import ./comparing { TestSet, is_in, tests_in }
import ./lots { Count, Group, Lot, Test, TestNumber }
import ./retests { Outcome, Tables }
import ./tolerance { Comparison, Agreement }

// The figures for one row of the report, which are those of its tests' seeds together.
pub data Line {
  name: Text,
  tests: List<TestNumber>,
  trays: Size,
  total: Count,
  bounds: Bounds,
  remark: Remark,
}

pub type Remark = only_test(Agreement) | one_of_several(Agreement) | retested(Outcome)

// How a line counts in the summary and the exit code.
pub type Standing = pass | retest | not_covered

// A lot of one test has only the line for its result.
pub data Finding { test_lines: List<Line>, result_line: Line }

// Returns none for one of several tests, which isn't the lot's result.
pub table Remark.standing(self) -> Standing? {
  :one_of_several(_)                                         => none
  :only_test(agreement)                                      => standing_of(agreement)
  :retested(Outcome { ruling: :compared(agreement), .. })    => standing_of(agreement)
  :retested(Outcome { ruling: :trays_disagree(_), .. })      => :retest
  :retested(Outcome { ruling: :test_not_covered(_, _), .. }) => :not_covered
}

table standing_of(agreement: Agreement) -> Standing {
  :agree(_)       => :pass
  :disagree(_)    => :retest
  :not_covered(_) => :not_covered
}

// Returns the gap and the allowance that the remark rests on, if it has them.
pub fn Remark.comparison(self) -> Comparison? {
  match self {
    :only_test(agreement)
      | :one_of_several(agreement)
      | :retested(Outcome { ruling: :compared(agreement), .. }) => if agreement is :agree(shown)
          | :disagree(shown) {
            shown
          } else {
            none
          }
    :retested(_) => none
  }
}

// Whether the line has the figures of just these tests of the lot, and their bounds at this level.
pub spec fn Line.is_about(self, lot: Lot, tests: [Test], level: Level) -> Bool {
  @name == lot.name
    and @tests == tests.map(test => test.number)
    and @trays == tests.sum(test => test.trays.counts.size)
    and @total.sown == tests.sum(test => test.trays.total.sown)
    and @total.sprouted == tests.sum(test => test.trays.total.sprouted)
    and @bounds == bounds.of(@total, level)
}

fn Line.new(lot: Lot, tests: [Test], level: Level, remark: Remark) -> Line {
  claim result.is_about(lot, tests, level) and result.remark == remark

  total = Group(tests.map(test => test.trays.total)).total
  Line {
    name: lot.name,
    tests: tests.map(test => test.number),
    trays: tests.sum(test => Int(test.trays.counts.size)),
    total,
    bounds: bounds.of(total, level),
    remark,
  }
}

// Whether each test has its own line and verdict, and the result is the one that the tables give.
pub spec fn Finding.is_about(self, lot: Lot, tables: Tables, level: Level) -> Bool {
  if lot.tests.size == 1 {
    @test_lines.size == 0
      and @result_line.is_about(lot, lot.tests, level)
      and @result_line.remark is :only_test(agreement)
      and tables.trays.gives(agreement, lot.tests[0].trays.counts)
  } else {
    @result_line.remark is :retested(outcome)
      and outcome.is_for(lot, tables)
      and @result_line.is_about(lot, tests_in(outcome.set, lot), level)
      and @test_lines.size == lot.tests.size
      and every at, test in lot.tests {
        @test_lines[at].is_about(lot, [test], level)
          and @test_lines[at].remark is :one_of_several(agreement)
          and tables.trays.gives(agreement, test.trays.counts)
      }
  }
}

pub spec fn passes(lot: Lot, tables: Tables) -> Bool {
  if lot.tests.size == 1 {
    tables.trays.allows(lot.tests[0].trays.counts)
  } else {
    any outcome: Outcome {
      outcome.is_for(lot, tables) and outcome.ruling is :compared(:agree(_))
    }
  }
}

pub fn Finding.new(lot: Lot, tables: Tables, level: Level) -> Finding {
  claim result.is_about(lot, tables, level)
  claim (result.standing() == :pass) == passes(lot, tables)

  // Only the result can pass, and a retested lot's only if the tests that it lists allow that.
  claim every line in result.test_lines { line.remark.standing() is none }
  claim if lot.tests.size > 1 and result.standing() == :pass {
    any set: TestSet {
      retests.may_pass(lot, set, tables)
        and result.result_line.is_about(lot, tests_in(set, lot), level)
    }
  }

  if lot.tests is [only] {
    remark = Remark.only_test(tables.trays.judge(only.trays))
    return Finding { test_lines: [], result_line: Line(lot, lot.tests, level, remark) }
  }

  test_lines =
    lot.tests.map(test => Line(lot, [test], level, :one_of_several(tables.trays.judge(test.trays))))
  outcome = retests.outcome(lot, tables)
  reported = lot.tests.filter(test => is_in(test.number, outcome.set))
  Finding { test_lines, result_line: Line(lot, reported, level, :retested(outcome)) }
}

pub fn Finding.standing(self) -> Standing? { @result_line.remark.standing() }
