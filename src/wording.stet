// Puts the findings into words: a line for each of a lot's several tests, and one for its verdict.
import ./findings { Figures, Finding, TestFinding }
import ./tolerance { Comparison, Lookup, Uncovered }
import ./verdicts { WhyNotCovered }

// What one row of the report says. `comparison` has the figures that the words rest on, if any.
pub data Line { figures: Figures, comparison: Comparison?, words: Text }

// This and `is_for_lot` repeat the words on purpose, so that a slip in the code's fails the proof.
spec fn Line.is_for_test(self, test: TestFinding) -> Bool {
  @figures == test.figures and match test.agreement {
    :agree(shown) => @words == "(trays agree)" and @comparison == shown
    :disagree(shown) => @words == "(trays disagree)" and @comparison == shown
    :not_covered(_) => @words == "(not covered)" and @comparison is none
  }
}

// Whether a reader of this line gets the lot's figures and verdict, and can take it for no other.
pub spec fn Line.is_for_lot(self, finding: Finding) -> Bool {
  verdict = finding.verdict
  has_comparison = match verdict {
    :pass(shown) | :retest(:trays(shown) | :tests(shown)) => @comparison == shown
    :retest(:trays_of(_)) | :not_covered(_) => @comparison is none
  }

  @figures == finding.figures
    and has_comparison
    and (@words == "pass") == (verdict is :pass(_))
    and (@words == "RETEST") == (verdict is :retest(:trays(_)))
    and @words.starts_with("RETEST: ") == (verdict is :retest(:trays_of(_) | :tests(_)))
    and @words.starts_with("NOT COVERED") == (verdict is :not_covered(_))
}

pub spec fn line_count(found: [Finding]) -> Int {
  claim result >= 0

  found.sum(finding => finding.tests.size + 1)
}

// Whether the lines from `start` on are one for each of the finding's tests, and then the lot's.
pub spec fn has_lines_for(finding: Finding, lines: [Line], start: Int) -> Bool {
  0 <= start
    and start + finding.tests.size < lines.size
    and lines[start + finding.tests.size].is_for_lot(finding)
    and every at, test in finding.tests { lines[start + at].is_for_test(test) }
}

// Returns the lines in the order that they're printed.
pub fn lines_of(found: [Finding]) -> List<Line> {
  claim result.size == line_count(found)
  claim every i, finding in found { has_lines_for(finding, result, line_count(found[..i])) }

  var lines = List<Line>()
  for finding in found {
    lines.append(finding.tests.map(test_line))
    lines.push(lot_line(finding))
  }

  lines
}

fn test_line(test: TestFinding) -> Line {
  claim result.is_for_test(test)

  (comparison, words): (Comparison?, Text) = match test.agreement {
    :agree(shown) => (shown, "(trays agree)")
    :disagree(shown) => (shown, "(trays disagree)")
    :not_covered(_) => (none, "(not covered)")
  }

  Line { figures: test.figures, comparison, words }
}

fn lot_line(finding: Finding) -> Line {
  claim result.is_for_lot(finding)

  (comparison, words): (Comparison?, Text) = match finding.verdict {
    :pass(shown) => (shown, "pass")
    :retest(:trays(shown)) => (shown, "RETEST")
    :retest(:trays_of(number)) => (none, "RETEST: the trays of test {number} disagree")
    :retest(:tests(shown)) => (shown, "RETEST: the tests disagree")
    :not_covered(why) => (none, "NOT COVERED: {explain(why)}")
  }

  Line { figures: finding.figures, comparison, words }
}

fn explain(why: WhyNotCovered) -> Text {
  match why {
    :trays(reason) => explain_trays(reason)
    :trays_of(number, reason) => "test {number}: {explain_trays(reason)}"
    :tests(reason) => explain_tests(reason)
  }
}

fn explain_trays(reason: Uncovered) -> Text {
  match reason {
    :unequal_sizes => "the trays differ in size"
    :no_row(Lookup { replicates, seeds_each, average }) =>
      "no row for {replicates} x {seeds_each} seeds at {average}%"
  }
}

fn explain_tests(reason: Uncovered) -> Text {
  match reason {
    :unequal_sizes => "the tests differ in size"
    :no_row(Lookup { replicates, seeds_each, average }) =>
      "no row for {replicates} tests of {seeds_each} seeds at {average}%"
  }
}
