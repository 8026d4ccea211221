// The report on all the lots, and how it's printed.
import unicode
import ./bounds { Bounds, Level }
import ./findings { Finding }
import ./lots { Count, Lot }
import ./percent { Hundredths, Percent }
import ./verdicts { Tables }
import ./wording { Line, line_count, lines_of }

pub type Report { level: Level, has_test_column: Bool, findings: List<Finding> }

// How the rate and its bounds are printed. It has no part in what's found.
pub type Precision = two_decimals | whole_percents

const later_headings: List<Text> = [
  "Trays", "Sown", "Sprouted", "Rate", "Lower", "Upper", "Gap", "Allowed", "Verdict",
]

// Whether the report has one finding for each lot, in order, with that lot's own figures and
// verdicts, and their bounds at this level.
pub spec fn Report.is_about(
  self,
  lots: [Lot],
  has_test_column: Bool,
  tables: Tables,
  level: Level,
) -> Bool {
  @level == level
    and @has_test_column == has_test_column
    and @findings.size == lots.size
    and every i, lot in lots { @findings[i].is_about(lot, tables, level) }
}

pub fn Report.new(lots: [Lot], has_test_column: Bool, tables: Tables, level: Level) -> Report {
  claim result.is_about(lots, has_test_column, tables, level)
  claim result.all_pass() == lots.all(lot => verdicts.passes(lot, tables))

  var found = List<Finding>()
  for at, lot in lots {
    invariant found.size == at
    invariant every i in 0..at { found[i].is_about(lots[i], tables, level) }

    found.push(Finding(lot, tables, level))
  }

  Report { level, has_test_column, findings: found }
}

pub fn Report.all_pass(self) -> Bool { @findings.all(finding => finding.verdict is :pass(_)) }

spec fn reads_as(cell: Str, value: Percent) -> Bool {
  Hundredths.read(cell) is some(shown) and shown == value
}

// Whether these cells have the figures that the line's words rest on, or dashes if it has none.
spec fn shows_gap(line: Line, gap: Str, allowed: Str) -> Bool {
  if line.comparison is some(shown) {
    reads_as(gap, shown.gap) and reads_as(allowed, shown.allowed)
  } else {
    gap == "-" and allowed == "-"
  }
}

// Whether these cells have the line's rate, to the nearest, and its bounds, rounded outward.
spec fn shows_percents(
  line: Line,
  precision: Precision,
  rate: Str,
  lower: Str,
  upper: Str,
) -> Bool {
  Count { sown, sprouted } = line.figures.total
  match precision {
    :two_decimals => reads_as(rate, line.figures.total.rate())
      and reads_as(lower, line.figures.bounds.lower)
      and reads_as(upper, line.figures.bounds.upper)
    :whole_percents => parsed_int(rate) is some(nearest)
      and (2 * nearest - 1) * sown <= 200 * sprouted < (2 * nearest + 1) * sown
      and parsed_int(lower) is some(low)
      and 100 * low <= line.figures.bounds.lower.units < 100 * (low + 1)
      and parsed_int(upper) is some(high)
      and 100 * (high - 1) < line.figures.bounds.upper.units <= 100 * high
  }
}

// Whether a reader of these cells gets this line's figures and verdict.
spec fn is_shown_by(line: Line, row: [Text], has_test_column: Bool, precision: Precision) -> Bool {
  first = if has_test_column { 2 } else { 1 }
  row.size == first + 9
    and row[0] == line.figures.lot
    and (not has_test_column or row[1] == test_cell(line))
    and parsed_int(row[first]) == line.figures.trays
    and parsed_int(row[first + 1]) == line.figures.total.sown
    and parsed_int(row[first + 2]) == line.figures.total.sprouted
    and shows_percents(line, precision, row[first + 3], row[first + 4], row[first + 5])
    and row[first + 8] == line.words
    and shows_gap(line, row[first + 6], row[first + 7])
}

pub fn Report.text(self, precision: Precision) -> Text {
  claim result.contains(unicode.format_table(@rows(precision), @alignments()))
  claim result.ends_with(@summary())

  level = @level.text().without_trailing_zeros()
  unit = if precision == :whole_percents { "whole percents" } else { "percent" }
  "Germination in {unit}, with exact two-sided {level}% confidence bounds\n\n"
    + "{unicode.format_table(@rows(precision), @alignments())}\n{@summary()}"
}

fn Report.headings(self) -> List<Text> {
  first: List<Text> = if @has_test_column { ["Lot", "Test"] } else { ["Lot"] }
  first + later_headings
}

// The first and last columns are words, and the rest are numbers.
fn Report.alignments(self) -> List<unicode.Align> {
  List.filled_by(@headings().size - 1, at => if at == 0 { unicode.Align.left } else { :right })
}

fn Report.rows(self, precision: Precision) -> List<List<Text>> {
  spec lines = lines_of(@findings)
  claim result.size == lines.size + 1
  claim result[0]
    == if @has_test_column {
      [
        "Lot", "Test", "Trays", "Sown", "Sprouted", "Rate", "Lower", "Upper", "Gap", "Allowed",
        "Verdict",
      ]
    } else {
      ["Lot", "Trays", "Sown", "Sprouted", "Rate", "Lower", "Upper", "Gap", "Allowed", "Verdict"]
    }

  claim every i, line in lines {
    is_shown_by(line, result[i + 1], @has_test_column, precision)
  }

  claim every i, line in lines { result[i + 1] == cells(line, @has_test_column, precision) }

  var rows: List<List<Text>> = [@headings()]
  for line in lines_of(@findings) { rows.push(cells(line, @has_test_column, precision)) }

  rows
}

// The word that a technician reads in a lot's last row is the one that the tables give that lot.
pub proof fn last_row_has_the_verdict(
  report: Report,
  lots: [Lot],
  has_test_column: Bool,
  tables: Tables,
  level: Level,
  precision: Precision,
) {
  require report.is_about(lots, has_test_column, tables, level)

  claim if lines_of(report.findings) returns _ and report.rows(precision) returns rows {
    every i, lot in lots {
      row = rows[line_count(report.findings[..i + 1])]
      words = row[row.size - 1]
      counts = lot.latest().trays.counts
      row[0] == lot.name
        and (words == "pass") == verdicts.passes(lot, tables)
        and if lot.tests.size == 1 {
          (words == "RETEST") == tables.trays.demands_retest(counts)
            and words.starts_with("NOT COVERED") == not tables.trays.has_row_for(counts)
        }
    }
  }

  prove every i, finding in report.findings {
    line_count(report.findings[..i + 1])
      == line_count(report.findings[..i]) + finding.tests.size + 1
  }
}

// Whether two rows have the same cells under every heading but Rate, Lower and Upper.
spec fn is_same_but_for_percents(a: [Text], b: [Text], has_test_column: Bool) -> Bool {
  rate = if has_test_column { 5 } else { 4 }
  a.size == b.size and every at, cell in a { rate <= at < rate + 3 or cell == b[at] }
}

// Whole percents change no heading, no row's place, and no cell but the rate and its bounds.
pub proof fn only_percents_differ(report: Report) {
  spec rounded = report.rows(:whole_percents)
  spec usual = report.rows(:two_decimals)
  claim rounded.size == usual.size and rounded[0] == usual[0]
  claim every i, line in lines_of(report.findings) {
    is_same_but_for_percents(rounded[i + 1], usual[i + 1], report.has_test_column)
  } by {
    prove rounded[i + 1] == cells(line, report.has_test_column, :whole_percents)
  }
}

fn Report.summary(self) -> Text {
  // Only a lot that passed is counted as within tolerance.
  spec passes = @findings.count(finding => finding.verdict is :pass(_))
  claim result.starts_with(
    "{@findings.size.with_noun("lot", "lots")}: {passes.with_commas()} within tolerance"
  )

  passed = @findings.count(finding => finding.verdict is :pass(_)).with_commas()
  to_retest = @findings.count(finding => finding.verdict is :retest(_)).with_commas()
  uncovered = @findings.count(finding => finding.verdict is :not_covered(_)).with_commas()
  "{@findings.size.with_noun("lot", "lots")}: "
    + "{passed} within tolerance, {to_retest} to retest, {uncovered} not covered by the table\n"
}

fn cells(line: Line, has_test_column: Bool, precision: Precision) -> List<Text> {
  claim is_shown_by(line, result, has_test_column, precision)
  claim result
    == count_cells(line, has_test_column) + percent_cells(line, precision) + verdict_cells(line)

  count_cells(line, has_test_column) + percent_cells(line, precision) + verdict_cells(line)
}

// Returns the cells from Lot to Sprouted.
fn count_cells(line: Line, has_test_column: Bool) -> List<Text> {
  first: List<Text> = if has_test_column {
    [line.figures.lot, test_cell(line)]
  } else {
    [line.figures.lot]
  }

  first + ["{line.figures.trays}", "{line.figures.total.sown}", "{line.figures.total.sprouted}"]
}

// Returns the cells for Gap, Allowed and Verdict.
fn verdict_cells(line: Line) -> List<Text> {
  [
    if line.comparison is some(shown) { shown.gap.text() } else { "-" },
    if line.comparison is some(shown) { shown.allowed.text() } else { "-" },
    line.words,
  ]
}

// Returns the cells for Rate, Lower and Upper. Whole bounds are rounded outward too, since the
// nearest could claim more than the counts support.
fn percent_cells(line: Line, precision: Precision) -> List<Text> {
  claim result.size == 3 and shows_percents(line, precision, result[0], result[1], result[2])

  Bounds { lower, upper } = line.figures.bounds
  match precision {
    :two_decimals => [line.figures.total.rate().text(), lower.text(), upper.text()]
    :whole_percents => [
      "{line.figures.total.whole_rate()}",
      "{lower.to_int(:floor)}",
      "{upper.to_int(:ceiling)}",
    ]
  }
}

// A certificate never rules out a rate that the count allows, and no whole bounds could rule out
// more.
pub proof fn whole_bounds_are_exact(line: Line, level: Level) {
  require line.figures.bounds == bounds.of(line.figures.total, level)

  spec shown = percent_cells(line, :whole_percents)
  claim parsed_int(shown[1]) is some(lower)
    and if line.figures.total.sprouted == 0 {
      lower == 0
    } else {
      every rate in 0..=100 {
        (rate <= lower) == bounds.is_too_low(100 * rate, line.figures.total, level)
      }
    }

  claim parsed_int(shown[2]) is some(upper)
    and if line.figures.total.sprouted == line.figures.total.sown {
      upper == 100
    } else {
      every rate in 0..=100 {
        (rate >= upper) == bounds.is_too_high(100 * rate, line.figures.total, level)
      }
    }
}

fn test_cell(line: Line) -> Text { line.figures.tests.map(number => "{number}").join("+") }
