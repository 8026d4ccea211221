// What's found about each lot, and how it's printed.
import unicode
import ./bounds { Bounds, Level }
import ./lots { Count, Lot }
import ./percent { Hundredths, Percent }
import ./tolerance { Table, Uncovered, Verdict }

data Finding { name: Text, trays: Size, total: Count, bounds: Bounds, verdict: Verdict }

pub type Report { level: Level, findings: List<Finding> }

const headings: List<Text> = [
  "Lot", "Trays", "Sown", "Sprouted", "Rate", "Lower", "Upper", "Gap", "Allowed", "Verdict",
]

// The first and last columns are words, and the rest are numbers.
const alignments: List<unicode.Align> =
  List.filled_by(headings.size - 1, at => if at == 0 { unicode.Align.left } else { :right })

// Whether the report has one finding for each lot, in order, with that lot's own figures and
// verdict, and its bounds at this level.
pub spec fn Report.is_about(self, tested: [Lot], tolerances: Table, level: Level) -> Bool {
  @level == level and @findings.size == tested.size and every i, lot in tested {
    finding = @findings[i]
    finding.name == lot.name
      and finding.trays == lot.latest().trays.counts.size
      and finding.total == lot.latest().trays.total
      and finding.bounds == bounds.of(lot.latest().trays.total, level)
      and finding.verdict == tolerances.judge(lot.latest().trays)
      and (finding.verdict is :pass(_)) == tolerances.allows(lot.latest().trays.counts)
      and (finding.verdict is :retest(_)) == tolerances.demands_retest(lot.latest().trays.counts)
  }
}

pub fn Report.new(tested: [Lot], tolerances: Table, level: Level) -> Report {
  claim result.is_about(tested, tolerances, level)
  claim result.all_pass() == tested.all(lot => tolerances.allows(lot.latest().trays.counts))

  // The word that a technician reads is the one that the table gives that lot.
  claim every i, lot in tested {
    row = result.rows()[i + 1]
    row[0] == lot.name
      and (row[9] == "pass") == tolerances.allows(lot.latest().trays.counts)
      and (row[9] == "RETEST") == tolerances.demands_retest(lot.latest().trays.counts)
      and row[9].starts_with("NOT COVERED") == not tolerances.rows.any(
        each_row => tolerance.covers(each_row, lot.latest().trays.counts)
      )
  }

  findings = tested.map(lot => Finding {
    name: lot.name,
    trays: lot.latest().trays.counts.size,
    total: lot.latest().trays.total,
    bounds: bounds.of(lot.latest().trays.total, level),
    verdict: tolerances.judge(lot.latest().trays),
  })

  Report { level, findings }
}

pub fn Report.all_pass(self) -> Bool { @findings.all(finding => finding.verdict is :pass(_)) }

spec fn reads_as(cell: Str, value: Percent) -> Bool {
  Hundredths.read(cell) is some(shown) and shown == value
}

// Whether a reader of these cells gets this finding's figures and verdict.
spec fn Finding.is_shown_by(self, row: [Text]) -> Bool {
  row.size == 10
    and row[0] == @name
    and parsed_int(row[1]) == @trays
    and parsed_int(row[2]) == @total.sown
    and parsed_int(row[3]) == @total.sprouted
    and reads_as(row[4], @total.rate())
    and reads_as(row[5], @bounds.lower)
    and reads_as(row[6], @bounds.upper)
    and match @verdict {
      :pass(shown) =>
        reads_as(row[7], shown.gap) and reads_as(row[8], shown.allowed) and row[9] == "pass"
      :retest(shown) =>
        reads_as(row[7], shown.gap) and reads_as(row[8], shown.allowed) and row[9] == "RETEST"
      :not_covered(_) => row[7] == "-" and row[8] == "-" and row[9].starts_with("NOT COVERED")
    }
}

pub fn Report.text(self) -> Text {
  claim result.contains(unicode.format_table(@rows(), alignments))
  claim result.ends_with(@summary())

  level = @level.text().without_trailing_zeros()
  "Germination in percent, with exact two-sided {level}% confidence bounds\n\n"
    + "{unicode.format_table(@rows(), alignments)}\n{@summary()}"
}

fn Report.rows(self) -> List<List<Text>> {
  claim result.size == @findings.size + 1
  claim result[0]
    == ["Lot", "Trays", "Sown", "Sprouted", "Rate", "Lower", "Upper", "Gap", "Allowed", "Verdict"]
  claim every i, finding in @findings { finding.is_shown_by(result[i + 1]) }

  var rows: List<List<Text>> = [headings]
  for finding in @findings { rows.push(finding.cells()) }
  rows
}

fn Report.summary(self) -> Text {
  // Only a lot that passed is counted as within tolerance.
  spec passes = @findings.count(finding => finding.verdict is :pass(_))
  claim result.starts_with(
    "{@findings.size.with_noun("lot", "lots")}: {passes.with_commas()} within tolerance"
  )

  passed = @findings.count(finding => finding.verdict is :pass(_)).with_commas()
  retests = @findings.count(finding => finding.verdict is :retest(_)).with_commas()
  uncovered = @findings.count(finding => finding.verdict is :not_covered(_)).with_commas()
  "{@findings.size.with_noun("lot", "lots")}: "
    + "{passed} within tolerance, {retests} to retest, {uncovered} not covered by the table\n"
}

fn Finding.cells(self) -> List<Text> {
  claim @is_shown_by(result)

  figures: List<Text> = [
    @name,
    "{@trays}",
    "{@total.sown}",
    "{@total.sprouted}",
    @total.rate().text(),
    @bounds.lower.text(),
    @bounds.upper.text(),
  ]
  figures + verdict_cells(@verdict)
}

fn verdict_cells(verdict: Verdict) -> List<Text> {
  match verdict {
    :pass(shown) => [shown.gap.text(), shown.allowed.text(), "pass"]
    :retest(shown) => [shown.gap.text(), shown.allowed.text(), "RETEST"]
    :not_covered(reason) => ["-", "-", "NOT COVERED: {explain(reason)}"]
  }
}

fn explain(reason: Uncovered) -> Text {
  match reason {
    :unequal_sizes => "the trays differ in size"
    :no_row(lookup) =>
      "no row for {lookup.replicates} x {lookup.seeds_each} seeds at {lookup.average}%"
  }
}
