// What's found about each lot, and how it's printed.
import unicode
import ./bounds { Bounds, Level }
import ./lots { Count, Lot }
import ./tolerance { Table, Uncovered, Verdict }

data Finding { name: Text, trays: Size, total: Count, bounds: Bounds, verdict: Verdict }

pub type Report { level: Level, findings: List<Finding> }

const headings: List<Text> = [
  "Lot", "Trays", "Sown", "Sprouted", "Rate", "Lower", "Upper", "Gap", "Allowed", "Verdict",
]

// Whether the report has one finding for each lot, in order, with that lot's own figures and
// verdict, and its bounds at this level.
pub spec fn Report.is_about(self, tested: [Lot], tolerances: Table, level: Level) -> Bool {
  @level == level and @findings.size == tested.size and every i, lot in tested {
    finding = @findings[i]
    finding.name == lot.name
      and finding.trays == lot.trays.size
      and finding.total == lot.total
      and finding.bounds == bounds.of(lot.total, level)
      and finding.verdict == tolerances.judge(lot)
      and (finding.verdict is :pass(_)) == tolerances.allows(lot)
      and (finding.verdict is :retest(_)) == tolerances.demands_retest(lot)
  }
}

pub fn Report.new(tested: [Lot], tolerances: Table, level: Level) -> Report {
  claim result.is_about(tested, tolerances, level)
  claim result.all_pass() == tested.all(lot => tolerances.allows(lot))

  findings = tested.map(lot => Finding {
    name: lot.name,
    trays: lot.trays.size,
    total: lot.total,
    bounds: bounds.of(lot.total, level),
    verdict: tolerances.judge(lot),
  })

  Report { level, findings }
}

pub fn Report.all_pass(self) -> Bool { @findings.all(finding => finding.verdict is :pass(_)) }

pub fn Report.text(self) -> Text {
  var rows: List<List<Text>> = [headings]
  for finding in @findings { rows.push(finding.cells()) }

  // The first and last columns are words, and the rest are numbers.
  var alignments = List.filled(headings.size - 1, unicode.Align.right)
  alignments[0] = :left
  level = @level.text().without_trailing_zeros()
  "Germination in percent, with exact two-sided {level}% confidence bounds\n\n"
    + "{unicode.format_table(rows, alignments)}\n{@summary()}\n"
}

fn Report.summary(self) -> Text {
  passed = @findings.count(finding => finding.verdict is :pass(_)).with_commas()
  retests = @findings.count(finding => finding.verdict is :retest(_)).with_commas()
  uncovered = @findings.count(finding => finding.verdict is :not_covered(_)).with_commas()
  "{@findings.size.with_noun("lot", "lots")}: "
    + "{passed} within tolerance, {retests} to retest, {uncovered} not covered by the table"
}

fn Finding.cells(self) -> List<Text> {
  figures: List<Text> = [
    @name,
    "{@trays}",
    "{@total.sown}",
    "{@total.sprouted}",
    @total.rate().text(),
    @bounds.lower.text(),
    @bounds.upper.text(),
  ]
  figures + verdict_cells(@verdict)
}

fn verdict_cells(verdict: Verdict) -> List<Text> {
  match verdict {
    :pass(shown) => [shown.gap.text(), shown.allowed.text(), "pass"]
    :retest(shown) => [shown.gap.text(), shown.allowed.text(), "RETEST"]
    :not_covered(reason) => ["-", "-", "NOT COVERED: {explain(reason)}"]
  }
}

fn explain(reason: Uncovered) -> Text {
  match reason {
    :unequal_trays => "the trays differ in size"
    :no_row(lookup) => "no row for {lookup.trays} x {lookup.tray_size} seeds at {lookup.average}%"
  }
}
