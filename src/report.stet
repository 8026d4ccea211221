// What's found about each lot, and how it's printed.
import unicode
import ./bounds { Bounds, Level }
import ./lots { Count, Lot }
import ./tolerance { Table, Uncovered, Verdict }

data Finding { name: Text, trays: Size, total: Count, bounds: Bounds, verdict: Verdict }

pub type Report { level: Level, findings: List<Finding> }

const headings: List<Text> = [
  "Lot", "Trays", "Sown", "Sprouted", "Rate", "Lower", "Upper", "Gap", "Allowed", "Verdict",
]

pub fn Report.new(tested: [Lot], tolerances: Table, level: Level) -> Report {
  findings = tested.map(lot => Finding {
    name: lot.name,
    trays: lot.trays.size,
    total: lot.total,
    bounds: bounds.of(lot.total, level),
    verdict: tolerances.judge(lot),
  })

  Report { level, findings }
}

pub fn Report.all_pass(self) -> Bool { @findings.all(finding => finding.verdict is :pass(_)) }

pub fn Report.text(self) -> Text {
  var rows: List<List<Text>> = [headings]
  for finding in @findings { rows.push(finding.cells()) }

  // The first and last columns are words, and the rest are numbers.
  var alignments = List.filled(headings.size - 1, unicode.Align.right)
  alignments[0] = :left
  level = @level.text().without_trailing_zeros()
  "Germination in percent, with exact two-sided {level}% confidence bounds\n\n"
    + "{unicode.format_table(rows, alignments)}\n{@summary()}\n"
}

fn Report.summary(self) -> Text {
  passed = @findings.count(finding => finding.verdict is :pass(_)).with_commas()
  retests = @findings.count(finding => finding.verdict is :retest(_)).with_commas()
  uncovered = @findings.count(finding => finding.verdict is :not_covered(_)).with_commas()
  "{@findings.size.with_noun("lot", "lots")}: "
    + "{passed} within tolerance, {retests} to retest, {uncovered} not covered by the table"
}

fn Finding.cells(self) -> List<Text> {
  figures: List<Text> = [
    @name,
    "{@trays}",
    "{@total.sown}",
    "{@total.sprouted}",
    @total.rate().text(),
    @bounds.lower.text(),
    @bounds.upper.text(),
  ]
  figures + verdict_cells(@verdict)
}

fn verdict_cells(verdict: Verdict) -> List<Text> {
  match verdict {
    :pass(shown) => [shown.gap.text(), shown.allowed.text(), "pass"]
    :retest(shown) => [shown.gap.text(), shown.allowed.text(), "RETEST"]
    :not_covered(reason) => ["-", "-", "NOT COVERED: {explain(reason)}"]
  }
}

fn explain(reason: Uncovered) -> Text {
  match reason {
    :unequal_trays => "the trays differ in size"
    :no_row(lookup) => "no row for {lookup.trays} x {lookup.tray_size} seeds at {lookup.average}%"
  }
}
