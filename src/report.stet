// The report on all the lots: a title, a row for each line of their findings, and the summary.
part proofs/report

import unicode
import ./bounds { Level }
import ./findings { Finding }
import ./layout { Column, Precision }
import ./lots { Lot }
import ./summary
import ./verdicts { Tables }
import ./wording { Line, line_count, lines_of }

pub type Report { level: Level, columns: List<Column>, findings: List<Finding> }

// Whether the report has one finding for each lot, in order, with that lot's own figures and
// verdicts, and their bounds at this level.
pub spec fn Report.is_about(
  self,
  lots: [Lot],
  has_test_column: Bool,
  tables: Tables,
  level: Level,
) -> Bool {
  opaque  // main's proofs only pass this on, and are slow if they look inside it.

  @level == level
    and layout.are_columns_for(@columns, has_test_column)
    and @findings.size == lots.size
    and every i, lot in lots { @findings[i].is_about(lot, tables, level) }
}

pub fn Report.new(lots: [Lot], has_test_column: Bool, tables: Tables, level: Level) -> Report {
  claim result.is_about(lots, has_test_column, tables, level)
  claim result.all_pass() == lots.all(lot => verdicts.passes(lot, tables))

  Report {
    level,
    columns: layout.columns_for(has_test_column),
    findings: lots.map(lot => Finding(lot, tables, level)),
  }
}

pub fn Report.all_pass(self) -> Bool { @findings.all(finding => finding.verdict is :pass(_)) }

pub fn Report.text(self, precision: Precision) -> Text {
  claim result.contains(unicode.format_table(@rows(precision), @alignments()))
  claim result.ends_with(summary.of(@findings))

  level = @level.text().without_trailing_zeros()
  unit = if precision == :whole_percents { "whole percents" } else { "percent" }
  "Germination in {unit}, with exact two-sided {level}% confidence bounds\n\n"
    + "{unicode.format_table(@rows(precision), @alignments())}\n{summary.of(@findings)}"
}

fn Report.rows(self, precision: Precision) -> List<List<Text>> {
  claim layout.are_rows_for(result, lines_of(@findings), @columns, precision)

  layout.rows_for(lines_of(@findings), @columns, precision)
}

fn Report.alignments(self) -> List<unicode.Align> { @columns.map(column => column.align) }
