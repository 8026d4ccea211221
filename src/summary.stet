// Counts the lots by their verdicts, for the report's last line.
import ./findings { Finding }

pub fn of(found: [Finding]) -> Text {
  // Each lot counts once, and only one that passed is counted as within tolerance.
  spec passes = found.count(finding => finding.verdict is :pass(_))
  claim result.starts_with(
    "{found.size.with_noun("lot", "lots")}: {passes.with_commas()} within tolerance"
  )

  passed = found.count(finding => finding.verdict is :pass(_)).with_commas()
  to_retest = found.count(finding => finding.verdict is :retest(_)).with_commas()
  uncovered = found.count(finding => finding.verdict is :not_covered(_)).with_commas()
  "{found.size.with_noun("lot", "lots")}: "
    + "{passed} within tolerance, {to_retest} to retest, {uncovered} not covered by the table\n"
}
