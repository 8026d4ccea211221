part of report

// The lines of the findings up to one of them end with its result, and come first in the report.
proof fn result_comes_last(found: [Finding], at: Int) {
  require 0 <= at < found.size

  spec end = lines_of(found[..at + 1]).size
  claim 1 <= end <= lines_of(found).size and lines_of(found)[end - 1] == found[at].result_line

  prove found == found[..at + 1] + found[at + 1..]
  prove lines_of(found) == lines_of(found[..at + 1]) + lines_of(found[at + 1..])
  prove lines_of(found[..at + 1])
    == lines_of(found[..at]) + found[at].test_lines + [found[at].result_line]
}
