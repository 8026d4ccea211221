// What the claims of the report's pieces add up to, for someone who reads it.
part of report

// Whether these words in the Verdict column are the ones that the tables give the lot.
spec fn tell_verdict(words: Str, lot: Lot, tables: Tables) -> Bool {
  counts = lot.latest().trays.counts
  (words == "pass") == verdicts.passes(lot, tables)
    and if lot.tests.size == 1 {
      (words == "RETEST") == tables.trays.demands_retest(counts)
        and words.starts_with("NOT COVERED") == not tables.trays.has_row_for(counts)
    }
}

// The word that a technician reads in a lot's last row is the one that the tables give that lot.
pub proof fn last_row_has_the_verdict(
  report: Report,
  lots: [Lot],
  has_test_column: Bool,
  tables: Tables,
  level: Level,
  precision: Precision,
) {
  require report.is_about(lots, has_test_column, tables, level)

  claim if lines_of(report.findings) returns _ and report.rows(precision) returns rows {
    every i, lot in lots {
      row = rows[line_count(report.findings[..i + 1])]
      every at, heading in rows[0] {
        match heading {
          "Lot" => row[at] == lot.name
          "Verdict" => tell_verdict(row[at], lot, tables)
          else => true
        }
      }
    }
  }

  // A lot's last line is the one for its verdict.
  prove if lines_of(report.findings) returns lines {
    every i, lot in lots {
      end = line_count(report.findings[..i + 1])
      1 <= end <= lines.size
        and lines[end - 1].figures.lot == lot.name
        and tell_verdict(lines[end - 1].words, lot, tables)
    }
  } by {
    prove every i, finding in report.findings {
      line_count(report.findings[..i + 1])
        == line_count(report.findings[..i]) + finding.tests.size + 1
    }
  }
}

// Whole percents change no heading, no row's place, and no cell but the rate and its bounds.
pub proof fn only_percents_differ(report: Report) {
  claim if lines_of(report.findings) returns _
      and report.rows(:whole_percents) returns rounded
      and report.rows(:two_decimals) returns usual {
    rounded.size == usual.size and rounded[0] == usual[0] and every i, row in usual {
      rounded[i].size == row.size and every at, heading in usual[0] {
        heading is "Rate" | "Lower" | "Upper" or rounded[i][at] == row[at]
      }
    }
  }
}

// A certificate never rules out a rate that the count allows, and no whole bounds could rule out
// more.
pub proof fn whole_bounds_are_exact(line: Line, level: Level) {
  require line.figures.bounds == bounds.of(line.figures.total, level)

  spec total = line.figures.total
  claim parsed_int(layout.cell_of(line, :lower, :whole_percents)) is some(lower)
    and if total.sprouted == 0 {
      lower == 0
    } else {
      every rate in 0..=100 {
        (rate <= lower) == bounds.is_too_low(100 * rate, total, level)
      }
    }

  claim parsed_int(layout.cell_of(line, :upper, :whole_percents)) is some(upper)
    and if total.sprouted == total.sown {
      upper == 100
    } else {
      every rate in 0..=100 {
        (rate >= upper) == bounds.is_too_high(100 * rate, total, level)
      }
    }
}
