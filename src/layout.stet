// The report's columns, and the cell that a line has in each.
import unicode { Align }
import ./findings { Figures }
import ./lots { Count }
import ./percent { Hundredths, Percent }
import ./wording { Line }

// How the rate and its bounds are printed. It has no part in what's found.
pub type Precision = two_decimals | whole_percents

pub table Column | heading: Str | align: Align {
  lot            | "Lot"        | :left
  test           | "Test"       | :right
  trays          | "Trays"      | :right
  sown           | "Sown"       | :right
  sprouted       | "Sprouted"   | :right
  rate           | "Rate"       | :right
  lower          | "Lower"      | :right
  upper          | "Upper"      | :right
  gap            | "Gap"        | :right
  allowed        | "Allowed"    | :right
  verdict        | "Verdict"    | :left
}

// This and `shows` repeat the headings on purpose. They go by what a reader sees, so a slip in the
// table above fails the proof.
pub spec fn are_columns_for(columns: [Column], has_test_column: Bool) -> Bool {
  first: [Str] = if has_test_column { ["Lot", "Test"] } else { ["Lot"] }
  columns.map(column => column.heading)
    == first + ["Trays", "Sown", "Sprouted", "Rate", "Lower", "Upper", "Gap", "Allowed", "Verdict"]
}

pub fn columns_for(has_test_column: Bool) -> List<Column> {
  claim are_columns_for(result, has_test_column)

  Column.all.filter(column => column != :test or has_test_column)
}

// Whether a reader of this cell, under this heading, gets what the line says.
spec fn shows(cell: Str, heading: Str, line: Line, precision: Precision) -> Bool {
  Figures { lot, trays, total, bounds, .. } = line.figures
  match heading {
    "Lot" => cell == lot
    "Test" => cell == test_numbers(line.figures)
    "Trays" => parsed_int(cell) == trays
    "Sown" => parsed_int(cell) == total.sown
    "Sprouted" => parsed_int(cell) == total.sprouted
    "Rate" => shows_rate(cell, total, precision)
    "Lower" => shows_lower(cell, bounds.lower, precision)
    "Upper" => shows_upper(cell, bounds.upper, precision)
    "Gap" => if line.comparison is some(shown) { reads_as(cell, shown.gap) } else { cell == "-" }
    "Allowed" => if line.comparison is some(shown) {
      reads_as(cell, shown.allowed)
    } else {
      cell == "-"
    }
    "Verdict" => cell == line.words
    else => false
  }
}

spec fn reads_as(cell: Str, value: Percent) -> Bool {
  Hundredths.read(cell) is some(shown) and shown == value
}

// A whole rate is the nearest to the counts, and a half goes up.
spec fn shows_rate(cell: Str, total: Count, precision: Precision) -> Bool {
  match precision {
    :two_decimals => reads_as(cell, total.rate())
    :whole_percents => parsed_int(cell) is some(rate)
      and (2 * rate - 1) * total.sown <= 200 * total.sprouted < (2 * rate + 1) * total.sown
  }
}

spec fn shows_lower(cell: Str, bound: Percent, precision: Precision) -> Bool {
  match precision {
    :two_decimals => reads_as(cell, bound)
    :whole_percents => parsed_int(cell) is some(low) and 100 * low <= bound.units < 100 * (low + 1)
  }
}

spec fn shows_upper(cell: Str, bound: Percent, precision: Precision) -> Bool {
  match precision {
    :two_decimals => reads_as(cell, bound)
    :whole_percents =>
      parsed_int(cell) is some(high) and 100 * (high - 1) < bound.units <= 100 * high
  }
}

// Whether the rows are the columns' headings, and then a row for each line, whose every cell shows
// what its heading says.
pub spec fn are_rows_for(
  rows: [List<Text>],
  lines: [Line],
  columns: [Column],
  precision: Precision,
) -> Bool {
  rows.size == lines.size + 1
    and rows.all(row => row.size == columns.size)
    and every at, column in columns {
      rows[0][at] == column.heading
        and every i, line in lines { shows(rows[i + 1][at], column.heading, line, precision) }
    }
}

pub fn rows_for(lines: [Line], columns: [Column], precision: Precision) -> List<List<Text>> {
  claim are_rows_for(result, lines, columns, precision)

  // The precision changes only the rate and its bounds.
  claim every i, line in lines {
    every at, column in columns {
      column.heading is "Rate" | "Lower" | "Upper"
        or result[i + 1][at] == cell_of(line, column, :two_decimals)
    }
  }

  headings: List<Text> = columns.map(column => "{column.heading}")
  [headings] + lines.map(line => columns.map(column => cell_of(line, column, precision)))
}

pub fn cell_of(line: Line, column: Column, precision: Precision) -> Text {
  claim shows(result, column.heading, line, precision)

  // Whole bounds are rounded outward too, since the nearest could claim more than the counts
  // support.
  is_whole = precision == :whole_percents
  Figures { lot, trays, total, bounds, .. } = line.figures
  match column {
    :lot => lot
    :test => test_numbers(line.figures)
    :trays => "{trays}"
    :sown => "{total.sown}"
    :sprouted => "{total.sprouted}"
    :rate => if is_whole { "{total.whole_rate()}" } else { total.rate().text() }
    :lower => if is_whole { "{bounds.lower.to_int(:floor)}" } else { bounds.lower.text() }
    :upper => if is_whole { "{bounds.upper.to_int(:ceiling)}" } else { bounds.upper.text() }
    :gap => if line.comparison is some(shown) { shown.gap.text() } else { "-" }
    :allowed => if line.comparison is some(shown) { shown.allowed.text() } else { "-" }
    :verdict => line.words
  }
}

fn test_numbers(figures: Figures) -> Text { figures.tests.map(number => "{number}").join("+") }
