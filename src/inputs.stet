// The formats of the files: the trays' counts, and the lab's two tolerance tables.
import ./gathering { Tray }
import ./lots { Count, Lot, TestNumber, max_seeds, max_tests }
import ./names
import ./percent
import ./sheet { Column, Mistake, Need, Record }
import ./tolerance { Row, Table }

// Each replicate has a seed, so no lot can have more of them than this.
const max_replicates = max_seeds

// What a spreadsheet calls the row that sums up the trays above it.
const summary_names: List<Text> = ["mean", "average", "avg", "total", "sum"]

pub data TraysFile { lots: List<Lot>, has_test_column: Bool }

// What a table compares, which decides the names of its first two columns.
pub table Compared | number_column: Str | size_column: Str {
  trays            | "trays"            | "seeds_per_tray"
  tests            | "tests"            | "seeds_per_test"
}

fn table_columns(compared: Compared) -> List<Column> {
  sheet.required([compared.number_column, compared.size_column, "rate_from", "rate_to", "max_gap"])
}

// The test column may be left out, unless the lots' tests are to be compared.
fn tray_columns(compares_tests: Bool) -> List<Column> {
  need: Need = if compares_tests {
    :this_run("add that column or leave out --between")
  } else {
    :optional
  }

  sheet.required(["lot", "tray", "sown", "sprouted"]) + [Column { name: "test", need }]
}

// This and `is_row_in` repeat the headings and `summary_names` on purpose, so that a slip in the
// code's lists can't change what's claimed too.
spec fn is_tray_in(tray: Tray, record: Record) -> Bool {
  record.has_text("lot", tray.lot)
    and (if tray.test is some(number) {
      record.has_number("test", number)
    } else {
      not record.has("test")
    })
    and record.has_text("tray", tray.label)
    and names.can_be_seen(tray.lot)
    and names.can_be_seen(tray.label)
    and names.key_of(tray.label) is not "mean" | "average" | "avg" | "total" | "sum"
    and record.has_number("sown", tray.count.sown)
    and record.has_number("sprouted", tray.count.sprouted)
}

spec fn is_row_in(row: Row, record: Record, compared: Compared) -> Bool {
  has_sizes = match compared {
    :trays => record.has_number("trays", row.replicates)
      and record.has_number("seeds_per_tray", row.seeds_each)
    :tests => record.has_number("tests", row.replicates)
      and record.has_number("seeds_per_test", row.seeds_each)
  }

  has_sizes
    and record.has_number("rate_from", row.rate_from)
    and record.has_number("rate_to", row.rate_to)
    and record.has_percent("max_gap", row.max_gap)
}

pub fn parse_lots(text: Str, compares_tests: Bool = false) -> TraysFile {
  claim if succeeds and compares_tests { result.has_test_column }
  claim if succeeds {
    parse_trays(text, compares_tests) returns trays
      and gathering.are_usable(trays)
      and gathering.are_lots_of(result.lots, trays)
      and result.has_test_column == trays.any(tray => tray.test is not none)
  }

  claim if parse_trays(text, compares_tests) returns trays {
    succeeds == gathering.are_usable(trays)
  }

  listed = parse_trays(text, compares_tests)
  TraysFile {
    lots: gathering.gather(listed),
    has_test_column: listed.any(tray => tray.test is not none),
  }
}

fn parse_trays(text: Str, compares_tests: Bool) -> List<Tray> {
  claim if succeeds and compares_tests { result.all(tray => tray.test is not none) }

  // Each record becomes one tray, so one that can't be read is never passed over.
  claim if succeeds {
    sheet.records(text, tray_columns(compares_tests)) returns records
      and result.size == records.size
      and every i, tray in result { is_tray_in(tray, records[i]) }
  }

  sheet.records(text, tray_columns(compares_tests)).map(parse_tray)
}

fn parse_tray(record: Record) -> Tray {
  claim if succeeds { is_tray_in(result, record) }

  // This comes first, since a summary's other cells are often blank or not whole, and mending them
  // wouldn't help.
  name = record.cell("tray")
  if summary_names.has(names.key_of(name)) {
    fail record.mistake("\"{name}\" names a summary and not a tray, so remove this row")
  }

  lot = record.text("lot")
  test: TestNumber? = if record.has("test") {
    record.whole_number("test", 1, max_tests)
  } else {
    none
  }

  label = record.text("tray")
  sown = record.whole_number("sown", 1, max_seeds)
  sprouted = record.whole_number("sprouted", 0, sown)
  Tray { lot, test, label, count: Count { sown, sprouted }, line: record.line }
}

pub fn parse_table(text: Str, compared: Compared) -> Table {
  // The table has the file's rows, and no others.
  claim if succeeds {
    sheet.records(text, table_columns(compared)) returns listed
      and result.rows.size == listed.size
      and every i, row in result.rows { is_row_in(row, listed[i], compared) }
  }

  records = sheet.records(text, table_columns(compared))
  var tolerances = Table()
  for at, record in records {
    invariant tolerances.rows.size == at

    row = parse_row(record, compared)
    tolerances.add(row) catch overlap {
      fail record.mistake("its rates overlap those on line {records[overlap.earlier].line}")
    }
  }

  tolerances
}

fn parse_row(record: Record, compared: Compared) -> Row {
  claim if succeeds { is_row_in(result, record, compared) }

  replicates = record.whole_number(compared.number_column, 1, max_replicates)
  seeds_each = record.whole_number(compared.size_column, 1, max_seeds)
  rate_from = record.whole_number("rate_from", 0, 100)
  rate_to = record.whole_number("rate_to", rate_from, 100)
  gap = record.text("max_gap")
  max_gap = percent.parse(gap)
    else fail record.mistake("max_gap must be from 0 to 100, with up to 2 decimals, not \"{gap}\"")
  Row { replicates, seeds_each, rate_from, rate_to, max_gap }
}
