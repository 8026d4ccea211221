// Reads the CSV that all the input files are written in, and says where it's wrong.
import csv
import unicode
import ./lots { Seeds }
import ./names { can_be_seen, key_of }
import ./percent { Hundredths, Percent }

pub data Mistake { line: Size, message: Text }

// One row's cells, trimmed, under the names of the columns that were asked for.
pub type Record { pub readonly line: Size, cells: Map<Text, Text> }

// To the csv package's claims, a row is its cells' bytes.
spec fn is_blank(cell: [u8]) -> Bool {
  any text: Text { text.bytes == cell and unicode.trim(text).is_empty() }
}

spec fn is_heading(cell: [u8], column: Str) -> Bool {
  any text: Text { text.bytes == cell and key_of(text) == column }
}

spec fn are_same_cells(texts: [Text], row: [List<u8>]) -> Bool {
  texts.size == row.size and every at, text in texts { text.bytes == row[at] }
}

// The rows of some CSV that have something in them.
pub spec fn filled_rows(text: [u8]) -> [List<List<u8>>] {
  csv.table_of(text, ',').filter(row => row.any(cell => not is_blank(cell)))
}

spec fn Record.has_trimmed(self, column: Str, cell: [u8]) -> Bool {
  any text: Text { text.bytes == cell and @has_text(column, unicode.trim(text)) }
}

// Whether, for each of `columns`, the record has the cell of `row` that's under that heading.
pub spec fn Record.is_from(self, row: [List<u8>], header: [List<u8>], columns: [Text]) -> Bool {
  row.size == header.size and every column in columns {
    any at in 0..header.size {
      is_heading(header[at], column) and @has_trimmed(column, row[at])
    }
  }
}

// Whether the record has a cell for just those of `optional` that are in the header, and each is
// the cell of `row` that's under that heading.
pub spec fn Record.has_optional(
  self,
  row: [List<u8>],
  header: [List<u8>],
  optional: [Text],
) -> Bool {
  every column in optional {
    if header.any(cell => is_heading(cell, column)) {
      @is_from(row, header, [column])
    } else {
      not @has(column)
    }
  }
}

spec fn is_plain(reader: csv.Reader) -> Bool {
  reader.separator_byte() == ',' and not reader.is_exact()
}

// Returns the rows under the header, apart from blank ones. The header may have the `columns` in
// any order and any case, and others beside them. Those in `optional` are read if it has them. If
// `advice` is given, this file needs those too, and it's what to do about one that's missing.
pub fn records(
  text: Str,
  columns: [Text],
  optional: [Text] = [],
  advice: Str? = none,
) -> List<Record> {
  // No row is lost or repeated, and no cell is taken from another row or column.
  spec rows = filled_rows(csv.without_bom(text, true))
  claim if succeeds {
    rows.size == result.size + 1
      and every i, record in result { record.is_from(rows[i + 1], rows[0], columns) }
      and every i, record in result { record.has_optional(rows[i + 1], rows[0], optional) }
  }

  claim if succeeds and advice is not none {
    every column in optional { rows[0].any(cell => is_heading(cell, column)) }
  }

  var reader = csv.reader(text, ',')
  if not next_row(edit reader, columns.size) {
    fail Mistake { line: 1, message: "expected the header {columns.join(",")}" }
  }

  header = reader.row.map(name => key_of(name))
  present = columns + optional.filter(column => header.has(column))
  positions = present.map(column => position_of(column, header, reader.line))
  if advice is some(remedy) and optional.first_where(name => not header.has(name)) is some(column) {
    fail Mistake {
      line: reader.line,
      message: "the header has no column named {column}, so {remedy}",
    }
  }

  prove header.size == rows[0].size
  prove every i, column in present {
    positions[i] < header.size and is_heading(rows[0][positions[i]], column)
  }

  var found = List<Record>()
  while next_row(edit reader, columns.size) {
    // Each row so far has its record, and the reader has just the later ones left.
    invariant every i, record in found { record.is_from(rows[i + 1], rows[0], columns) }
    invariant every i, record in found { record.has_optional(rows[i + 1], rows[0], optional) }
    invariant filled_rows(reader.remaining()) == rows[found.size + 1..]

    if reader.row.size != header.size {
      fail Mistake {
        line: reader.line,
        message: "expected {header.size} cells, as in the header, but found {reader.row.size}",
      }
    }

    record = Record { line: reader.line, cells: pick(reader.row, present, positions) }
    prove are_same_cells(reader.row, rows[found.size + 1])
    prove every column in present {
      any at in 0..header.size {
        is_heading(rows[0][at], column) and record.has_trimmed(column, rows[found.size + 1][at])
      }
    }

    found.push(record)
  }

  found
}

// Returns the trimmed cell at each column's position.
fn pick(row: [Text], columns: [Text], positions: [Size]) -> Map<Text, Text> {
  require positions.size == columns.size
  claim every column, _ in result { columns.has(column) }
  claim every column in columns {
    any i in 0..columns.size {
      columns[i] == column
        and result.get(column) is some(cell)
        and cell == unicode.trim(row[positions[i]])
    }
  }

  var cells = Map<Text, Text>()
  for at, column in columns { cells[column] = unicode.trim(row[positions[at]]) }
  cells
}

// Moves to the next row that isn't blank, and returns false if there's none.
fn next_row(edit reader: csv.Reader, needed_cells: Size) -> Bool {
  proved require is_plain(reader)
  claim is_plain(reader)
  spec ahead = filled_rows((old reader).remaining())
  claim if succeeds { result == (ahead.size > 0) }
  claim if succeeds and result {
    are_same_cells(reader.row, ahead[0]) and filled_rows(reader.remaining()) == ahead[1..]
  }

  loop {
    invariant is_plain(reader) and filled_rows(reader.remaining()) == ahead

    has_row = reader.next() catch e { fail Mistake { line: e.line, message: "{e.kind.message()}" } }
    if not has_row { return false }
    if reader.row.any(cell => may_hide_a_row(cell, needed_cells)) {
      fail Mistake {
        line: reader.line,
        message: "a quoted cell may hide rows, so look for a stray quote or join its lines",
      }
    }

    if reader.row.any(cell => not unicode.trim(cell).is_empty()) { return true }
  }
}

// Two stray quotes in one column, such as ditto marks, make a single cell of all that's between
// them. If that loses a row, the cell has a line break and the commas between the cells that a row
// needs. It may have any number more, since the rows inside it were never checked. That's also why
// a CR alone counts as a break: the reader only refuses one that's outside quotes.
fn may_hide_a_row(cell: Str, needed_cells: Size) -> Bool {
  (cell.has('\n') or cell.has('\r')) and cell.count(",") + 1 >= needed_cells
}

fn position_of(column: Str, header: [Text], line: Size) -> Size {
  claim if succeeds { result < header.size and header[result] == column }

  position = header.find_where(name => name == column)
    else fail Mistake { line, message: "the header has no column named {column}" }
  if header.count(name => name == column) > 1 {
    fail Mistake { line, message: "the header has more than one column named {column}" }
  }

  position
}

pub fn Record.mistake(self, take message: Text) -> Mistake { Mistake { line: @line, message } }

pub fn Record.has(self, column: Str) -> Bool { @cells.has(column) }

// Whether the cell in `column` is this text.
pub spec fn Record.has_text(self, column: Str, text: Str) -> Bool {
  @cells.get(column) is some(cell) and cell == text
}

// Whether the cell in `column` spells this whole number.
pub spec fn Record.has_number(self, column: Str, number: Int) -> Bool {
  @cells.get(column) is some(cell) and parsed_int(cell) == number
}

// Whether the cell in `column` spells this percentage, with nothing rounded away.
pub spec fn Record.has_percent(self, column: Str, value: Percent) -> Bool {
  @cells.get(column) is some(cell) and Hundredths.read(cell) is some(exact) and exact == value
}

// Returns the cell, even if it's blank.
pub fn Record.cell(self, column: Str) -> Str {
  claim @has_text(column, result)

  @cells.get(column) else panic("only columns that were asked for are read")
}

// Returns the cell, which can't be blank.
pub fn Record.text(self, column: Str) -> Str {
  claim if succeeds { @has_text(column, result) and can_be_seen(result) }

  cell = @cell(column)
  if not can_be_seen(cell) { fail @mistake("{column} is blank") }
  cell
}

pub fn Record.whole_number(self, column: Str, low: Seeds, high: Seeds) -> Seeds {
  claim if succeeds { low <= result <= high and @has_number(column, result) }

  cell = @text(column)
  if cell.to_int() is some(number) and low <= number <= high { return number }
  range = "from {low} to {high.with_commas()}"
  fail @mistake("{column} must be a whole number {range}, not \"{cell}\"")
}
