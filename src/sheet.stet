// Reads the CSV that all the input files are written in, and says where it's wrong.
import csv
import unicode
import ./names { can_be_seen, key_of }
import ./percent { Hundredths, Percent }

pub data Mistake { line: Size, message: Text }

// A column to read. Its name is the key of its heading.
pub data Column { name: Text, need: Need }

pub type Need =
  | always                  // Every file of this kind has the column.
  | optional                // It's read if the file has it.
  | this_run(remedy: Text)  // Other runs do without it, so the mistake says what to do.

// Returns columns that every file of a kind has.
pub fn required(names: [Text]) -> List<Column> { names.map(name => Column { name, need: :always }) }

// One row's cells, trimmed, under the names of the columns that were asked for.
pub type Record { pub readonly line: Size, cells: Map<Text, Text> }

// To the csv package's claims, a row is its cells' bytes.
spec fn is_blank(cell: [u8]) -> Bool {
  any text: Text { text.bytes == cell and unicode.trim(text).is_empty() }
}

spec fn is_heading(cell: [u8], column: Str) -> Bool {
  any text: Text { text.bytes == cell and key_of(text) == column }
}

spec fn are_same_cells(texts: [Text], row: [List<u8>]) -> Bool {
  texts.size == row.size and every at, text in texts { text.bytes == row[at] }
}

// The rows of some CSV that have something in them.
pub spec fn filled_rows(text: [u8]) -> [List<List<u8>>] {
  csv.table_of(text, ',').filter(row => row.any(cell => not is_blank(cell)))
}

spec fn Record.has_trimmed(self, column: Str, cell: [u8]) -> Bool {
  any text: Text { text.bytes == cell and @has_text(column, unicode.trim(text)) }
}

spec fn has_heading(header: [List<u8>], column: Str) -> Bool {
  header.any(cell => is_heading(cell, column))
}

// Whether the record has a cell for just those of `columns` that are in the header, and each is the
// cell of `row` that's under that heading.
pub spec fn Record.is_from(self, row: [List<u8>], header: [List<u8>], columns: [Column]) -> Bool {
  row.size == header.size and every column in columns {
    if has_heading(header, column.name) {
      any at in 0..header.size {
        is_heading(header[at], column.name) and @has_trimmed(column.name, row[at])
      }
    } else {
      not @has(column.name)
    }
  }
}

spec fn is_plain(reader: csv.Reader) -> Bool {
  reader.separator_byte() == ',' and not reader.is_exact()
}

// Returns the rows under the header, apart from blank ones. The header may have the `columns` in
// any order and any case, and others beside them.
pub fn records(text: Str, columns: [Column]) -> List<Record> {
  // No row is lost or repeated, and no cell is taken from another row or column.
  spec rows = filled_rows(csv.without_bom(text, true))
  claim if succeeds {
    rows.size == result.size + 1
      and every i, record in result { record.is_from(rows[i + 1], rows[0], columns) }
  }

  claim if succeeds {
    every column in columns {
      column.need is :optional or has_heading(rows[0], column.name)
    }
  }

  // The shortest row that a file of this kind can have sets how many commas may hide a row. It
  // leaves out a column that only some runs need, or an option would change which notes are safe.
  shortest_row = columns.filter(column => column.need is :always).map(column => column.name)

  var reader = csv.reader(text, ',')
  if not next_row(edit reader, shortest_row.size) {
    fail Mistake { line: 1, message: "expected the header {shortest_row.join(",")}" }
  }

  header = reader.row.map(name => key_of(name))
  wanted = columns.filter(column => column.need is not :optional or header.has(column.name))
  positions = wanted.map(column => position_of(column, header, reader.line))
  prove header.size == rows[0].size
  prove every i, column in wanted {
    positions[i] < header.size and is_heading(rows[0][positions[i]], column.name)
  }

  var found = List<Record>()
  while next_row(edit reader, shortest_row.size) {
    // Each row so far has its record, and the reader has just the later ones left.
    invariant every i, record in found { record.is_from(rows[i + 1], rows[0], columns) }
    invariant filled_rows(reader.remaining()) == rows[found.size + 1..]

    if reader.row.size != header.size {
      fail Mistake {
        line: reader.line,
        message: "expected {header.size} cells, as in the header, but found {reader.row.size}",
      }
    }

    record = Record { line: reader.line, cells: pick(reader.row, wanted, positions) }
    prove are_same_cells(reader.row, rows[found.size + 1])
    prove every column in wanted {
      any at in 0..header.size {
        is_heading(rows[0][at], column.name)
          and record.has_trimmed(column.name, rows[found.size + 1][at])
      }
    }

    found.push(record)
  }

  found
}

// Returns the trimmed cell at each column's position.
fn pick(row: [Text], columns: [Column], positions: [Size]) -> Map<Text, Text> {
  require positions.size == columns.size
  claim every name, _ in result { columns.any(column => column.name == name) }
  claim every column in columns {
    any i in 0..columns.size {
      columns[i].name == column.name
        and result.get(column.name) is some(cell)
        and cell == unicode.trim(row[positions[i]])
    }
  }

  var cells = Map<Text, Text>()
  for at, column in columns { cells[column.name] = unicode.trim(row[positions[at]]) }
  cells
}

// Moves to the next row that isn't blank, and returns false if there's none.
fn next_row(edit reader: csv.Reader, needed_cells: Size) -> Bool {
  proved require is_plain(reader)
  claim is_plain(reader)
  spec ahead = filled_rows((old reader).remaining())
  claim if succeeds { result == (ahead.size > 0) }
  claim if succeeds and result {
    are_same_cells(reader.row, ahead[0]) and filled_rows(reader.remaining()) == ahead[1..]
  }

  loop {
    invariant is_plain(reader) and filled_rows(reader.remaining()) == ahead

    has_row = reader.next() catch e { fail Mistake { line: e.line, message: "{e.kind.message()}" } }
    if not has_row { return false }
    if reader.row.any(cell => may_hide_a_row(cell, needed_cells)) {
      fail Mistake {
        line: reader.line,
        message: "a quoted cell may hide rows, so look for a stray quote or join its lines",
      }
    }

    if reader.row.any(cell => not unicode.trim(cell).is_empty()) { return true }
  }
}

// Two stray quotes in one column, such as ditto marks, make a single cell of all that's between
// them. If that loses a row, the cell has a line break and the commas between the cells that a row
// needs. It may have any number more, since the rows inside it were never checked. That's also why
// a CR alone counts as a break: the reader only refuses one that's outside quotes.
fn may_hide_a_row(cell: Str, needed_cells: Size) -> Bool {
  (cell.has('\n') or cell.has('\r')) and cell.count(",") + 1 >= needed_cells
}

fn position_of(column: Column, header: [Text], line: Size) -> Size {
  claim if succeeds { result < header.size and header[result] == column.name }

  position = header.find_where(name => name == column.name) else {
    advice = if column.need is :this_run(remedy) { ", so {remedy}" } else { "" }
    fail Mistake { line, message: "the header has no column named {column.name}{advice}" }
  }

  if header.count(name => name == column.name) > 1 {
    fail Mistake { line, message: "the header has more than one column named {column.name}" }
  }

  position
}

pub fn Record.mistake(self, take message: Text) -> Mistake { Mistake { line: @line, message } }

pub fn Record.has(self, column: Str) -> Bool { @cells.has(column) }

// Whether the cell in `column` is this text.
pub spec fn Record.has_text(self, column: Str, text: Str) -> Bool {
  @cells.get(column) is some(cell) and cell == text
}

// Whether the cell in `column` spells this whole number.
pub spec fn Record.has_number(self, column: Str, number: Int) -> Bool {
  @cells.get(column) is some(cell) and parsed_int(cell) == number
}

// Whether the cell in `column` spells this percentage, with nothing rounded away.
pub spec fn Record.has_percent(self, column: Str, value: Percent) -> Bool {
  @cells.get(column) is some(cell) and Hundredths.read(cell) is some(exact) and exact == value
}

// Returns the cell, even if it's blank.
pub fn Record.cell(self, column: Str) -> Str {
  claim @has_text(column, result)

  @cells.get(column) else panic("only columns that were asked for are read")
}

// Returns the cell, which can't be blank.
pub fn Record.text(self, column: Str) -> Str {
  claim if succeeds { @has_text(column, result) and can_be_seen(result) }

  cell = @cell(column)
  if not can_be_seen(cell) { fail @mistake("{column} is blank") }
  cell
}

pub fn Record.whole_number(self, column: Str, low: Int, high: Int) -> Int {
  claim if succeeds { low <= result <= high and @has_number(column, result) }

  cell = @text(column)
  if cell.to_int() is some(number) and low <= number <= high { return number }
  range = "from {low} to {high.with_commas()}"
  fail @mistake("{column} must be a whole number {range}, not \"{cell}\"")
}
