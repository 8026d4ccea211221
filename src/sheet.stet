// Reads the CSV that both input files are written in, and says where it's wrong.
import csv
import unicode
import ./lots { Seeds }
import ./percent { Hundredths, Percent }

pub data Mistake { line: Size, message: Text }

// One row's cells, trimmed, under the names of the columns that were asked for.
pub type Record { pub readonly line: Size, cells: Map<Text, Text> }

// Returns the rows under the header, apart from blank ones. The header may have the `columns` in
// any order and any case, and others beside them.
pub fn records(text: Str, columns: [Text]) -> List<Record> {
  var reader = csv.reader(text, ',')
  if not next_row(edit reader) {
    fail Mistake { line: 1, message: "expected the header {columns.join(",")}" }
  }

  header = reader.row.map(name => unicode.name_key(name))
  positions = Map.of(columns, column => (column, position_of(column, header, reader.line)))
  var found = List<Record>()
  while next_row(edit reader) {
    if reader.row.size != header.size {
      fail Mistake {
        line: reader.line,
        message: "expected {header.size} cells, as in the header, but found {reader.row.size}",
      }
    }

    var cells = Map<Text, Text>()
    for column, position in positions { cells[column] = unicode.trim(reader.row[position]) }
    found.push(Record { line: reader.line, cells })
  }

  found
}

// Moves to the next row that isn't blank, and returns false if there's none.
fn next_row(edit reader: csv.Reader) -> Bool {
  loop {
    has_row = reader.next() catch e { fail Mistake { line: e.line, message: "{e.kind.message()}" } }
    if not has_row { return false }
    if reader.row.any(cell => not unicode.trim(cell).is_empty()) { return true }
  }
}

fn position_of(column: Str, header: [Text], line: Size) -> Size {
  position = header.find_where(name => name == column)
    else fail Mistake { line, message: "the header has no column named {column}" }
  if header.count(name => name == column) > 1 {
    fail Mistake { line, message: "the header has more than one column named {column}" }
  }

  position
}

pub fn Record.mistake(self, take message: Text) -> Mistake { Mistake { line: @line, message } }

// Whether the cell in `column` is this text.
pub spec fn Record.has_text(self, column: Str, text: Str) -> Bool {
  @cells.get(column) is some(cell) and cell == text
}

// Whether the cell in `column` spells this whole number.
pub spec fn Record.has_number(self, column: Str, number: Int) -> Bool {
  @cells.get(column) is some(cell) and parsed_int(cell) == number
}

// Whether the cell in `column` spells this percentage, with nothing rounded away.
pub spec fn Record.has_percent(self, column: Str, value: Percent) -> Bool {
  @cells.get(column) is some(cell) and Hundredths.read(cell) is some(exact) and exact == value
}

// Returns the cell, which can't be blank.
pub fn Record.text(self, column: Str) -> Str {
  claim if succeeds { @has_text(column, result) }

  cell = @cells.get(column) else panic("only columns that were asked for are read")
  if cell.is_empty() { fail @mistake("{column} is blank") }
  cell
}

pub fn Record.whole_number(self, column: Str, low: Seeds, high: Seeds) -> Seeds {
  claim if succeeds { low <= result <= high and @has_number(column, result) }

  cell = @text(column)
  if cell.to_int() is some(number) and low <= number <= high { return number }
  range = "from {low} to {high.with_commas()}"
  fail @mistake("{column} must be a whole number {range}, not \"{cell}\"")
}
