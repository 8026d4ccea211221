// How CSV is read: the header, the cells, and then the check for rows that stray quotes would hide.
import ./helpers { Format, mistake_from }
import ./inputs { Compared, parse_lots, parse_table }
import ./lots { Lot }

fn pairs(text: Str) -> List<(Size, Text, Int)> {
  records(text, required(["name", "n"]))
    .map(row => (row.line, "{row.text("name")}", row.whole_number("n", 1, 9)))
}

fn mistake_in_pairs(text: Str) -> Text { mistake_from(() => pairs(text)) }

// What someone might type in a column of notes, with no thought for CSV's rules.
table Note  | cells: List<Text> {
  left_out  | []
  plain     | ["mold"]
  comma     | ["dry, cold"]
  ditto     | ["\""]
  unclosed  | ["\"dry"]
  inches    | ["weak, under 1\""]
  two_lines | ["\"dry,\ncold\""]
}

table Ending | chars: Str {
  lf         | "\n"
  cr_lf      | "\r\n"
  cr         | "\r"
}

// A note, and the ending of its line and of any line inside it.
data Typed { note: Note, ending: Ending }

fn Typed.line(self, cells: [Text], column: Size) -> Text {
  line = (cells[..column] + @note.cells + cells[column..]).join(",") + "\n"
  line.replace("\n", @ending.chars)
}

// Returns a file whose `column` has notes, with one row for each of them.
fn file_with(format: Format, column: Size, notes: [Typed], row_at: fn(Size) -> List<Text>) -> Text {
  headings: List<Text> = format.header.trim().split(',').map(heading => "{heading}")
  var text = Typed { note: :plain, ending: :lf }.line(headings, column)
  for at, typed in notes { text.add(typed.line(row_at(at), column)) }
  text
}

test "a spreadsheet's export is read as it is" {
  expect pairs("\u{feff}N ,Note, Name,,\r\n 1,x,\"a, b\",,\r\n,,,,\r\n\r\n2,,c\u{a0},,")
    == [(2, "a, b", 1), (5, "c", 2)]
}

test "a header has each column once" {
  expect mistake_in_pairs("") == "1: expected the header name,n"
  expect mistake_in_pairs("\nname\na") == "2: the header has no column named n"
  expect mistake_in_pairs("name,n,N") == "1: the header has more than one column named n"
}

test "an optional column is read if it's there, and can't be there twice" {
  columns = required(["name"]) + [Column { name: "n", need: :optional }]
  expect records("N ,name\n7,a", columns).map(row => row.whole_number("n", 1, 9)) == [7]
  expect records("n,name\n,a", columns).map(row => row.has("n")) == [true]
  expect records("name\na", columns).map(row => row.has("n")) == [false]
  expect records("name,n,N", columns) fails Mistake {
    line: 1,
    message: "the header has more than one column named n",
  }
}

test "a column that only this run needs comes with its remedy, and isn't in the usual header" {
  columns = required(["name"]) + [Column { name: "n", need: :this_run("add it") }]
  expect records("n,name\n7,a", columns).map(row => row.whole_number("n", 1, 9)) == [7]
  expect records("name\na,b", columns) fails Mistake {
    line: 1,
    message: "the header has no column named n, so add it",
  }

  expect records("", columns) fails Mistake { line: 1, message: "expected the header name" }
}

test "a bad row is reported with its line" {
  expect mistake_in_pairs("name,n\na,1\nb") == "3: expected 2 cells, as in the header, but found 1"
  expect mistake_in_pairs("name,n\na,1,5") == "2: expected 2 cells, as in the header, but found 3"
  expect mistake_in_pairs("name,n\n ,1") == "2: name is blank"
  expect mistake_in_pairs("name,n\na,") == "2: n is blank"
  expect mistake_in_pairs("name,n\na,1\n\"b,2").starts_with("3: ")
}

test "a number has to be whole, and in its range" {
  cell = each("0", "10", "-1", "1.5", "one", "99999999999999999999")
  expect mistake_in_pairs("name,n\na,{cell}")
    == "2: n must be a whole number from 1 to 9, not \"{cell}\""
}

// To CSV, everything between two ditto marks is one cell, which would lose a tray.
test "rows that are caught between two stray quotes are refused" {
  rows = each(
    "a,1,\"\nb,2,\"",
    "a,1,\"\r\n\r\nb,2,dry\r\nc,3,\"",
    "\",1,dry\n\",2,dry",
    "a,1,\"dry\nb,2,wet\"",
  )
  expect mistake_in_pairs("name,n,note\nz,9,mold\n{rows}")
    == "3: a quoted cell may hide rows, so look for a stray quote or join its lines"
}

test "the header can't hide a row either" {
  expect mistake_in_pairs("name,n,\"note\na,1,\"\nb,2,").starts_with("1: a quoted cell may hide")
}

test "a note may have line breaks, or commas, or both if it has too few commas for a row" {
  note = each(
    "dry, cold, dark, old, small",
    "dry\ncold",
    "dry,\ncold",
    "dry, cold,\ndark",
    "dry, cold,\rdark",
  )
  columns = required(["a", "b", "c", "d"])
  expect records("a,b,c,d,note\n1,1,1,1,\"{note}\"\n2,2,2,2,", columns).size == 2
}

test "a note of several lines is refused once it has a row's commas" {
  note = each("dry, cold,\ndark, old", "dry, cold,\ndark, old, small")
  columns = required(["a", "b", "c", "d"])
  expect records("a,b,c,d,note\n1,1,1,1,\"{note}\"", columns) fails Mistake { line: 2, .. }
}

test "a test column doesn't let a note of several lines have more commas" {
  text = "lot,test,tray,sown,sprouted,note\nA,1,1,9,9,\"dry, cold,\ndark, old\""
  expect parse_lots(text, compares_tests: each(false, true)) fails Mistake { line: 2, .. }
}

test "ditto marks can't hide a tray, however many commas are between them" {
  rows = each(
    "A,3,100,50\nA,4,100,50,\"",
    "A,3,100,50,dry, cold\nA,4,100,50,\"",
    ",,\nA,3,100,50,\"",
    "A,3,100,50,weak, under 1\"",
  )
  text = "lot,tray,sown,sprouted,note\nA,1,100,90,mold\nA,2,100,90,\"\n{rows}"
  expect parse_lots(text) fails Mistake { line: 3, .. }
}

test "whatever its notes and line endings, every row of any file counts or the file is refused" {
  column = each(0..=4)
  notes = [
    Typed { note: each(Note.all), ending: each(Ending.all) },
    Typed { note: each(Note.all), ending: each(Ending.all) },
    Typed { note: each(Note.all), ending: :lf },
  ]
  is_tidy = notes.all(typed => typed.note is :plain | :two_lines and typed.ending is not :cr)

  text = file_with(:trays, column, notes, at => ["A", "{at}", "100", "90"])
  found: List<Lot>? = (parse_lots(text).lots) catch _ { none }
  if found is some(all_lots) {
    expect all_lots.map(lot => (lot.name, lot.latest().trays.counts.size)) == [("A", 3)]
  } else {
    expect not is_tidy
  }

  for (format, compared) in [(Format.tolerances, Compared.trays), (:between, :tests)] {
    table_text = file_with(format, column, notes, at => ["{at + 2}", "100", "0", "100", "10"])
    listed: Size? = (parse_table(table_text, compared).rows.size) catch _ { none }
    expect listed == 3 or (listed is none and not is_tidy)
  }
}
