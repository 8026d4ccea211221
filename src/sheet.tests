import ./helpers { mistake_from }

fn pairs(text: Str) -> List<(Size, Text, Seeds)> {
  records(text, required(["name", "n"]))
    .map(row => (row.line, "{row.text("name")}", row.whole_number("n", 1, 9)))
}

fn mistake_in_pairs(text: Str) -> Text { mistake_from(() => pairs(text)) }

test "a spreadsheet's export is read as it is" {
  expect pairs("\u{feff}N ,Note, Name,,\r\n 1,x,\"a, b\",,\r\n,,,,\r\n\r\n2,,c\u{a0},,")
    == [(2, "a, b", 1), (5, "c", 2)]
}

test "a header has each column once" {
  expect mistake_in_pairs("") == "1: expected the header name,n"
  expect mistake_in_pairs("\nname\na") == "2: the header has no column named n"
  expect mistake_in_pairs("name,n,N") == "1: the header has more than one column named n"
}

test "an optional column is read if it's there, and can't be there twice" {
  columns = required(["name"]) + [Column { name: "n", need: :optional }]
  expect records("N ,name\n7,a", columns).map(row => row.whole_number("n", 1, 9)) == [7]
  expect records("n,name\n,a", columns).map(row => row.has("n")) == [true]
  expect records("name\na", columns).map(row => row.has("n")) == [false]
  expect records("name,n,N", columns) fails Mistake {
    line: 1,
    message: "the header has more than one column named n",
  }
}

test "a column that only this run needs comes with its remedy, and isn't in the usual header" {
  columns = required(["name"]) + [Column { name: "n", need: :this_run("add it") }]
  expect records("n,name\n7,a", columns).map(row => row.whole_number("n", 1, 9)) == [7]
  expect records("name\na,b", columns) fails Mistake {
    line: 1,
    message: "the header has no column named n, so add it",
  }

  expect records("", columns) fails Mistake { line: 1, message: "expected the header name" }
}

test "a bad row is reported with its line" {
  expect mistake_in_pairs("name,n\na,1\nb") == "3: expected 2 cells, as in the header, but found 1"
  expect mistake_in_pairs("name,n\na,1,5") == "2: expected 2 cells, as in the header, but found 3"
  expect mistake_in_pairs("name,n\n ,1") == "2: name is blank"
  expect mistake_in_pairs("name,n\na,") == "2: n is blank"
  expect mistake_in_pairs("name,n\na,1\n\"b,2").starts_with("3: ")
}

test "a number has to be whole, and in its range" {
  cell = each("0", "10", "-1", "1.5", "one", "99999999999999999999")
  expect mistake_in_pairs("name,n\na,{cell}")
    == "2: n must be a whole number from 1 to 9, not \"{cell}\""
}

// To CSV, everything between two ditto marks is one cell, which would lose a tray.
test "rows that are caught between two stray quotes are refused" {
  rows = each(
    "a,1,\"\nb,2,\"",
    "a,1,\"\r\n\r\nb,2,dry\r\nc,3,\"",
    "\",1,dry\n\",2,dry",
    "a,1,\"dry\nb,2,wet\"",
  )
  expect mistake_in_pairs("name,n,note\nz,9,mold\n{rows}")
    == "3: a quoted cell may hide rows, so look for a stray quote or join its lines"
}

test "the header can't hide a row either" {
  expect mistake_in_pairs("name,n,\"note\na,1,\"\nb,2,").starts_with("1: a quoted cell may hide")
}

test "a note may have line breaks, or commas, or both if it has too few commas for a row" {
  note = each(
    "dry, cold, dark, old, small",
    "dry\ncold",
    "dry,\ncold",
    "dry, cold,\ndark",
    "dry, cold,\rdark",
  )
  expect records("a,b,c,d,note\n1,1,1,1,\"{note}\"\n2,2,2,2,", required(["a", "b", "c", "d"])).size
    == 2
}

test "a note of several lines is refused once it has a row's commas" {
  note = each("dry, cold,\ndark, old", "dry, cold,\ndark, old, small")
  expect records("a,b,c,d,note\n1,1,1,1,\"{note}\"", required(["a", "b", "c", "d"])) fails Mistake {
    line: 2,
    ..,
  }
}
