import unicode
import ./helpers { Format, mistake_in }

type LotName = oats | rye | wheat

test "every tray counts once, toward its own lot" (drawn: [(LotName, u8, u8)]) {
  var trays: List<(LotName, Count)> = [(:rye, Count { sown: 1, sprouted: 1 })]
  for (name, sprouted, failed) in drawn {
    trays.push((name, Count { sown: Int(sprouted) + failed + 1, sprouted }))
  }

  var text = copy Format.trays.header, names = List<Text>()
  for index, (name, count) in trays {
    text.add("{name.name},{index},{count.sown},{count.sprouted}\n")
    names.push_unique("{name.name}")
  }

  found = parse_lots(text).lots
  expect found.map(lot => lot.name) == names
  for lot in found {
    expect lot.latest().trays.counts
      == trays.filter(((name, _)) => name.name == lot.name).map(((_, count)) => count)
  }
}

test "impossible counts are refused" {
  expect mistake_in(:trays, "A,1,100,101")
    == `2: sprouted must be a whole number from 0 to 100, not "101"`
  expect mistake_in(:trays, "A,1,100,-1").starts_with("2: sprouted must be")
  expect mistake_in(:trays, "A,1,0,0").starts_with("2: sown must be")
  expect mistake_in(:trays, "A,1,100,") == "2: sprouted is blank"
  expect mistake_in(:trays, "A,1,{max_seeds},0\nA,2,1,0")
    == `3: lot "A" has more than 100,000,000,000,000 seeds`
}

test "a repeated tray, a lot that's spelled two ways and an empty file are refused" {
  expect mistake_in(:trays, "A,x,9,9\nB,x,9,9\nA,X,9,8")
    == `4: tray "X" of lot "A" is already on line 2`
  expect mistake_in(:trays, "A,1,9,9\na,2,9,1")
    == `3: lot "a" is written "A" above (case, spaces, dashes and hidden characters count)`
  expect mistake_in(:trays, "") == "1: there are no trays"
}

// Any of these would split a lot in two, and both halves could then pass.
test "a name that only looks like an earlier one is refused" {
  name = each("A 1\u{200e}", "\u{feff}A 1", "A\u{200b} 1", "A \u{ad} 1", "A\u{a0}1", "A  1")
  expect mistake_in(:trays, "A 1,1,100,90\n{name},2,100,50")
    == "3: lot \"{name}\" is written \"A 1\" above (case, spaces, dashes and hidden characters count)"
  expect mistake_in(:trays, "L,A 1,100,90\nL,{name},100,90")
    == "3: tray \"{name}\" of lot \"L\" is already on line 2"
}

test "a scanner's control character or a pasted hyphen doesn't make a second lot" {
  name = each("A-1\u{1d}", "A-1\u{7f}", "A-1\u{2800}", "A\u{2010}1", "A\u{2011}1")
  expect mistake_in(:trays, "A-1,1,100,90\n{name},2,100,50").starts_with("3: lot ")
}

// Every character that has one of these Unicode properties.
fn chars_with(properties: [Str]) -> List<Char> {
  var found = List<Char>()
  for property in properties {
    ranges = unicode.property_ranges(property) else panic("Unicode has this property")
    for range in ranges.chunks(2) {
      for code in range[0]..=range[1] { found.push(Char.of(u32(code)) else panic("a character")) }
    }
  }

  found
}

// The last three are symbols that are drawn as nothing, which no property lists.
fn unseen_chars() -> List<Char> {
  chars_with(["Cc", "Cf", "White_Space", "Default_Ignorable_Code_Point"])
    + "\u{2800}\u{fffc}\u{1d159}".char_list()
}

// Expects that neither a lot nor a tray can be counted as two by these spellings of its name.
fn expect_one_name(a: Str, b: Str) {
  if a != b {
    expect mistake_in(:trays, "{a},1,9,9\n\"{b}\",2,9,0").starts_with("3: lot ")
  }

  expect mistake_in(:trays, "L,{a},9,9\nL,\"{b}\",9,9").ends_with("is already on line 2")
}

test "no character that can't be seen makes a second lot, tray or column" {
  for char in unseen_chars() {
    expect_one_name("A 1", "{char}A {char}1{char}")
    text = "lot,tray,sown,sprouted,\"sprouted{char}\"\nA,1,9,9,0"
    expect parse_lots(text) fails Mistake { line: 1, .. }
  }
}

test "no character that can't be seen will do for a name" {
  for char in unseen_chars() {
    expect mistake_in(:trays, "\"{char} {char}\",1,9,9") == "2: lot is blank"
    expect mistake_in(:trays, "A,\"{char}\",9,9") == "2: tray is blank"
  }
}

test "no kind of dash makes a second lot or tray" {
  for dash in chars_with(["Dash"]) + "\u{30fc}\u{2043}\u{2d7}".char_list() {
    expect_one_name("A-1", "A{dash}1")
  }
}

test "full-width letters count as ordinary ones wherever names are compared" {
  expect_one_name("Sıra-1", "ＳＩＲＡ－１")
  expect mistake_in(:trays, "A,Ｍｅａｎ,100,87") == summary_mistake(2, "Ｍｅａｎ")
  expect parse_lots("ｌｏｔ,ＴＲＡＹ,sown,sprouted\nA,1,9,9")
    == parse_lots(Format.trays.header + "A,1,9,9")
  expect parse_lots("lot,tray,sown,sprouted,ｓｏｗｎ\nA,1,9,9,8") fails Mistake { line: 1, .. }
  expect parse_table(
    Format.tolerances.header.replace("_", "＿") + "4,100,91,92,11",
    :trays,
  ).rows.size == 1

  // Ignoring this column would merge the two tests.
  retested = parse_lots("lot,ｔｅｓｔ,tray,sown,sprouted\nA,1,1,9,9\nA,2,2,9,0")
  expect retested.lots.map(lot => lot.tests.size) == [2]
}

test "a name that only has hidden characters is blank" {
  expect mistake_in(:trays, "A,1,100,90\n\u{200b},2,100,50") == "3: lot is blank"
  expect mistake_in(:trays, "A,1,100,90\nA,\u{feff},100,90") == "3: tray is blank"
}

test "names that a reader can tell apart are different lots" {
  names: List<Text> = ["A 1", "A1", "A-1", "A 01", "\u{c4} 1"]
  text = Format.trays.header + names.map(name => "{name},1,9,9\n").join("")
  expect parse_lots(text).lots.map(lot => lot.name) == names
}

fn summary_mistake(line: Int, name: Str) -> Text {
  "{line}: \"{name}\" names a summary and not a tray, so remove this row"
}

test "a summary row is refused in any spelling, whatever its other cells hold" {
  word = each("mean", "average", "avg", "total", "sum")
  name = each("{word}", unicode.upper(word), "\u{200b}{word} \u{ad}")
  (lot_and_test, counts) = each(("A,1", "100,87"), ("A,1", "100,87.25"), (",", ","))
  expect mistake_in(:tests, "A,1,1,100,90\n{lot_and_test}, {name} ,{counts}")
    == summary_mistake(3, name)
}

test "any other name is a tray's, and a lot may have a summary's name" {
  name = each("Mean 1", "means", "subtotal", "avg.", "median", "to tal")
  expect mistake_in(:trays, "Total,{name},100,90") == "none"
}

test "lots share neither their trays' labels nor their limit on seeds" {
  expect mistake_in(:trays, "A,1,{max_seeds - 1},0\nB,1,{max_seeds},0\nA,2,1,0") == "none"
}

test "ditto marks can't hide a tray, however many commas are between them" {
  rows = each(
    "A,3,100,50\nA,4,100,50,\"",
    "A,3,100,50,dry, cold\nA,4,100,50,\"",
    ",,\nA,3,100,50,\"",
    "A,3,100,50,weak, under 1\"",
  )
  text = "lot,tray,sown,sprouted,note\nA,1,100,90,mold\nA,2,100,90,\"\n{rows}"
  expect parse_lots(text) fails Mistake { line: 3, .. }
}

// What someone might type in a column of notes, with no thought for CSV's rules.
table Note  | cells: List<Text> {
  left_out  | []
  plain     | ["mold"]
  comma     | ["dry, cold"]
  ditto     | ["\""]
  unclosed  | ["\"dry"]
  inches    | ["weak, under 1\""]
  two_lines | ["\"dry,\ncold\""]
}

fn line_with(note: Note, column: Size, cells: [Text]) -> Text {
  (cells[..column] + note.cells + cells[column..]).join(",") + "\n"
}

test "whatever the notes are, every tray counts or the file is refused" {
  column = each(0..=4)
  notes = [each(Note.all), each(Note.all), each(Note.all)]
  var text = line_with(:plain, column, ["lot", "tray", "sown", "sprouted"])
  for at, note in notes {
    text.add(line_with(note, column, ["A", "{at}", "100", "90"]))
  }

  found = parse_lots(text) catch _ {
    expect notes.any(note => note is not :plain | :two_lines)
    return
  }

  expect found.lots.map(lot => (lot.name, lot.latest().trays.counts.size)) == [("A", 3)]
}

table Ending | chars: Str {
  lf         | "\n"
  cr_lf      | "\r\n"
  cr         | "\r"
}

// Returns a file with a column of notes, in which each row has its own note and line ending.
fn file_with(header: [Text], rows: [List<Text>], column: Size, typed: [(Note, Ending)]) -> Text {
  var text = line_with(:plain, column, header)
  for at, (note, ending) in typed {
    text.add(line_with(note, column, rows[at]).replace("\n", ending.chars))
  }

  text
}

test "however its lines end, every row of any file counts or the file is refused" {
  column = each(0..=4)
  first = (each(Note.all), each(Ending.all))
  second = (each(Note.all), each(Ending.all))
  typed = [first, second, (each(Note.plain, Note.ditto), Ending.lf)]
  is_tidy = typed.all(((note, ending)) => note is :plain | :two_lines and ending is not :cr)

  trays: List<List<Text>> = List.filled_by(3, at => ["A", "{at}", "100", "90"])
  text = file_with(["lot", "tray", "sown", "sprouted"], trays, column, typed)
  found: Size? = (parse_lots(text).lots[0].latest().trays.counts.size) catch _ { none }
  expect found == 3 or (found is none and not is_tidy)

  rows: List<List<Text>> = List.filled_by(3, at => ["{at + 2}", "100", "0", "100", "10"])
  for compared in Compared.all {
    table_text =
      file_with(table_columns(compared).map(each_column => each_column.name), rows, column, typed)
    listed: Size? = (parse_table(table_text, compared).rows.size) catch _ { none }
    expect listed == 3 or (listed is none and not is_tidy)
  }
}

type EarlyTest = Int where 1 <= it <= 3

test "every tray counts once, in its own test" (drawn: [(LotName, EarlyTest, u8)]) {
  trays = drawn + [(LotName.rye, 1, 0)]
  var text = copy Format.tests.header
  for index, (name, number, sprouted) in trays {
    text.add("{name.name},{number},{index},255,{sprouted}\n")
  }

  is_complete = trays.all(
    ((name, number, _)) => number == 1
      or trays.any(other => other.0 == name and other.1 == number - 1)
  )
  found = parse_lots(text) catch _ {
    expect not is_complete
    return
  }

  expect is_complete
  expect found.lots.sum(lot => lot.tests.sum(test => test.trays.counts.size)) == trays.size
  for lot in found.lots {
    for test in lot.tests {
      own = trays.filter(((name, number, _)) => name.name == lot.name and number == test.number)
      expect test.trays.counts == own.map(tray => Count { sown: 255, sprouted: tray.2 })
    }
  }
}

test "a test column is noticed, and has a number from 1 to 9 in every row" {
  expect parse_lots("lot,tray,sown,sprouted, TEST\u{200b}\nA,1,9,9,1").has_test_column
  expect not parse_lots(Format.trays.header + "A,1,9,9").has_test_column
  expect mistake_in(:tests, "A,1,1,9,9\nA,,2,9,9") == "3: test is blank"
  cell = each("0", "10", "-1", "1.5", "two")
  expect mistake_in(:tests, "A,{cell},1,9,9")
    == "2: test must be a whole number from 1 to 9, not \"{cell}\""
}

test "a tray's name may repeat in another test, but not within one" {
  expect mistake_in(:tests, "A,2,x,9,9\nA,1,x,9,9") == "none"
  expect mistake_in(:tests, "A,2,x,9,9\nA,1,x,9,9\nA,02,X,9,9")
    == `4: tray "X" of lot "A" in test 2 is already on line 2`
}

test "a lot with a test missing is named" {
  expect mistake_in(:tests, "A,1,1,9,9\nB,2,1,9,9") == `3: lot "B" has a test 2, but no test 1`
  expect mistake_in(:tests, "A,1,1,9,9\nA,9,1,9,9\nA,2,1,9,9")
    == `3: lot "A" has a test 9, but no test 3`
}

test "a lot has one spelling, and one limit on its seeds, over all its tests" {
  expect mistake_in(:tests, "A,1,1,9,9\na,2,1,9,9").starts_with(`3: lot "a" is written "A"`)
  expect mistake_in(:tests, "A,1,1,{max_seeds - 1},0\nA,2,1,1,0") == "none"
  expect mistake_in(:tests, "A,1,1,{max_seeds},0\nA,2,1,1,0")
    == `3: lot "A" has more than 100,000,000,000,000 seeds`
}

test "a test column doesn't let a note of several lines have more commas" {
  text = "lot,test,tray,sown,sprouted,note\nA,1,1,9,9,\"dry, cold,\ndark, old\""
  expect parse_lots(text, compares_tests: each(false, true)) fails Mistake { line: 2, .. }
}

test "a table's rows are read" {
  expect parse_table(Format.tolerances.header + "4,100,91,92,11\n2,50,0,100,7.5", :trays).rows == [
    Row { replicates: 4, seeds_each: 100, rate_from: 91, rate_to: 92, max_gap: 11 },
    Row { replicates: 2, seeds_each: 50, rate_from: 0, rate_to: 100, max_gap: 7.5 },
  ]
  expect parse_table(Format.tolerances.header, :trays).rows.is_empty()
}

test "a table that's ambiguous or out of range is refused" {
  expect mistake_in(:tolerances, "\n4,100,91,92,11\n4,50,91,92,11\n4,100,92,94,10")
    == "5: its rates overlap those on line 3"
  expect mistake_in(:tolerances, "4,100,92,91,11")
    == `2: rate_to must be a whole number from 92 to 100, not "91"`
  expect mistake_in(:tolerances, "4,100,91,101,11").starts_with("2: rate_to must be")
  expect mistake_in(:tolerances, "4,100,90.5,92,11").starts_with("2: rate_from must be")
  expect mistake_in(:tolerances, "4,100,91,92,{each("-1", "100.01", "1.005", "5%")}")
    .starts_with("2: max_gap must be")
}

test "the table for comparing tests has its own headings, and the same checks" {
  header = Format.between.header
  expect parse_table(header + "3,400,90,100,4.5", :tests).rows
    == [Row { replicates: 3, seeds_each: 400, rate_from: 90, rate_to: 100, max_gap: 4.5 }]
  expect parse_table(header + "2,400,80,90,5\n2,400,90,100,4", :tests) fails Mistake { line: 3, .. }
  expect parse_table(header + "2,0,80,90,5", :tests) fails Mistake { line: 2, .. }
  expect parse_table(Format.tolerances.header, :tests) fails Mistake { line: 1, .. }
  expect parse_table(header, :trays) fails Mistake { line: 1, .. }
}
