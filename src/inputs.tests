// What the cells of a trays file and of the two tables may hold.
import unicode
import ./helpers { Format, mistake_in }

test "impossible counts are refused" {
  expect mistake_in(:trays, "A,1,100,101")
    == `2: sprouted must be a whole number from 0 to 100, not "101"`
  expect mistake_in(:trays, "A,1,100,-1").starts_with("2: sprouted must be")
  expect mistake_in(:trays, "A,1,0,0").starts_with("2: sown must be")
  expect mistake_in(:trays, "A,1,100,") == "2: sprouted is blank"
}

test "a summary row is refused in any spelling, whatever its other cells hold" {
  word = each("mean", "average", "avg", "total", "sum")
  name = each("{word}", unicode.upper(word), "\u{200b}{word} \u{ad}")
  (lot_and_test, counts) = each(("A,1", "100,87"), ("A,1", "100,87.25"), (",", ","))
  expect mistake_in(:tests, "A,1,1,100,90\n{lot_and_test}, {name} ,{counts}")
    == "3: \"{name}\" names a summary and not a tray, so remove this row"
}

test "any other name is a tray's, and a lot may have a summary's name" {
  name = each("Mean 1", "means", "subtotal", "avg.", "median", "to tal")
  expect mistake_in(:trays, "Total,{name},100,90") == "none"
}

test "a test column is noticed, and has a number from 1 to 9 in every row" {
  expect parse_lots("lot,tray,sown,sprouted, TEST\u{200b}\nA,1,9,9,1").has_test_column
  expect not parse_lots(Format.trays.header + "A,1,9,9").has_test_column
  expect mistake_in(:tests, "A,1,1,9,9\nA,,2,9,9") == "3: test is blank"
  cell = each("0", "10", "-1", "1.5", "two")
  expect mistake_in(:tests, "A,{cell},1,9,9")
    == "2: test must be a whole number from 1 to 9, not \"{cell}\""
}

test "a table's rows are read" {
  expect parse_table(Format.tolerances.header + "4,100,91,92,11\n2,50,0,100,7.5", :trays).rows == [
    Row { replicates: 4, seeds_each: 100, rate_from: 91, rate_to: 92, max_gap: 11 },
    Row { replicates: 2, seeds_each: 50, rate_from: 0, rate_to: 100, max_gap: 7.5 },
  ]
  expect parse_table(Format.tolerances.header, :trays).rows.is_empty()
}

test "a table that's ambiguous or out of range is refused" {
  expect mistake_in(:tolerances, "\n4,100,91,92,11\n4,50,91,92,11\n4,100,92,94,10")
    == "5: its rates overlap those on line 3"
  expect mistake_in(:tolerances, "4,100,92,91,11")
    == `2: rate_to must be a whole number from 92 to 100, not "91"`
  expect mistake_in(:tolerances, "4,100,91,101,11").starts_with("2: rate_to must be")
  expect mistake_in(:tolerances, "4,100,90.5,92,11").starts_with("2: rate_from must be")
  expect mistake_in(:tolerances, "4,100,91,92,{each("-1", "100.01", "1.005", "5%")}")
    .starts_with("2: max_gap must be")
}

test "the table for comparing tests has its own headings, and the same checks" {
  header = Format.between.header
  expect parse_table(header + "3,400,90,100,4.5", :tests).rows
    == [Row { replicates: 3, seeds_each: 400, rate_from: 90, rate_to: 100, max_gap: 4.5 }]
  expect parse_table(header + "2,400,80,90,5\n2,400,90,100,4", :tests) fails Mistake { line: 3, .. }
  expect parse_table(header + "2,0,80,90,5", :tests) fails Mistake { line: 2, .. }
  expect parse_table(Format.tolerances.header, :tests) fails Mistake { line: 1, .. }
  expect parse_table(header, :trays) fails Mistake { line: 1, .. }
}
