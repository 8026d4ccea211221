import ./helpers { group_of, lab_tables, lot_with }

test "only a lot's last line says that it passes" {
  lot = lot_with([90, 82, 86].map(count => group_of(100, [count, count, count, count])))
  expect lines_of([Finding(lot, lab_tables(), 95)]).map(line => line.words)
    == ["(trays agree)", "(trays agree)", "(trays agree)", "pass"]
}

test "a result that doesn't compare the tests has no gap" {
  (latest, words) = each(([97, 82, 91, 90], "RETEST: "), ([50, 50, 50, 50], "NOT COVERED: "))
  lot = lot_with([group_of(100, [90, 90, 90, 90]), group_of(100, latest)])
  line = lot_line(Finding(lot, lab_tables(), 95))
  expect line.words.starts_with(words) and line.comparison is none
}
