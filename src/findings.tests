import ./helpers { group_of, lab_tables, lot_of, lot_with }

test "a lot of one test has only its result" {
  finding = Finding(lot_of(100, [95, 78, 90, 88]), lab_tables(), 95)
  expect finding.test_lines.is_empty()
  expect finding.result_line.tests == [1] and finding.standing() == :retest
}

test "a test that the result leaves out still has its line" {
  lot = lot_with([90, 82, 86].map(count => group_of(100, [count, count, count, count])))
  Finding { test_lines, result_line } = Finding(lot, lab_tables(), 99)
  expect test_lines.map(line => (line.tests[0], line.trays, line.total.sprouted))
    == [(1, 4, 360), (2, 4, 328), (3, 4, 344)]
  expect test_lines.all(line => line.remark.standing() is none)
  expect result_line.tests == [1, 3] and result_line.trays == 8
  expect result_line.total == Count { sown: 800, sprouted: 704 }
  expect result_line.bounds == Bounds { lower: 84.74, upper: 90.79 }
  expect result_line.remark.comparison() == Comparison { gap: 4, allowed: 5 }
  expect result_line.remark.standing() == :pass
}

test "a result that doesn't compare the tests has no gap" {
  (latest, standing) = each(([97, 82, 91, 90], Standing.retest), ([50, 50, 50, 50], :not_covered))
  lot = lot_with([group_of(100, [90, 90, 90, 90]), group_of(100, latest)])
  finding = Finding(lot, lab_tables(), 95)
  expect finding.standing() == standing and finding.result_line.remark.comparison() is none
}
