import ./helpers { group_of, lab_tables, lot_of, lot_with }
import ./tolerance { Comparison }

test "a lot of one test has only its result" {
  finding = Finding(lot_of(100, [95, 78, 90, 88]), lab_tables(), 95)
  expect finding.tests.is_empty()
  expect finding.figures.tests == [1] and finding.verdict is :retest(_)
}

test "a test that the result leaves out still has its figures" {
  lot = lot_with([90, 82, 86].map(count => group_of(100, [count, count, count, count])))
  Finding { verdict, figures, tests } = Finding(lot, lab_tables(), 99)
  expect tests.map(test => test.figures).map(own => (own.tests[0], own.trays, own.total.sprouted))
    == [(1, 4, 360), (2, 4, 328), (3, 4, 344)]
  expect figures.tests == [1, 3] and figures.trays == 8
  expect figures.total == Count { sown: 800, sprouted: 704 }
  expect figures.bounds == Bounds { lower: 84.74, upper: 90.79 }
  expect verdict == :pass(Comparison { gap: 4, allowed: 5 })
}
