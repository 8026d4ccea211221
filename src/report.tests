import ./samples { lot_of }

fn lenient_table() -> Table {
  var tolerances = Table()
  tolerances.add(tolerance.Row {
    replicates: 2,
    seeds_each: 5,
    rate_from: 0,
    rate_to: 90,
    max_gap: 20,
  })

  tolerances
}

test "each lot has a line, and the verdicts are counted" {
  trays = lots.Group([Count { sown: 5, sprouted: 0 }, Count { sown: 4, sprouted: 0 }])
  uneven = samples.lot_with([trays])
  tested = [lot_of(5, [2, 3]), lot_of(5, [1, 4]), lot_of(5, [5, 5]), uneven]
  expect Report(tested, lenient_table(), 95).text() == """
    Germination in percent, with exact two-sided 95% confidence bounds

    Lot  Trays  Sown  Sprouted    Rate  Lower   Upper    Gap  Allowed  Verdict
    A        2    10         5   50.00  18.70   81.30  20.00    20.00  pass
    A        2    10         5   50.00  18.70   81.30  60.00    20.00  RETEST
    A        2    10        10  100.00  69.15  100.00      -        -  NOT COVERED: no row for 2 x 5 seeds at 100%
    A        2     9         0    0.00   0.00   33.63      -        -  NOT COVERED: the trays differ in size

    4 lots: 1 within tolerance, 1 to retest, 2 not covered by the table

    """
}

test "one lot that doesn't pass is enough to spoil a run" {
  good = lot_of(5, [2, 3])
  expect Report([good, good], lenient_table(), 95).all_pass()
  expect not Report([good, lot_of(5, [1, 4])], lenient_table(), 95).all_pass()
  expect not Report([lot_of(5, [3]), good], lenient_table(), 95).all_pass()
}

test "a lot's name can't forge a line or hide its verdict" {
  lot = Lot { ..lot_of(5, [5]), name: "A  pass\n\u{1b}[8m" }
  text = Report([lot], lenient_table(), 99.5).text()
  expect text.lines().size == 6
  expect not text.contains("\u{1b}")
  expect text.contains(" 99.5% ")
}
