import ./lots { Count, Group }
import ./helpers { group_of, lab_tables, lot_of, lot_with }

test "each lot has a line, and the verdicts are counted" {
  trays = Group([Count { sown: 5, sprouted: 0 }, Count { sown: 4, sprouted: 0 }])
  uneven = lot_with([trays])
  tested = [lot_of(5, [2, 3]), lot_of(5, [1, 4]), lot_of(5, [5, 5]), uneven]
  expect Report(tested, false, lab_tables(), 95).text(:two_decimals) == """
    Germination in percent, with exact two-sided 95% confidence bounds

    Lot  Trays  Sown  Sprouted    Rate  Lower   Upper    Gap  Allowed  Verdict
    A        2    10         5   50.00  18.70   81.30  20.00    20.00  pass
    A        2    10         5   50.00  18.70   81.30  60.00    20.00  RETEST
    A        2    10        10  100.00  69.15  100.00      -        -  NOT COVERED: no row for 2 x 5 seeds at 100%
    A        2     9         0    0.00   0.00   33.63      -        -  NOT COVERED: the trays differ in size

    4 lots: 1 within tolerance, 1 to retest, 2 not covered by the table

    """
}

test "one lot that doesn't pass is enough to spoil a run" {
  good = lot_of(5, [2, 3])
  expect Report([good, good], false, lab_tables(), 95).all_pass()
  expect not Report([good, lot_of(5, [1, 4])], false, lab_tables(), 95).all_pass()
  expect not Report([lot_of(5, [3]), good], false, lab_tables(), 95).all_pass()
}

test "a retested lot has a row for each test and one for its result, and counts once" {
  retested = lot_with([group_of(5, [1, 4]), group_of(5, [2, 3])])
  report = Report([retested, lot_of(5, [2, 3])], true, lab_tables(), 95)
  expect report.all_pass()
  expect report.text(:two_decimals) == """
    Germination in percent, with exact two-sided 95% confidence bounds

    Lot  Test  Trays  Sown  Sprouted   Rate  Lower  Upper    Gap  Allowed  Verdict
    A       1      2    10         5  50.00  18.70  81.30  60.00    20.00  (trays disagree)
    A       2      2    10         5  50.00  18.70  81.30  20.00    20.00  (trays agree)
    A     1+2      4    20        10  50.00  27.19  72.81   0.00    10.00  pass
    A       1      2    10         5  50.00  18.70  81.30  20.00    20.00  pass

    2 lots: 2 within tolerance, 0 to retest, 0 not covered by the table

    """
}

test "a result that isn't a pass says why, and spoils the run" {
  (first, second, words) = each(
    ([2, 3], [1, 4], "-  RETEST: the trays of test 2 disagree"),
    ([5, 5], [2, 3], "-  NOT COVERED: test 1: no row for 2 x 5 seeds at 100%"),
    ([4, 4], [4, 4], "-  NOT COVERED: no row for 2 tests of 10 seeds at 80%"),
    ([1, 1], [2, 3], "30.00    10.00  RETEST: the tests disagree"),
  )
  lot = lot_with([group_of(5, first), group_of(5, second)])
  report = Report([lot], true, lab_tables(), 95)
  expect report.text(:two_decimals).lines()[5].ends_with(words) and not report.all_pass()
}

test "a lot's name can't forge a line or hide its verdict" {
  lot = Lot { ..lot_of(5, [5]), name: "A  pass\n\u{1b}[8m" }
  text = Report([lot], false, lab_tables(), 99.5).text(:two_decimals)
  expect text.lines().size == 6
  expect not text.contains("\u{1b}")
  expect text.contains(" 99.5% ")
}

fn whole_percents_of(sown: Int, sprouted: Int, level: Level) -> Text {
  report = Report([lot_of(sown, [sprouted])], false, lab_tables(), level)
  [headings, row] = report.rows(:whole_percents) else panic("there's one lot")
  ["Rate", "Lower", "Upper"]
    .map(heading => row[headings.find(heading) else panic("a heading")])
    .join(" ")
}

test "whole bounds are rounded outward, even where the nearest is inward" {
  expect whole_percents_of(10, 5, 95) == "50 18 82"       // 18.70, 81.30
  expect whole_percents_of(800, 800, 95) == "100 99 100"  // 99.53
  expect whole_percents_of(800, 0, 95) == "0 0 1"         // 0.47
}

test "a bound that's exactly a whole percent isn't moved" {
  expect whole_percents_of(2, 2, 98) == "100 10 100"
  expect whole_percents_of(2, 1, 96.02) == "50 1 99"
}
