// The result that a retested lot gets, and how its rows are printed.
import server/scenarios { CommandResult }
import ../helpers { Format, Sowing, trays_file }
import ../main { germcheck }

test "retests that agree pass, whatever the order of their rows" with scenarios {
  trays = trays_file([
    Sowing { lot: "Oats-7", test: 2, sprouted: [89, 91, 87, 89] },
    Sowing { lot: "Rye-3", test: 2, sprouted: [92, 91, 92, 91] },
    Sowing { lot: "Oats-7", test: 1, sprouted: [95, 78, 90, 88] },
    Sowing { lot: "Rye-3", test: 1, sprouted: [96, 78, 88, 88] },
    Sowing { lot: "Wheat-12", test: 1, sprouted: [88, 92, 90, 90] },
  ])
  stdout = """
    Germination in percent, with exact two-sided 95% confidence bounds

    Lot       Test  Trays  Sown  Sprouted   Rate  Lower  Upper    Gap  Allowed  Verdict
    Oats-7       1      4   400       351  87.75  84.12  90.80  17.00    14.00  (trays disagree)
    Oats-7       2      4   400       356  89.00  85.51  91.90   4.00    14.00  (trays agree)
    Oats-7     1+2      8   800       707  88.38  85.94  90.52   1.25     5.00  pass
    Rye-3        1      4   400       350  87.50  83.85  90.58  18.00    14.00  (trays disagree)
    Rye-3        2      4   400       366  91.50  88.32  94.05   1.00    11.00  (trays agree)
    Rye-3      1+2      8   800       716  89.50  87.16  91.54   4.00     4.00  pass
    Wheat-12     1      4   400       360  90.00  86.63  92.76   4.00    11.00  pass

    3 lots: 3 within tolerance, 0 to retest, 0 not covered by the table

    """
  expect germcheck("trays --table table --between between", trays) == CommandResult { stdout }
}

test "a retested lot can need another retest" with scenarios {
  trays = trays_file([
    Sowing { lot: "Bean-1", test: 1, sprouted: [95, 78, 88, 88] },
    Sowing { lot: "Bean-1", test: 2, sprouted: [92, 92, 92, 91] },
    Sowing { lot: "Corn-2", test: 1, sprouted: [90, 91, 89, 90] },
    Sowing { lot: "Corn-2", test: 2, sprouted: [97, 82, 91, 90] },
    Sowing { lot: "Dill-3", test: 1, sprouted: [95, 78, 90, 88] },
    Sowing { lot: "Kale-4", test: 1, sprouted: [90, 89, 89, 90], sown: [100, 99, 100, 100] },
    Sowing { lot: "Kale-4", test: 2, sprouted: [97, 82, 91, 90] },
    Sowing { lot: "Leek-5", test: 1, sprouted: [80, 80, 80, 80] },
    Sowing { lot: "Leek-5", test: 2, sprouted: [94, 94, 94, 94] },
    Sowing { lot: "Leek-5", test: 3, sprouted: [87, 87, 87, 87] },
  ])
  stdout = """
    Germination in percent, with exact two-sided 95% confidence bounds

    Lot      Test  Trays  Sown  Sprouted   Rate  Lower  Upper    Gap  Allowed  Verdict
    Bean-1      1      4   400       349  87.25  83.57  90.36  17.00    14.00  (trays disagree)
    Bean-1      2      4   400       367  91.75  88.60  94.26   1.00    11.00  (trays agree)
    Bean-1    1+2      8   800       716  89.50  87.16  91.54   4.50     4.00  RETEST: the tests disagree
    Corn-2      1      4   400       360  90.00  86.63  92.76   2.00    11.00  (trays agree)
    Corn-2      2      4   400       360  90.00  86.63  92.76  15.00    11.00  (trays disagree)
    Corn-2    1+2      8   800       720  90.00  87.70  92.00      -        -  RETEST: the trays of test 2 disagree
    Dill-3      1      4   400       351  87.75  84.12  90.80  17.00    14.00  RETEST
    Kale-4      1      4   399       358  89.72  86.31  92.53      -        -  (not covered)
    Kale-4      2      4   400       360  90.00  86.63  92.76  15.00    11.00  (trays disagree)
    Kale-4    1+2      8   799       718  89.86  87.55  91.87      -        -  RETEST: the trays of test 2 disagree
    Leek-5      1      4   400       320  80.00  75.73  83.82   0.00    14.00  (trays agree)
    Leek-5      2      4   400       376  94.00  91.20  96.12   0.00    11.00  (trays agree)
    Leek-5      3      4   400       348  87.00  83.30  90.14   0.00    14.00  (trays agree)
    Leek-5  1+2+3     12  1200      1044  87.00  84.96  88.86  14.00     6.00  RETEST: the tests disagree

    5 lots: 0 within tolerance, 5 to retest, 0 not covered by the table

    """
  expect germcheck("trays --table table --between between", trays)
    == CommandResult { exit_code: 1, stdout }
}

test "the largest set that agrees is reported, and then the one with the highest rate"
    with scenarios {
  trays = trays_file([
    Sowing { lot: "All", test: 1, sprouted: [84, 84, 84, 84] },
    Sowing { lot: "All", test: 2, sprouted: [90, 90, 89, 89] },
    Sowing { lot: "All", test: 3, sprouted: [87, 87, 87, 87] },
    Sowing { lot: "One", test: 1, sprouted: [70, 90, 80, 80] },
    Sowing { lot: "One", test: 2, sprouted: [92, 92, 92, 92] },
    Sowing { lot: "One", test: 3, sprouted: [84, 84, 84, 84] },
    Sowing { lot: "High", test: 1, sprouted: [90, 90, 90, 90] },
    Sowing { lot: "High", test: 2, sprouted: [82, 82, 82, 82] },
    Sowing { lot: "High", test: 3, sprouted: [86, 86, 86, 86] },
    Sowing { lot: "Four", test: 1, sprouted: [88, 88, 88, 88] },
    Sowing { lot: "Four", test: 2, sprouted: [88, 88, 88, 88] },
    Sowing { lot: "Four", test: 3, sprouted: [70, 70, 70, 70] },
    Sowing { lot: "Four", test: 4, sprouted: [86, 86, 86, 86] },
  ])
  stdout = """
    Germination in percent, with exact two-sided 99% confidence bounds

    Lot    Test  Trays  Sown  Sprouted   Rate  Lower  Upper    Gap  Allowed  Verdict
    All       1      4   400       336  84.00  78.75  88.42   0.00    14.00  (trays agree)
    All       2      4   400       358  89.50  84.94  93.09   1.00    11.00  (trays agree)
    All       3      4   400       348  87.00  82.09  91.00   0.00    14.00  (trays agree)
    All   1+2+3     12  1200      1042  86.83  84.13  89.24   5.50     6.00  pass
    One       1      4   400       320  80.00  74.37  84.90  20.00    14.00  (trays disagree)
    One       2      4   400       368  92.00  87.85  95.11   0.00    11.00  (trays agree)
    One       3      4   400       336  84.00  78.75  88.42   0.00    14.00  (trays agree)
    One     1+3      8   800       656  82.00  78.25  85.37   4.00     5.00  pass
    High      1      4   400       360  90.00  85.52  93.50   0.00    11.00  (trays agree)
    High      2      4   400       328  82.00  76.55  86.67   0.00    14.00  (trays agree)
    High      3      4   400       344  86.00  80.97  90.15   0.00    14.00  (trays agree)
    High    1+3      8   800       704  88.00  84.74  90.79   4.00     5.00  pass
    Four      1      4   400       352  88.00  83.23  91.84   0.00    14.00  (trays agree)
    Four      2      4   400       352  88.00  83.23  91.84   0.00    14.00  (trays agree)
    Four      3      4   400       280  70.00  63.75  75.76   0.00    18.00  (trays agree)
    Four      4      4   400       344  86.00  80.97  90.15   0.00    14.00  (trays agree)
    Four  1+2+4     12  1200      1048  87.33  84.66  89.70   2.00     6.00  pass

    4 lots: 4 within tolerance, 0 to retest, 0 not covered by the table

    """
  expect germcheck("trays --table table --between between -c 99", trays) == CommandResult { stdout }
}

test "nine tests can come down to the first and the last" with scenarios {
  counts = [90, 10, 20, 30, 40, 50, 60, 70, 88]
  trays = trays_file(List.filled_by(9, at => Sowing {
    lot: "Nine",
    test: at + 1,
    sprouted: [counts[at], counts[at]],
  }))

  var between = copy Format.between.header
  for tests in 2..=9 { between.add("{tests},200,0,100,5\n") }
  stdout = """
    Germination in percent, with exact two-sided 95% confidence bounds

    Lot   Test  Trays  Sown  Sprouted   Rate  Lower  Upper   Gap  Allowed  Verdict
    Nine     1      2   200       180  90.00  84.97  93.79  0.00    10.00  (trays agree)
    Nine     2      2   200        20  10.00   6.21  15.03  0.00    10.00  (trays agree)
    Nine     3      2   200        40  20.00  14.68  26.23  0.00    10.00  (trays agree)
    Nine     4      2   200        60  30.00  23.73  36.87  0.00    10.00  (trays agree)
    Nine     5      2   200        80  40.00  33.15  47.15  0.00    10.00  (trays agree)
    Nine     6      2   200       100  50.00  42.86  57.14  0.00    10.00  (trays agree)
    Nine     7      2   200       120  60.00  52.85  66.85  0.00    10.00  (trays agree)
    Nine     8      2   200       140  70.00  63.13  76.27  0.00    10.00  (trays agree)
    Nine     9      2   200       176  88.00  82.67  92.16  0.00    10.00  (trays agree)
    Nine   1+9      4   400       356  89.00  85.51  91.90  2.00     5.00  pass

    1 lot: 1 within tolerance, 0 to retest, 0 not covered by the table

    """
  expect germcheck("trays -t table --between between", trays, between: between)
    == CommandResult { stdout }
}

test "a tie goes to the later tests, and a lot in which all sprout has its bounds" with scenarios {
  trays = trays_file([
    Sowing { lot: "Tie", test: 1, sprouted: [92, 91, 92, 91] },
    Sowing { lot: "Tie", test: 2, sprouted: [91, 92, 91, 92] },
    Sowing { lot: "Tie", test: 3, sprouted: [87, 87, 87, 86] },
    Sowing { lot: "Full", test: 1, sprouted: [100, 100, 100, 100] },
    Sowing { lot: "Full", test: 2, sprouted: [100, 100, 100, 100] },
  ])
  stdout = """
    Germination in percent, with exact two-sided 95% confidence bounds

    Lot   Test  Trays  Sown  Sprouted    Rate  Lower   Upper   Gap  Allowed  Verdict
    Tie      1      4   400       366   91.50  88.32   94.05  1.00    11.00  (trays agree)
    Tie      2      4   400       366   91.50  88.32   94.05  1.00    11.00  (trays agree)
    Tie      3      4   400       347   86.75  83.02   89.92  1.00    14.00  (trays agree)
    Tie    2+3      8   800       713   89.13  86.75   91.20  4.75     5.00  pass
    Full     1      4   400       400  100.00  99.08  100.00  0.00     8.00  (trays agree)
    Full     2      4   400       400  100.00  99.08  100.00  0.00     8.00  (trays agree)
    Full   1+2      8   800       800  100.00  99.53  100.00  0.00     4.00  pass

    2 lots: 2 within tolerance, 0 to retest, 0 not covered by the table

    """
  expect germcheck("trays --table table --between between", trays) == CommandResult { stdout }
}

test "a retested lot that either table doesn't cover says why" with scenarios {
  trays = trays_file([
    Sowing { lot: "Uneven", test: 1, sprouted: [90, 89, 89, 90], sown: [100, 99, 100, 100] },
    Sowing { lot: "Uneven", test: 2, sprouted: [90, 90, 90, 90] },
    Sowing { lot: "Low", test: 1, sprouted: [80, 80, 80, 80] },
    Sowing { lot: "Low", test: 2, sprouted: [50, 50, 50, 50] },
    Sowing { lot: "Half", test: 1, sprouted: [95, 78, 90, 88] },
    Sowing { lot: "Half", test: 2, sprouted: [88, 88] },
    Sowing { lot: "Pair", test: 1, sprouted: [72, 72, 72, 72] },
    Sowing { lot: "Pair", test: 2, sprouted: [71, 72, 72, 72] },
    Sowing { lot: "Third", test: 1, sprouted: [66, 66, 66, 66] },
    Sowing { lot: "Third", test: 2, sprouted: [88, 88, 88, 88] },
    Sowing { lot: "Third", test: 3, sprouted: [86, 86, 86, 86] },
  ])
  stdout = """
    Germination in percent, with exact two-sided 95% confidence bounds

    Lot      Test  Trays  Sown  Sprouted   Rate  Lower  Upper    Gap  Allowed  Verdict
    Uneven      1      4   399       358  89.72  86.31  92.53      -        -  (not covered)
    Uneven      2      4   400       360  90.00  86.63  92.76   0.00    11.00  (trays agree)
    Uneven    1+2      8   799       718  89.86  87.55  91.87      -        -  NOT COVERED: test 1: the trays differ in size
    Low         1      4   400       320  80.00  75.73  83.82   0.00    14.00  (trays agree)
    Low         2      4   400       200  50.00  44.99  55.01      -        -  (not covered)
    Low       1+2      8   800       520  65.00  61.58  68.31      -        -  NOT COVERED: test 2: no row for 4 x 100 seeds at 50%
    Half        1      4   400       351  87.75  84.12  90.80  17.00    14.00  (trays disagree)
    Half        2      2   200       176  88.00  82.67  92.16   0.00    10.00  (trays agree)
    Half      1+2      6   600       527  87.83  84.94  90.35      -        -  NOT COVERED: the tests differ in size
    Pair        1      4   400       288  72.00  67.32  76.35   0.00    18.00  (trays agree)
    Pair        2      4   400       287  71.75  67.06  76.12   1.00    18.00  (trays agree)
    Pair      1+2      8   800       575  71.88  68.62  74.97      -        -  NOT COVERED: no row for 2 tests of 400 seeds at 72%
    Third       1      4   400       264  66.00  61.12  70.64   0.00    18.00  (trays agree)
    Third       2      4   400       352  88.00  84.40  91.02   0.00    14.00  (trays agree)
    Third       3      4   400       344  86.00  82.20  89.25   0.00    14.00  (trays agree)
    Third   1+2+3     12  1200       960  80.00  77.62  82.23      -        -  NOT COVERED: no row for 2 tests of 400 seeds at 76%

    5 lots: 0 within tolerance, 0 to retest, 5 not covered by the table

    """
  expect germcheck("trays --table table --between between", trays)
    == CommandResult { exit_code: 1, stdout }
}
