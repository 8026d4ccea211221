// The examples in README.md.
import server/scenarios { CommandResult }
import ../helpers { sample_between, sample_retests, sample_table, sample_trays }
import ../main { germcheck }

test "the samples give the report that the README shows" with scenarios {
  stdout = """
    Germination in percent, with exact two-sided 95% confidence bounds

    Lot       Trays  Sown  Sprouted    Rate  Lower   Upper    Gap  Allowed  Verdict
    Wheat-12      4   400       360   90.00  86.63   92.76   4.00    11.00  pass
    Oats-7        4   400       351   87.75  84.12   90.80  17.00    14.00  RETEST
    Rye-3         4   400       400  100.00  99.08  100.00   0.00     5.00  pass
    Flax-9        4   400         0    0.00   0.00    0.92   0.00     5.00  pass
    Pea-4         2   100        89   89.00  81.16   94.38      -        -  NOT COVERED: no row for 2 x 50 seeds at 89%

    5 lots: 3 within tolerance, 1 to retest, 1 not covered by the table

    """
  expect germcheck("trays -t table", sample_trays, sample_table)
    == CommandResult { exit_code: 1, stdout }
}

test "the samples give the whole percents that the README shows" with scenarios {
  stdout = """
    Germination in whole percents, with exact two-sided 95% confidence bounds

    Lot       Trays  Sown  Sprouted  Rate  Lower  Upper    Gap  Allowed  Verdict
    Wheat-12      4   400       360    90     86     93   4.00    11.00  pass
    Oats-7        4   400       351    88     84     91  17.00    14.00  RETEST
    Rye-3         4   400       400   100     99    100   0.00     5.00  pass
    Flax-9        4   400         0     0      0      1   0.00     5.00  pass
    Pea-4         2   100        89    89     81     95      -        -  NOT COVERED: no row for 2 x 50 seeds at 89%

    5 lots: 3 within tolerance, 1 to retest, 1 not covered by the table

    """
  expect germcheck("trays -t table --whole", sample_trays, sample_table)
    == CommandResult { exit_code: 1, stdout }
}

test "the samples with retests give the report that the README shows" with scenarios {
  stdout = """
    Germination in percent, with exact two-sided 95% confidence bounds

    Lot       Test  Trays  Sown  Sprouted   Rate  Lower  Upper    Gap  Allowed  Verdict
    Wheat-12     1      4   400       360  90.00  86.63  92.76   4.00    11.00  pass
    Oats-7       1      4   400       351  87.75  84.12  90.80  17.00    14.00  (trays disagree)
    Oats-7       2      4   400       356  89.00  85.51  91.90   4.00    14.00  (trays agree)
    Oats-7     1+2      8   800       707  88.38  85.94  90.52   1.25     5.00  pass
    Barley-5     1      4   400       324  81.00  76.80  84.73  18.00    14.00  (trays disagree)
    Barley-5     2      4   400       366  91.50  88.32  94.05   3.00    11.00  (trays agree)
    Barley-5     3      4   400       358  89.50  86.07  92.33   3.00    11.00  (trays agree)
    Barley-5   2+3      8   800       724  90.50  88.25  92.45   2.00     4.00  pass

    3 lots: 3 within tolerance, 0 to retest, 0 not covered by the table

    """
  expect germcheck("trays -t table --between between", sample_retests, sample_table, sample_between)
    == CommandResult { stdout }
}
