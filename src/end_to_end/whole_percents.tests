// The report with --whole. Most of these are the owner's cases, which use the tables in samples/.
import server/scenarios { CommandResult }
import ../helpers { Sowing, sample_between, sample_table, trays_file }
import ../main { germcheck }

test "--whole prints whole percents, and without it they have two decimals" with scenarios {
  trays = trays_file([
    Sowing { lot: "Wheat-12", sprouted: [91, 94, 92, 93] },
    Sowing { lot: "Oats-7", sprouted: [96, 79, 88, 88] },
    Sowing { lot: "Barley-5", sprouted: [82, 80, 83, 80] },
  ])
  whole = """
    Germination in whole percents, with exact two-sided 95% confidence bounds

    Lot       Trays  Sown  Sprouted  Rate  Lower  Upper    Gap  Allowed  Verdict
    Wheat-12      4   400       370    93     89     95   3.00    11.00  pass
    Oats-7        4   400       351    88     84     91  17.00    14.00  RETEST
    Barley-5      4   400       325    81     77     85   3.00    14.00  pass

    3 lots: 2 within tolerance, 1 to retest, 0 not covered by the table

    """
  usual = """
    Germination in percent, with exact two-sided 95% confidence bounds

    Lot       Trays  Sown  Sprouted   Rate  Lower  Upper    Gap  Allowed  Verdict
    Wheat-12      4   400       370  92.50  89.46  94.89   3.00    11.00  pass
    Oats-7        4   400       351  87.75  84.12  90.80  17.00    14.00  RETEST
    Barley-5      4   400       325  81.25  77.07  84.96   3.00    14.00  pass

    3 lots: 2 within tolerance, 1 to retest, 0 not covered by the table

    """
  expect germcheck("trays --table table --whole", trays, sample_table)
    == CommandResult { exit_code: 1, stdout: whole }
  expect germcheck("trays --table table", trays, sample_table)
    == CommandResult { exit_code: 1, stdout: usual }
}

test "whole percents are right when all, none or nearly so sprout" with scenarios {
  trays = trays_file([
    Sowing { lot: "Rye-3", sprouted: [100, 100, 100, 100] },
    Sowing { lot: "Flax-9", sprouted: [0, 0, 0, 0] },
    Sowing { lot: "Kale-2", sprouted: [100, 99, 100, 99] },
    Sowing { lot: "Sedge-1", sprouted: [0, 1, 0, 1] },
  ])
  stdout = """
    Germination in whole percents, with exact two-sided 95% confidence bounds

    Lot      Trays  Sown  Sprouted  Rate  Lower  Upper   Gap  Allowed  Verdict
    Rye-3        4   400       400   100     99    100  0.00     5.00  pass
    Flax-9       4   400         0     0      0      1  0.00     5.00  pass
    Kale-2       4   400       398   100     98    100  1.00     5.00  pass
    Sedge-1      4   400         2     1      0      2  1.00     5.00  pass

    4 lots: 4 within tolerance, 0 to retest, 0 not covered by the table

    """
  expect germcheck("--whole trays --table table", trays, sample_table) == CommandResult { stdout }
}

test "a whole rate goes by the counts, and the level keeps its decimals" with scenarios {
  trays = trays_file([Sowing { lot: "Pea-4", sprouted: [106, 107], sown: [119, 119] }])
  stdout = """
    Germination in whole percents, with exact two-sided 92.5% confidence bounds

    Lot    Trays  Sown  Sprouted  Rate  Lower  Upper  Gap  Allowed  Verdict
    Pea-4      2   238       213    89     85     93    -        -  NOT COVERED: no row for 2 x 119 seeds at 89%

    1 lot: 0 within tolerance, 0 to retest, 1 not covered by the table

    """
  expect germcheck("trays --table table -c 92.5 --whole", trays, sample_table)
    == CommandResult { exit_code: 1, stdout }
}

test "Gap and Allowed keep their decimals with --whole" with scenarios {
  trays = trays_file([
    Sowing { lot: "Bean-1", sprouted: [26, 26, 22, 26], sown: [30, 30, 30, 30] },
    Sowing { lot: "Bean-2", sprouted: [27, 24, 22, 27], sown: [30, 30, 30, 30] },
  ])
  stdout = """
    Germination in whole percents, with exact two-sided 95% confidence bounds

    Lot     Trays  Sown  Sprouted  Rate  Lower  Upper    Gap  Allowed  Verdict
    Bean-1      4   120       100    83     75     90  13.34    16.60  pass
    Bean-2      4   120       100    83     75     90  16.67    16.60  RETEST

    2 lots: 1 within tolerance, 1 to retest, 0 not covered by the table

    """
  expect germcheck("trays --table table --whole", trays) == CommandResult { exit_code: 1, stdout }
}

test "every row of a retested lot has whole percents" with scenarios {
  trays = trays_file([
    Sowing { lot: "Wheat-12", test: 1, sprouted: [90, 88, 90, 91] },
    Sowing { lot: "Barley-5", test: 1, sprouted: [90, 72, 82, 81] },
    Sowing { lot: "Barley-5", test: 2, sprouted: [99, 97, 99, 100] },
    Sowing { lot: "Barley-5", test: 3, sprouted: [100, 98, 100, 100] },
  ])
  stdout = """
    Germination in whole percents, with exact two-sided 95% confidence bounds

    Lot       Test  Trays  Sown  Sprouted  Rate  Lower  Upper    Gap  Allowed  Verdict
    Wheat-12     1      4   400       359    90     86     93   3.00    11.00  pass
    Barley-5     1      4   400       325    81     77     85  18.00    14.00  (trays disagree)
    Barley-5     2      4   400       395    99     97    100   3.00     5.00  (trays agree)
    Barley-5     3      4   400       398   100     98    100   2.00     5.00  (trays agree)
    Barley-5   2+3      8   800       793    99     98    100   0.75     4.00  pass

    2 lots: 2 within tolerance, 0 to retest, 0 not covered by the table

    """
  expect germcheck(
    "trays --table table --between between --whole",
    trays,
    sample_table,
    sample_between,
  ) == CommandResult { stdout }
}
