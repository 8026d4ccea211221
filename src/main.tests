// These tests run the real main on a simulated machine.
import server/scenarios { CommandResult, run_command, start_command }
import ./helpers { Format, Sowing, lab_between_text, lab_table_text, trays_file }

const sample_table: [u8] = embed "../samples/table.csv"
const sample_between: [u8] = embed "../samples/between.csv"
const sample_retests: [u8] = embed "../samples/retests.csv"
const sample_trays: [u8] = embed "../samples/trays.csv"

// Plays the scene on a machine with three files, which are named trays, table and between.
fn with_files(trays: [u8], tolerances: [u8], between: [u8], scene: fn()) {
  files = [("trays", trays), ("table", tolerances), ("between", between)]
  scenarios.run(main, autostart: false, files: files, scene)
}

// Runs the program once, on such a machine.
pub fn germcheck(
  arguments: Str,
  trays: [u8],
  tolerances: [u8] = lab_table_text,
  between: [u8] = lab_between_text,
) -> CommandResult {
  var ran = CommandResult {}
  with_files(trays, tolerances, between, () => { ran = run_command(arguments) })
  ran
}

fn passing_lot() -> Sowing { Sowing { lot: "A", sprouted: [2, 3], sown: [5, 5] } }

pub fn refusal(message: Str) -> CommandResult {
  CommandResult { exit_code: 2, stderr: "germcheck: {message}\n" }
}

test "a run in which every lot passes exits with 0" with scenarios {
  stdout = """
    Germination in percent, with exact two-sided 95% confidence bounds

    Lot  Trays  Sown  Sprouted   Rate  Lower  Upper    Gap  Allowed  Verdict
    A        2    10         5  50.00  18.70  81.30  20.00    20.00  pass

    1 lot: 1 within tolerance, 0 to retest, 0 not covered by the table

    """
  expect germcheck("trays --table table", trays_file([passing_lot()])) == CommandResult { stdout }
}

test "a retest, or a lot that isn't covered, exits with 1" with scenarios {
  (sprouted, verdict): (List<Int>, Str) = each(([1, 3], "RETEST"), ([3], "NOT COVERED"))
  trays = trays_file([passing_lot(), Sowing { lot: "B", sprouted, sown: [5, 5] }])
  run = germcheck("trays -t table", trays)
  expect run.exit_code == 1
  expect run.stdout.lines()[4].contains(verdict)
}

test "the samples give the report that the README shows" with scenarios {
  stdout = """
    Germination in percent, with exact two-sided 95% confidence bounds

    Lot       Trays  Sown  Sprouted    Rate  Lower   Upper    Gap  Allowed  Verdict
    Wheat-12      4   400       360   90.00  86.63   92.76   4.00    11.00  pass
    Oats-7        4   400       351   87.75  84.12   90.80  17.00    14.00  RETEST
    Rye-3         4   400       400  100.00  99.08  100.00   0.00     5.00  pass
    Flax-9        4   400         0    0.00   0.00    0.92   0.00     5.00  pass
    Pea-4         2   100        89   89.00  81.16   94.38      -        -  NOT COVERED: no row for 2 x 50 seeds at 89%

    5 lots: 3 within tolerance, 1 to retest, 1 not covered by the table

    """
  expect germcheck("trays -t table", sample_trays, sample_table)
    == CommandResult { exit_code: 1, stdout }
}

test "the samples with retests give the report that the README shows" with scenarios {
  stdout = """
    Germination in percent, with exact two-sided 95% confidence bounds

    Lot       Test  Trays  Sown  Sprouted   Rate  Lower  Upper    Gap  Allowed  Verdict
    Wheat-12     1      4   400       360  90.00  86.63  92.76   4.00    11.00  pass
    Oats-7       1      4   400       351  87.75  84.12  90.80  17.00    14.00  (trays disagree)
    Oats-7       2      4   400       356  89.00  85.51  91.90   4.00    14.00  (trays agree)
    Oats-7     1+2      8   800       707  88.38  85.94  90.52   1.25     5.00  pass
    Barley-5     1      4   400       324  81.00  76.80  84.73  18.00    14.00  (trays disagree)
    Barley-5     2      4   400       366  91.50  88.32  94.05   3.00    11.00  (trays agree)
    Barley-5     3      4   400       358  89.50  86.07  92.33   3.00    11.00  (trays agree)
    Barley-5   2+3      8   800       724  90.50  88.25  92.45   2.00     4.00  pass

    3 lots: 3 within tolerance, 0 to retest, 0 not covered by the table

    """
  expect germcheck("trays -t table --between between", sample_retests, sample_table, sample_between)
    == CommandResult { stdout }
}

test "the technician chooses the level" with scenarios {
  output = germcheck("trays -t table --confidence 99", trays_file([passing_lot()])).stdout
  expect output.contains(" 99% ") and output.contains(" 12.83 ") and output.contains(" 87.17 ")
}

test "a level that isn't a usable percentage is refused" with scenarios {
  level = each("0", "0.95", "100", "-5", "high", "99.9999999")
  run = germcheck("trays -t table -c {level}", trays_file([passing_lot()]))
  expect run.exit_code == 2 and run.stdout == "" and run.stderr.contains("--confidence")
}

test "a mistake in either file is named, and no lot gets a verdict" with scenarios {
  trays = trays_file([passing_lot()])
  expect germcheck("trays -t table", trays + "A,3,5,6")
    == refusal(`trays: line 4: sprouted must be a whole number from 0 to 5, not "6"`)
  expect germcheck("table -t trays", trays)
    == refusal("trays: line 1: the header has no column named trays")
  expect germcheck("trays -t gone", trays) == refusal("gone: no such file or folder")
}

test "the table for comparing tests is checked even if no lot needs it" with scenarios {
  trays = trays_file([Sowing { ..passing_lot(), test: 1 }])
  expect germcheck("trays -t table --between between", trays) == germcheck("trays -t table", trays)
  overlapping = Format.between.header + "2,10,0,90,20\n2,10,90,100,5"
  expect germcheck("trays -t table --between between", trays, between: overlapping)
    == refusal("between: line 3: its rates overlap those on line 2")
  expect germcheck("trays -t table --between table", trays)
    == refusal("table: line 1: the header has no column named tests")
  expect germcheck("trays -t table --between gone", trays)
    == refusal("gone: no such file or folder")
}

test "--between is needed just when a lot has several tests" with scenarios {
  first = Sowing { ..passing_lot(), test: 1 }
  run = germcheck("trays -t table", trays_file([first]))
  expect run.exit_code == 0 and run.stdout.contains("Lot  Test  Trays")

  retested = trays_file([first, Sowing { ..first, test: 2 }])
  expect germcheck("trays -t table", retested)
    == refusal(`--between is needed, to compare the tests of lot "A"`)
  expect germcheck("trays -t table --between between", retested).exit_code == 0
}

test "a report that can't be delivered exits with 3" with scenarios {
  with_files(trays_file([passing_lot()]), lab_table_text, lab_between_text, () => {
    process = start_command("trays -t table")
    process.close_output()
    expect process.wait_for_exit(1m) == 3
  })
}

// Changes one byte of a valid file, or cuts the file off there.
fn damaged(text: Str, position: u16, new_byte: u8?) -> List<u8> {
  var bytes = copy text.bytes
  index = Int(position) % bytes.size
  if new_byte is some(byte) { bytes[index] = byte } else { bytes.truncate(index) }
  bytes
}

test "a damaged file gets a whole report or none" (is_table: Bool, position: u16, new_byte: u8?)
    with scenarios {
  trays = trays_file([passing_lot()])

  // With just the row that the lot needs, the damage always falls where it matters.
  one_row = Format.tolerances.header + "2,5,0,90,20\n"
  (name, run) = if is_table {
    ("table", germcheck("trays -t table", trays, damaged(one_row, position, new_byte)))
  } else {
    ("trays", germcheck("trays -t table", damaged(trays, position, new_byte)))
  }

  if run.exit_code == 2 {
    expect run.stdout == "" and run.stderr.starts_with("germcheck: {name}: ")
  } else {
    expect run.exit_code <= 1 and run.stderr == "" and run.stdout.ends_with("by the table\n")
  }
}

test "retests that agree pass, whatever the order of their rows" with scenarios {
  trays = trays_file([
    Sowing { lot: "Oats-7", test: 2, sprouted: [89, 91, 87, 89] },
    Sowing { lot: "Rye-3", test: 2, sprouted: [92, 91, 92, 91] },
    Sowing { lot: "Oats-7", test: 1, sprouted: [95, 78, 90, 88] },
    Sowing { lot: "Rye-3", test: 1, sprouted: [96, 78, 88, 88] },
    Sowing { lot: "Wheat-12", test: 1, sprouted: [88, 92, 90, 90] },
  ])
  stdout = """
    Germination in percent, with exact two-sided 95% confidence bounds

    Lot       Test  Trays  Sown  Sprouted   Rate  Lower  Upper    Gap  Allowed  Verdict
    Oats-7       1      4   400       351  87.75  84.12  90.80  17.00    14.00  (trays disagree)
    Oats-7       2      4   400       356  89.00  85.51  91.90   4.00    14.00  (trays agree)
    Oats-7     1+2      8   800       707  88.38  85.94  90.52   1.25     5.00  pass
    Rye-3        1      4   400       350  87.50  83.85  90.58  18.00    14.00  (trays disagree)
    Rye-3        2      4   400       366  91.50  88.32  94.05   1.00    11.00  (trays agree)
    Rye-3      1+2      8   800       716  89.50  87.16  91.54   4.00     4.00  pass
    Wheat-12     1      4   400       360  90.00  86.63  92.76   4.00    11.00  pass

    3 lots: 3 within tolerance, 0 to retest, 0 not covered by the table

    """
  expect germcheck("trays --table table --between between", trays) == CommandResult { stdout }
}

test "a retested lot can need another retest" with scenarios {
  trays = trays_file([
    Sowing { lot: "Bean-1", test: 1, sprouted: [95, 78, 88, 88] },
    Sowing { lot: "Bean-1", test: 2, sprouted: [92, 92, 92, 91] },
    Sowing { lot: "Corn-2", test: 1, sprouted: [90, 91, 89, 90] },
    Sowing { lot: "Corn-2", test: 2, sprouted: [97, 82, 91, 90] },
    Sowing { lot: "Dill-3", test: 1, sprouted: [95, 78, 90, 88] },
    Sowing { lot: "Kale-4", test: 1, sprouted: [90, 89, 89, 90], sown: [100, 99, 100, 100] },
    Sowing { lot: "Kale-4", test: 2, sprouted: [97, 82, 91, 90] },
    Sowing { lot: "Leek-5", test: 1, sprouted: [80, 80, 80, 80] },
    Sowing { lot: "Leek-5", test: 2, sprouted: [94, 94, 94, 94] },
    Sowing { lot: "Leek-5", test: 3, sprouted: [87, 87, 87, 87] },
  ])
  stdout = """
    Germination in percent, with exact two-sided 95% confidence bounds

    Lot      Test  Trays  Sown  Sprouted   Rate  Lower  Upper    Gap  Allowed  Verdict
    Bean-1      1      4   400       349  87.25  83.57  90.36  17.00    14.00  (trays disagree)
    Bean-1      2      4   400       367  91.75  88.60  94.26   1.00    11.00  (trays agree)
    Bean-1    1+2      8   800       716  89.50  87.16  91.54   4.50     4.00  RETEST: the tests disagree
    Corn-2      1      4   400       360  90.00  86.63  92.76   2.00    11.00  (trays agree)
    Corn-2      2      4   400       360  90.00  86.63  92.76  15.00    11.00  (trays disagree)
    Corn-2    1+2      8   800       720  90.00  87.70  92.00      -        -  RETEST: the trays of test 2 disagree
    Dill-3      1      4   400       351  87.75  84.12  90.80  17.00    14.00  RETEST
    Kale-4      1      4   399       358  89.72  86.31  92.53      -        -  (not covered)
    Kale-4      2      4   400       360  90.00  86.63  92.76  15.00    11.00  (trays disagree)
    Kale-4    1+2      8   799       718  89.86  87.55  91.87      -        -  RETEST: the trays of test 2 disagree
    Leek-5      1      4   400       320  80.00  75.73  83.82   0.00    14.00  (trays agree)
    Leek-5      2      4   400       376  94.00  91.20  96.12   0.00    11.00  (trays agree)
    Leek-5      3      4   400       348  87.00  83.30  90.14   0.00    14.00  (trays agree)
    Leek-5  1+2+3     12  1200      1044  87.00  84.96  88.86  14.00     6.00  RETEST: the tests disagree

    5 lots: 0 within tolerance, 5 to retest, 0 not covered by the table

    """
  expect germcheck("trays --table table --between between", trays)
    == CommandResult { exit_code: 1, stdout }
}

test "the largest set that agrees is reported, and then the one with the highest rate"
    with scenarios {
  trays = trays_file([
    Sowing { lot: "All", test: 1, sprouted: [84, 84, 84, 84] },
    Sowing { lot: "All", test: 2, sprouted: [90, 90, 89, 89] },
    Sowing { lot: "All", test: 3, sprouted: [87, 87, 87, 87] },
    Sowing { lot: "One", test: 1, sprouted: [70, 90, 80, 80] },
    Sowing { lot: "One", test: 2, sprouted: [92, 92, 92, 92] },
    Sowing { lot: "One", test: 3, sprouted: [84, 84, 84, 84] },
    Sowing { lot: "High", test: 1, sprouted: [90, 90, 90, 90] },
    Sowing { lot: "High", test: 2, sprouted: [82, 82, 82, 82] },
    Sowing { lot: "High", test: 3, sprouted: [86, 86, 86, 86] },
    Sowing { lot: "Four", test: 1, sprouted: [88, 88, 88, 88] },
    Sowing { lot: "Four", test: 2, sprouted: [88, 88, 88, 88] },
    Sowing { lot: "Four", test: 3, sprouted: [70, 70, 70, 70] },
    Sowing { lot: "Four", test: 4, sprouted: [86, 86, 86, 86] },
  ])
  stdout = """
    Germination in percent, with exact two-sided 99% confidence bounds

    Lot    Test  Trays  Sown  Sprouted   Rate  Lower  Upper    Gap  Allowed  Verdict
    All       1      4   400       336  84.00  78.75  88.42   0.00    14.00  (trays agree)
    All       2      4   400       358  89.50  84.94  93.09   1.00    11.00  (trays agree)
    All       3      4   400       348  87.00  82.09  91.00   0.00    14.00  (trays agree)
    All   1+2+3     12  1200      1042  86.83  84.13  89.24   5.50     6.00  pass
    One       1      4   400       320  80.00  74.37  84.90  20.00    14.00  (trays disagree)
    One       2      4   400       368  92.00  87.85  95.11   0.00    11.00  (trays agree)
    One       3      4   400       336  84.00  78.75  88.42   0.00    14.00  (trays agree)
    One     1+3      8   800       656  82.00  78.25  85.37   4.00     5.00  pass
    High      1      4   400       360  90.00  85.52  93.50   0.00    11.00  (trays agree)
    High      2      4   400       328  82.00  76.55  86.67   0.00    14.00  (trays agree)
    High      3      4   400       344  86.00  80.97  90.15   0.00    14.00  (trays agree)
    High    1+3      8   800       704  88.00  84.74  90.79   4.00     5.00  pass
    Four      1      4   400       352  88.00  83.23  91.84   0.00    14.00  (trays agree)
    Four      2      4   400       352  88.00  83.23  91.84   0.00    14.00  (trays agree)
    Four      3      4   400       280  70.00  63.75  75.76   0.00    18.00  (trays agree)
    Four      4      4   400       344  86.00  80.97  90.15   0.00    14.00  (trays agree)
    Four  1+2+4     12  1200      1048  87.33  84.66  89.70   2.00     6.00  pass

    4 lots: 4 within tolerance, 0 to retest, 0 not covered by the table

    """
  expect germcheck("trays --table table --between between -c 99", trays) == CommandResult { stdout }
}

test "a retested lot that either table doesn't cover says why" with scenarios {
  trays = trays_file([
    Sowing { lot: "Uneven", test: 1, sprouted: [90, 89, 89, 90], sown: [100, 99, 100, 100] },
    Sowing { lot: "Uneven", test: 2, sprouted: [90, 90, 90, 90] },
    Sowing { lot: "Low", test: 1, sprouted: [80, 80, 80, 80] },
    Sowing { lot: "Low", test: 2, sprouted: [50, 50, 50, 50] },
    Sowing { lot: "Half", test: 1, sprouted: [95, 78, 90, 88] },
    Sowing { lot: "Half", test: 2, sprouted: [88, 88] },
    Sowing { lot: "Pair", test: 1, sprouted: [72, 72, 72, 72] },
    Sowing { lot: "Pair", test: 2, sprouted: [71, 72, 72, 72] },
    Sowing { lot: "Third", test: 1, sprouted: [66, 66, 66, 66] },
    Sowing { lot: "Third", test: 2, sprouted: [88, 88, 88, 88] },
    Sowing { lot: "Third", test: 3, sprouted: [86, 86, 86, 86] },
  ])
  stdout = """
    Germination in percent, with exact two-sided 95% confidence bounds

    Lot      Test  Trays  Sown  Sprouted   Rate  Lower  Upper    Gap  Allowed  Verdict
    Uneven      1      4   399       358  89.72  86.31  92.53      -        -  (not covered)
    Uneven      2      4   400       360  90.00  86.63  92.76   0.00    11.00  (trays agree)
    Uneven    1+2      8   799       718  89.86  87.55  91.87      -        -  NOT COVERED: test 1: the trays differ in size
    Low         1      4   400       320  80.00  75.73  83.82   0.00    14.00  (trays agree)
    Low         2      4   400       200  50.00  44.99  55.01      -        -  (not covered)
    Low       1+2      8   800       520  65.00  61.58  68.31      -        -  NOT COVERED: test 2: no row for 4 x 100 seeds at 50%
    Half        1      4   400       351  87.75  84.12  90.80  17.00    14.00  (trays disagree)
    Half        2      2   200       176  88.00  82.67  92.16   0.00    10.00  (trays agree)
    Half      1+2      6   600       527  87.83  84.94  90.35      -        -  NOT COVERED: the tests differ in size
    Pair        1      4   400       288  72.00  67.32  76.35   0.00    18.00  (trays agree)
    Pair        2      4   400       287  71.75  67.06  76.12   1.00    18.00  (trays agree)
    Pair      1+2      8   800       575  71.88  68.62  74.97      -        -  NOT COVERED: no row for 2 tests of 400 seeds at 72%
    Third       1      4   400       264  66.00  61.12  70.64   0.00    18.00  (trays agree)
    Third       2      4   400       352  88.00  84.40  91.02   0.00    14.00  (trays agree)
    Third       3      4   400       344  86.00  82.20  89.25   0.00    14.00  (trays agree)
    Third   1+2+3     12  1200       960  80.00  77.62  82.23      -        -  NOT COVERED: no row for 2 tests of 400 seeds at 76%

    5 lots: 0 within tolerance, 0 to retest, 5 not covered by the table

    """
  expect germcheck("trays --table table --between between", trays)
    == CommandResult { exit_code: 1, stdout }
}

test "a tie goes to the later tests, and a lot in which all sprout has its bounds" with scenarios {
  trays = trays_file([
    Sowing { lot: "Tie", test: 1, sprouted: [92, 91, 92, 91] },
    Sowing { lot: "Tie", test: 2, sprouted: [91, 92, 91, 92] },
    Sowing { lot: "Tie", test: 3, sprouted: [87, 87, 87, 86] },
    Sowing { lot: "Full", test: 1, sprouted: [100, 100, 100, 100] },
    Sowing { lot: "Full", test: 2, sprouted: [100, 100, 100, 100] },
  ])
  stdout = """
    Germination in percent, with exact two-sided 95% confidence bounds

    Lot   Test  Trays  Sown  Sprouted    Rate  Lower   Upper   Gap  Allowed  Verdict
    Tie      1      4   400       366   91.50  88.32   94.05  1.00    11.00  (trays agree)
    Tie      2      4   400       366   91.50  88.32   94.05  1.00    11.00  (trays agree)
    Tie      3      4   400       347   86.75  83.02   89.92  1.00    14.00  (trays agree)
    Tie    2+3      8   800       713   89.13  86.75   91.20  4.75     5.00  pass
    Full     1      4   400       400  100.00  99.08  100.00  0.00     8.00  (trays agree)
    Full     2      4   400       400  100.00  99.08  100.00  0.00     8.00  (trays agree)
    Full   1+2      8   800       800  100.00  99.53  100.00  0.00     4.00  pass

    2 lots: 2 within tolerance, 0 to retest, 0 not covered by the table

    """
  expect germcheck("trays --table table --between between", trays) == CommandResult { stdout }
}

test "a retest under a mistyped name is refused" with scenarios {
  trays = trays_file([
    Sowing { lot: "Oats-7", test: 1, sprouted: [95, 78, 90, 88] },
    Sowing { lot: "Oats7", test: 2, sprouted: [89, 89, 89, 89] },
  ])
  message = `trays: line 6: lot "Oats7" has a test 2, but no test 1`
  expect germcheck("trays --table table --between between", trays) == refusal(message)
}

test "a retest without the table for comparing tests is refused" with scenarios {
  trays = trays_file([
    Sowing { lot: "Oats-7", test: 1, sprouted: [95, 78, 90, 88] },
    Sowing { lot: "Oats-7", test: 2, sprouted: [89, 91, 87, 89] },
  ])
  message = `--between is needed, to compare the tests of lot "Oats-7"`
  expect germcheck("trays --table table", trays) == refusal(message)
}

test "a row with no test number is refused" with scenarios {
  trays = Format.tests.header + "Oats-7,1,1,100,90\nOats-7,,2,100,90\n"
  expect germcheck("trays --table table --between between", trays)
    == refusal("trays: line 3: test is blank")
}

test "--whole prints whole percents, and without it they have two decimals" with scenarios {
  trays = trays_file([
    Sowing { lot: "Wheat-12", sprouted: [91, 94, 92, 93] },
    Sowing { lot: "Oats-7", sprouted: [96, 79, 88, 88] },
    Sowing { lot: "Barley-5", sprouted: [82, 80, 83, 80] },
  ])
  whole = """
    Germination in whole percents, with exact two-sided 95% confidence bounds

    Lot       Trays  Sown  Sprouted  Rate  Lower  Upper    Gap  Allowed  Verdict
    Wheat-12      4   400       370    93     89     95   3.00    11.00  pass
    Oats-7        4   400       351    88     84     91  17.00    14.00  RETEST
    Barley-5      4   400       325    81     77     85   3.00    14.00  pass

    3 lots: 2 within tolerance, 1 to retest, 0 not covered by the table

    """
  usual = """
    Germination in percent, with exact two-sided 95% confidence bounds

    Lot       Trays  Sown  Sprouted   Rate  Lower  Upper    Gap  Allowed  Verdict
    Wheat-12      4   400       370  92.50  89.46  94.89   3.00    11.00  pass
    Oats-7        4   400       351  87.75  84.12  90.80  17.00    14.00  RETEST
    Barley-5      4   400       325  81.25  77.07  84.96   3.00    14.00  pass

    3 lots: 2 within tolerance, 1 to retest, 0 not covered by the table

    """
  expect germcheck("trays --table table --whole", trays, sample_table)
    == CommandResult { exit_code: 1, stdout: whole }
  expect germcheck("trays --table table", trays, sample_table)
    == CommandResult { exit_code: 1, stdout: usual }
}

test "whole percents are right when all, none or nearly so sprout" with scenarios {
  trays = trays_file([
    Sowing { lot: "Rye-3", sprouted: [100, 100, 100, 100] },
    Sowing { lot: "Flax-9", sprouted: [0, 0, 0, 0] },
    Sowing { lot: "Kale-2", sprouted: [100, 99, 100, 99] },
    Sowing { lot: "Sedge-1", sprouted: [0, 1, 0, 1] },
  ])
  stdout = """
    Germination in whole percents, with exact two-sided 95% confidence bounds

    Lot      Trays  Sown  Sprouted  Rate  Lower  Upper   Gap  Allowed  Verdict
    Rye-3        4   400       400   100     99    100  0.00     5.00  pass
    Flax-9       4   400         0     0      0      1  0.00     5.00  pass
    Kale-2       4   400       398   100     98    100  1.00     5.00  pass
    Sedge-1      4   400         2     1      0      2  1.00     5.00  pass

    4 lots: 4 within tolerance, 0 to retest, 0 not covered by the table

    """
  expect germcheck("--whole trays --table table", trays, sample_table) == CommandResult { stdout }
}

test "a whole rate goes by the counts, and the level keeps its decimals" with scenarios {
  trays = trays_file([Sowing { lot: "Pea-4", sprouted: [106, 107], sown: [119, 119] }])
  stdout = """
    Germination in whole percents, with exact two-sided 92.5% confidence bounds

    Lot    Trays  Sown  Sprouted  Rate  Lower  Upper  Gap  Allowed  Verdict
    Pea-4      2   238       213    89     85     93    -        -  NOT COVERED: no row for 2 x 119 seeds at 89%

    1 lot: 0 within tolerance, 0 to retest, 1 not covered by the table

    """
  expect germcheck("trays --table table -c 92.5 --whole", trays, sample_table)
    == CommandResult { exit_code: 1, stdout }
}

test "Gap and Allowed keep their decimals with --whole" with scenarios {
  trays = trays_file([
    Sowing { lot: "Bean-1", sprouted: [26, 26, 22, 26], sown: [30, 30, 30, 30] },
    Sowing { lot: "Bean-2", sprouted: [27, 24, 22, 27], sown: [30, 30, 30, 30] },
  ])
  stdout = """
    Germination in whole percents, with exact two-sided 95% confidence bounds

    Lot     Trays  Sown  Sprouted  Rate  Lower  Upper    Gap  Allowed  Verdict
    Bean-1      4   120       100    83     75     90  13.34    16.60  pass
    Bean-2      4   120       100    83     75     90  16.67    16.60  RETEST

    2 lots: 1 within tolerance, 1 to retest, 0 not covered by the table

    """
  expect germcheck("trays --table table --whole", trays) == CommandResult { exit_code: 1, stdout }
}

test "every row of a retested lot has whole percents" with scenarios {
  trays = trays_file([
    Sowing { lot: "Wheat-12", test: 1, sprouted: [90, 88, 90, 91] },
    Sowing { lot: "Barley-5", test: 1, sprouted: [90, 72, 82, 81] },
    Sowing { lot: "Barley-5", test: 2, sprouted: [99, 97, 99, 100] },
    Sowing { lot: "Barley-5", test: 3, sprouted: [100, 98, 100, 100] },
  ])
  stdout = """
    Germination in whole percents, with exact two-sided 95% confidence bounds

    Lot       Test  Trays  Sown  Sprouted  Rate  Lower  Upper    Gap  Allowed  Verdict
    Wheat-12     1      4   400       359    90     86     93   3.00    11.00  pass
    Barley-5     1      4   400       325    81     77     85  18.00    14.00  (trays disagree)
    Barley-5     2      4   400       395    99     97    100   3.00     5.00  (trays agree)
    Barley-5     3      4   400       398   100     98    100   2.00     5.00  (trays agree)
    Barley-5   2+3      8   800       793    99     98    100   0.75     4.00  pass

    2 lots: 2 within tolerance, 0 to retest, 0 not covered by the table

    """
  expect germcheck(
    "trays --table table --between between --whole",
    trays,
    sample_table,
    sample_between,
  ) == CommandResult { stdout }
}

test "the samples give the whole percents that the README shows" with scenarios {
  stdout = """
    Germination in whole percents, with exact two-sided 95% confidence bounds

    Lot       Trays  Sown  Sprouted  Rate  Lower  Upper    Gap  Allowed  Verdict
    Wheat-12      4   400       360    90     86     93   4.00    11.00  pass
    Oats-7        4   400       351    88     84     91  17.00    14.00  RETEST
    Rye-3         4   400       400   100     99    100   0.00     5.00  pass
    Flax-9        4   400         0     0      0      1   0.00     5.00  pass
    Pea-4         2   100        89    89     81     95      -        -  NOT COVERED: no row for 2 x 50 seeds at 89%

    5 lots: 3 within tolerance, 1 to retest, 1 not covered by the table

    """
  expect germcheck("trays -t table --whole", sample_trays, sample_table)
    == CommandResult { exit_code: 1, stdout }
}

test "--whole takes no value" with scenarios {
  run = germcheck("trays -t table --whole={each("yes", "1", "false")}", trays_file([passing_lot()]))
  expect run.exit_code == 2 and run.stdout == "" and run.stderr.contains("--whole")
}

// The second test's trays disagree, though all eight together would agree.
const retested_rows = """
  A,1,1,100,90
  A,1,2,100,91
  A,1,3,100,90
  A,1,4,100,91
  A,2,5,100,80
  A,2,6,100,95
  A,2,7,100,90
  A,2,8,100,91

  """

fn no_test_column() -> CommandResult {
  advice = "add that column or leave out --between"
  refusal("trays: line 1: the header has no column named test, so {advice}")
}

test "a retest under another heading isn't merged into the first test" with scenarios {
  arguments = "trays -t table --between between"
  expect germcheck(arguments, "lot,Test No,tray,sown,sprouted\n{retested_rows}") == no_test_column()
  run = germcheck(arguments, Format.tests.header + retested_rows)
  expect run.exit_code == 1 and run.stdout.contains("RETEST: the trays of test 2 disagree")
}

// A retest often uses its trays' names again, and "already on line 2" would hide the real mistake.
test "--between without a test column is refused at the header, whatever the rows are"
    with scenarios {
  heading = each("Test No", "tests", "test_number", "species")
  rows = each("A,1,1,100,90\nA,1,2,100,91\n", "A,1,1,100,90\nA,2,1,100,91\n", "")
  trays = "lot,{heading},tray,sown,sprouted\n{rows}"
  expect germcheck("trays -t table --between between", trays) == no_test_column()
}

test "other columns are ignored, so they tell neither lots nor tests apart" with scenarios {
  trays = "lot,species,Test No,tray,sown,sprouted\n7,oats,1,A,100,90\n7,rye,2,B,100,85\n"
  run = germcheck("trays -t table", trays)
  expect run.exit_code == 0
  expect run == germcheck("trays -t table", Format.trays.header + "7,A,100,90\n7,B,100,85\n")
}

test "a row of means doesn't count as a fourth tray" with scenarios {
  trays = trays_file([Sowing { lot: "A", sprouted: [90, 80, 91] }])
  expect germcheck("trays -t table", trays).stdout.contains("NOT COVERED: no row for 3 x 100 seeds")
  expect germcheck("trays -t table", trays + "A,Mean,100,87\n")
    == refusal(`trays: line 5: "Mean" names a summary and not a tray, so remove this row`)
}

// Under one name, these four trays would need a retest. Each pair alone would pass.
fn expect_no_second_lot(first: Str, second: Str) {
  rows = "{first},1,100,99\n{first},2,100,98\n{second},3,100,80\n{second},4,100,81\n"
  hint = "case, spaces, dashes and hidden characters count"
  expect germcheck("trays -t table", Format.trays.header + rows)
    == refusal("trays: line 4: lot \"{second}\" is written \"{first}\" above ({hint})")
}

test "Turkish capitals don't split a lot" with scenarios {
  (first, second) = each(("Mısır-1", "MISIR-1"), ("Fiğ-1", "FİĞ-1"), ("Kır", "Kir"))
  expect_no_second_lot(first, second)
}

test "Turkish capitals don't make a tray count twice" with scenarios {
  (first, second) = each(("Sıra 1", "SIRA 1"), ("Fiğ 1", "FİĞ 1"))
  trays = Format.trays.header + "A,{first},100,90\nA,{second},100,90\n"
  expect germcheck("trays -t table", trays)
    == refusal("trays: line 3: tray \"{second}\" of lot \"A\" is already on line 2")
}

test "a change of keyboard doesn't split a lot" with scenarios {
  other = each("Ｂ－７", "B\u{30fc}7", "B\u{2043}7", "B\u{2d7}7")
  expect_no_second_lot(other, "B-7")
  expect_no_second_lot("B-7", other)
}

test "names are printed as they were written, and only a tray's whole name is a summary"
    with scenarios {
  trays = """
    lot,test,tray,sown,sprouted,species
    Mısır-1,1,Sıra 1,100,99,maize
    Mısır-1,1,Sıra 2,100,98,maize
    Total,1,Mean 1,100,80,oats
    Total,1,Mean 2,100,81,oats

    """
  stdout = """
    Germination in percent, with exact two-sided 95% confidence bounds

    Lot      Test  Trays  Sown  Sprouted   Rate  Lower  Upper   Gap  Allowed  Verdict
    Mısır-1     1      2   200       197  98.50  95.67  99.69  1.00    10.00  pass
    Total       1      2   200       161  80.50  74.32  85.76  1.00    10.00  pass

    2 lots: 2 within tolerance, 0 to retest, 0 not covered by the table

    """
  options = each("--between between", "")
  expect germcheck("trays -t table {options}", trays) == CommandResult { stdout }
  expect germcheck("trays -t table", trays.replace("Total", "Ｂー７")).stdout.contains("\nＢー７ ")
}

test "ditto marks can't hide a tray behind a line that ends in a CR alone" with scenarios {
  ending = each("\n", "\r")
  rows = "A,1,100,90,dry\nA,2,100,91,\"{ending}A,3,100,60,\"\nA,4,100,92,\n"
  message = "a quoted cell may hide rows, so look for a stray quote or join its lines"
  expect germcheck("trays -t table", "lot,tray,sown,sprouted,note\n{rows}")
    == refusal("trays: line 3: {message}")
}
