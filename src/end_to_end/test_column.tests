// When the test column and --between are needed, and what's refused without them.
import server/scenarios { CommandResult }
import ../helpers { Format, Sowing, passing_lot, trays_file }
import ../main { germcheck, refusal }

// The second test's trays disagree, though all eight together would agree.
const retested_rows = """
  A,1,1,100,90
  A,1,2,100,91
  A,1,3,100,90
  A,1,4,100,91
  A,2,5,100,80
  A,2,6,100,95
  A,2,7,100,90
  A,2,8,100,91

  """

fn no_test_column() -> CommandResult {
  advice = "add that column or leave out --between"
  refusal("trays: line 1: the header has no column named test, so {advice}")
}

test "--between is needed just when a lot has several tests" with scenarios {
  first = Sowing { ..passing_lot(), test: 1 }
  run = germcheck("trays -t table", trays_file([first]))
  expect run.exit_code == 0 and run.stdout.contains("Lot  Test  Trays")

  retested = trays_file([first, Sowing { ..first, test: 2 }])
  expect germcheck("trays -t table", retested)
    == refusal(`--between is needed, to compare the tests of lot "A"`)
  expect germcheck("trays -t table --between between", retested).exit_code == 0
}

test "a retest without the table for comparing tests is refused" with scenarios {
  trays = trays_file([
    Sowing { lot: "Oats-7", test: 1, sprouted: [95, 78, 90, 88] },
    Sowing { lot: "Oats-7", test: 2, sprouted: [89, 91, 87, 89] },
  ])
  message = `--between is needed, to compare the tests of lot "Oats-7"`
  expect germcheck("trays --table table", trays) == refusal(message)
}

test "a retest under another heading isn't merged into the first test" with scenarios {
  arguments = "trays -t table --between between"
  expect germcheck(arguments, "lot,Test No,tray,sown,sprouted\n{retested_rows}") == no_test_column()
  run = germcheck(arguments, Format.tests.header + retested_rows)
  expect run.exit_code == 1 and run.stdout.contains("RETEST: the trays of test 2 disagree")
}

// A retest often uses its trays' names again, and "already on line 2" would hide the real mistake.
test "--between without a test column is refused at the header, whatever the rows are"
    with scenarios {
  heading = each("Test No", "tests", "test_number", "species")
  rows = each("A,1,1,100,90\nA,1,2,100,91\n", "A,1,1,100,90\nA,2,1,100,91\n", "")
  trays = "lot,{heading},tray,sown,sprouted\n{rows}"
  expect germcheck("trays -t table --between between", trays) == no_test_column()
}

test "the missing test column is reported before a row that's wrong or cut short" with scenarios {
  trays = Format.trays.header + "A,1,100,101\nA,2,100\n"
  expect germcheck("trays -t table --between between", trays) == no_test_column()
}

test "a heading typed at full width is the test column" with scenarios {
  trays = trays_file([
    Sowing { lot: "A", test: 1, sprouted: [80, 95] },
    Sowing { lot: "A", test: 2, sprouted: [90, 91] },
  ])
  stdout = """
    Germination in percent, with exact two-sided 95% confidence bounds

    Lot  Test  Trays  Sown  Sprouted   Rate  Lower  Upper    Gap  Allowed  Verdict
    A       1      2   200       175  87.50  82.10  91.75  15.00    10.00  (trays disagree)
    A       2      2   200       181  90.50  85.56  94.19   1.00    10.00  (trays agree)
    A     1+2      4   400       356  89.00  85.51  91.90   3.00     5.00  pass

    1 lot: 1 within tolerance, 0 to retest, 0 not covered by the table

    """
  expect germcheck("trays -t table --between between", trays.replace("test", "ｔｅｓｔ"))
    == CommandResult { stdout }
}

test "a row with no test number is refused" with scenarios {
  trays = Format.tests.header + "Oats-7,1,1,100,90\nOats-7,,2,100,90\n"
  expect germcheck("trays --table table --between between", trays)
    == refusal("trays: line 3: test is blank")
}

test "a retest under a mistyped name is refused" with scenarios {
  trays = trays_file([
    Sowing { lot: "Oats-7", test: 1, sprouted: [95, 78, 90, 88] },
    Sowing { lot: "Oats7", test: 2, sprouted: [89, 89, 89, 89] },
  ])
  message = `trays: line 6: lot "Oats7" has a test 2, but no test 1`
  expect germcheck("trays --table table --between between", trays) == refusal(message)
}
