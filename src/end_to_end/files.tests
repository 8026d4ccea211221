// What's ignored in a file, and what's refused so that no lot is judged on the wrong trays.
import server/scenarios { CommandResult }
import ../helpers { Format, Sowing, trays_file }
import ../main { germcheck, refusal }

test "a spreadsheet's export is read as it is" with scenarios {
  trays = "\u{feff}Sprouted,Note, LOT ,Sown,Tray\r\n"
    + " 85 ,,\"Oats, naked\",100,1\r\n"
    + "95,\"dry,\r\ncold\",Rye-3 ,100,1\r\n"
    + ",,,,\r\n\r\n"
    + "95,,\"Oats, naked\",100,2\r\n"
    + "40,,Rye-3,99,2\r\n"
    + "48,,Pea-4,50,1"
  stdout = """
    Germination in percent, with exact two-sided 90% confidence bounds

    Lot          Trays  Sown  Sprouted   Rate  Lower  Upper    Gap  Allowed  Verdict
    Oats, naked      2   200       180  90.00  85.80  93.28  10.00    10.00  pass
    Rye-3            2   199       135  67.84  61.96  73.31      -        -  NOT COVERED: the trays differ in size
    Pea-4            1    50        48  96.00  87.93  99.29      -        -  NOT COVERED: no row for 1 x 50 seeds at 96%

    3 lots: 1 within tolerance, 0 to retest, 2 not covered by the table

    """
  expect germcheck("trays -t table --confidence 90", trays)
    == CommandResult { exit_code: 1, stdout }
}

test "a space outside a cell's quotes is refused" with scenarios {
  (cell, message) = each(
    (` "100"`, "an unquoted cell contains a quote"),
    (`"100" `, "there's text after a cell's closing quote"),
  )
  trays = Format.trays.header + "A, 1, 100, 90\nA, 2,{cell}, 91\n"
  expect germcheck("trays -t table", trays) == refusal("trays: line 3: {message}")
}

test "other columns are ignored, so they tell neither lots nor tests apart" with scenarios {
  trays = "lot,species,Test No,tray,sown,sprouted\n7,oats,1,A,100,90\n7,rye,2,B,100,85\n"
  run = germcheck("trays -t table", trays)
  expect run.exit_code == 0
  expect run == germcheck("trays -t table", Format.trays.header + "7,A,100,90\n7,B,100,85\n")
}

test "a row of means doesn't count as a fourth tray" with scenarios {
  trays = trays_file([Sowing { lot: "A", sprouted: [90, 80, 91] }])
  expect germcheck("trays -t table", trays).stdout.contains("NOT COVERED: no row for 3 x 100 seeds")
  expect germcheck("trays -t table", trays + "A,Mean,100,87\n")
    == refusal(`trays: line 5: "Mean" names a summary and not a tray, so remove this row`)
}

test "ditto marks can't hide a tray behind a line that ends in a CR alone" with scenarios {
  ending = each("\n", "\r")
  rows = "A,1,100,90,dry\nA,2,100,91,\"{ending}A,3,100,60,\"\nA,4,100,92,\n"
  message = "a quoted cell may hide rows, so look for a stray quote or join its lines"
  expect germcheck("trays -t table", "lot,tray,sown,sprouted,note\n{rows}")
    == refusal("trays: line 3: {message}")
}

test "--between doesn't let a note of several lines have more commas" with scenarios {
  rows = "A,1,1,100,90,\nA,1,2,100,91,\"dry, cold,\ndark, old\"\n"
  message = "a quoted cell may hide rows, so look for a stray quote or join its lines"
  expect germcheck("trays -t table --between between", "lot,test,tray,sown,sprouted,note\n{rows}")
    == refusal("trays: line 3: {message}")
}

test "a table with no rows covers nothing" with scenarios {
  trays = trays_file([Sowing { lot: "A", sprouted: [90, 90] }])
  stdout = """
    Germination in percent, with exact two-sided 95% confidence bounds

    Lot  Trays  Sown  Sprouted   Rate  Lower  Upper  Gap  Allowed  Verdict
    A        2   200       180  90.00  84.97  93.79    -        -  NOT COVERED: no row for 2 x 100 seeds at 90%

    1 lot: 0 within tolerance, 0 to retest, 1 not covered by the table

    """
  expect germcheck("trays -t table", trays, Format.tolerances.header)
    == CommandResult { exit_code: 1, stdout }
}

test "a table is refused if two of its rows share a rate, even one that no lot has" with scenarios {
  trays = trays_file([Sowing { lot: "A", sprouted: [95, 96] }])
  rows = "2,100,80,90,14\n4,100,90,100,11\n2,100,90,100,10\n"
  expect germcheck("trays -t table", trays, Format.tolerances.header + rows)
    == refusal("table: line 4: its rates overlap those on line 2")
}
