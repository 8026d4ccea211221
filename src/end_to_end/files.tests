// What's ignored in a file, and what's refused so that no lot is judged on the wrong trays.
import server/scenarios
import ../helpers { Format, Sowing, trays_file }
import ../main { germcheck, refusal }

test "other columns are ignored, so they tell neither lots nor tests apart" with scenarios {
  trays = "lot,species,Test No,tray,sown,sprouted\n7,oats,1,A,100,90\n7,rye,2,B,100,85\n"
  run = germcheck("trays -t table", trays)
  expect run.exit_code == 0
  expect run == germcheck("trays -t table", Format.trays.header + "7,A,100,90\n7,B,100,85\n")
}

test "a row of means doesn't count as a fourth tray" with scenarios {
  trays = trays_file([Sowing { lot: "A", sprouted: [90, 80, 91] }])
  expect germcheck("trays -t table", trays).stdout.contains("NOT COVERED: no row for 3 x 100 seeds")
  expect germcheck("trays -t table", trays + "A,Mean,100,87\n")
    == refusal(`trays: line 5: "Mean" names a summary and not a tray, so remove this row`)
}

test "ditto marks can't hide a tray behind a line that ends in a CR alone" with scenarios {
  ending = each("\n", "\r")
  rows = "A,1,100,90,dry\nA,2,100,91,\"{ending}A,3,100,60,\"\nA,4,100,92,\n"
  message = "a quoted cell may hide rows, so look for a stray quote or join its lines"
  expect germcheck("trays -t table", "lot,tray,sown,sprouted,note\n{rows}")
    == refusal("trays: line 3: {message}")
}
