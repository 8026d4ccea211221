// No spelling of a name splits a lot or counts a tray twice, and none is changed in the report.
import server/scenarios { CommandResult }
import ../helpers { Format }
import ../main { germcheck, refusal }

// Under one name, these four trays would need a retest. Each pair alone would pass.
fn expect_no_second_lot(first: Str, second: Str) {
  rows = "{first},1,100,99\n{first},2,100,98\n{second},3,100,80\n{second},4,100,81\n"
  hint = "case, spaces, dashes and hidden characters count"
  expect germcheck("trays -t table", Format.trays.header + rows)
    == refusal("trays: line 4: lot \"{second}\" is written \"{first}\" above ({hint})")
}

test "Turkish capitals don't split a lot" with scenarios {
  (first, second) = each(("Mısır-1", "MISIR-1"), ("Fiğ-1", "FİĞ-1"), ("Kır", "Kir"))
  expect_no_second_lot(first, second)
}

test "Turkish capitals don't make a tray count twice" with scenarios {
  (first, second) = each(("Sıra 1", "SIRA 1"), ("Fiğ 1", "FİĞ 1"))
  trays = Format.trays.header + "A,{first},100,90\nA,{second},100,90\n"
  expect germcheck("trays -t table", trays)
    == refusal("trays: line 3: tray \"{second}\" of lot \"A\" is already on line 2")
}

test "a change of keyboard doesn't split a lot" with scenarios {
  other = each("Ｂ－７", "B\u{30fc}7", "B\u{2043}7", "B\u{2d7}7")
  expect_no_second_lot(other, "B-7")
  expect_no_second_lot("B-7", other)
}

test "names are printed as they were written, and only a tray's whole name is a summary"
    with scenarios {
  trays = """
    lot,test,tray,sown,sprouted,species
    Mısır-1,1,Sıra 1,100,99,maize
    Mısır-1,1,Sıra 2,100,98,maize
    Total,1,Mean 1,100,80,oats
    Total,1,Mean 2,100,81,oats

    """
  stdout = """
    Germination in percent, with exact two-sided 95% confidence bounds

    Lot      Test  Trays  Sown  Sprouted   Rate  Lower  Upper   Gap  Allowed  Verdict
    Mısır-1     1      2   200       197  98.50  95.67  99.69  1.00    10.00  pass
    Total       1      2   200       161  80.50  74.32  85.76  1.00    10.00  pass

    2 lots: 2 within tolerance, 0 to retest, 0 not covered by the table

    """
  options = each("--between between", "")
  expect germcheck("trays -t table {options}", trays) == CommandResult { stdout }
  expect germcheck("trays -t table", trays.replace("Total", "Ｂー７")).stdout.contains("\nＢー７ ")
}
