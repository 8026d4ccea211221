// How a file's trays become lots and tests. Which spellings are one name is in names.tests.
import ./helpers { Format, mistake_in }
import ./inputs { parse_lots }

// There are few of each, so that the trays that are drawn often share a lot and a test.
type LotName = oats | rye | wheat
type EarlyTest = Int where 1 <= it <= 3

test "every tray counts once, toward its own lot" (drawn: [(LotName, u8, u8)]) {
  var trays: List<(LotName, Count)> = [(:rye, Count { sown: 1, sprouted: 1 })]
  for (name, sprouted, failed) in drawn {
    trays.push((name, Count { sown: Int(sprouted) + failed + 1, sprouted }))
  }

  var text = copy Format.trays.header, names = List<Text>()
  for index, (name, count) in trays {
    text.add("{name.name},{index},{count.sown},{count.sprouted}\n")
    names.push_unique("{name.name}")
  }

  found = parse_lots(text).lots
  expect found.map(lot => lot.name) == names
  for lot in found {
    expect lot.latest().trays.counts
      == trays.filter(((name, _)) => name.name == lot.name).map(((_, count)) => count)
  }
}

test "every tray counts once, in its own test" (drawn: [(LotName, EarlyTest, u8)]) {
  trays = drawn + [(LotName.rye, 1, 0)]
  var text = copy Format.tests.header
  for index, (name, number, sprouted) in trays {
    text.add("{name.name},{number},{index},255,{sprouted}\n")
  }

  is_complete = trays.all(
    ((name, number, _)) => number == 1
      or trays.any(other => other.0 == name and other.1 == number - 1)
  )
  found = parse_lots(text) catch _ {
    expect not is_complete
    return
  }

  expect is_complete
  expect found.lots.sum(lot => lot.tests.sum(test => test.trays.counts.size)) == trays.size
  for lot in found.lots {
    for test in lot.tests {
      own = trays.filter(((name, number, _)) => name.name == lot.name and number == test.number)
      expect test.trays.counts == own.map(tray => Count { sown: 255, sprouted: tray.2 })
    }
  }
}

test "a repeated tray, a lot that's spelled two ways and an empty file are refused" {
  expect mistake_in(:trays, "A,x,9,9\nB,x,9,9\nA,X,9,8")
    == `4: tray "X" of lot "A" is already on line 2`
  expect mistake_in(:trays, "A,1,9,9\na,2,9,1")
    == `3: lot "a" is written "A" above (case, spaces, dashes and hidden characters count)`
  expect mistake_in(:trays, "") == "1: there are no trays"
}

test "a tray's name may repeat in another test, but not within one" {
  expect mistake_in(:tests, "A,2,x,9,9\nA,1,x,9,9") == "none"
  expect mistake_in(:tests, "A,2,x,9,9\nA,1,x,9,9\nA,02,X,9,9")
    == `4: tray "X" of lot "A" in test 2 is already on line 2`
}

test "a lot with a test missing is named" {
  expect mistake_in(:tests, "A,1,1,9,9\nB,2,1,9,9") == `3: lot "B" has a test 2, but no test 1`
  expect mistake_in(:tests, "A,1,1,9,9\nA,9,1,9,9\nA,2,1,9,9")
    == `3: lot "A" has a test 9, but no test 3`
}

test "a lot with too many seeds is refused" {
  expect mistake_in(:trays, "A,1,{max_seeds},0\nA,2,1,0")
    == `3: lot "A" has more than 100,000,000,000,000 seeds`
}

test "lots share neither their trays' labels nor their limit on seeds" {
  expect mistake_in(:trays, "A,1,{max_seeds - 1},0\nB,1,{max_seeds},0\nA,2,1,0") == "none"
}

test "a lot has one spelling, and one limit on its seeds, over all its tests" {
  expect mistake_in(:tests, "A,1,1,9,9\na,2,1,9,9").starts_with(`3: lot "a" is written "A"`)
  expect mistake_in(:tests, "A,1,1,{max_seeds - 1},0\nA,2,1,1,0") == "none"
  expect mistake_in(:tests, "A,1,1,{max_seeds},0\nA,2,1,1,0")
    == `3: lot "A" has more than 100,000,000,000,000 seeds`
}
