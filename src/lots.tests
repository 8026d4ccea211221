import ./helpers { group_of }

test "a lot's rate pools its seeds, so a small tray weighs less" {
  trays = Group([Count { sown: 100, sprouted: 90 }, Count { sown: 20, sprouted: 10 }])
  expect trays.total == Count { sown: 120, sprouted: 100 }
  expect trays.total.rate() == 83.33
  expect trays.seeds_each() is none
}

test "the spread is between the best and the worst tray, wherever they are" {
  expect group_of(100, [90, 97, 82, 91]).spread() == 15
  expect group_of(100, [90, 97, 82, 91]).seeds_each() == 100
  expect group_of(100, [90]).spread() == 0
}

test "the largest total has a rate" { expect group_of(max_seeds, [max_seeds]).total.rate() == 100 }

test "a whole rate is rounded once, from the counts, and a half goes up" {
  expect Count { sown: 400, sprouted: 351 }.whole_rate() == 88
  expect Count { sown: 400, sprouted: 370 }.whole_rate() == 93

  just_under_half = Count { sown: 238, sprouted: 213 }
  expect just_under_half.rate() == 89.5 and just_under_half.whole_rate() == 89
}
