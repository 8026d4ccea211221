import ./samples { lot_of }

test "a lot's rate pools its seeds, so a small tray weighs less" {
  var lot = lot_of(100, [90])
  lot.add(Count { sown: 20, sprouted: 10 })
  expect lot.total == Count { sown: 120, sprouted: 100 }
  expect lot.total.rate() == 83.33
  expect lot.tray_size() is none
}

test "the spread is between the best and the worst tray, wherever they are" {
  expect lot_of(100, [90, 97, 82, 91]).spread() == 15
  expect lot_of(100, [90, 97, 82, 91]).tray_size() == 100
  expect lot_of(100, [90]).spread() == 0
}

test "a total that can't be counted is refused" {
  var lot = lot_of(max_seeds, [max_seeds])
  expect lot.add(Count { sown: 1, sprouted: 0 }) fails TooManySeeds {}
  expect lot.total.rate() == 100
}
