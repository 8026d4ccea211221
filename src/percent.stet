// Percentages, to the two decimal places that the report prints, or whole.

pub type Percent = Hundredths where 0 <= it <= 100
pub type Hundredths = Decimal(2)
pub type WholePercent = Int where 0 <= it <= 100

// The number of units in 100%.
pub const max_units = 10_000

pub fn parse(text: Str) -> Percent? { Percent.of(try Hundredths.read(text)) }

// Returns `part / total` to the nearest unit. A half goes up.
pub fn nearest(part: Size, total: Size) -> Percent {
  require part <= total, total > 0
  claim (2 * result.units - 1) * total <= 2 * part * max_units < (2 * result.units + 1) * total

  Hundredths.units(Int((2 * i128(part) * max_units + total) / (2 * total)))
}

// Returns `part / total`, rounded up to a unit.
pub fn rounded_up(part: Size, total: Size) -> Percent {
  require part <= total, total > 0
  claim (result.units - 1) * total < part * max_units <= result.units * total

  Hundredths.units(Int((i128(part) * max_units + total - 1) / total))
}

expect nearest(1, 3) == 33.33
expect nearest(2, 3) == 66.67
expect nearest(1, 32) == 3.13
expect rounded_up(1, 3) == 33.34
expect rounded_up(1, 4) == 25
expect rounded_up(0, 7) == 0
expect rounded_up(7, 7) == 100
