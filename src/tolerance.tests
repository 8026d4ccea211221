import ./helpers { group_of }

fn row_of(rate_from: WholePercent, rate_to: WholePercent, max_gap: Percent) -> Row {
  Row { replicates: 4, seeds_each: 100, rate_from, rate_to, max_gap }
}

fn table_of(rows: [Row]) -> Table {
  var made = Table()
  for row in rows { made.add(row) }
  made
}

// Its rows are out of order, and it has nothing below 89% or above 94%.
fn sample() -> Table {
  table_of([row_of(93, 94, 10), row_of(89, 90, 12), row_of(91, 92, 11)])
}

test "a gap that equals the allowance passes, and one more seed needs a retest" {
  expect sample().judge(group_of(100, [84, 96, 90, 90]))
    == :agree(Comparison { gap: 12, allowed: 12 })
  expect sample().judge(group_of(100, [83, 96, 90, 90]))
    == :disagree(Comparison { gap: 13, allowed: 12 })
}

test "the average is rounded to a whole percent, and a half goes up" {
  expect sample().judge(group_of(100, [87, 98, 92, 92]))
    == :agree(Comparison { gap: 11, allowed: 11 })
  expect sample().judge(group_of(100, [87, 98, 92, 93]))
    == :disagree(Comparison { gap: 11, allowed: 10 })
  expect sample().judge(group_of(100, [88, 88, 89, 89])) is :agree(_)
  expect sample().judge(group_of(100, [94, 94, 95, 95]))
    == :not_covered(:no_row(Lookup { replicates: 4, seeds_each: 100, average: 95 }))
}

test "a gap that's only a sliver too wide needs a retest" {
  thirds =
    table_of([Row { replicates: 2, seeds_each: 3, rate_from: 0, rate_to: 100, max_gap: 33.33 }])
  expect thirds.judge(group_of(3, [1, 2])) == :disagree(Comparison { gap: 33.34, allowed: 33.33 })
}

test "trays that agree perfectly don't pass without a row" {
  expect Table().judge(group_of(100, [90, 90, 90, 90])) is :not_covered(_)
  expect sample().judge(group_of(100, [90, 90, 90])) is :not_covered(_)
  expect sample().judge(group_of(100, [90])) is :not_covered(_)
  expect sample().judge(group_of(50, [45, 45, 45, 45])) is :not_covered(_)
  expect sample().judge(group_of(100, [0, 0, 0, 0])) is :not_covered(_)
  expect sample().judge(group_of(100, [100, 100, 100, 100])) is :not_covered(_)
}

test "trays of different sizes aren't covered" {
  trays = Group(group_of(100, [90, 90, 90]).counts + [Count { sown: 99, sprouted: 90 }])
  expect sample().judge(trays) == :not_covered(:unequal_sizes)
}

test "a row is refused if it shares a rate with another for the same trays" {
  var rows = sample()
  expect rows.add(row_of(80, 89, 14)) fails Overlap { earlier: 1 }
  rows.add(row_of(80, 88, 14))
  rows.add(Row { ..row_of(80, 94, 14), replicates: 3 })
  rows.add(Row { ..row_of(80, 94, 14), seeds_each: 50 })
  expect rows.rows.size == 6
}
