// The lab's tolerance table, and the verdict that it gives on a lot.
import ./lots { Count, Lot, Seeds }
import ./percent { Percent }

pub type WholePercent = Int where 0 <= it <= 100

// The largest gap that's allowed between the best and worst of `trays` trays of `tray_size` seeds,
// when the average rate is from `rate_from` to `rate_to`, both included.
pub data Row {
  trays: Seeds,
  tray_size: Seeds,
  rate_from: WholePercent,
  rate_to: WholePercent,
  max_gap: Percent,
} where rate_from <= rate_to

pub type Table { pub readonly rows: List<Row> = [] }
  // The table never has two answers for one lot.
  claim every i in 0..@rows.size {
    every j in 0..i { not overlap(@rows[i], @rows[j]) }
  }

// `earlier` is the position of the row that's in the way.
pub data Overlap { earlier: Size }

pub type Verdict = pass(Comparison) | retest(Comparison) | not_covered(Uncovered)

// `gap` is rounded up, so it's above `allowed` just when the exact gap is.
pub data Comparison { gap: Percent, allowed: Percent }

pub type Uncovered = unequal_trays | no_row(Lookup)

// What the table is asked about a lot.
pub data Lookup { trays: Size, tray_size: Seeds, average: WholePercent }

// A row covers a lot if the trays match in number and size, and the average rate rounds into the
// row's range.
pub spec fn covers(row: Row, lot: Lot) -> Bool {
  sown = lot.trays.sum(tray => tray.sown)
  sprouted = lot.trays.sum(tray => tray.sprouted)
  lot.trays.size == row.trays
    and lot.trays.all(tray => tray.sown == row.tray_size)
    and (2 * row.rate_from - 1) * sown <= 200 * sprouted < (2 * row.rate_to + 1) * sown
}

// Whether no two trays of a lot that `row` covers differ by more than it allows.
pub spec fn trays_agree(row: Row, lot: Lot) -> Bool {
  every a in lot.trays {
    every b in lot.trays {
      (a.sprouted - b.sprouted) * percent.whole <= row.max_gap.units * row.tray_size
    }
  }
}

// Whether a row covers the lot, and its trays agree as well as that row asks.
pub spec fn Table.allows(self, lot: Lot) -> Bool {
  @rows.any(row => covers(row, lot) and trays_agree(row, lot))
}

// Whether a row covers the lot, and two of its trays differ by more than that row allows.
pub spec fn Table.demands_retest(self, lot: Lot) -> Bool {
  @rows.any(row => covers(row, lot) and not trays_agree(row, lot))
}

// Whether `gap` is the widest difference between two of the lot's trays, in percentage points,
// rounded up. It's meant for a lot whose trays are all of one size.
pub spec fn is_gap_of(gap: Percent, lot: Lot) -> Bool {
  is_wide_enough = every a in lot.trays {
    every b in lot.trays { (a.sprouted - b.sprouted) * 10_000 <= gap.units * a.sown }
  }

  is_no_wider = any a in lot.trays {
    any b in lot.trays {
      (a.sprouted - b.sprouted) * 10_000 > (gap.units - 1) * a.sown
    }
  }

  is_wide_enough and is_no_wider
}

// Whether `reason` says what's so about the lot.
pub spec fn is_true_of(reason: Uncovered, lot: Lot) -> Bool {
  sown = lot.trays.sum(tray => tray.sown)
  sprouted = lot.trays.sum(tray => tray.sprouted)
  match reason {
    :unequal_trays => lot.trays.any(tray => tray.sown != lot.trays[0].sown)
    :no_row(lookup) => lookup.trays == lot.trays.size
      and lot.trays.all(tray => tray.sown == lookup.tray_size)
      and (2 * lookup.average - 1) * sown <= 200 * sprouted < (2 * lookup.average + 1) * sown
  }
}

fn overlap(a: Row, b: Row) -> Bool {
  a.trays == b.trays
    and a.tray_size == b.tray_size
    and a.rate_from <= b.rate_to
    and b.rate_from <= a.rate_to
}

pub fn Table.new() -> Table { Table {} }

pub fn Table.add(edit self, row: Row) {
  claim fails == (old @rows).any(other => overlap(row, other))
  claim @rows == if succeeds { old @rows + [row] } else { old @rows }

  if @rows.find_where(other => overlap(row, other)) is some(earlier) { fail Overlap { earlier } }
  @rows.push(row)
}

// Returns the rate to the nearest whole percent. A half goes up.
fn average(total: Count) -> WholePercent {
  claim (2 * result - 1) * total.sown <= 200 * total.sprouted < (2 * result + 1) * total.sown

  (200 * total.sprouted + total.sown) / (2 * total.sown)
}

fn Row.answers(self, lookup: Lookup) -> Bool {
  @trays == lookup.trays
    and @tray_size == lookup.tray_size
    and @rate_from <= lookup.average <= @rate_to
}

pub fn Table.judge(self, lot: Lot) -> Verdict {
  claim (result is :not_covered(_)) == not @rows.any(row => covers(row, lot))
  claim every row in @rows {
    if covers(row, lot) {
      if trays_agree(row, lot) { result is :pass(_) } else { result is :retest(_) }
    }
  }

  // The figures that are printed beside a verdict never contradict it.
  claim if result is :pass(shown) { shown.gap <= shown.allowed }
  claim if result is :retest(shown) { shown.gap > shown.allowed }

  // They're the lot's own gap and the covering row's allowance, and a reason is a true one.
  claim if result is :pass(shown) | :retest(shown) {
    is_gap_of(shown.gap, lot) and every row in @rows {
      if covers(row, lot) { shown.allowed == row.max_gap }
    }
  }

  claim if result is :not_covered(reason) { is_true_of(reason, lot) }

  tray_size = lot.tray_size() else return :not_covered(:unequal_trays)
  lookup = Lookup { trays: lot.trays.size, tray_size, average: average(lot.total) }
  row = @rows.first_where(each_row => each_row.answers(lookup))
    else return :not_covered(:no_row(lookup))

  comparison = Comparison { gap: percent.rounded_up(lot.spread(), tray_size), allowed: row.max_gap }
  if comparison.gap > comparison.allowed { :retest(comparison) } else { :pass(comparison) }
}
