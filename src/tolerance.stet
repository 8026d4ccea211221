// A tolerance table of the lab's, and whether a group of counts agrees by it.
import ./lots { Count, Group, Seeds }
import ./percent { Percent, WholePercent }

// The largest gap that's allowed between the best and worst of `replicates` counts of `seeds_each`
// seeds, when the average rate is from `rate_from` to `rate_to`, both included.
pub data Row {
  replicates: Size,
  seeds_each: Seeds,
  rate_from: WholePercent,
  rate_to: WholePercent,
  max_gap: Percent,
} where rate_from <= rate_to

pub type Table { pub readonly rows: List<Row> = [] }
  // The table never has two answers for one group.
  claim every i in 0..@rows.size {
    every j in 0..i { not overlap(@rows[i], @rows[j]) }
  }

// `earlier` is the position of the row that's in the way.
pub data Overlap { earlier: Size }

// What a table says about one test's trays, or about some tests. It takes more to pass a lot.
pub type Agreement = agree(Comparison) | disagree(Comparison) | not_covered(Uncovered)

// `gap` is rounded up, so it's above `allowed` just when the exact gap is.
pub data Comparison { gap: Percent, allowed: Percent }

pub type Uncovered = unequal_sizes | no_row(Lookup)

// What the table is asked about a group.
pub data Lookup { replicates: Size, seeds_each: Seeds, average: WholePercent }

// A row covers counts that match it in number and size, if their average rate rounds into its
// range.
pub spec fn covers(row: Row, counts: [Count]) -> Bool {
  sown = counts.sum(count => count.sown)
  sprouted = counts.sum(count => count.sprouted)
  counts.size == row.replicates
    and counts.all(count => count.sown == row.seeds_each)
    and (2 * row.rate_from - 1) * sown <= 200 * sprouted < (2 * row.rate_to + 1) * sown
}

// Whether no two of the counts that `row` covers differ by more than it allows. This and
// `is_gap_of` repeat `percent.max_units` on purpose, so that a slip in that constant fails the
// proof.
pub spec fn agree(row: Row, counts: [Count]) -> Bool {
  every a in counts {
    every b in counts {
      (a.sprouted - b.sprouted) * 10_000 <= row.max_gap.units * row.seeds_each
    }
  }
}

pub spec fn Table.has_row_for(self, counts: [Count]) -> Bool {
  @rows.any(row => covers(row, counts))
}

// Whether a row covers the counts, and they agree as well as that row asks.
pub spec fn Table.allows(self, counts: [Count]) -> Bool {
  @rows.any(row => covers(row, counts) and agree(row, counts))
}

// Whether a row covers the counts, and two of them differ by more than that row allows.
pub spec fn Table.demands_retest(self, counts: [Count]) -> Bool {
  @rows.any(row => covers(row, counts) and not agree(row, counts))
}

// Whether `gap` is the widest difference between two of the counts, in percentage points, rounded
// up. It's meant for counts that are all of one size.
pub spec fn is_gap_of(gap: Percent, counts: [Count]) -> Bool {
  is_wide_enough = every a in counts {
    every b in counts { (a.sprouted - b.sprouted) * 10_000 <= gap.units * a.sown }
  }

  is_no_wider = any a in counts {
    any b in counts {
      (a.sprouted - b.sprouted) * 10_000 > (gap.units - 1) * a.sown
    }
  }

  is_wide_enough and is_no_wider
}

// Whether `reason` says what's so about the counts.
pub spec fn is_true_of(reason: Uncovered, counts: [Count]) -> Bool {
  sown = counts.sum(count => count.sown)
  sprouted = counts.sum(count => count.sprouted)
  match reason {
    :unequal_sizes => counts.any(count => count.sown != counts[0].sown)
    :no_row(lookup) => lookup.replicates == counts.size
      and counts.all(count => count.sown == lookup.seeds_each)
      and (2 * lookup.average - 1) * sown <= 200 * sprouted < (2 * lookup.average + 1) * sown
  }
}

// Whether `agreement` is what the table says of these counts, with true figures or a true reason.
pub spec fn Table.gives(self, agreement: Agreement, counts: [Count]) -> Bool {
  (agreement is :agree(_)) == @allows(counts)
    and (agreement is :disagree(_)) == @demands_retest(counts)
    and match agreement {
      :agree(shown) | :disagree(shown) => is_gap_of(shown.gap, counts)
        and (agreement is :agree(_)) == (shown.gap <= shown.allowed)
        and @rows.any(row => covers(row, counts) and shown.allowed == row.max_gap)
      :not_covered(reason) => not @has_row_for(counts) and is_true_of(reason, counts)
    }
}

fn overlap(a: Row, b: Row) -> Bool {
  a.replicates == b.replicates
    and a.seeds_each == b.seeds_each
    and a.rate_from <= b.rate_to
    and b.rate_from <= a.rate_to
}

pub fn Table.new() -> Table { Table {} }

pub fn Table.add(edit self, row: Row) {
  claim fails == (old @rows).any(other => overlap(row, other))
  claim @rows == if succeeds { old @rows + [row] } else { old @rows }

  if @rows.find_where(other => overlap(row, other)) is some(earlier) { fail Overlap { earlier } }
  @rows.push(row)
}

fn Row.answers(self, lookup: Lookup) -> Bool {
  @replicates == lookup.replicates
    and @seeds_each == lookup.seeds_each
    and @rate_from <= lookup.average <= @rate_to
}

pub fn Table.judge(self, group: Group) -> Agreement {
  claim @gives(result, group.counts)

  // `gives` asks only that some covering row has this allowance. No other row has a different one.
  claim if result is :agree(shown) | :disagree(shown) {
    every row in @rows {
      if covers(row, group.counts) { shown.allowed == row.max_gap }
    }
  }

  seeds_each = group.seeds_each() else return :not_covered(:unequal_sizes)
  lookup = Lookup { replicates: group.counts.size, seeds_each, average: group.total.whole_rate() }
  row = @rows.first_where(each_row => each_row.answers(lookup))
    else return :not_covered(:no_row(lookup))

  comparison = Comparison {
    gap: percent.rounded_up(group.spread(), seeds_each),
    allowed: row.max_gap,
  }

  if comparison.gap > comparison.allowed { :disagree(comparison) } else { :agree(comparison) }
}
