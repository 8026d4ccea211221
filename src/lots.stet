// A lot of seed, its tests, and the trays that were sown for each.
import ./percent { Percent, WholePercent }

// This is no rule of the lab's. It keeps a count times `percent.max_units` inside an Int.
pub const max_seeds = 100_000_000_000_000

pub type Seeds = Int where 0 <= it <= max_seeds

// How many seeds were sown and how many of them sprouted, in one tray or in several together.
pub data Count { sown: Seeds, sprouted: Seeds } where sown > 0, sprouted <= sown

// Counts that ought to agree with each other, which are one test's trays or several tests' totals.
pub type Group { pub readonly counts: List<Count>, pub readonly total: Count }
  claim @counts.size > 0
  claim @total.sown == @counts.sum(count => count.sown)
  claim @total.sprouted == @counts.sum(count => count.sprouted)

pub const max_tests = 9

pub type TestNumber = Int where 1 <= it <= max_tests

pub data Test { number: TestNumber, trays: Group }

// The tests count up from 1, with none missing.
pub data Lot { name: Text, tests: List<Test> }
  where 1 <= tests.size <= max_tests, every at, test in tests { test.number == at + 1 }

pub fn Lot.latest(self) -> read Test {
  claim @tests.has(result) and @tests.all(test => test.number <= result.number)

  @tests[@tests.size - 1]
}

pub fn Count.rate(self) -> Percent {
  // This spells out twice `percent.max_units` on purpose, so that a slip in it fails the proof.
  claim (2 * result.units - 1) * @sown <= 20_000 * @sprouted < (2 * result.units + 1) * @sown

  percent.nearest(@sprouted, @sown)
}

// Returns the rate to the nearest whole percent. A half goes up. Rounding `rate()` again would take
// 89.496 up to 90.
pub fn Count.whole_rate(self) -> WholePercent {
  claim (2 * result - 1) * @sown <= 200 * @sprouted < (2 * result + 1) * @sown

  (200 * @sprouted + @sown) / (2 * @sown)
}

// The counts come from one lot, so their total is within `max_seeds`.
pub fn Group.new(take counts: List<Count>) -> Group {
  require counts.size > 0
  claim result.counts == old counts

  sown = counts.sum(count => Int(count.sown))
  sprouted = counts.sum(count => Int(count.sprouted))
  Group { counts, total: Count { sown, sprouted } }
}

// Returns the number of seeds sown for each count, or none if they differ.
pub fn Group.seeds_each(self) -> Seeds? {
  claim if result is some(size) { @counts.all(count => count.sown == size) }
  claim if result is none { @counts.any(count => count.sown != @counts[0].sown) }

  size = @counts[0].sown
  if @counts.all(count => count.sown == size) { size } else { none }
}

// Returns how many more seeds sprouted in the highest count than in the lowest.
pub fn Group.spread(self) -> Seeds {
  claim every a in @counts {
    every b in @counts { a.sprouted - b.sprouted <= result }
  }

  claim any a in @counts {
    any b in @counts { a.sprouted - b.sprouted == result }
  }

  best = @counts.max_by(count => count.sprouted) else panic("a group has a count")
  worst = @counts.min_by(count => count.sprouted) else panic("a group has a count")
  best.sprouted - worst.sprouted
}
