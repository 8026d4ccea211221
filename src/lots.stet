// A lot of seed, and the trays that were sown from it.
import ./percent { Percent }

// This is no rule of the lab's. It keeps a count times `percent.whole` inside an Int.
pub const max_seeds = 100_000_000_000_000

pub type Seeds = Int where 0 <= it <= max_seeds

// How many seeds were sown and how many of them sprouted, in one tray or in a whole lot.
pub data Count { sown: Seeds, sprouted: Seeds } where sown > 0, sprouted <= sown

pub type Lot { pub readonly name: Text, pub readonly trays: List<Count>, pub readonly total: Count }
  claim @trays.size > 0
  claim @total.sown == @trays.sum(tray => tray.sown)
  claim @total.sprouted == @trays.sum(tray => tray.sprouted)

pub data TooManySeeds {}

pub fn Count.rate(self) -> Percent {
  claim (2 * result.units - 1) * @sown <= 20_000 * @sprouted < (2 * result.units + 1) * @sown

  percent.nearest(@sprouted, @sown)
}

pub fn Lot.new(take name: Text, first_tray: Count) -> Lot {
  claim result.name == old name and result.trays == [first_tray]

  Lot { name, trays: [first_tray], total: first_tray }
}

pub fn Lot.add(edit self, tray: Count) {
  claim fails == (old @total.sown + tray.sown > max_seeds)
  claim @trays == if succeeds { old @trays + [tray] } else { old @trays }

  sown = Seeds.of(@total.sown + tray.sown) else fail TooManySeeds {}
  @total = Count { sown, sprouted: @total.sprouted + tray.sprouted }
  @trays.push(tray)
}

// Returns the number of seeds sown in each tray, or none if the trays differ in size.
pub fn Lot.tray_size(self) -> Seeds? {
  claim if result is some(size) { @trays.all(tray => tray.sown == size) }
  claim if result is none { @trays.any(tray => tray.sown != @trays[0].sown) }

  size = @trays[0].sown
  if @trays.all(tray => tray.sown == size) { size } else { none }
}

// Returns how many more seeds sprouted in the tray with the most than in the one with the fewest.
pub fn Lot.spread(self) -> Seeds {
  claim every a in @trays {
    every b in @trays { a.sprouted - b.sprouted <= result }
  }

  claim any a in @trays {
    any b in @trays { a.sprouted - b.sprouted == result }
  }

  best = @trays.max_by(tray => tray.sprouted) else panic("a lot has a tray")
  worst = @trays.min_by(tray => tray.sprouted) else panic("a lot has a tray")
  best.sprouted - worst.sprouted
}
