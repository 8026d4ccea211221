// Gathers the trays of a file into lots.
part proofs/gathering

import ./lots { Count, Group, Lot, Seeds, Test, max_seeds }
import ./names { key_of }
import ./sheet { Mistake }

// One row of the trays file.
pub data Tray { lot: Text, label: Text, count: Count, line: Size }

// The trays that name this lot, in their order.
pub spec fn trays_for(name: Str, trays: [Tray]) -> [Tray] { trays.filter(tray => tray.lot == name) }

// Whether every tray counts once, toward its own lot, and nothing else is counted.
pub spec fn are_lots_of(found: [Lot], trays: [Tray]) -> Bool {
  has_each_lot = every tray in trays { found.any(lot => lot.name == tray.lot) }
  has_none_twice = every i in 0..found.size {
    every j in 0..i { found[i].name != found[j].name }
  }

  has_each_lot and has_none_twice and every lot in found {
    lot.latest().trays.counts == trays_for(lot.name, trays).map(tray => tray.count)
  }
}

// Whether two rows are for one tray, or spell one lot in two ways.
pub spec fn clash(a: Tray, b: Tray) -> Bool {
  key_of(a.lot) == key_of(b.lot) and (a.lot != b.lot or key_of(a.label) == key_of(b.label))
}

pub spec fn is_free_of_clashes(trays: [Tray]) -> Bool {
  every i in 0..trays.size {
    every j in 0..i { not clash(trays[i], trays[j]) }
  }
}

pub spec fn seeds_for(name: Str, trays: [Tray]) -> Int {
  trays_for(name, trays).sum(tray => tray.count.sown)
}

// Whether there are some trays, none of them clash, and no lot is too large to count.
pub spec fn are_usable(trays: [Tray]) -> Bool {
  trays.size > 0
    and is_free_of_clashes(trays)
    and every tray in trays { seeds_for(tray.lot, trays) <= 100_000_000_000_000 }
}

// Returns the lots in the order that they first appear. A lot's trays needn't be next to each
// other.
pub fn gather(trays: [Tray]) -> List<Lot> {
  claim if succeeds { are_lots_of(result, trays) }

  // A tray can't count twice by being listed twice, and good trays are never refused.
  claim succeeds == are_usable(trays)

  var so_far = Gathering {}
  for at, tray in trays {
    invariant so_far.trays == trays[..at]

    proof seeds_only_grow(tray.lot, trays, at + 1)
    so_far.add(tray)
  }

  // Otherwise an empty export would look like a run in which every lot passed.
  if trays.is_empty() { fail Mistake { line: 1, message: "there are no trays" } }
  so_far.piles.values().map(pile => pile.lot())
}

// The trays of one lot that have been read so far, and the number of seeds in them.
data Pile { name: Text, trays: List<Tray>, sown: Seeds }

// The piles that `trays` make, by the keys of their names, and the line that each of those trays is
// on.
type Gathering {
  trays: ProofOnly<List<Tray>> = proof_only([]),
  piles: Map<Text, Pile> = Map(),
  tray_lines: Map<(Text, Text), Size> = Map(),
}
  claim is_free_of_clashes(@trays)
  claim every key, pile in @piles { key == key_of(pile.name) }
  claim every _, pile in @piles {
    pile.trays.size > 0
      and pile.trays == trays_for(pile.name, @trays)
      and pile.sown == seeds_for(pile.name, @trays)
  }
  claim every tray in @trays {
    @piles.get(key_of(tray.lot)) is some(pile) and pile.name == tray.lot
  }
  claim every key: (Text, Text) {
    @tray_lines.has(key) == @trays.any(tray => key == (key_of(tray.lot), key_of(tray.label)))
  }

fn Gathering.add(edit self, tray: Tray) {
  claim if succeeds { @trays == old @trays + [tray] }
  claim if fails {
    (old @trays).any(earlier => clash(tray, earlier))
      or seeds_for(tray.lot, old @trays) + tray.count.sown > max_seeds
  }

  lot_key = key_of(tray.lot)
  tray_key = (lot_key, key_of(tray.label))
  if @tray_lines.get(tray_key) is some(line) {
    fail tray.mistake("tray \"{tray.label}\" of lot \"{tray.lot}\" is already on line {line}")
  }

  proof one_more_tray(@trays, tray)
  prove if not @piles.has(lot_key) { trays_for(tray.lot, @trays).size == 0 }
  if edit @piles.get(lot_key) is some(pile) {
    prove @trays.any(earlier => earlier.lot == pile.name)
    prove key_of(pile.name) == lot_key
    prove if pile.name != tray.lot { @trays.any(earlier => clash(tray, earlier)) }
    pile.add(tray)
  } else {
    @piles[lot_key] = Pile { name: tray.lot, trays: [tray], sown: tray.count.sown }
  }

  @tray_lines[tray_key] = tray.line
  @trays = proof_only(@trays + [tray])
}

fn Pile.add(edit self, tray: Tray) {
  claim fails == (tray.lot != old @name or old @sown + tray.count.sown > max_seeds)

  // It's not safe to guess whether "a1" is the lot "A1". Either mistake could let a lot pass.
  if tray.lot != @name {
    hint = "case, spaces, dashes and hidden characters count"
    fail tray.mistake("lot \"{tray.lot}\" is written \"{@name}\" above ({hint})")
  }

  @sown = Seeds.of(@sown + tray.count.sown)
    else fail tray.mistake("lot \"{tray.lot}\" has more than {max_seeds.with_commas()} seeds")
  @trays.push(tray)
}

fn Pile.lot(self) -> Lot {
  Lot { name: @name, tests: [Test { number: 1, trays: Group(@trays.map(tray => tray.count)) }] }
}

fn Tray.mistake(self, take message: Text) -> Mistake { Mistake { line: @line, message } }
