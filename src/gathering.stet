// Gathers the trays of a file into lots, and each lot's into its tests.
part proofs/gathering

import ./lots { Count, Group, Lot, Seeds, Test, TestNumber, max_seeds }
import ./names { key_of }
import ./sheet { Mistake }

// One row of the trays file. `test` is none if the file has no such column.
pub data Tray { lot: Text, test: TestNumber?, label: Text, count: Count, line: Size }

pub fn Tray.test_number(self) -> TestNumber {
  claim if @test is some(number) { result == number } else { result == 1 }

  @test else 1
}

// The trays that name this lot, in their order.
pub spec fn trays_for(name: Str, trays: [Tray]) -> [Tray] { trays.filter(tray => tray.lot == name) }

// Whether each of these trays counts once, in its own test of the lot, and nothing else is counted.
pub spec fn has_tests_of(lot: Lot, trays: [Tray]) -> Bool {
  trays.all(tray => tray.test_number() <= lot.tests.size) and every test in lot.tests {
    test.trays.counts
      == trays.filter(tray => tray.test_number() == test.number).map(tray => tray.count)
  }
}

// Whether every tray counts once, toward its own lot and test, and nothing else is counted.
pub spec fn are_lots_of(found: [Lot], trays: [Tray]) -> Bool {
  has_each_lot = every tray in trays { found.any(lot => lot.name == tray.lot) }
  has_none_twice = every i in 0..found.size {
    every j in 0..i { found[i].name != found[j].name }
  }

  has_each_lot
    and has_none_twice
    and every lot in found { has_tests_of(lot, trays_for(lot.name, trays)) }
}

// Whether two rows are for one tray, or spell one lot in two ways.
pub spec fn clash(a: Tray, b: Tray) -> Bool {
  is_one_tray = a.test_number() == b.test_number() and key_of(a.label) == key_of(b.label)
  key_of(a.lot) == key_of(b.lot) and (a.lot != b.lot or is_one_tray)
}

pub spec fn is_free_of_clashes(trays: [Tray]) -> Bool {
  every i in 0..trays.size {
    every j in 0..i { not clash(trays[i], trays[j]) }
  }
}

pub spec fn seeds_for(name: Str, trays: [Tray]) -> Int {
  trays_for(name, trays).sum(tray => tray.count.sown)
}

// Whether the tests of these trays count up from 1, with none missing.
pub spec fn has_every_test(trays: [Tray]) -> Bool {
  every tray in trays {
    every number in 1..tray.test_number() { trays.any(other => other.test_number() == number) }
  }
}

// Whether there are some trays, none of them clash, and no lot is too large to count or has a test
// missing. It repeats `max_seeds` on purpose, so that a slip in that constant fails the proof.
pub spec fn are_usable(trays: [Tray]) -> Bool {
  trays.size > 0
    and is_free_of_clashes(trays)
    and every tray in trays { seeds_for(tray.lot, trays) <= 100_000_000_000_000 }
    and every tray in trays { has_every_test(trays_for(tray.lot, trays)) }
}

// Returns the lots in the order that they first appear. A lot's trays needn't be next to each
// other.
pub fn gather(trays: [Tray]) -> List<Lot> {
  claim if succeeds { are_lots_of(result, trays) }

  // A tray can't count twice by being listed twice, and good trays are never refused.
  claim succeeds == are_usable(trays)

  var so_far = Gathering {}
  for at, tray in trays {
    invariant so_far.trays == trays[..at]

    proof seeds_only_grow(tray.lot, trays, at + 1)
    so_far.add(tray)
  }

  // Otherwise an empty export would look like a run in which every lot passed.
  if trays.is_empty() { fail Mistake { line: 1, message: "there are no trays" } }
  piles = so_far.piles.values()

  // Each tray's lot has a pile, so what's true of all the piles is true of all the lots.
  prove every tray in trays {
    piles.any(pile => pile.name == tray.lot and pile.trays == trays_for(tray.lot, trays))
      and seeds_for(tray.lot, trays) <= max_seeds
  }

  piles.map(pile => pile.lot())
}

// The trays of one lot that have been read so far, and the number of seeds in them.
data Pile { name: Text, trays: List<Tray>, sown: Seeds }

// The piles that `trays` make, by the keys of their names, and the line that each of those trays is
// on.
type Gathering {
  trays: ProofOnly<List<Tray>> = proof_only([]),
  piles: Map<Text, Pile> = Map(),
  tray_lines: Map<(Text, TestNumber, Text), Size> = Map(),
}
  claim is_free_of_clashes(@trays)
  claim every key, pile in @piles { key == key_of(pile.name) }
  claim every _, pile in @piles {
    pile.trays.size > 0
      and pile.trays == trays_for(pile.name, @trays)
      and pile.sown == seeds_for(pile.name, @trays)
  }
  claim every tray in @trays {
    @piles.get(key_of(tray.lot)) is some(pile) and pile.name == tray.lot
  }
  claim every key: (Text, TestNumber, Text) {
    @tray_lines.has(key)
      == @trays.any(tray => key == (key_of(tray.lot), tray.test_number(), key_of(tray.label)))
  }

fn Gathering.add(edit self, tray: Tray) {
  claim if succeeds { @trays == old @trays + [tray] }
  claim if fails {
    (old @trays).any(earlier => clash(tray, earlier))
      or seeds_for(tray.lot, old @trays) + tray.count.sown > max_seeds
  }

  lot_key = key_of(tray.lot)
  tray_key = (lot_key, tray.test_number(), key_of(tray.label))
  if @tray_lines.get(tray_key) is some(line) {
    in_test = if tray.test is some(number) { " in test {number}" } else { "" }
    fail tray.mistake(
      "tray \"{tray.label}\" of lot \"{tray.lot}\"{in_test} is already on line {line}"
    )
  }

  proof one_more_tray(@trays, tray)
  prove if not @piles.has(lot_key) { trays_for(tray.lot, @trays).size == 0 }
  if edit @piles.get(lot_key) is some(pile) {
    prove @trays.any(earlier => earlier.lot == pile.name)
    prove key_of(pile.name) == lot_key
    prove if pile.name != tray.lot { @trays.any(earlier => clash(tray, earlier)) }
    pile.add(tray)
  } else {
    @piles[lot_key] = Pile { name: tray.lot, trays: [tray], sown: tray.count.sown }
  }

  @tray_lines[tray_key] = tray.line
  @trays = proof_only(@trays + [tray])
}

fn Pile.add(edit self, tray: Tray) {
  claim fails == (tray.lot != old @name or old @sown + tray.count.sown > max_seeds)

  // It's not safe to guess whether "a1" is the lot "A1". Either mistake could let a lot pass.
  if tray.lot != @name {
    hint = "case, spaces, dashes and hidden characters count"
    fail tray.mistake("lot \"{tray.lot}\" is written \"{@name}\" above ({hint})")
  }

  @sown = Seeds.of(@sown + tray.count.sown)
    else fail tray.mistake("lot \"{tray.lot}\" has more than {max_seeds.with_commas()} seeds")
  @trays.push(tray)
}

fn Pile.lot(self) -> Lot {
  require @trays.size > 0
  claim succeeds == has_every_test(@trays)
  claim if succeeds { result.name == @name and has_tests_of(result, @trays) }

  var tests = List<Test>()
  while @trays.first_where(tray => tray.test_number() > tests.size) is some(later) {
    number = tests.size + 1
    counts = @trays.filter_map(tray => if tray.test_number() == number { tray.count } else { none })
    if counts.is_empty() {
      fail later.mistake("lot \"{@name}\" has a test {later.test_number()}, but no test {number}")
    }

    tests.push(Test { number, trays: Group(counts) })
  }

  Lot { name: @name, tests }
}

fn Tray.mistake(self, take message: Text) -> Mistake { Mistake { line: @line, message } }
