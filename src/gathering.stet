// Gathers the trays of a file into lots.
import unicode
import ./lots { Count, Lot, max_seeds }
import ./sheet { Mistake }

// One row of the trays file.
pub data Tray { lot: Text, label: Text, count: Count, line: Size }

// The counts of the trays that name this lot, in their order.
pub spec fn counts_for(name: Str, trays: [Tray]) -> [Count] {
  trays.filter(tray => tray.lot == name).map(tray => tray.count)
}

// Whether every tray counts once, toward its own lot, and nothing else is counted.
pub spec fn are_lots_of(found: [Lot], trays: [Tray]) -> Bool {
  has_each_lot = every tray in trays { found.any(lot => lot.name == tray.lot) }
  has_none_twice = every i in 0..found.size {
    every j in 0..i { found[i].name != found[j].name }
  }

  has_each_lot
    and has_none_twice
    and every lot in found { lot.trays == counts_for(lot.name, trays) }
}

// Returns the lots in the order that they first appear. A lot's trays needn't be next to each
// other.
pub fn gather(trays: [Tray]) -> List<Lot> {
  claim if succeeds { are_lots_of(result, trays) and result.size > 0 }

  var lots_by_key = Map<Text, Lot>(), tray_lines = Map<(Text, Text), Size>()
  for at, tray in trays {
    invariant every key, lot in lots_by_key { key == unicode.name_key(lot.name) }
    invariant every _, lot in lots_by_key { lot.trays == counts_for(lot.name, trays[..at]) }
    invariant every done in trays[..at] {
      lots_by_key.get(unicode.name_key(done.lot)) is some(lot) and lot.name == done.lot
    }

    lot_key = unicode.name_key(tray.lot)
    tray_key = (lot_key, unicode.name_key(tray.label))
    if tray_lines.get(tray_key) is some(line) {
      fail tray.mistake("tray \"{tray.label}\" of lot \"{tray.lot}\" is already on line {line}")
    }

    tray_lines[tray_key] = tray.line
    if edit lots_by_key.get(lot_key) is some(lot) {
      add_tray(edit lot, tray)
    } else {
      lots_by_key[lot_key] = Lot(tray.lot, tray.count)
    }
  }

  // Otherwise an empty export would look like a run in which every lot passed.
  if lots_by_key.is_empty() { fail Mistake { line: 1, message: "there are no trays" } }
  lots_by_key.values()
}

fn add_tray(edit lot: Lot, tray: Tray) {
  // It's not safe to guess whether "a1" is the lot "A1". Either mistake could let a lot pass.
  if tray.lot != lot.name {
    fail tray.mistake("lot \"{tray.lot}\" is written \"{lot.name}\" above")
  }

  lot.add(tray.count) catch _ {
    fail tray.mistake("lot \"{tray.lot}\" has more than {max_seeds.with_commas()} seeds")
  }
}

fn Tray.mistake(self, take message: Text) -> Mistake { Mistake { line: @line, message } }
