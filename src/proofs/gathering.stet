part of gathering

// A tray is added to its own lot, and to no other.
proof fn one_more_tray(trays: [Tray], tray: Tray) {
  claim trays_for(tray.lot, trays + [tray]) == trays_for(tray.lot, trays) + [tray]
  claim every name: Text {
    if name != tray.lot { trays_for(name, trays + [tray]) == trays_for(name, trays) }
  }
}

// Later trays can only add to a lot's seeds.
proof fn seeds_only_grow(name: Str, trays: [Tray], end: Int) {
  require 0 <= end <= trays.size
  claim seeds_for(name, trays[..end]) <= seeds_for(name, trays)
}
