part of gathering

// A tray adds its count to its own lot, and to no other.
proof fn one_more_tray(trays: [Tray], tray: Tray) {
  claim counts_for(tray.lot, trays + [tray]) == counts_for(tray.lot, trays) + [tray.count]
  claim every name: Text {
    if name != tray.lot { counts_for(name, trays + [tray]) == counts_for(name, trays) }
  }
}

// Later trays can only add to a lot's seeds.
proof fn seeds_only_grow(name: Str, trays: [Tray], end: Int) {
  require 0 <= end <= trays.size
  claim seeds_for(name, trays[..end]) <= seeds_for(name, trays)
}
