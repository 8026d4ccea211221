part of gathering

// Later trays can only add to a lot's seeds.
proof fn seeds_only_grow(name: Str, trays: [Tray], end: Int) {
  require 0 <= end <= trays.size
  claim seeds_for(name, trays[..end]) <= seeds_for(name, trays)

  prove counts_for(name, trays) == counts_for(name, trays[..end]) + counts_for(name, trays[end..])
}
