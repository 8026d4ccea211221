// Helpers that several modules' tests share.
import ./lots { Count, Group, Lot, Seeds }

// Returns trays that all have `size` seeds.
pub fn group_of(size: Seeds, sprouted: [Int]) -> Group {
  Group(sprouted.map(each_count => Count { sown: size, sprouted: each_count }))
}

pub fn lot_of(size: Seeds, sprouted: [Int]) -> Lot {
  Lot { name: "A", trays: group_of(size, sprouted) }
}
