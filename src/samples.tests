// Helpers that several modules' tests share.
import ./inputs
import ./lots { Count, Group, Lot, Seeds, Test }
import ./tolerance { Table }

// Returns trays that all have `size` seeds.
pub fn group_of(size: Seeds, sprouted: [Int]) -> Group {
  Group(sprouted.map(each_count => Count { sown: size, sprouted: each_count }))
}

pub fn lot_with(tests: [Group]) -> Lot {
  Lot {
    name: "A",
    tests: List.filled_by(tests.size, at => Test { number: at + 1, trays: tests[at] }),
  }
}

// Returns a lot of one test.
pub fn lot_of(size: Seeds, sprouted: [Int]) -> Lot { lot_with([group_of(size, sprouted)]) }

pub const between_text = """
  tests,seeds_per_test,rate_from,rate_to,max_gap
  2,400,90,100,4
  2,400,80,89,5
  3,400,90,100,4.5
  3,400,75,89,6
  4,400,75,100,7
  """

pub fn between_table() -> Table { inputs.parse_table(between_text, :tests) }
