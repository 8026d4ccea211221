// Helpers that several modules' tests share.
import ./inputs
import ./lots { Count, Group, Lot, Seeds, Test }
import ./verdicts { Tables }
import ./sheet { Mistake }
import ./tolerance { Table }

// Returns trays that all have `size` seeds.
pub fn group_of(size: Seeds, sprouted: [Int]) -> Group {
  Group(sprouted.map(each_count => Count { sown: size, sprouted: each_count }))
}

pub fn lot_with(tests: [Group]) -> Lot {
  Lot {
    name: "A",
    tests: List.filled_by(tests.size, at => Test { number: at + 1, trays: tests[at] }),
  }
}

// Returns a lot of one test.
pub fn lot_of(size: Seeds, sprouted: [Int]) -> Lot { lot_with([group_of(size, sprouted)]) }

// The tables that every test uses, unless it's about another. Tests rely on their holes too, such
// as 4 x 100 seeds at 50% and 3 x 100 at 87%.
pub const lab_table_text = """
  trays,seeds_per_tray,rate_from,rate_to,max_gap
  2,5,0,90,20
  2,100,0,100,10
  3,100,90,100,10
  4,30,80,100,16.6
  4,100,95,100,8
  4,100,90,94,11
  4,100,80,89,14
  4,100,60,79,18
  8,100,0,100,20

  """

pub const lab_between_text = """
  tests,seeds_per_test,rate_from,rate_to,max_gap
  2,10,0,60,10
  2,200,0,100,5
  2,400,90,100,4
  2,400,80,89,5
  3,400,90,100,4.5
  3,400,75,89,6
  4,400,75,100,7

  """

pub fn between_table() -> Table { inputs.parse_table(lab_between_text, :tests) }

pub fn lab_tables() -> Tables {
  Tables { trays: inputs.parse_table(lab_table_text, :trays), tests: between_table() }
}

// The files that README.md's examples use.
pub const sample_table: [u8] = embed "../samples/table.csv"
pub const sample_between: [u8] = embed "../samples/between.csv"
pub const sample_retests: [u8] = embed "../samples/retests.csv"
pub const sample_trays: [u8] = embed "../samples/trays.csv"

// The kinds of file, of which the first two are the trays file without and with a test column.
pub table Format | header: Str {
  trays          | "lot,tray,sown,sprouted\n"
  tests          | "lot,test,tray,sown,sprouted\n"
  tolerances     | "trays,seeds_per_tray,rate_from,rate_to,max_gap\n"
  between        | "tests,seeds_per_test,rate_from,rate_to,max_gap\n"
}

// One test of a lot, with a number of seeds for each of its trays.
pub data Sowing {
  lot: Text,
  test: Int? = none,
  sprouted: List<Int>,
  sown: List<Int> = [100, 100, 100, 100],
}

// It passes by the lab's table, with a gap that equals the allowance.
pub fn passing_lot() -> Sowing { Sowing { lot: "A", sprouted: [2, 3], sown: [5, 5] } }

// Returns a well-formed trays file, which has a test column if the sowings have numbers. A test
// that's about the text of a file writes that out instead.
pub fn trays_file(sowings: [Sowing]) -> Text {
  format: Format = if sowings[0].test is none { :trays } else { :tests }
  var text = copy format.header
  for sowing in sowings {
    test_cell = if sowing.test is some(number) { "{number}," } else { "" }
    for at, sprouted in sowing.sprouted {
      text.add("{sowing.lot},{test_cell}{at + 1},{sowing.sown[at]},{sprouted}\n")
    }
  }

  text
}

// Returns the line and the message of the mistake that `read_file` finds, or "none".
pub fn mistake_from<T: Owned>(read_file: fn() -> T fails Mistake) -> Text {
  _ = read_file() catch e { return "{e.line}: {e.message}" }
  "none"
}

// The same, for a file that has these rows under its usual header.
pub fn mistake_in(format: Format, rows: Str) -> Text {
  text = format.header + rows
  match format {
    :trays | :tests => mistake_from(() => inputs.parse_lots(text))
    :tolerances => mistake_from(() => inputs.parse_table(text, :trays))
    :between => mistake_from(() => inputs.parse_table(text, :tests))
  }
}
