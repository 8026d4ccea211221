// Helpers that several modules' tests share.
import ./inputs
import ./lots { Count, Group, Lot, Seeds, Test }
import ./retests { Tables }
import ./sheet { Mistake }
import ./tolerance { Table }

// Returns trays that all have `size` seeds.
pub fn group_of(size: Seeds, sprouted: [Int]) -> Group {
  Group(sprouted.map(each_count => Count { sown: size, sprouted: each_count }))
}

pub fn lot_with(tests: [Group]) -> Lot {
  Lot {
    name: "A",
    tests: List.filled_by(tests.size, at => Test { number: at + 1, trays: tests[at] }),
  }
}

// Returns a lot of one test.
pub fn lot_of(size: Seeds, sprouted: [Int]) -> Lot { lot_with([group_of(size, sprouted)]) }

pub const lab_table_text = """
  trays,seeds_per_tray,rate_from,rate_to,max_gap
  4,100,95,100,8
  4,100,90,94,11
  4,100,80,89,14
  4,100,60,79,18
  2,100,80,100,10
  """

pub const lab_between_text = """
  tests,seeds_per_test,rate_from,rate_to,max_gap
  2,400,90,100,4
  2,400,80,89,5
  3,400,90,100,4.5
  3,400,75,89,6
  4,400,75,100,7
  """

pub fn between_table() -> Table { inputs.parse_table(lab_between_text, :tests) }

pub fn lab_tables() -> Tables {
  Tables { trays: inputs.parse_table(lab_table_text, :trays), tests: between_table() }
}

// The kinds of file, of which the first two are the trays file without and with a test column.
pub table Format | header: Str {
  trays          | "lot,tray,sown,sprouted\n"
  tests          | "lot,test,tray,sown,sprouted\n"
  tolerances     | "trays,seeds_per_tray,rate_from,rate_to,max_gap\n"
  between        | "tests,seeds_per_test,rate_from,rate_to,max_gap\n"
}

// Returns the line and the message of the mistake that `read_file` finds, or "none".
pub fn mistake_from<T: Owned>(read_file: fn() -> T fails Mistake) -> Text {
  _ = read_file() catch e { return "{e.line}: {e.message}" }
  "none"
}

// The same, for a file that has these rows under its usual header.
pub fn mistake_in(format: Format, rows: Str) -> Text {
  text = format.header + rows
  match format {
    :trays | :tests => mistake_from(() => inputs.parse_lots(text))
    :tolerances => mistake_from(() => inputs.parse_table(text, :trays))
    :between => mistake_from(() => inputs.parse_table(text, :tests))
  }
}
