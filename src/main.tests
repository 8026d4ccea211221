// How to run the real main on a simulated machine, and the tests of its exit codes and options.
// Those of what it reports are in end_to_end/.
import server/scenarios { CommandResult, run_command, start_command }
import ./helpers { Format, Sowing, lab_between_text, lab_table_text, passing_lot, trays_file }

// Plays the scene on a machine with three files, which are named trays, table and between.
fn with_files(trays: [u8], tolerances: [u8], between: [u8], scene: fn()) {
  files = [("trays", trays), ("table", tolerances), ("between", between)]
  scenarios.run(main, autostart: false, files: files, scene)
}

// Runs the program once, on such a machine.
pub fn germcheck(
  arguments: Str,
  trays: [u8],
  tolerances: [u8] = lab_table_text,
  between: [u8] = lab_between_text,
) -> CommandResult {
  var ran = CommandResult {}
  with_files(trays, tolerances, between, () => { ran = run_command(arguments) })
  ran
}

pub fn refusal(message: Str) -> CommandResult {
  CommandResult { exit_code: 2, stderr: "germcheck: {message}\n" }
}

// Changes one byte of a valid file, or cuts the file off there.
fn damaged(text: Str, position: u16, new_byte: u8?) -> List<u8> {
  var bytes = copy text.bytes
  index = Int(position) % bytes.size
  if new_byte is some(byte) { bytes[index] = byte } else { bytes.truncate(index) }
  bytes
}

test "a run in which every lot passes exits with 0" with scenarios {
  stdout = """
    Germination in percent, with exact two-sided 95% confidence bounds

    Lot  Trays  Sown  Sprouted   Rate  Lower  Upper    Gap  Allowed  Verdict
    A        2    10         5  50.00  18.70  81.30  20.00    20.00  pass

    1 lot: 1 within tolerance, 0 to retest, 0 not covered by the table

    """
  expect germcheck("trays --table table", trays_file([passing_lot()])) == CommandResult { stdout }
}

test "a retest, or a lot that isn't covered, exits with 1" with scenarios {
  (sprouted, verdict): (List<Int>, Str) = each(([1, 3], "RETEST"), ([3], "NOT COVERED"))
  trays = trays_file([passing_lot(), Sowing { lot: "B", sprouted, sown: [5, 5] }])
  run = germcheck("trays -t table", trays)
  expect run.exit_code == 1
  expect run.stdout.lines()[4].contains(verdict)
}

test "a report that can't be delivered exits with 3" with scenarios {
  with_files(trays_file([passing_lot()]), lab_table_text, lab_between_text, () => {
    process = start_command("trays -t table")
    process.close_output()
    expect process.wait_for_exit(1m) == 3
  })
}

test "the technician chooses the level" with scenarios {
  output = germcheck("trays -t table --confidence 99", trays_file([passing_lot()])).stdout
  expect output.contains(" 99% ") and output.contains(" 12.83 ") and output.contains(" 87.17 ")
}

test "a level that isn't a usable percentage is refused" with scenarios {
  level = each("0", "0.95", "100", "-5", "high", "99.9999999")
  run = germcheck("trays -t table -c {level}", trays_file([passing_lot()]))
  expect run.exit_code == 2 and run.stdout == "" and run.stderr.contains("--confidence")
}

test "--whole takes no value" with scenarios {
  run = germcheck("trays -t table --whole={each("yes", "1", "false")}", trays_file([passing_lot()]))
  expect run.exit_code == 2 and run.stdout == "" and run.stderr.contains("--whole")
}

test "a mistake in either file is named, and no lot gets a verdict" with scenarios {
  trays = trays_file([passing_lot()])
  expect germcheck("trays -t table", trays + "A,3,5,6")
    == refusal(`trays: line 4: sprouted must be a whole number from 0 to 5, not "6"`)
  expect germcheck("table -t trays", trays)
    == refusal("trays: line 1: the header has no column named trays")
  expect germcheck("trays -t gone", trays) == refusal("gone: no such file or folder")
}

test "the table for comparing tests is checked even if no lot needs it" with scenarios {
  trays = trays_file([Sowing { ..passing_lot(), test: 1 }])
  expect germcheck("trays -t table --between between", trays) == germcheck("trays -t table", trays)
  overlapping = Format.between.header + "2,10,0,90,20\n2,10,90,100,5"
  expect germcheck("trays -t table --between between", trays, between: overlapping)
    == refusal("between: line 3: its rates overlap those on line 2")
  expect germcheck("trays -t table --between table", trays)
    == refusal("table: line 1: the header has no column named tests")
  expect germcheck("trays -t table --between gone", trays)
    == refusal("gone: no such file or folder")
}

test "a damaged file gets a whole report or none" (is_table: Bool, position: u16, new_byte: u8?)
    with scenarios {
  trays = trays_file([passing_lot()])

  // With just the row that the lot needs, the damage always falls where it matters.
  one_row = Format.tolerances.header + "2,5,0,90,20\n"
  (name, run) = if is_table {
    ("table", germcheck("trays -t table", trays, damaged(one_row, position, new_byte)))
  } else {
    ("trays", germcheck("trays -t table", damaged(trays, position, new_byte)))
  }

  if run.exit_code == 2 {
    expect run.stdout == "" and run.stderr.starts_with("germcheck: {name}: ")
  } else {
    expect run.exit_code <= 1 and run.stderr == "" and run.stdout.ends_with("by the table\n")
  }
}
