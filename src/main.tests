// These tests run the real main on a simulated machine.
import server/scenarios { CommandResult, run_command, start_command, write_file }

const table_text = "trays,seeds_per_tray,rate_from,rate_to,max_gap\n2,5,0,90,20\n"
const between_text = "tests,seeds_per_test,rate_from,rate_to,max_gap\n2,10,0,90,20\n"
const trays_text = "lot,tray,sown,sprouted\nA,1,5,2\nA,2,5,3\n"
const sample_table: [u8] = embed "../samples/table.csv"
const sample_trays: [u8] = embed "../samples/trays.csv"

fn with_tool(scene: fn()) {
  scenarios.run(
    main,
    autostart: false,
    files: [("table", table_text), ("between", between_text), ("trays", trays_text)],
    scene,
  )
}

fn refusal(message: Str) -> CommandResult {
  CommandResult { exit_code: 2, stderr: "germcheck: {message}\n" }
}

test "a run in which every lot passes exits with 0" with scenarios {
  stdout = """
    Germination in percent, with exact two-sided 95% confidence bounds

    Lot  Trays  Sown  Sprouted   Rate  Lower  Upper    Gap  Allowed  Verdict
    A        2    10         5  50.00  18.70  81.30  20.00    20.00  pass

    1 lot: 1 within tolerance, 0 to retest, 0 not covered by the table

    """
  with_tool(() => {
    expect run_command("trays --table table") == CommandResult { stdout }
  })
}

test "a retest, or a lot that isn't covered, exits with 1" with scenarios {
  (rows, verdict) = each(("B,1,5,1\nB,2,5,3", "RETEST"), ("B,1,5,3", "NOT COVERED"))
  with_tool(() => {
    write_file("trays", trays_text + rows)
    run = run_command("trays -t table")
    expect run.exit_code == 1
    expect run.stdout.lines()[4].contains(verdict)
  })
}

test "the samples give the report that the README shows" with scenarios {
  stdout = """
    Germination in percent, with exact two-sided 95% confidence bounds

    Lot       Trays  Sown  Sprouted    Rate  Lower   Upper    Gap  Allowed  Verdict
    Wheat-12      4   400       360   90.00  86.63   92.76   4.00    11.00  pass
    Oats-7        4   400       351   87.75  84.12   90.80  17.00    14.00  RETEST
    Rye-3         4   400       400  100.00  99.08  100.00   0.00     5.00  pass
    Flax-9        4   400         0    0.00   0.00    0.92   0.00     5.00  pass
    Pea-4         2   100        89   89.00  81.16   94.38      -        -  NOT COVERED: no row for 2 x 50 seeds at 89%

    5 lots: 3 within tolerance, 1 to retest, 1 not covered by the table

    """
  with_tool(() => {
    write_file("table", sample_table)
    write_file("trays", sample_trays)
    expect run_command("trays -t table") == CommandResult { exit_code: 1, stdout }
  })
}

test "the technician chooses the level" with scenarios {
  with_tool(() => {
    output = run_command("trays -t table --confidence 99").stdout
    expect output.contains(" 99% ") and output.contains(" 12.83 ") and output.contains(" 87.17 ")
  })
}

test "a level that isn't a usable percentage is refused" with scenarios {
  level = each("0", "0.95", "100", "-5", "high", "99.9999999")
  with_tool(() => {
    run = run_command("trays -t table -c {level}")
    expect run.exit_code == 2 and run.stdout == "" and run.stderr.contains("--confidence")
  })
}

test "a mistake in either file is named, and no lot gets a verdict" with scenarios {
  with_tool(() => {
    write_file("bad", trays_text + "A,3,5,6")
    expect run_command("bad -t table")
      == refusal(`bad: line 4: sprouted must be a whole number from 0 to 5, not "6"`)
    expect run_command("table -t trays")
      == refusal("trays: line 1: the header has no column named trays")
    expect run_command("trays -t gone") == refusal("gone: no such file or folder")
  })
}

test "the table for comparing tests is checked even if no lot needs it" with scenarios {
  with_tool(() => {
    expect run_command("trays -t table --between between") == run_command("trays -t table")
    write_file("bad", between_text + "2,10,90,100,5")
    expect run_command("trays -t table --between bad")
      == refusal("bad: line 3: its rates overlap those on line 2")
    expect run_command("trays -t table --between table")
      == refusal("table: line 1: the header has no column named tests")
    expect run_command("trays -t table --between gone") == refusal("gone: no such file or folder")
  })
}

test "--between is needed just when a lot has several tests" with scenarios {
  first_tests = "lot,test,tray,sown,sprouted\nA,1,1,5,2\nA,1,2,5,3\n"
  with_tool(() => {
    write_file("trays", first_tests)
    run = run_command("trays -t table")
    expect run.exit_code == 0 and run.stdout.contains("Lot  Test  Trays")
    write_file("trays", first_tests + "A,2,1,5,2\nA,2,2,5,3\n")
    expect run_command("trays -t table")
      == refusal(`--between is needed, to compare the tests of lot "A"`)
    expect run_command("trays -t table --between between").exit_code == 0
  })
}

test "a report that can't be delivered exits with 3" with scenarios {
  with_tool(() => {
    process = start_command("trays -t table")
    process.close_output()
    expect process.wait_for_exit(1m) == 3
  })
}

// Changes one byte of a valid file, or cuts the file off there.
fn damaged(text: Str, position: u16, new_byte: u8?) -> List<u8> {
  var bytes = copy text.bytes
  index = Int(position) % bytes.size
  if new_byte is some(byte) { bytes[index] = byte } else { bytes.truncate(index) }
  bytes
}

test "a damaged file gets a whole report or none" (is_table: Bool, position: u16, new_byte: u8?)
    with scenarios {
  (name, text) = if is_table { ("table", table_text) } else { ("trays", trays_text) }
  with_tool(() => {
    write_file(name, damaged(text, position, new_byte))
    run = run_command("trays -t table")
    if run.exit_code == 2 {
      expect run.stdout == "" and run.stderr.starts_with("germcheck: {name}: ")
    } else {
      expect run.exit_code <= 1 and run.stderr == "" and run.stdout.ends_with("by the table\n")
    }
  })
}
