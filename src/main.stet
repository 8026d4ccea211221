// germcheck TRAYS --table TABLE [--between TABLE] [--confidence PERCENT]
//
// All the files are read and checked in full before anything is printed.
import cli
import io
import system
import ./bounds { Level }
import ./inputs
import ./report { Report }
import ./retests { Tables }
import ./sheet { Mistake }
import ./tolerance { Table }

// Reports each seed lot's germination rate with exact confidence bounds, and marks the lots whose
// trays disagree by more than the lab's table allows. Exits with 0 only if every lot passes.
data Options {
  trays: cli.File,  // CSV with the columns lot, tray, sown, sprouted
  tolerances: cli.File,  // CSV with the columns trays, seeds_per_tray, rate_from, rate_to, max_gap
  between: cli.File?,  // CSV with the columns tests, seeds_per_test, rate_from, rate_to, max_gap
  confidence: Level = 95,  // the confidence level, in percent
}

Options is cli.Cli {
  trays as "TRAYS"
  tolerances as "-t --table TABLE"
  between as "--between TABLE"
  confidence as "-c --confidence PERCENT"
}

data BadInput { message: Text }

fn load<T: Owned>(file: cli.File, parse: fn(Str) -> T fails Mistake) -> T {
  text = io.read_text(file.path()) catch e { fail BadInput { message: "{e.unquoted()}" } }
  parse(text) catch e {
    fail BadInput { message: "{file.text()}: line {e.line}: {e.message}" }
  }
}

// Whether `findings` is the report on the two files that `options` names, at its level.
spec fn is_report_for(findings: Report, options: Options) -> Bool {
  any io.read_text(trays_path, _) returned trays_text {
    any io.read_text(table_path, _) returned table_text {
      trays_path == options.trays.path()
        and table_path == options.tolerances.path()
        and inputs.parse_lots(trays_text) returns tested
        and inputs.parse_table(table_text, :trays) returns tolerances
        and findings.is_about(
          tested,
          false,
          Tables { trays: tolerances, tests: Table() },
          options.confidence,
        )
    }
  }
}

fn assess(options: Options) -> Report {
  claim if succeeds { is_report_for(result, options) }
  claim if fails {
    io.read_text failed or inputs.parse_table failed or inputs.parse_lots failed
  }

  tolerances = load(options.tolerances, text => inputs.parse_table(text, :trays))
  between = if options.between is some(file) {
    load(file, text => inputs.parse_table(text, :tests))
  } else {
    Table()
  }

  tested = load(options.trays, inputs.parse_lots)
  Report(tested, false, Tables { trays: tolerances, tests: between }, options.confidence)
}

// Prints the report, and returns the exit code.
fn run(options: Options) -> u8 {
  // 0 and 1 come only after the whole report, and 0 just when every lot in it passes.
  claim if result <= 1 {
    any assess(asked) returned findings {
      asked == options and io.printed() == findings.text() and (result == 0) == findings.all_pass()
    }
  }

  // 2 is for a mistake in a file, and then no lot gets a verdict. 3 is for a report that's lost.
  claim result <= 3
  claim (result == 2) == assess failed
  claim if result == 2 { io.printed() == "" }
  claim (result == 3) == io.write_stdout failed

  findings = assess(options) catch e {
    return io.report(2, "germcheck: {system.unquoted_line(e.message)}")
  }

  io.write_stdout(findings.text()) catch e {
    return io.report(3, "germcheck: the report is incomplete: {e}")
  }

  if findings.all_pass() { 0 } else { 1 }
}

fn main() -> u8 {
  claim never uses Stdout except [io.write_stdout, cli.read, cli.report]
  claim never uses io.write_stdout except [run]
  claim run.calls.size <= 1
  claim before run(asked) {
    any cli.read<Options> returned typed { typed == asked }
  }

  claim cli.read<Options> failed or any run returned code { code == result }

  options = cli.read<Options>("germcheck", reject_repeats: true) catch e { return cli.report(e) }
  run(options)
}
