// germcheck TRAYS --table TABLE [--between TABLE] [--confidence PERCENT] [--whole]
//
// All the files are read and checked in full before anything is printed.
import cli
import io
import system
import ./bounds { Level }
import ./inputs
import ./layout { Precision }
import ./lots { Lot }
import ./report { Report }
import ./verdicts { Tables }
import ./sheet { Mistake }
import ./tolerance { Table }

// Reports each seed lot's germination rate with exact confidence bounds, and marks the lots whose
// trays disagree by more than the lab's table allows. For a lot that was retested, it compares the
// tests and gives the result to report, which needs --between and a column named test. Exits with 0
// only if every lot passes.
data Options {
  trays: cli.File,  // CSV with the columns lot, tray, sown, sprouted, and perhaps test
  tolerances: cli.File,  // CSV with the columns trays, seeds_per_tray, rate_from, rate_to, max_gap
  between: cli.File?,  // CSV with the columns tests, seeds_per_test, rate_from, rate_to, max_gap
  confidence: Level = 95,  // the confidence level, in percent
  whole: Bool,  // print Rate, Lower and Upper in whole percents, for the certificate
}

Options is cli.Cli {
  trays as "TRAYS"
  tolerances as "-t --table TABLE"
  between as "--between TABLE"
  confidence as "-c --confidence PERCENT"
}

data BadInput { message: Text }

fn load<T: Owned>(file: cli.File, parse: fn(Str) -> T fails Mistake) -> T {
  text = io.read_text(file.path()) catch e { fail BadInput { message: "{e.unquoted()}" } }
  parse(text) catch e {
    fail BadInput { message: "{file.text()}: line {e.line}: {e.message}" }
  }
}

// Whether `between` is the table in the file that `options` names for comparing tests. If it names
// none, no lot may need one.
spec fn is_between_for(between: Table, options: Options, lots: [Lot]) -> Bool {
  if options.between is some(file) {
    any io.read_text(path, _) returned text {
      path == file.path() and inputs.parse_table(text, :tests) returns parsed and parsed == between
    }
  } else {
    lots.all(lot => lot.tests.size == 1)
  }
}

// Whether `report` is the report on the files that `options` names, at its level.
spec fn is_report_for(report: Report, options: Options) -> Bool {
  any io.read_text(trays_path, _) returned trays_text {
    any io.read_text(table_path, _) returned table_text {
      trays_path == options.trays.path()
        and table_path == options.tolerances.path()
        and inputs.parse_lots(trays_text, options.between is not none) returns trays_file
        and inputs.parse_table(table_text, :trays) returns tolerances
        and any tables: Tables {
          tables.trays == tolerances
            and is_between_for(tables.tests, options, trays_file.lots)
            and report.is_about(
              trays_file.lots, trays_file.has_test_column, tables, options.confidence,
            )
        }
    }
  }
}

fn assess(options: Options) -> Report {
  claim if succeeds { is_report_for(result, options) }

  // Whoever asks for tests to be compared never gets a report on trays that have no test numbers.
  claim if succeeds and options.between is not none {
    any inputs.parse_lots returned trays_file { trays_file.has_test_column }
  }

  claim if fails {
    io.read_text failed
      or inputs.parse_table failed
      or inputs.parse_lots failed
      or (options.between is none and any inputs.parse_lots returned trays_file {
        trays_file.lots.any(lot => lot.tests.size > 1)
      })
  }

  tolerances = load(options.tolerances, text => inputs.parse_table(text, :trays))
  between = if options.between is some(file) {
    load(file, text => inputs.parse_table(text, :tests))
  } else {
    Table()
  }

  trays_file = load(options.trays, text => inputs.parse_lots(text, options.between is not none))
  if options.between is none
      and trays_file.lots.first_where(lot => lot.tests.size > 1) is some(lot) {
    fail BadInput { message: "--between is needed, to compare the tests of lot \"{lot.name}\"" }
  }

  tables = Tables { trays: tolerances, tests: between }
  Report(trays_file.lots, trays_file.has_test_column, tables, options.confidence)
}

// Prints the report, and returns the exit code.
fn run(options: Options) -> u8 {
  // 0 and 1 come only after the whole report, and 0 just when every lot in it passes.
  claim if result <= 1 {
    any assess(asked) returned report {
      asked == options
        and io.printed() == report.text(if options.whole { :whole_percents } else { :two_decimals })
        and (result == 0) == report.all_pass()
    }
  }

  // 2 is for a file that's wrong or missing, and then no lot gets a verdict. 3 is for a report
  // that's lost.
  claim result <= 3
  claim (result == 2) == assess failed
  claim if result == 2 { io.printed() == "" }
  claim (result == 3) == io.write_stdout failed

  report = assess(options) catch e {
    return io.report(2, "germcheck: {system.unquoted_line(e.message)}")
  }

  precision: Precision = if options.whole { :whole_percents } else { :two_decimals }
  io.write_stdout(report.text(precision)) catch e {
    return io.report(3, "germcheck: the report is incomplete: {e}")
  }

  if report.all_pass() { 0 } else { 1 }
}

fn main() -> u8 {
  claim never uses Stdout except [io.write_stdout, cli.read, cli.report]
  claim never uses io.write_stdout except [run]
  claim run.calls.size <= 1
  claim before run(asked) {
    any cli.read<Options> returned typed { typed == asked }
  }

  claim cli.read<Options> failed or any run returned code { code == result }

  options = cli.read<Options>("germcheck", reject_repeats: true) catch e { return cli.report(e) }
  run(options)
}
