// germcheck TRAYS --table TABLE [--confidence PERCENT]
//
// Both files are read and checked in full before anything is printed.
import cli
import io
import system
import ./bounds { Level }
import ./inputs
import ./report { Report }
import ./sheet { Mistake }

// Reports each seed lot's germination rate with exact confidence bounds, and marks the lots whose
// trays disagree by more than the lab's table allows. Exits with 0 only if every lot passes.
data Options {
  trays: cli.File,  // CSV with the columns lot, tray, sown, sprouted
  tolerances: cli.File,  // CSV with the columns trays, seeds_per_tray, rate_from, rate_to, max_gap
  confidence: Level = 95,  // the confidence level, in percent
}

Options is cli.Cli {
  trays as "TRAYS", tolerances as "-t --table TABLE", confidence as "-c --confidence PERCENT"
}

data BadInput { message: Text }

fn load<T: Owned>(file: cli.File, parse: fn(Str) -> T fails Mistake) -> T {
  text = io.read_text(file.path()) catch e { fail BadInput { message: "{e.unquoted()}" } }
  parse(text) catch e {
    fail BadInput { message: "{file.text()}: line {e.line}: {e.message}" }
  }
}

fn assess(options: Options) -> Report {
  tolerances = load(options.tolerances, inputs.parse_table)
  Report(load(options.trays, inputs.parse_lots), tolerances, options.confidence)
}

fn main() -> u8 {
  options = cli.read<Options>("germcheck", reject_repeats: true) catch e { return cli.report(e) }
  findings = assess(options) catch e {
    return io.report(2, "germcheck: {system.unquoted_line(e.message)}")
  }

  io.write_stdout(findings.text()) catch e {
    return io.report(3, "germcheck: the report is incomplete: {e}")
  }

  if findings.all_pass() { 0 } else { 1 }
}
