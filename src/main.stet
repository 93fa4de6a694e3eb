// The command, which reads three CSV files, passes them to the library and prints its report.
import cli
import io
import system
import time
import ./angles { AngleTolerance }
import ./calibration { FlatDays, Tolerance }
import ./frames { Fwhm }
import ./json_report
import ./quality { FwhmPercent, Limits, StarPercent }
import ./sheets
import ./text_report
import ./triage { triage }
import ./verdicts { Policy, Records }

const defaults = Policy {}

// Decides which of a telescope's exposures to keep, and which references are still to be taken.
data Options {
  exposures: cli.File,
  references: cli.File,
  changes: cli.File,
  min_stars_percent: StarPercent = defaults.quality.min_stars_percent,  // of the benchmark's stars
  max_fwhm_percent: FwhmPercent = defaults.quality.max_fwhm_percent,  // of the benchmark's FWHM
  min_stars: u32 = defaults.quality.min_stars,  // whatever the benchmark is, or 0 for no limit
  max_fwhm: Fwhm?,  // whatever the benchmark is
  dark_tolerance: Tolerance = defaults.dark_tolerance,  // in degrees Celsius
  angle_tolerance: AngleTolerance = defaults.angle_tolerance,  // for a flat, in degrees
  max_flat_days: FlatDays?,  // from an exposure to its flat, either way; no limit by default
  now: time.Timestamp?,  // use this time in place of the clock's
  json: Bool,  // print the report as JSON
}

Options is cli.Cli {
  exposures as "EXPOSURES", references as "REFERENCES", changes as "CHANGES"
}

fn Options.policy(self) -> Policy {
  Policy {
    quality: Limits {
      min_stars_percent: @min_stars_percent,
      max_fwhm_percent: @max_fwhm_percent,
      min_stars: @min_stars,
      max_fwhm: @max_fwhm,
    },
    dark_tolerance: @dark_tolerance,
    angle_tolerance: @angle_tolerance,
    max_flat_days: @max_flat_days,
  }
}

data Failure { exit_code: u8, message: Text }

fn load<T: Owned, E: Shown>(file: cli.File, parse: fn(Str) -> T fails E) -> T {
  text = io.read_text(file.path()) catch e { fail Failure { exit_code: 2, message: "{e}" } }
  parse(text) catch e { fail Failure { exit_code: 1, message: "{file.text()}: {e}" } }
}

fn run(options: Options) {
  exposures = load(options.exposures, sheets.read_exposures)
  references = load(options.references, sheets.read_references)
  log = load(options.changes, sheets.read_log)
  records = Records { exposures, darks: references.darks, flats: references.flats, log }

  now = options.now?.moment() else Clock.now()
  report = triage(records, now, options.policy()) catch e {
    fail Failure { exit_code: 1, message: "{e}" }
  }

  output = if options.json { json_report.render(report) } else { text_report.render(report) }
  io.with_stdout(add => add(output)) catch e {
    fail Failure { exit_code: 3, message: "the output is incomplete: {e}" }
  }
}

fn main() -> u8 {
  options = cli.read<Options>("usable") catch e { return cli.report(e) }
  run(options) catch failure {
    return io.report(failure.exit_code, "usable: {system.unquoted_line(failure.message)}")
  }

  0
}
