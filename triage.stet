// What another project gets by `import ranch/triage`. The rules and their claims are in src/.

pub module

import csv
import ./src/angles
import ./src/calibration
import ./src/equipment
import ./src/frames
import ./src/json_report
import ./src/quality
import ./src/requests
import ./src/sheets
import ./src/text_report
import ./src/triage as core
import ./src/verdicts

// Measurements.
pub type Seconds = frames.Seconds
pub type Length = frames.Length
pub type Total = frames.Total
pub type Start = frames.Start
pub type Degrees = frames.Degrees
pub type Celsius = frames.Celsius
pub type Angle = angles.Angle
pub type Width = frames.Width
pub type Fwhm = frames.Fwhm

// A telescope's records.
pub type Records = verdicts.Records
pub type References = sheets.References
pub type Span = frames.Span
pub type Exposure = frames.Exposure
pub type Dark = frames.Dark
pub type Flat = frames.Flat
pub type Change = equipment.Change
pub type Part = equipment.Part

// The limits.
pub type Policy = verdicts.Policy
pub type Limits = quality.Limits
pub type StarPercent = quality.StarPercent
pub type FwhmPercent = quality.FwhmPercent
pub type Tolerance = calibration.Tolerance
pub type AngleTolerance = angles.AngleTolerance
pub type FlatDays = calibration.FlatDays

// A report.
pub type Report = core.Report
pub type Assessment = verdicts.Assessment
pub type Verdict = verdicts.Verdict
pub type Reason = verdicts.Reason
pub type Flaw = quality.Flaw
pub type Benchmark = quality.Benchmark
pub type Totals = core.Totals
pub type Request = requests.Request
pub type Wanted = requests.Wanted

// Why a sheet, or the records as a whole, are refused.
pub type Mistake = sheets.Mistake
pub type Problem = core.Problem

// Reads the text of a CSV sheet of exposures.
pub fn read_exposures(text: Str) -> List<Exposure>
    fails Mistake | csv.ParseError | csv.RecordError {
  sheets.read_exposures(text)
}

// Reads the text of a CSV sheet of darks and flats.
pub fn read_references(text: Str) -> References fails Mistake | csv.ParseError | csv.RecordError {
  sheets.read_references(text)
}

// Reads the text of a CSV sheet of equipment changes.
pub fn read_log(text: Str) -> List<Change> fails Mistake | csv.ParseError | csv.RecordError {
  sheets.read_log(text)
}

// Takes any number of degrees round the circle, so 360 is 0 and -10 is 350.
pub fn on_circle(degrees: Degrees) -> Angle { angles.on_circle(degrees) }

// Gives each exposure its verdict and references, and lists the references that are to be taken.
pub fn triage(records: Records, now: Moment, policy: Policy = Policy {}) -> Report fails Problem {
  core.triage(records, now, policy)
}

// The report as the command prints it.
pub fn to_text(report: Report) -> Text { text_report.render(report) }

// The report as the command prints it with `--json`.
pub fn to_json(report: Report) -> Text { json_report.render(report) }
