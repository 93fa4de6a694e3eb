// Reads exposures, references and the equipment log from CSV.
import csv { Csv }
import time
import ./angles { Angle, on_circle }
import ./equipment { Change, Part }
import ./frames {
  Celsius, Dark, Degrees, Exposure, Flat, Fwhm, Length, Seconds, Span, Start, Width,
}

type Id = Text where not it.is_empty(), "can't be blank"

// Capture programs write as many digits as they like, so these are read as floats and then rounded.
type LengthCell = F64 where 0.000001 <= it <= 86_400.0, "must be from 0.000001 to 86400"
type TemperatureCell = F64 where -273.1 <= it <= 200.0, "must be from -273.1 to 200"
type AngleCell = F64 where -360.0 <= it <= 360.0, "must be from -360 to 360"

// A Timestamp has to give its time zone. A guess could put an image on the wrong side of a change.
data ExposureRow {
  id: Id,
  time: time.Timestamp,
  seconds: LengthCell,
  filter: Text,
  target: Text = "",
  temperature: TemperatureCell,
  stars: u32,
  fwhm: F64?,
  angle: AngleCell?,
}

type Kind = dark | flat

data ReferenceRow {
  id: Id,
  kind: Kind,
  time: time.Timestamp,
  seconds: LengthCell,
  filter: Text,
  temperature: TemperatureCell?,
  angle: AngleCell?,
}

data ChangeRow { time: time.Timestamp, part: Part }

ExposureRow is Csv
ReferenceRow is Csv
ChangeRow is Csv

pub data References { darks: List<Dark> = [], flats: List<Flat> = [] }

pub type Mistake =
  | missing_column(Text)
  | may_hide_a_row(line: Int)
  | dark_without_temperature(line: Int)
  | bad_fwhm(line: Int)

pub Mistake is Shown {
  fn text(self) -> Text {
    match self {
      :missing_column(name) => "the first line has no column called {name}"
      :may_hide_a_row(line) => "line {line}: a cell has both a line break and a comma, so it may hide a row; look for a stray quote"
      :dark_without_temperature(line) => "line {line}: a dark needs a temperature"
      :bad_fwhm(line) => "line {line}: the fwhm is negative or too large"
    }
  }
}

pub fn read_exposures(text: Str) -> List<Exposure> {
  var exposures = List<Exposure>()
  for_each_row<ExposureRow>(text, (row, line) => {
    exposures.push(Exposure {
      id: row.id,
      span: to_span(row.time, row.seconds),
      filter: row.filter,
      target: row.target,
      temperature: to_celsius(row.temperature),
      stars: row.stars,
      fwhm: to_fwhm(row.fwhm, line),
      angle: row.angle.map(to_angle),
    })
  })

  exposures
}

pub fn read_references(text: Str) -> References {
  var references = References {}
  for_each_row<ReferenceRow>(text, (row, line) => {
    span = to_span(row.time, row.seconds)
    match row.kind {
      :flat => {
        angle = row.angle.map(to_angle)
        references.flats.push(Flat { id: row.id, span, filter: row.filter, angle })
      }
      :dark => {
        temperature = row.temperature else fail Mistake.dark_without_temperature(line)
        references.darks.push(Dark { id: row.id, span, temperature: to_celsius(temperature) })
      }
    }
  })

  references
}

pub fn read_log(text: Str) -> List<Change> {
  var log = List<Change>()
  for_each_row<ChangeRow>(text, (row, _) => {
    log.push(Change { time: row.time.moment(), part: row.part })
  })

  log
}

const optional_columns: [Str; 2] = ["target", "angle"]
const row_options = csv.RecordOptions { allow_missing: optional_columns, trim_cells: true }

// Calls `visit` with each row after the header, and the line where that row begins.
fn for_each_row<Row: Csv + Owned>(text: Str, visit: fn(Row, Int) fails Mistake) {
  columns = csv.column_names<Row>()
  tidied = with_tidy_header(text, columns)
  var sheet = csv.named_reader(tidied, ',')

  // The header is checked even if no row follows. Otherwise, a log of one change that lacked its
  // header would read as a log of none.
  for name in columns {
    if not sheet.names.has(name) and not optional_columns.has(name) {
      fail Mistake.missing_column(name)
    }
  }

  while sheet.next() {
    check_cells(sheet.row, sheet.line)
    visit(sheet.decode<Row>(row_options), sheet.line)
  }
}

// Returns the sheet with each of `columns` spelled as it is there, and every other name made blank,
// since that's the only name that `named_reader` lets columns share. Each row stays on its line.
fn with_tidy_header(text: Str, columns: [Text]) -> Text {
  var header = csv.reader(text, ',')
  if not header.next() { return text }
  check_cells(header.row, header.line)

  var names = header.row.map(name => name.trim().lower_ascii())

  // FITS headers call the target the object.
  if not names.has("target") {
    names = names.map(name => if name == "object" { "target" } else { name })
  }

  // Without its quotes, a lone blank name would be skipped as a blank line.
  tidy = names.map(name => if columns.has(name) { name } else { `""` }).join(",")
  height = 1 + header.row.sum(name => name.count("\n"))
  var body = text
  for _ in 1..header.line + height { body = body.cut('\n').1 else "" }

  "{"\n".repeat(header.line - 1)}{tidy}{"\n".repeat(height)}{body}"
}

// Two stray quotes, such as ditto marks, make one cell of all that's between them. If that takes in
// a row, the cell has a line break and a comma, and can't be told from a real note that has both.
fn check_cells(cells: [Text], line: Int) {
  if cells.any(cell => cell.has(',') and (cell.has('\n') or cell.has('\r'))) {
    fail Mistake.may_hide_a_row(line)
  }
}

fn to_span(start: time.Timestamp, seconds: LengthCell) -> Span {
  length = Seconds.from_float(seconds, :half_even) else panic("a day fits in Seconds")
  Span { start: start.moment(), length }
}

fn to_celsius(cell: TemperatureCell) -> Celsius {
  Degrees.from_float(cell, :half_even) else panic("a temperature fits in Degrees")
}

fn to_angle(cell: AngleCell) -> Angle {
  on_circle(Degrees.from_float(cell, :half_even) else panic("an angle fits in Degrees"))
}

// When they find no stars, capture programs write a blank, 0 or NaN.
fn to_fwhm(cell: F64?, line: Int) -> Fwhm? {
  number = try cell
  if number.is_nan() { return none }
  width = Width.from_float(number, :half_even) else fail Mistake.bad_fwhm(line)
  if width < 0 { fail Mistake.bad_fwhm(line) }
  Fwhm.of(width)
}
