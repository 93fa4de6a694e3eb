import ./samples { change, minute, span }
import ./triage { triage }
import ./verdicts { Records, Verdict }

type Sheet = exposures | references | log

fn Sheet.columns(self) -> Str {
  match self {
    :exposures => "id,time,seconds,filter,temperature,stars,fwhm"
    :references => "id,kind,time,seconds,filter,temperature"
    :log => "time,part"
  }
}

// The cells for those columns in a good row, which differs for each `n`. Only a reference has a
// kind.
fn Sheet.row(self, n: Int, kind: Kind = :dark) -> Text {
  match self {
    :exposures => "e{n},{minute(n)},300,Ha,-10,800,2"
    :references => "r{n},{kind.name},{minute(n)},300,Ha,-10"
    :log => "{minute(n)},optics"
  }
}

fn Sheet.with_rows(self, rows: [Text]) -> Text {
  "{@columns()}\n" + rows.map(row => "{row}\n").join("")
}

// A sheet of one good row, with a column for this angle.
fn Sheet.with_angle(self, angle: Str, kind: Kind = :dark) -> Text {
  "Angle,{@columns()}\n{angle},{@row(0, kind)}\n"
}

// The time of each row that's read.
fn Sheet.times(self, text: Str) -> List<Moment> {
  match self {
    :exposures => read_exposures(text).map(exposure => exposure.span.start)
    :references => read_references(text).darks.map(dark => dark.span.start)
    :log => read_log(text).map(entry => entry.time)
  }
}

fn read_one(row: Str) -> Exposure { read_exposures(Sheet.exposures.with_rows([row]))[0] }

test "an exposure is read in any time zone, and its numbers are rounded" {
  expect read_one("a.fits, 2027-01-06T18:05:00-06:00, 300.0000001, Ha, -9.96, 812, 2.3456789016")
    == Exposure {
      id: "a.fits",
      span: span(5),
      filter: "Ha",
      temperature: -10,
      stars: 812,
      fwhm: some(2.345678902),
    }
}

test "columns may be in any order and any case, and others are ignored" {
  text = "FWHM,Stars,Moon, Target ,Temperature,Filter,Seconds,Time,ID\r\n2,9,up,M31,0,,1,2027-01-07T00:00:00Z,a\r\n"
  expect read_exposures(text) == [
    Exposure {
      id: "a",
      span: span(0, 1),
      filter: "",
      target: "M31",
      temperature: 0,
      stars: 9,
      fwhm: some(2),
    },
  ]
}

type Target = blank | galaxy | nebula

fn Target.cell(self) -> Text {
  if self is :blank { "" } else { @name }
}

// Each bit of `capitals` says whether one letter is a capital.
fn in_any_case(word: Str, capitals: u8) -> Text {
  List
    .filled_by(word.size, at => {
      letter = word[at..at + 1]
      if ((capitals >> at) & 1) == 1 { letter.upper_ascii() } else { letter.lower_ascii() }
    })
    .join("")
}

test "the target is in the column called target, or else object, or else is blank" (
  rows: List<(Target, Target)>,
  capitals: u8,
) {
  for first in ["target", "object", "moon"] {
    for last in ["target", "object", "objctra"].filter(name => name != first) {
      columns = Sheet.exposures.columns()
      var text = "{in_any_case(first, capitals)},{columns}, {in_any_case(last, capitals)}\n"
      for (left, right) in rows {
        text.add("{left.cell()},a,2027-01-07T00:00:00Z,300,Ha,-10,800,2,{right.cell()}\n")
      }

      expect read_exposures(text).map(exposure => exposure.target) == match (first, last) {
        ("target", _) | ("object", "objctra") => rows.map(row => row.0.cell())
        (_, "target" | "object") => rows.map(row => row.1.cell())
        else => rows.map(_ => Target.blank.cell())
      }
    }
  }
}

test "a blank, 0 or NaN is no measurement" {
  expect read_one("a,2027-01-07T00:00:00Z,300,Ha,-10,0,{each("", "0", "NaN")}").fwhm is none
  expect read_one(
    "a,2027-01-07T00:00:00Z,300,Ha,-10,0,{each("-1", "1e30")}"
  ) fails Mistake.bad_fwhm(2)
}

test "a width in degrees is still a measurement" {
  fwhm = read_one("a,2027-01-07T00:00:00Z,300,Ha,-10,800,0.00047").fwhm
  expect fwhm.map(width => width.text().without_trailing_zeros()) == "0.00047"
}

// The verdicts on a group whose widths are written as these numbers times 10 to the `power`.
fn verdicts_for(widths: [u16], power: Int) -> List<Verdict> {
  text = Sheet.exposures.with_rows(
    List.filled_by(widths.size, n => "{n},2027-01-07T00:00:00Z,300,Ha,-10,800,{widths[n]}e{power}")
  )

  triage(Records { exposures: read_exposures(text) }, minute(600)).assessments
    .map(each => each.verdict)
}

// A star is about 1e-5 radians wide on the sky, and 1e4 nanometers on the sensor.
test "the unit of width changes no verdict" (widths: List<u16>) {
  for power in -9..=1 {
    expect verdicts_for(widths, power) == verdicts_for(widths, 0)
  }
}

test "the ends of each range are read" {
  expect read_one("a,9999-12-31T23:59:59.9999999Z,86400,L,200,1,1").span.length == 86_400
  expect read_one("a,0000-01-01T00:00:00Z,0.000001,L,-273.1,1,1").temperature == -273.1
}

test "a cell that's out of range is refused" {
  row = each(
    ",2027-01-07T00:00:00Z,300,Ha,-10,5,2",
    "a,2027-01-07T00:00:00,300,Ha,-10,5,2",
    "a,2027-01-07T00:00:00Z,0,Ha,-10,5,2",
    "a,2027-01-07T00:00:00Z,86401,Ha,-10,5,2",
    "a,2027-01-07T00:00:00Z,NaN,Ha,-10,5,2",
    "a,2027-01-07T00:00:00Z,300,Ha,-999,5,2",
    "a,2027-01-07T00:00:00Z,300,Ha,-10,-5,2",
  )

  expect read_one(row) fails csv.RecordError { line: 2, .. }
}

test "references are sorted into darks and flats" {
  text = Sheet.references.with_rows([
    "d,dark,2027-01-07T00:00:00Z,300,,-10",
    "f,flat,2027-01-07T00:10:00Z,2.5,Ha,",
  ])

  expect read_references(text) == References {
    darks: [Dark { id: "d", span: span(0), temperature: -10 }],
    flats: [Flat { id: "f", span: span(10, 2.5), filter: "Ha" }],
  }

  expect read_references(Sheet.references.with_rows([
    "d,dark,2027-01-07T00:00:00Z,300,,",
  ])) fails Mistake.dark_without_temperature(2)
}

test "an angle is rounded to a tenth, and then taken round the circle" {
  (cell, expected) = each(
    ("", "none"),
    (" ", "none"),
    ("1.04", "1.0"),
    (" 1.06 ", "1.1"),
    ("-10", "350.0"),
    ("360", "0.0"),
    ("-360", "0.0"),
    ("359.96", "0.0"),
    ("-0.04", "0.0"),
    ("-0.06", "359.9"),
  )

  angle = read_exposures(Sheet.exposures.with_angle(cell))[0].angle
  expect (angle?.text() else "none") == expected
  expect read_references(Sheet.references.with_angle(cell, :flat)).flats[0].angle == angle
}

test "an angle that's halfway between two tenths is rounded as a temperature is" {
  for tenths in -30..30 {
    cell = "{tenths}5e-2"
    expect read_exposures(Sheet.exposures.with_angle(cell))[0].angle
      == on_circle(read_one("a,2027-01-07T00:00:00Z,300,Ha,{cell},800,2").temperature)
  }
}

test "anything but a number from -360 to 360 is a mistake in an angle, even a dark's" {
  cell = each("360.04", "-360.04", "-999", "NaN", "inf", "1e999", "east", "90°")
  expect read_exposures(Sheet.exposures.with_angle(cell)) fails csv.RecordError {
    line: 2,
    column: "angle",
    ..,
  }

  sheet = Sheet.references.with_angle(cell, each(Kind.all))
  expect read_references(sheet) fails csv.RecordError { line: 2, column: "angle", .. }
}

test "a dark's angle has no effect" {
  expect read_references(Sheet.references.with_angle("123", :dark))
    == read_references(Sheet.references.with_angle("", :dark))
}

test "no change in the log is ever skipped" {
  expect read_log("time,part,note\n2027-01-07T00:10:00Z,optics,\"cleaned, at last\"\n")
    == [change(10, :optics)]
  expect read_log("time,part\n").is_empty()
  expect read_log(each("", "2027-01-07T00:10:00Z,optics\n")) fails Mistake.missing_column("time")
  expect read_log("time,part\n2027-01-07T00:10:00Z,optiks\n") fails csv.RecordError {
    column: "part",
    ..,
  }

  expect read_log("time,part\n2027-01-07,optics\n") fails csv.RecordError { column: "time", .. }
}

test "a damaged sheet is read or refused, and never panics" (position: u16, new_byte: u8?) {
  text = Sheet.exposures.with_rows(["a,2027-01-07T00:00:00Z,300.5,Ha,-10.2,812,2.3e0"])
  var input = copy text.bytes
  at = Int(position) % input.size
  if new_byte is some(byte) { input[at] = byte } else { input.truncate(at) }
  _ = read_exposures(input.utf8_lossy()) catch _ { [] }
}

table Note     | typed: Str    | is_well_quoted: Bool {
  plain        | "hazy"        | true
  with_comma   | "\"hazy, 2\"" | true
  on_two_lines | "\"hazy\n2\"" | true
  quoted_ditto | "\"\"\"\""    | true
  ditto        | "\""          | false
  opening      | "\"hazy"      | false
  inches       | "2\""         | false
}

table Ending | typed: Str {
  lf         | "\n"
  cr_lf      | "\r\n"
  cr         | "\r"
}

test "whatever the notes are, a sheet is refused or each of its rows is read" (
  lines: List<(Note, Ending)>,
) {
  sheet = each(Sheet.all)
  are_notes_first = each(false, true)

  // Each run of lines makes a sheet, since one stray quote gets most long ones refused.
  for from in 0..lines.size {
    var text = "", is_clean = true
    for n, (note, ending) in lines[from..].first_items(4) {
      cells: Text = if n == 0 { sheet.columns() } else { sheet.row(n) }
      text.add(if are_notes_first { "{note.typed},{cells}" } else { "{cells},{note.typed}" })
      text.add(ending.typed)
      is_clean = is_clean and note.is_well_quoted and ending is not :cr

      times = sheet.times(text) catch _ {
        expect not is_clean
        continue
      }

      expect times == List.filled_by(n, at => minute(at + 1))
    }
  }
}

test "a cell with a line break and a comma is refused at the line where its row begins" {
  sheet = each(Sheet.all)
  cell = each("\"a,\nb\"", "\"\r\n,\"", "\"a\rb,\"")
  expect sheet.times("\n{sheet.columns()},{cell}\n") fails Mistake.may_hide_a_row(2)

  start = "note,{sheet.columns()},more\n\"a\nb\",{sheet.row(1)},\",\"\n\n"
  expect sheet.times(start) == [minute(1)]
  expect sheet.times("{start}\"a\nb\",{sheet.row(2)},{cell}\n") fails Mistake.may_hide_a_row(5)
}

test "a cell that's read can't have a line break and a comma either" {
  expect read_one("\"a,\nb\",2027-01-07T00:00:00Z,300,Ha,-10,5,2") fails Mistake.may_hide_a_row(2)
}

// Each is read from some of the sheets, or from none.
table Heading  | typed: Str {
  comment      | "COMMENT"
  padded       | " comment "
  blank        | ""
  on_two_lines | "\"a\nb\""
  with_comma   | "\"a,b\""
  target       | "Target"
  object       | "object"
  angle        | "ANGLE"
  stars        | "Stars"
  kind         | "kind"
  part         | "part"
  time         | " Time"
}

// Whether README.md says that the column is read from this sheet.
fn Sheet.reads(self, heading: Heading, has_target: Bool) -> Bool {
  match heading {
    :time => true
    :target | :stars => self is :exposures
    :object => self is :exposures and not has_target
    :angle => self is not :log
    :kind => self is :references
    :part => self is :log
    else => false
  }
}

// A sheet of one row, with more columns before and after its own.
fn Sheet.with_columns(self, before: [Heading], after: [Heading]) -> Text {
  names =
    before.map(each => "{each.typed},") + ["{@columns()}"] + after.map(each => ",{each.typed}")
  cells = before.map(each => "{Int(each)},") + [@row(1)] + after.map(each => ",{Int(each)}")
  "{names.join("")}\n{cells.join("")}\n"
}

fn Sheet.read_alike(self, a: Str, b: Str) -> Bool {
  match self {
    :exposures => read_exposures(a) == read_exposures(b)
    :references => read_references(a) == read_references(b)
    :log => read_log(a) == read_log(b)
  }
}

test "ignored columns change nothing, and a column that's read can't be repeated" (
  headings: List<Heading>,
) {
  sheet = each(Sheet.all)

  // Each run of headings makes a sheet, since most long ones repeat a column that's read.
  for from in 0..headings.size {
    added = headings[from..].first_items(4)
    text = sheet.with_columns(added[..added.size / 2], added[added.size / 2..])
    are_read = added.filter(heading => sheet.reads(heading, added.has(:target)))
    is_repeated = are_read.any(heading => {
      sheet.columns().split(',').has(heading.name) or are_read.count(other => other == heading) > 1
    })

    if is_repeated {
      expect sheet.times(text) fails csv.ParseError { line: 1, kind: :duplicate_column }
    } else {
      expect sheet.read_alike(text, sheet.with_columns([], are_read))
    }
  }
}

test "a mistake keeps its line, wherever the header is and however many lines it takes" {
  start = each("\u{feff}\n\n\"a\nb\",\"\n\",time,part", "\r\n\r\n\"a\r\n\r\n\",\"b\r\",time,part")
  expect read_log(start).is_empty()
  expect read_log("{start},Part") fails csv.ParseError { line: 3, kind: :duplicate_column }
  expect read_log("{start}\n,,{minute(10)},optics") == [change(10, :optics)]
  expect read_log("{start}\r\n\n,,noon,optics") fails csv.RecordError { line: 7, .. }
}

test "a first line with one ignored name is still the header" {
  expect read_log("changes\ntime,part\n") fails Mistake.missing_column("time")
}
