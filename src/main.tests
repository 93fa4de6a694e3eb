// These tests run the real main on a simulated machine.
import server/scenarios { CommandResult, run_command, start_command, write_file }
import ./command/harness {
  only_a_dark, planned_cleaning, printed, printed_json, refused, run_on, usual_arguments,
  with_sheets,
}

const exposures: [u8] = embed "../example/exposures.csv"
const references: [u8] = embed "../example/references.csv"
const changes: [u8] = embed "../example/changes.csv"
const expected_report: [u8] = embed "../example/report.txt"

fn with_example(scene: fn()) { with_sheets(exposures, references, changes, scene) }

// The example's line for one exposure, with single spaces between the columns.
fn line_for(id: Str, options: Str) -> Text {
  output = run_command("{usual_arguments} {options}").stdout
  line = output.lines().first_where(each => each.starts_with(id)) else panic("it has no line")
  line.words().list().join(" ")
}

test "the example's report" with scenarios {
  with_example(() => {
    expect run_command(usual_arguments) == CommandResult { stdout: expected_report.utf8_lossy() }
  })
}

test "--json chooses the other format" with scenarios {
  with_example(() => {
    expect run_command("{usual_arguments} --json").stdout.starts_with(`{"exposures":[{"id":"ha-1",`)
  })
}

test "each option moves its own limit" with scenarios {
  with_example(() => {
    expect line_for("ha-4", "--min-stars-percent 10") == "ha-4 keep dark-300 flat-ha"
    expect line_for("ha-3", "--max-fwhm-percent 200") == "ha-3 keep dark-300 flat-ha"
    expect line_for("ha-6", "--min-stars 385") == "ha-6 reject dark-300 - few stars: 380, limit 385"
    expect line_for("ha-6", "--max-fwhm 3.45")
      == "ha-6 reject dark-300 - blurred: FWHM 3.5, limit 3.45"
    expect line_for("ha-2", "--dark-tolerance 0") == "ha-2 awaiting calibration - flat-ha"
    expect run_command("{usual_arguments} --max-fwhm-percent 99").exit_code == 2
  })
}

test "once the planned change has passed, it's too late for the flat" with scenarios {
  with_example(() => {
    output = run_command("e.csv r.csv c.csv --now 2027-01-10T00:00:00Z").stdout
    expect output.count("too late to take its flat") == 4
    expect not output.contains("flat in Ha")
  })
}

test "bad input gets a message, an exit code and no report" with scenarios {
  with_example(() => {
    expect run_command("e.csv r.csv x")
      == CommandResult { exit_code: 2, stderr: "usable: \"x\": no such file or folder\n" }
    expect run_command("e.csv c.csv r.csv")
      == refused("c.csv: the first line has no column called id")
    expect run_command("e.csv r.csv c.csv --now 2027-01-07T03:00:00Z")
      == refused("l-1 starts in the future, so check its time and time zone")
  })
}

test "a mistake in a row is named" with scenarios {
  with_example(() => {
    (file, rows, row, message) = each(
      (
        "e.csv",
        exposures,
        "flat-l,2027-01-07T05:00:00Z,60,L,M42,-5,9,3",
        "more than one image is called flat-l",
      ),
      (
        "e.csv",
        exposures,
        "x,2027-01-07T05:00:00Z,60,L,M42,-5,9,-3",
        "e.csv: line 11: the fwhm is negative or too large",
      ),
      (
        "r.csv",
        references,
        "x,dark,2027-01-07T05:00:00Z,60,,",
        "r.csv: line 5: a dark needs a temperature",
      ),
    )

    write_file(file, concat([rows, row]))
    expect run_command(usual_arguments) == refused(message)
  })
}

test "a reader that goes away ends the tool with 141" with scenarios {
  with_example(() => {
    process = start_command(usual_arguments)
    process.close_output()
    expect process.wait_for_exit(1m) == 141
  })
}

// There's no dark on record. Two changes have been made, and three are planned within minutes.
fn run_before_plans(options: Str = "") -> CommandResult {
  nights = """
    id,time,seconds,filter,target,temperature,stars,fwhm
    old-camera,2027-01-04T02:00:00Z,300,Ha,M42,-10,800,2
    old-optics,2027-01-06T02:00:00Z,300,Ha,M42,-10,800,2
    long,2027-01-07T02:00:00Z,300,Ha,M42,-10,800,2
    long-oiii,2027-01-07T03:00:00Z,300,OIII,M42,-10,800,2
    short,2027-01-07T04:00:00Z,120,Ha,M42,-10,800,2
    """

  flat = """
    id,kind,time,seconds,filter,temperature
    f,flat,2027-01-06T23:00:00Z,4,Ha,
    """

  log = """
    time,part
    2027-01-05T12:00:00Z,camera
    2027-01-06T12:00:00Z,optics
    2027-01-07T15:04:00Z,camera
    2027-01-07T15:01:00Z,optics
    2027-01-07T09:02:00-06:00,camera
    """

  run_on(nights, flat, log, options)
}

test "an exposure that only a plan stands in the way of isn't called too late" with scenarios {
  expect run_before_plans() == printed("""
    exposure    verdict               dark  flat  note
    old-camera  reject                -     -     good, but it's too late to take its dark
    old-optics  reject                -     -     good, but it's too late to take its flat
    long        reject                -     f     good, but no time for its dark unless the change planned for 2027-01-07T15:02:00Z is put off
    long-oiii   reject                -     -     good, but no time for its dark unless the change planned for 2027-01-07T15:02:00Z is put off
    short       awaiting calibration  -     f     too few like it to compare

    kept         0 s
    rejected  1200 s
    waiting    120 s
    total     1320 s

    References to take:
    dark of 120 s at -10.0 °C  for 1 exposure, 120 s  before 2027-01-07T15:02:00Z
    """)
}

test "JSON tells no time from too late, and warns on no rejected exposure" with scenarios {
  expect run_before_plans("--json") == printed_json([
    `{"exposures":[{"id":"old-camera","verdict":"reject","reason":"too_late_for_dark"},`,
    `{"id":"old-optics","verdict":"reject","reason":"too_late_for_flat"},`,
    `{"id":"long","verdict":"reject","reason":"no_time_for_dark","flat":"f"},`,
    `{"id":"long-oiii","verdict":"reject","reason":"no_time_for_dark"},`,
    `{"id":"short","verdict":"awaiting_calibration","flat":"f","too_few_to_compare":true}],`,
    `"seconds":{"kept":0.000000,"rejected":1200.000000,"waiting":120.000000,"total":1320.000000},`,
    `"references_to_take":[`,
    `{"kind":"dark","seconds":120.000000,"temperature":-10.0,`,
    `"before":"2027-01-07T15:02:00Z","exposures":["short"]}]}`,
  ])
}

test "the angle's tolerance is from 0 to 180 in tenths, and does nothing without angles"
    with scenarios {
  with_example(() => {
    for tolerance in ["0", "0.1", "180"] {
      expect run_command("{usual_arguments} --angle-tolerance={tolerance}")
        == run_command(usual_arguments)
    }

    for tolerance in ["-0.1", "180.1", "1.25", "NaN", "wide"] {
      expect run_command("{usual_arguments} --angle-tolerance={tolerance}").exit_code == 2
    }
  })
}

// One flat is exactly a week before b, and the other a week and a second before g.
fn run_with_old_flats(options: Str = "") -> CommandResult {
  night = """
    id,time,seconds,filter,target,temperature,stars,fwhm,angle
    a,2027-01-07T01:00:00Z,300,Ha,M42,-10,800,2,
    b,2027-01-07T02:00:00Z,300,Ha,M42,-10,800,2,
    c,2027-01-07T03:00:00Z,300,Ha,M42,-10,800,2,
    e,2027-01-07T04:00:00Z,300,Ha,M42,-10,100,2,
    g,2027-01-07T05:00:00Z,300,L,M42,-10,800,2,
    """

  flats = """
    id,kind,time,seconds,filter,temperature,angle
    d,dark,2024-01-06T18:00:00Z,300,,-10,
    f,flat,2026-12-30T20:00:00-06:00,4,Ha,,
    fl,flat,2026-12-31T04:59:59Z,4,L,,
    """

  run_on(night, flats, planned_cleaning, options)
}

test "a flat serves for exactly the days allowed, and then a fresh one is listed" with scenarios {
  expect run_with_old_flats("--max-flat-days 7") == printed("""
    exposure  verdict               dark  flat  note
    a         keep                  d     f
    b         keep                  d     f
    c         awaiting calibration  d     -
    e         reject                d     -     few stars: 100, benchmark 800
    g         awaiting calibration  d     -     too few like it to compare

    kept       600 s
    rejected   300 s
    waiting    600 s
    total     1500 s

    References to take:
    flat in Ha  for 1 exposure, 300 s  before 2027-01-08T18:00:00Z
    flat in L   for 1 exposure, 300 s  before 2027-01-08T18:00:00Z
    """)
}

test "by default, a flat is never too old" with scenarios {
  expect run_with_old_flats() == printed("""
    exposure  verdict  dark  flat  note
    a         keep     d     f
    b         keep     d     f
    c         keep     d     f
    e         reject   d     f     few stars: 100, benchmark 800
    g         keep     d     fl    too few like it to compare

    kept      1200 s
    rejected   300 s
    waiting      0 s
    total     1500 s

    No references to take.
    """)
}

test "the limit on days holds for a flat that's taken after its exposure too" with scenarios {
  night = """
    id,time,seconds,filter,target,temperature,stars,fwhm,angle
    a,2027-01-02T01:00:00Z,300,Ha,M42,-10,800,2,
    b,2027-01-02T02:00:00Z,300,Ha,M42,-10,800,2,
    c,2027-01-02T03:00:00Z,300,Ha,M42,-10,800,2,
    """

  flats = """
    id,kind,time,seconds,filter,temperature,angle
    d,dark,2027-01-06T18:00:00Z,300,,-10,
    f,flat,2027-01-04T02:00:00Z,4,Ha,,
    """

  log = "time,part\n2027-01-04T02:30:00Z,optics\n2026-12-02T00:00:00Z,camera"
  expect run_on(night, flats, log, "--json --max-flat-days 2") == printed_json([
    `{"exposures":[{"id":"a","verdict":"reject","reason":"too_late_for_flat","dark":"d"},`,
    `{"id":"b","verdict":"keep","dark":"d","flat":"f"},`,
    `{"id":"c","verdict":"keep","dark":"d","flat":"f"}],`,
    `"seconds":{"kept":600.000000,"rejected":300.000000,"waiting":0.000000,"total":900.000000},`,
    `"references_to_take":[]}`,
  ])
}

test "a flat that's beyond the limit on days is never named as a near miss" with scenarios {
  night = """
    id,time,seconds,filter,target,temperature,stars,fwhm,angle
    a,2027-01-07T01:00:00Z,300,Ha,M42,-10,800,2,90
    b,2027-01-07T02:00:00Z,300,Ha,M42,-10,800,2,95
    c,2027-01-07T03:00:00Z,300,Ha,M42,-10,800,2,95.5
    e,2027-01-07T04:00:00Z,300,L,M42,-10,800,2,90
    """

  flats = """
    id,kind,time,seconds,filter,temperature,angle
    d,dark,2027-01-06T18:00:00Z,300,,-10,
    old,flat,2026-11-02T22:00:00Z,4,Ha,,90
    near,flat,2026-11-02T22:10:00Z,4,Ha,,92
    new,flat,2027-01-06T22:00:00Z,4,Ha,,95
    fl,flat,2026-11-02T22:20:00Z,4,L,,92
    """

  log = "time,part\n2027-01-07T12:00:00Z,optics"
  expect run_on(night, flats, log, "--max-flat-days 30") == printed("""
    exposure  verdict  dark  flat  note
    a         reject   d     -     good, but it's too late to take its flat (new is 5.0° off)
    b         keep     d     new
    c         keep     d     new
    e         reject   d     -     good, but it's too late to take its flat

    kept       600 s
    rejected   600 s
    waiting      0 s
    total     1200 s

    No references to take.
    """)
}

test "exposures whose flat is too old share a fresh one for their band" with scenarios {
  night = """
    id,time,seconds,filter,target,temperature,stars,fwhm,angle
    a,2027-01-07T01:00:00Z,300,Ha,M42,-10,800,2,30
    b,2027-01-07T02:00:00Z,300,Ha,M42,-10,800,2,90
    c,2027-01-07T03:00:00Z,300,Ha,M42,-10,800,2,30.4
    """

  flats = """
    id,kind,time,seconds,filter,temperature,angle
    d,dark,2027-01-06T18:00:00Z,300,,-10,
    f30,flat,2026-12-02T22:00:00Z,4,Ha,,30
    f90,flat,2026-12-25T22:00:00Z,4,Ha,,90
    g90,flat,2027-01-03T22:00:00Z,4,Ha,,90.8
    """

  log = "time,part\n2027-01-08T18:00:00Z,camera"
  expect run_on(night, flats, log, "--json --max-flat-days 14") == printed_json([
    `{"exposures":[{"id":"a","verdict":"awaiting_calibration","dark":"d"},`,
    `{"id":"b","verdict":"keep","dark":"d","flat":"g90"},`,
    `{"id":"c","verdict":"awaiting_calibration","dark":"d"}],`,
    `"seconds":{"kept":300.000000,"rejected":0.000000,"waiting":600.000000,"total":900.000000},`,
    `"references_to_take":[{"kind":"flat","filter":"Ha","angle":30.2,`,
    `"before":"2027-01-08T18:00:00Z","exposures":["a","c"]}]}`,
  ])
}

test "the list says when a flat is due, and asks for none that would come too late" with scenarios {
  night = """
    id,time,seconds,filter,target,temperature,stars,fwhm
    a,2027-01-04T02:00:00Z,300,Ha,M42,-10,800,2
    b,2027-01-06T02:00:00Z,300,Ha,M42,-10,800,2
    c,2027-01-07T02:00:00Z,300,Ha,M42,-10,800,2
    """

  expect run_on(night, only_a_dark, options: "--max-flat-days 2") == printed("""
    exposure  verdict               dark  flat  note
    a         reject                d     -     good, but it's too late to take its flat
    b         awaiting calibration  d     -
    c         awaiting calibration  d     -

    kept        0 s
    rejected  300 s
    waiting   600 s
    total     900 s

    References to take:
    flat in Ha  for 2 exposures, 600 s  before 2027-01-08T02:00:00Z
    """)
}

test "a plan that would cut short an old exposure's last flat is named" with scenarios {
  night = """
    id,time,seconds,filter,target,temperature,stars,fwhm
    a,2027-01-06T14:59:30Z,300,Ha,M42,-10,800,2
    """

  flats = "{only_a_dark}\nf,flat,2027-01-07T14:59:00Z,120,Ha,,"
  log = "time,part\n2027-01-07T15:00:30Z,optics"
  expect run_on(night, flats, log, "--max-flat-days 1") == printed("""
    exposure  verdict  dark  flat  note
    a         reject   d     -     good, but no time for its flat unless the change planned for 2027-01-07T15:00:30Z is put off

    kept        0 s
    rejected  300 s
    waiting     0 s
    total     300 s

    No references to take.
    """)
  expect run_on(night, flats, log, "--max-flat-days 1 --json") == printed_json([
    `{"exposures":[{"id":"a","verdict":"reject","reason":"no_time_for_flat","dark":"d"}],`,
    `"seconds":{"kept":0.000000,"rejected":300.000000,"waiting":0.000000,"total":300.000000},`,
    `"references_to_take":[]}`,
  ])
}

test "the limit on days is a whole number from 1 to 36500, and is in --help" with scenarios {
  with_example(() => {
    for days in ["1", "36500"] {
      expect run_command("{usual_arguments} --max-flat-days {days}").exit_code == 0
    }

    for days in ["0", "1.5", "-1", "36501", "99999999999999999999", "7d", "NaN", ""] {
      ran = run_command("{usual_arguments} --max-flat-days {days}")
      expect ran.exit_code == 2 and ran.stdout == "" and ran.stderr.contains("--max-flat-days")
    }

    expect run_command("--help").stdout.contains("--max-flat-days N")
  })
}

test "an exposure has no time for its flat, though it's poor without the plan" with scenarios {
  night = """
    id,time,seconds,filter,temperature,stars,fwhm
    a,2026-12-31T14:59:59Z,300,Ha,-10,300,2
    b,2027-01-01T00:00:00Z,300,Ha,-10,800,2
    u,2027-01-07T14:59:00Z,300,Ha,-10,800,2
    """

  last_flat = """
    id,kind,time,seconds,filter,temperature
    d,dark,2027-01-06T12:00:00Z,300,,-10
    f,flat,2027-01-07T14:59:58Z,30,Ha,
    """

  planned = "time,part\n2027-01-07T15:00:10Z,optics"
  put_off = "time,part\n2027-01-07T15:00:30Z,optics"
  expect run_on(night, last_flat, put_off, "--max-flat-days 7").stdout.contains("\na         keep")
  expect run_on(night, last_flat, planned, "--max-flat-days 7") == printed("""
    exposure  verdict               dark  flat  note
    a         reject                d     -     good, but no time for its flat unless the change planned for 2027-01-07T15:00:10Z is put off
    b         awaiting calibration  d     -     too few like it to compare
    u         reject                d     -     the equipment changed during it

    kept        0 s
    rejected  600 s
    waiting   300 s
    total     900 s

    References to take:
    flat in Ha  for 1 exposure, 300 s  before 2027-01-07T15:00:10Z
    """)
}

test "an exposure has no time for its dark, though it's poor without the plans" with scenarios {
  night = """
    id,time,seconds,filter,temperature,stars,fwhm
    a,2027-01-07T02:00:00Z,300,Ha,-10,300,2
    b,2027-01-07T03:00:00Z,300,Ha,-10,800,2
    u,2027-01-07T14:59:50Z,300,Ha,-10,800,2
    """

  only_a_flat = "id,kind,time,seconds,filter,temperature\nf,flat,2027-01-06T12:30:00Z,3,Ha,"
  planned = "time,part\n2027-01-07T15:00:10Z,other\n2027-01-07T15:01:40Z,camera"
  put_off = "time,part\n2027-01-07T15:04:10Z,other\n2027-01-07T15:05:40Z,camera"
  expect run_on(night, only_a_flat, put_off).stdout.contains("\na         awaiting calibration")
  expect run_on(night, only_a_flat, planned, "--json") == printed_json([
    `{"exposures":[{"id":"a","verdict":"reject","reason":"no_time_for_dark","flat":"f"},`,
    `{"id":"b","verdict":"reject","reason":"no_time_for_dark","flat":"f"},`,
    `{"id":"u","verdict":"reject","reason":"interrupted"}],`,
    `"seconds":{"kept":0.000000,"rejected":900.000000,"waiting":0.000000,"total":900.000000},`,
    `"references_to_take":[]}`,
  ])
}
