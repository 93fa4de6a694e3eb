// Through the command: the limit on days between a flat and its exposure.
import server/scenarios { CommandResult }
import ./harness { only_a_dark, planned_cleaning, printed, printed_json, run_on }

with scenarios

// One flat is exactly a week before b, and the other a week and a second before g.
fn run_with_old_flats(options: Str = "") -> CommandResult {
  night = """
    id,time,seconds,filter,target,temperature,stars,fwhm,angle
    a,2027-01-07T01:00:00Z,300,Ha,M42,-10,800,2,
    b,2027-01-07T02:00:00Z,300,Ha,M42,-10,800,2,
    c,2027-01-07T03:00:00Z,300,Ha,M42,-10,800,2,
    e,2027-01-07T04:00:00Z,300,Ha,M42,-10,100,2,
    g,2027-01-07T05:00:00Z,300,L,M42,-10,800,2,
    """

  flats = """
    id,kind,time,seconds,filter,temperature,angle
    d,dark,2024-01-06T18:00:00Z,300,,-10,
    f,flat,2026-12-30T20:00:00-06:00,4,Ha,,
    fl,flat,2026-12-31T04:59:59Z,4,L,,
    """

  run_on(night, flats, planned_cleaning, options)
}

test "a flat serves for exactly the days allowed, and then a fresh one is listed" {
  expect run_with_old_flats("--max-flat-days 7") == printed("""
    exposure  verdict               dark  flat  note
    a         keep                  d     f
    b         keep                  d     f
    c         awaiting calibration  d     -
    e         reject                d     -     few stars: 100, benchmark 800
    g         awaiting calibration  d     -     too few like it to compare

    kept       600 s
    rejected   300 s
    waiting    600 s
    total     1500 s

    References to take:
    flat in Ha  for 1 exposure, 300 s  before 2027-01-08T18:00:00Z
    flat in L   for 1 exposure, 300 s  before 2027-01-08T18:00:00Z
    """)
}

test "by default, a flat is never too old" {
  expect run_with_old_flats() == printed("""
    exposure  verdict  dark  flat  note
    a         keep     d     f
    b         keep     d     f
    c         keep     d     f
    e         reject   d     f     few stars: 100, benchmark 800
    g         keep     d     fl    too few like it to compare

    kept      1200 s
    rejected   300 s
    waiting      0 s
    total     1500 s

    No references to take.
    """)
}

test "the limit on days holds for a flat that's taken after its exposure too" {
  night = """
    id,time,seconds,filter,target,temperature,stars,fwhm,angle
    a,2027-01-02T01:00:00Z,300,Ha,M42,-10,800,2,
    b,2027-01-02T02:00:00Z,300,Ha,M42,-10,800,2,
    c,2027-01-02T03:00:00Z,300,Ha,M42,-10,800,2,
    """

  flats = """
    id,kind,time,seconds,filter,temperature,angle
    d,dark,2027-01-06T18:00:00Z,300,,-10,
    f,flat,2027-01-04T02:00:00Z,4,Ha,,
    """

  log = "time,part\n2027-01-04T02:30:00Z,optics\n2026-12-02T00:00:00Z,camera"
  expect run_on(night, flats, log, "--json --max-flat-days 2") == printed_json([
    `{"exposures":[{"id":"a","verdict":"reject","reason":"too_late_for_flat","dark":"d"},`,
    `{"id":"b","verdict":"keep","dark":"d","flat":"f"},`,
    `{"id":"c","verdict":"keep","dark":"d","flat":"f"}],`,
    `"seconds":{"kept":600.000000,"rejected":300.000000,"waiting":0.000000,"total":900.000000},`,
    `"references_to_take":[]}`,
  ])
}

test "a flat that's beyond the limit on days is never named as a near miss" {
  night = """
    id,time,seconds,filter,target,temperature,stars,fwhm,angle
    a,2027-01-07T01:00:00Z,300,Ha,M42,-10,800,2,90
    b,2027-01-07T02:00:00Z,300,Ha,M42,-10,800,2,95
    c,2027-01-07T03:00:00Z,300,Ha,M42,-10,800,2,95.5
    e,2027-01-07T04:00:00Z,300,L,M42,-10,800,2,90
    """

  flats = """
    id,kind,time,seconds,filter,temperature,angle
    d,dark,2027-01-06T18:00:00Z,300,,-10,
    old,flat,2026-11-02T22:00:00Z,4,Ha,,90
    near,flat,2026-11-02T22:10:00Z,4,Ha,,92
    new,flat,2027-01-06T22:00:00Z,4,Ha,,95
    fl,flat,2026-11-02T22:20:00Z,4,L,,92
    """

  log = "time,part\n2027-01-07T12:00:00Z,optics"
  expect run_on(night, flats, log, "--max-flat-days 30") == printed("""
    exposure  verdict  dark  flat  note
    a         reject   d     -     good, but it's too late to take its flat (new is 5.0° off)
    b         keep     d     new
    c         keep     d     new
    e         reject   d     -     good, but it's too late to take its flat

    kept       600 s
    rejected   600 s
    waiting      0 s
    total     1200 s

    No references to take.
    """)
}

test "exposures whose flat is too old share a fresh one for their band" {
  night = """
    id,time,seconds,filter,target,temperature,stars,fwhm,angle
    a,2027-01-07T01:00:00Z,300,Ha,M42,-10,800,2,30
    b,2027-01-07T02:00:00Z,300,Ha,M42,-10,800,2,90
    c,2027-01-07T03:00:00Z,300,Ha,M42,-10,800,2,30.4
    """

  flats = """
    id,kind,time,seconds,filter,temperature,angle
    d,dark,2027-01-06T18:00:00Z,300,,-10,
    f30,flat,2026-12-02T22:00:00Z,4,Ha,,30
    f90,flat,2026-12-25T22:00:00Z,4,Ha,,90
    g90,flat,2027-01-03T22:00:00Z,4,Ha,,90.8
    """

  log = "time,part\n2027-01-08T18:00:00Z,camera"
  expect run_on(night, flats, log, "--json --max-flat-days 14") == printed_json([
    `{"exposures":[{"id":"a","verdict":"awaiting_calibration","dark":"d"},`,
    `{"id":"b","verdict":"keep","dark":"d","flat":"g90"},`,
    `{"id":"c","verdict":"awaiting_calibration","dark":"d"}],`,
    `"seconds":{"kept":300.000000,"rejected":0.000000,"waiting":600.000000,"total":900.000000},`,
    `"references_to_take":[{"kind":"flat","filter":"Ha","angle":30.2,`,
    `"before":"2027-01-08T18:00:00Z","exposures":["a","c"]}]}`,
  ])
}

test "the list says when a flat is due, and asks for none that would come too late" {
  night = """
    id,time,seconds,filter,target,temperature,stars,fwhm
    a,2027-01-04T02:00:00Z,300,Ha,M42,-10,800,2
    b,2027-01-06T02:00:00Z,300,Ha,M42,-10,800,2
    c,2027-01-07T02:00:00Z,300,Ha,M42,-10,800,2
    """

  expect run_on(night, only_a_dark, options: "--max-flat-days 2") == printed("""
    exposure  verdict               dark  flat  note
    a         reject                d     -     good, but it's too late to take its flat
    b         awaiting calibration  d     -
    c         awaiting calibration  d     -

    kept        0 s
    rejected  300 s
    waiting   600 s
    total     900 s

    References to take:
    flat in Ha  for 2 exposures, 600 s  before 2027-01-08T02:00:00Z
    """)
}
