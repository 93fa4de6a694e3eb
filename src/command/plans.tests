// Through the command: planned changes, and "no time" as against "too late".
import server/scenarios { CommandResult }
import ./harness { only_a_dark, printed, printed_json, run_on }

with scenarios

// There's no dark on record. Two changes have been made, and three are planned within minutes.
fn run_before_plans(options: Str = "") -> CommandResult {
  nights = """
    id,time,seconds,filter,target,temperature,stars,fwhm
    old-camera,2027-01-04T02:00:00Z,300,Ha,M42,-10,800,2
    old-optics,2027-01-06T02:00:00Z,300,Ha,M42,-10,800,2
    long,2027-01-07T02:00:00Z,300,Ha,M42,-10,800,2
    long-oiii,2027-01-07T03:00:00Z,300,OIII,M42,-10,800,2
    short,2027-01-07T04:00:00Z,120,Ha,M42,-10,800,2
    """

  flat = """
    id,kind,time,seconds,filter,temperature
    f,flat,2027-01-06T23:00:00Z,4,Ha,
    """

  log = """
    time,part
    2027-01-05T12:00:00Z,camera
    2027-01-06T12:00:00Z,optics
    2027-01-07T15:04:00Z,camera
    2027-01-07T15:01:00Z,optics
    2027-01-07T09:02:00-06:00,camera
    """

  run_on(nights, flat, log, options)
}

test "an exposure that only a plan stands in the way of isn't called too late" {
  expect run_before_plans() == printed("""
    exposure    verdict               dark  flat  note
    old-camera  reject                -     -     good, but it's too late to take its dark
    old-optics  reject                -     -     good, but it's too late to take its flat
    long        reject                -     f     good, but no time for its dark unless the change planned for 2027-01-07T15:02:00Z is put off
    long-oiii   reject                -     -     good, but no time for its dark unless the change planned for 2027-01-07T15:02:00Z is put off
    short       awaiting calibration  -     f     too few like it to compare

    kept         0 s
    rejected  1200 s
    waiting    120 s
    total     1320 s

    References to take:
    dark of 120 s at -10.0 °C  for 1 exposure, 120 s  before 2027-01-07T15:02:00Z
    """)
}

test "JSON tells no time from too late, and warns on no rejected exposure" {
  expect run_before_plans("--json") == printed_json([
    `{"exposures":[{"id":"old-camera","verdict":"reject","reason":"too_late_for_dark"},`,
    `{"id":"old-optics","verdict":"reject","reason":"too_late_for_flat"},`,
    `{"id":"long","verdict":"reject","reason":"no_time_for_dark","flat":"f"},`,
    `{"id":"long-oiii","verdict":"reject","reason":"no_time_for_dark"},`,
    `{"id":"short","verdict":"awaiting_calibration","flat":"f","too_few_to_compare":true}],`,
    `"seconds":{"kept":0.000000,"rejected":1200.000000,"waiting":120.000000,"total":1320.000000},`,
    `"references_to_take":[`,
    `{"kind":"dark","seconds":120.000000,"temperature":-10.0,`,
    `"before":"2027-01-07T15:02:00Z","exposures":["short"]}]}`,
  ])
}

test "an exposure has no time for its dark, though it's poor without the plans" {
  night = """
    id,time,seconds,filter,temperature,stars,fwhm
    a,2027-01-07T02:00:00Z,300,Ha,-10,300,2
    b,2027-01-07T03:00:00Z,300,Ha,-10,800,2
    u,2027-01-07T14:59:50Z,300,Ha,-10,800,2
    """

  only_a_flat = "id,kind,time,seconds,filter,temperature\nf,flat,2027-01-06T12:30:00Z,3,Ha,"
  planned = "time,part\n2027-01-07T15:00:10Z,other\n2027-01-07T15:01:40Z,camera"
  put_off = "time,part\n2027-01-07T15:04:10Z,other\n2027-01-07T15:05:40Z,camera"
  expect run_on(night, only_a_flat, put_off).stdout.contains("\na         awaiting calibration")
  expect run_on(night, only_a_flat, planned, "--json") == printed_json([
    `{"exposures":[{"id":"a","verdict":"reject","reason":"no_time_for_dark","flat":"f"},`,
    `{"id":"b","verdict":"reject","reason":"no_time_for_dark","flat":"f"},`,
    `{"id":"u","verdict":"reject","reason":"interrupted"}],`,
    `"seconds":{"kept":0.000000,"rejected":900.000000,"waiting":0.000000,"total":900.000000},`,
    `"references_to_take":[]}`,
  ])
}

test "a plan that would cut short an old exposure's last flat is named" {
  night = """
    id,time,seconds,filter,target,temperature,stars,fwhm
    a,2027-01-06T14:59:30Z,300,Ha,M42,-10,800,2
    """

  flats = "{only_a_dark}\nf,flat,2027-01-07T14:59:00Z,120,Ha,,"
  log = "time,part\n2027-01-07T15:00:30Z,optics"
  expect run_on(night, flats, log, "--max-flat-days 1") == printed("""
    exposure  verdict  dark  flat  note
    a         reject   d     -     good, but no time for its flat unless the change planned for 2027-01-07T15:00:30Z is put off

    kept        0 s
    rejected  300 s
    waiting     0 s
    total     300 s

    No references to take.
    """)
  expect run_on(night, flats, log, "--max-flat-days 1 --json") == printed_json([
    `{"exposures":[{"id":"a","verdict":"reject","reason":"no_time_for_flat","dark":"d"}],`,
    `"seconds":{"kept":0.000000,"rejected":300.000000,"waiting":0.000000,"total":300.000000},`,
    `"references_to_take":[]}`,
  ])
}

test "an exposure has no time for its flat, though it's poor without the plan" {
  night = """
    id,time,seconds,filter,temperature,stars,fwhm
    a,2026-12-31T14:59:59Z,300,Ha,-10,300,2
    b,2027-01-01T00:00:00Z,300,Ha,-10,800,2
    u,2027-01-07T14:59:00Z,300,Ha,-10,800,2
    """

  last_flat = """
    id,kind,time,seconds,filter,temperature
    d,dark,2027-01-06T12:00:00Z,300,,-10
    f,flat,2027-01-07T14:59:58Z,30,Ha,
    """

  planned = "time,part\n2027-01-07T15:00:10Z,optics"
  put_off = "time,part\n2027-01-07T15:00:30Z,optics"
  expect run_on(night, last_flat, put_off, "--max-flat-days 7").stdout.contains("\na         keep")
  expect run_on(night, last_flat, planned, "--max-flat-days 7") == printed("""
    exposure  verdict               dark  flat  note
    a         reject                d     -     good, but no time for its flat unless the change planned for 2027-01-07T15:00:10Z is put off
    b         awaiting calibration  d     -     too few like it to compare
    u         reject                d     -     the equipment changed during it

    kept        0 s
    rejected  600 s
    waiting   300 s
    total     900 s

    References to take:
    flat in Ha  for 1 exposure, 300 s  before 2027-01-07T15:00:10Z
    """)
}
