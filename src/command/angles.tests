// Through the command: flats at a rotator's angles, the bands that are listed, and near misses.
import server/scenarios { CommandResult }
import ./harness { only_a_dark, planned_cleaning, printed, printed_json, refused, run_on }

with scenarios

test "an angle that's out of range is reported with its line" {
  night = """
    id,time,seconds,filter,target,temperature,stars,fwhm,angle
    a,2027-01-07T01:00:00Z,300,Ha,M42,-10,800,2,-360
    b,2027-01-07T02:00:00Z,300,Ha,M42,-10,800,2,-999
    """

  expect run_on(night, only_a_dark) == refused("e.csv: angle: must be from -360 to 360, on line 3")
}

test "each exposure gets the flat for its angle, or waits for one" {
  night = """
    id,time,seconds,filter,target,temperature,stars,fwhm,angle
    a,2027-01-07T01:00:00Z,300,Ha,M42,-10,800,2,30
    b,2027-01-07T02:00:00Z,300,Ha,M42,-10,800,2,90
    c,2027-01-07T03:00:00Z,300,Ha,M42,-10,800,2,30.2
    e,2027-01-07T04:00:00Z,300,Ha,M42,-10,800,2,89.9
    g,2027-01-07T05:00:00Z,300,Ha,M42,-10,800,2,270
    h,2027-01-07T06:00:00Z,300,Ha,M42,-10,100,2,200
    """

  flats = """
    id,kind,time,seconds,filter,temperature,angle
    d,dark,2027-01-06T18:00:00Z,300,,-10,
    f30,flat,2027-01-07T13:00:00Z,4,Ha,,30
    f90,flat,2027-01-07T13:10:00Z,4,Ha,,90
    """

  expect run_on(night, flats) == printed("""
    exposure  verdict               dark  flat  note
    a         keep                  d     f30
    b         keep                  d     f90
    c         keep                  d     f30
    e         keep                  d     f90
    g         awaiting calibration  d     -
    h         reject                d     -     few stars: 100, benchmark 800

    kept      1200 s
    rejected   300 s
    waiting    300 s
    total     1800 s

    References to take:
    flat in Ha at 270.0°  for 1 exposure, 300 s
    """)
}

test "angles match round the circle, and JSON gives a request's angle if it has one" {
  night = """
    id,time,seconds,filter,target,temperature,stars,fwhm,angle
    a,2027-01-07T01:00:00Z,300,Ha,M42,-10,800,2,359
    b,2027-01-07T02:00:00Z,300,Ha,M42,-10,800,2,1.04
    c,2027-01-07T03:00:00Z,300,Ha,M42,-10,800,2,1.06
    e,2027-01-07T04:00:00Z,300,Ha,M42,-10,800,2,-10
    g,2027-01-07T05:00:00Z,300,Ha,M42,-10,800,2,
    h,2027-01-07T06:00:00Z,300,L,M42,-10,800,2,0
    i,2027-01-07T07:00:00Z,300,L,M42,-10,800,2,
    """

  flats = """
    id,kind,time,seconds,filter,temperature,angle
    d,dark,2027-01-06T18:00:00Z,300,,-10,123
    f0,flat,2027-01-06T23:00:00Z,4,Ha,,360
    old,flat,2027-01-02T23:00:00Z,4,Ha,,350
    new,flat,2027-01-06T23:10:00Z,4,Ha,,350.9
    fl,flat,2027-01-06T23:20:00Z,4,L,,
    """

  expect run_on(night, flats, options: "--json") == printed_json([
    `{"exposures":[{"id":"a","verdict":"keep","dark":"d","flat":"f0"},`,
    `{"id":"b","verdict":"keep","dark":"d","flat":"f0"},`,
    `{"id":"c","verdict":"awaiting_calibration","dark":"d"},`,
    `{"id":"e","verdict":"keep","dark":"d","flat":"new"},`,
    `{"id":"g","verdict":"awaiting_calibration","dark":"d"},`,
    `{"id":"h","verdict":"awaiting_calibration","dark":"d","too_few_to_compare":true},`,
    `{"id":"i","verdict":"keep","dark":"d","flat":"fl","too_few_to_compare":true}],`,
    `"seconds":{"kept":1200.000000,"rejected":0.000000,"waiting":900.000000,"total":2100.000000},`,
    `"references_to_take":[`,
    `{"kind":"flat","filter":"Ha","angle":1.1,"exposures":["c"]},`,
    `{"kind":"flat","filter":"Ha","exposures":["g"]},`,
    `{"kind":"flat","filter":"L","angle":0.0,"exposures":["h"]}]}`,
  ])
}

const night_across_zero = """
  id,time,seconds,filter,target,temperature,stars,fwhm,angle
  n,2027-01-07T01:00:00Z,300,,M42,-10,800,2,45
  a,2027-01-07T02:00:00Z,300,Ha,M42,-10,800,2,1.1
  b,2027-01-07T03:00:00Z,300,Ha,M42,-10,800,2,0.7
  c,2027-01-07T04:00:00Z,300,Ha,M42,-10,800,2,359.1
  e,2027-01-07T05:00:00Z,300,Ha,M42,-10,800,2,0.8
  g,2027-01-07T06:00:00Z,300,Ha,M42,-10,800,2,0
  h,2027-01-07T07:00:00Z,300,Ha,M42,-10,800,2,
  """

test "the list asks for a flat for each band of angles" {
  no_references = "id,kind,time,seconds,filter,temperature,angle"
  expect run_on(night_across_zero, no_references, planned_cleaning) == printed("""
    exposure  verdict               dark  flat  note
    n         awaiting calibration  -     -     too few like it to compare
    a         awaiting calibration  -     -
    b         awaiting calibration  -     -
    c         awaiting calibration  -     -
    e         awaiting calibration  -     -
    g         awaiting calibration  -     -
    h         awaiting calibration  -     -

    kept         0 s
    rejected     0 s
    waiting   2100 s
    total     2100 s

    References to take:
    dark of 300 s at -10.0 °C     for 7 exposures, 2100 s
    flat in Ha at 359.9°          for 3 exposures, 900 s   before 2027-01-08T18:00:00Z
    flat in Ha at 0.9°            for 2 exposures, 600 s   before 2027-01-08T18:00:00Z
    flat with no filter at 45.0°  for 1 exposure, 300 s    before 2027-01-08T18:00:00Z
    flat in Ha                    for 1 exposure, 300 s    before 2027-01-08T18:00:00Z
    """)
}

test "flats that miss the listed angles by the slack leave nothing waiting" {
  taken = """
    id,kind,time,seconds,filter,temperature,angle
    d,dark,2027-01-07T14:00:00Z,300,,-10,
    f1,flat,2027-01-07T14:10:00Z,4,Ha,,359.7
    f2,flat,2027-01-07T14:20:00Z,4,Ha,,1.1
    f3,flat,2027-01-07T14:30:00Z,4,,,45.2
    f4,flat,2027-01-07T14:40:00Z,4,Ha,,
    """

  expect run_on(night_across_zero, taken, planned_cleaning) == printed("""
    exposure  verdict  dark  flat  note
    n         keep     d     f3    too few like it to compare
    a         keep     d     f2
    b         keep     d     f1
    c         keep     d     f1
    e         keep     d     f2
    g         keep     d     f1
    h         keep     d     f4

    kept      2100 s
    rejected     0 s
    waiting      0 s
    total     2100 s

    No references to take.
    """)
}

test "with equal gaps between the angles, the bands begin at the lowest" {
  night = """
    id,time,seconds,filter,target,temperature,stars,fwhm,angle
    a,2027-01-07T01:00:00Z,300,Ha,M42,-10,800,2,250
    b,2027-01-07T02:00:00Z,300,Ha,M42,-10,800,2,130
    c,2027-01-07T03:00:00Z,300,Ha,M42,-10,800,2,10
    """

  log = "time,part\n2027-01-08T18:00:00Z,camera"
  expect run_on(night, only_a_dark, log, "--json --angle-tolerance 100") == printed_json([
    `{"exposures":[{"id":"a","verdict":"awaiting_calibration","dark":"d"},`,
    `{"id":"b","verdict":"awaiting_calibration","dark":"d"},`,
    `{"id":"c","verdict":"awaiting_calibration","dark":"d"}],`,
    `"seconds":{"kept":0.000000,"rejected":0.000000,"waiting":900.000000,"total":900.000000},`,
    `"references_to_take":[`,
    `{"kind":"flat","filter":"Ha","angle":70.0,"before":"2027-01-08T18:00:00Z","exposures":["b","c"]},`,
    `{"kind":"flat","filter":"Ha","angle":250.0,"before":"2027-01-08T18:00:00Z","exposures":["a"]}]}`,
  ])
}

// The optics were changed at noon, so it's too late for any more flats.
fn run_with_near_misses(options: Str = "") -> CommandResult {
  night = """
    id,time,seconds,filter,target,temperature,stars,fwhm,angle
    a,2027-01-07T01:00:00Z,300,Ha,M42,-10,800,2,90
    b,2027-01-07T02:00:00Z,300,Ha,M42,-10,800,2,92.5
    c,2027-01-07T03:00:00Z,300,Ha,M42,-10,800,2,350
    e,2027-01-07T04:00:00Z,300,Ha,M42,-10,800,2,
    """

  flats = """
    id,kind,time,seconds,filter,temperature,angle
    d,dark,2027-01-06T18:00:00Z,300,,-10,
    f1,flat,2027-01-06T22:00:00Z,4,Ha,,92.5
    f2,flat,2027-01-06T23:00:00Z,4,Ha,,95
    f0,flat,2027-01-05T22:00:00Z,4,Ha,,87.5
    after,flat,2027-01-07T13:00:00Z,4,Ha,,90
    """

  run_on(night, flats, "time,part\n2027-01-07T12:00:00Z,optics", options)
}

test "an exposure that's too late for its flat is told the closest in angle" {
  expect run_with_near_misses() == printed("""
    exposure  verdict  dark  flat  note
    a         reject   d     -     good, but it's too late to take its flat (f1 is 2.5° off)
    b         keep     d     f1
    c         reject   d     -     good, but it's too late to take its flat (f0 is 97.5° off)
    e         reject   d     -     good, but it's too late to take its flat

    kept       300 s
    rejected   900 s
    waiting      0 s
    total     1200 s

    No references to take.
    """)
}

test "a wider tolerance lets a near miss serve, and JSON names those that remain" {
  expect run_with_near_misses("--json --angle-tolerance 2.5") == printed_json([
    `{"exposures":[{"id":"a","verdict":"keep","dark":"d","flat":"f1"},`,
    `{"id":"b","verdict":"keep","dark":"d","flat":"f2"},`,
    `{"id":"c","verdict":"reject","reason":"too_late_for_flat","dark":"d","closest_flat":"f0"},`,
    `{"id":"e","verdict":"reject","reason":"too_late_for_flat","dark":"d"}],`,
    `"seconds":{"kept":600.000000,"rejected":600.000000,"waiting":0.000000,"total":1200.000000},`,
    `"references_to_take":[]}`,
  ])
}
