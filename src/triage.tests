import ./frames { Flat }
import ./samples { change, dark_at, flat_at, light, minute }
import ./verdicts { Verdict }

test "a night with a turn of the camera in the middle" {
  records = Records {
    exposures: [
      light(0),
      light(5),
      light(10, stars: 300),
      light(30, stars: 300),
      light(40, length: 0.1),
    ],
    darks: [dark_at(100)],
    flats: [flat_at(-60)],
    log: [change(20, :optics)],
  }

  report = triage(records, minute(600))
  expect report.assessments.map(each => each.verdict)
    == [:keep, :keep, :reject(:poor(:few_stars)), :awaiting_calibration, :awaiting_calibration]
  expect report.totals == Totals { kept: 600, rejected: 300, waiting: 300.1, total: 1200.1 }
}

test "being found poor without the plans has no say in an exposure's reason" {
  // The plan cuts the last exposure short. Without it, that one would raise the benchmark.
  exposures = [light(0, stars: 400), light(5), light(599)]
  unplanned = triage(Records { exposures }, minute(600))
  expect unplanned.assessments[0].verdict == :reject(:poor(:few_stars))

  planned = triage(Records { exposures, log: [change(602, :camera)] }, minute(600))
  no_time: Verdict = :reject(:no_time_for_dark(minute(602)))
  expect planned.assessments.map(each => each.verdict) == [no_time, no_time, :reject(:interrupted)]
}

test "no exposures make an empty report" {
  report = triage(Records { exposures: [] }, minute(0))
  expect report.assessments.is_empty()
  expect report.totals == Totals { kept: 0, rejected: 0, waiting: 0, total: 0 }
}

test "an image that's listed twice is refused" {
  expect triage(
    Records { exposures: [light(0), light(5), light(0)] },
    minute(600),
  ) fails :repeated_id("light 0")
  expect triage(
    Records { exposures: [], darks: [dark_at(0), dark_at(0)] },
    minute(600),
  ) fails :repeated_id("dark 0")
  expect triage(
    Records { exposures: [], flats: [flat_at(0), flat_at(0)] },
    minute(600),
  ) fails :repeated_id("flat 0")
}

test "images of different kinds can't share an id either" {
  flats = [Flat { ..flat_at(9), id: each("light 0", "dark 5") }]
  expect triage(
    Records { exposures: [light(0)], darks: [dark_at(5)], flats },
    minute(600),
  ) fails :repeated_id(_)
}

test "an image from the future is refused" {
  expect triage(Records { exposures: [light(0), light(1)] }, minute(0)) fails :in_the_future(
    "light 1"
  )
  expect triage(Records { exposures: [], darks: [dark_at(1)] }, minute(0)) fails :in_the_future(
    "dark 1"
  )
  expect triage(Records { exposures: [], flats: [flat_at(1)] }, minute(0)) fails :in_the_future(
    "flat 1"
  )
}
