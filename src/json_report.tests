import ./samples { change, dark_at, every_verdict, flat_at, light, minute }
import ./triage { triage }
import ./verdicts { Records }

test "the document has each verdict, the totals and the requests" {
  records = Records {
    exposures: [light(0), light(5, stars: 0), light(10, stars: 0), light(20, "L", length: 0.5)],
    darks: [dark_at(100)],
    flats: [flat_at(90)],
    log: [change(720, :optics)],
  }

  expect render(triage(records, minute(600)))
    == [
      `{"exposures":[{"id":"light 0","verdict":"keep","dark":"dark 100","flat":"flat 90",`,
      `"too_few_to_compare":true},`,
      `{"id":"light 5","verdict":"reject","reason":"no_stars","dark":"dark 100","flat":"flat 90"},`,
      `{"id":"light 10","verdict":"reject","reason":"no_stars","dark":"dark 100","flat":"flat 90"},`,
      `{"id":"light 20","verdict":"awaiting_calibration","too_few_to_compare":true}],`,
      `"seconds":{"kept":300.000000,"rejected":600.000000,"waiting":0.500000,"total":900.500000},`,
      `"references_to_take":[`,
      `{"kind":"flat","filter":"L","before":"2027-01-07T12:00:00Z","exposures":["light 20"]},`,
      `{"kind":"dark","seconds":0.500000,"temperature":-10.0,"exposures":["light 20"]}]}`,
      "\n",
    ].join("")
}

test "a good exposure's rejection says which reference it lacks" {
  late = Records { exposures: [light(0)], log: [change(60, :optics)] }
  expect render(triage(late, minute(600))).contains(`"reason":"too_late_for_flat"`)
  later = Records { ..late, flats: [flat_at(9)], log: [change(60, :camera)] }
  expect render(triage(later, minute(600))).contains(`"reason":"too_late_for_dark"`)
  planned = Records { ..late, log: [change(602, :camera)] }
  expect render(triage(planned, minute(600))).contains(`"reason":"no_time_for_dark"`)
}

test "each verdict is written with its own reason, and each request with its own deadline" {
  document = json.decode<Document>(render(triage(every_verdict(), minute(600))))
  expect document.exposures.map(each => "{each.verdict} {each.reason else "-"}") == [
    "reject too_late_for_dark",
    "reject interrupted",
    "reject too_late_for_flat",
    "keep -",
    "keep -",
    "reject no_stars",
    "reject no_stars",
    "reject few_stars",
    "reject blurred",
    "awaiting_calibration -",
  ]

  expect document.references_to_take.map(each => each.before?.moment())
    == [some(minute(660)), some(minute(720))]
}
