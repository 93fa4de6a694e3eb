#!/bin/sh
# Adds the library to a new project by README.md's steps, and uses it there.
set -eu

LIBRARY=$(cd "$(dirname "$0")/.." && pwd)

# Prints README.md's block of code in this language.
block() { sed -n '/^```'"$1"'$/,/^```$/p' "$LIBRARY/README.md" | grep -v '^```'; }

eval "$(block sh)"
block stet > src/main.stet
stet run > ../out
block text | diff - ../out

# A user can read each sheet, set each limit, tell each refusal and read each part of a report.
cat > src/main.tests <<'END'
import csv
import time
import ranch/triage {
  Assessment, Benchmark, Change, Dark, Exposure, Flat, Flaw, Limits, Mistake, Part, Policy, Problem,
  Reason, Records, Report, Request, Span, Totals, on_circle, read_exposures, read_log,
  read_references, to_json, to_text, triage,
}

fn at(hour: Int) -> Moment {
  time.parse("2027-01-07T{hour.zero_pad(2)}:00:00Z") else panic("it's a valid time")
}

fn span(hour: Int) -> Span { Span { start: at(hour), length: 300 } }

test "sheets go in, and a whole report comes out" {
  references = read_references("""
    id,kind,time,seconds,filter,temperature,angle
    d,dark,2027-01-07T00:00:00Z,300,,-10,
    f,flat,2027-01-07T01:00:00Z,300,Ha,,-10
    """)
  exposures = read_exposures("""
    id,time,seconds,filter,target,temperature,stars,fwhm,angle
    a,2027-01-07T02:00:00Z,300,Ha,M42,-10,800,2,350
    b,2027-01-07T03:00:00Z,300,Ha,M42,-10,800,2,350.6
    c,2027-01-07T05:00:00Z,300,Ha,M42,-8.4,800,2,
    e,2027-01-07T06:00:00Z,300,Ha,M42,-10,25,2,
    """)
  log = read_log("time,part\n2027-01-07T04:00:00Z,optics\n2027-01-07T20:00:00Z,camera")

  dark = Dark { id: "d", span: span(0), temperature: -10 }
  flat = Flat { id: "f", span: span(1), filter: "Ha", angle: on_circle(-10) }
  expect log[0] == Change { time: at(4), part: Part.optics }
  expect exposures[0] == Exposure {
    id: "a",
    span: span(2),
    filter: "Ha",
    target: "M42",
    temperature: -10,
    stars: 800,
    fwhm: some(2),
    angle: some(350),
  }

  policy = Policy {
    quality: Limits { min_stars_percent: 1, max_fwhm_percent: 140, min_stars: 30, max_fwhm: some(5) },
    dark_tolerance: 1.5,
    angle_tolerance: 0.5,
    max_flat_days: some(30),
  }

  records = Records { exposures, darks: references.darks, flats: references.flats, log }
  report: Report = triage(records, at(15), policy)
  expect report.policy == policy
  expect report.totals == Totals { kept: 300, rejected: 600, waiting: 300, total: 1200 }
  expect report.assessments[0] == Assessment {
    exposure: exposures[0],
    verdict: :keep,
    benchmark: Benchmark { stars: 800, fwhm: 2, drawn_from: 2, fwhm_drawn_from: 2 },
    dark,
    flat,
    closest_flat: none,
  }

  expect report.assessments[0].has_too_few_to_compare()
  expect report.assessments[1].verdict == :reject(Reason.too_late_for_flat)
  expect report.assessments[1].closest_flat == flat
  expect report.assessments[3].verdict == :reject(:poor(Flaw.few_stars))
  expect report.requests == [
    Request { wanted: :flat("Ha", none), exposure_ids: ["c"], seconds: 300, deadline: at(20) },
    Request { wanted: :dark(300, -8.4), exposure_ids: ["c"], seconds: 300, deadline: at(20) },
  ]

  expect to_text(report).contains("too late to take its flat (f is 0.6° off)")
  expect to_json(report).starts_with(`{"exposures":[{"id":"a","verdict":"keep"`)
  expect triage(records, at(5)) fails Problem.in_the_future("e")
}

test "a refusal can be told apart, and shown" {
  expect read_log("time") fails Mistake.missing_column("part")
  expect read_log("time,part\n\"") fails csv.ParseError { line: 2, .. }
  expect read_log("time,part\nnoon,optics") fails csv.RecordError { column: "time", .. }
  expect "{Mistake.missing_column("part")}" == "the first line has no column called part"
  expect "{Problem.repeated_id("a")}" == "more than one image is called a"
}
END

stet test
