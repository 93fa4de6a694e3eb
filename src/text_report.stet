// Writes a report for a person to read.
import time
import unicode
import ./angles { Angle }
import ./calibration { degrees_off }
import ./frames { Fwhm, Seconds }
import ./quality { Benchmark, Flaw, Limits }
import ./requests { Request }
import ./triage { Report, Totals }
import ./verdicts { Assessment }

// The totals and the requests come last, so that they're on the screen after hundreds of exposures.
pub fn render(report: Report) -> Text {
  [
    exposures_table(report.assessments, report.policy.quality),
    totals_table(report.totals),
    requests_table(report.requests),
  ].join("\n")
}

fn exposures_table(assessments: [Assessment], limits: Limits) -> Text {
  var rows: List<List<Text>> = [["exposure", "verdict", "dark", "flat", "note"]]
  for each in assessments {
    (verdict, note): (Text, Text) = match each.verdict {
      :keep => ("keep", comparison_note(each))
      :awaiting_calibration => ("awaiting calibration", comparison_note(each))
      :reject(:interrupted) => ("reject", "the equipment changed during it")
      :reject(:poor(flaw)) => ("reject", flaw_note(flaw, each, limits))
      :reject(:too_late_for_dark) => ("reject", "good, but it's too late to take its dark")
      :reject(:too_late_for_flat) => ("reject", late_flat_note(each))
      :reject(:no_time_for_dark(deadline)) => ("reject", no_time_note("dark", deadline))
      :reject(:no_time_for_flat(deadline)) => ("reject", no_time_note("flat", deadline))
    }

    rows.push([each.exposure.id, verdict, each.dark?.id else "-", each.flat?.id else "-", note])
  }

  unicode.format_table(rows, [])
}

fn comparison_note(assessment: Assessment) -> Text {
  if assessment.has_too_few_to_compare() { "too few like it to compare" } else { "" }
}

fn late_flat_note(assessment: Assessment) -> Text {
  note = "good, but it's too late to take its flat"
  flat = assessment.closest_flat else return note
  "{note} ({flat.id} is {degrees_off(flat, assessment.exposure)}° off)"
}

fn no_time_note(kind: Str, deadline: Moment) -> Text {
  planned = time.Timestamp.of(deadline)
  "good, but no time for its {kind} unless the change planned for {planned} is put off"
}

// Gives the exposure's own figure, and the fixed limit or the benchmark that it fell short of.
fn flaw_note(flaw: Flaw, assessment: Assessment, limits: Limits) -> Text {
  match flaw {
    :no_stars => "no stars measured"
    :few_stars => few_stars_note(assessment.exposure.stars, assessment.benchmark, limits)
    :blurred => {
      fwhm = assessment.exposure.fwhm else panic("a blurred exposure was measured")
      blurred_note(fwhm, assessment.benchmark, limits)
    }
  }
}

fn few_stars_note(stars: u32, benchmark: Benchmark?, limits: Limits) -> Text {
  if stars < limits.min_stars { return "few stars: {stars}, limit {limits.min_stars}" }
  good = benchmark else panic("within the fixed limit, only a benchmark can reject it")
  "few stars: {stars}, benchmark {good.stars}"
}

fn blurred_note(fwhm: Fwhm, benchmark: Benchmark?, limits: Limits) -> Text {
  if limits.max_fwhm is some(widest) and fwhm > widest {
    return "blurred: FWHM {width_text(fwhm)}, limit {width_text(widest)}"
  }

  good = benchmark else panic("within the fixed limit, only a benchmark can reject it")
  "blurred: FWHM {width_text(fwhm)}, benchmark {width_text(good.fwhm)}"
}

fn width_text(fwhm: Fwhm) -> Text { fwhm.text().without_trailing_zeros() }

fn totals_table(totals: Totals) -> Text {
  unicode.format_table(
    [
      ["kept", in_seconds(totals.kept)],
      ["rejected", in_seconds(totals.rejected)],
      ["waiting", in_seconds(totals.waiting)],
      ["total", in_seconds(totals.total)],
    ],
    [:left, :right],
  )
}

fn requests_table(requests: [Request]) -> Text {
  if requests.is_empty() { return "No references to take.\n" }
  "References to take:\n" + unicode.format_table(requests.map(request_row), [])
}

fn request_row(request: Request) -> List<Text> {
  wanted: Text = match request.wanted {
    :flat("", angle) => "flat with no filter{at_angle(angle)}"
    :flat(filter, angle) => "flat in {filter}{at_angle(angle)}"
    :dark(length, temperature) => "dark of {in_seconds(length)} at {temperature} °C"
  }

  count = request.exposure_ids.size.with_noun("exposure", "exposures")
  deadline: Text = if request.deadline is some(moment) {
    "before {time.Timestamp.of(moment)}"
  } else {
    ""
  }

  [wanted, "for {count}, {in_seconds(request.seconds)}", deadline]
}

fn at_angle(angle: Angle?) -> Text {
  if angle is some(degrees) { " at {degrees}°" } else { "" }
}

fn in_seconds(seconds: Seconds) -> Text { "{seconds.text().without_trailing_zeros()} s" }
