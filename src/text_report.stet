// Writes a report for a person to read.
import time
import unicode
import ./frames { Seconds }
import ./quality { Flaw }
import ./requests { Request }
import ./triage { Report, Totals }
import ./verdicts { Assessment }

// The totals and the requests come last, so that they're on the screen after hundreds of exposures.
pub fn render(report: Report) -> Text {
  [
    exposures_table(report.assessments),
    totals_table(report.totals),
    requests_table(report.requests),
  ].join("\n")
}

fn exposures_table(assessments: [Assessment]) -> Text {
  var rows: List<List<Text>> = [["exposure", "verdict", "dark", "flat", "note"]]
  for each in assessments {
    (verdict, note): (Text, Text) = match each.verdict {
      :keep => ("keep", comparison_note(each))
      :awaiting_calibration => ("awaiting calibration", comparison_note(each))
      :reject(:interrupted) => ("reject", "the equipment changed during it")
      :reject(:poor(flaw)) => ("reject", flaw_note(flaw, each))
      :reject(:too_late_for_dark) => ("reject", "good, but it's too late to take its dark")
      :reject(:too_late_for_flat) => ("reject", "good, but it's too late to take its flat")
    }

    rows.push([each.exposure.id, verdict, each.dark?.id else "-", each.flat?.id else "-", note])
  }

  unicode.format_table(rows, [])
}

// Of two exposures, the worse one is the benchmark, so comparing them rejects neither.
fn comparison_note(assessment: Assessment) -> Text {
  if assessment.benchmark is some(benchmark) and benchmark.drawn_from > 2 { return "" }
  "too few like it to compare"
}

fn flaw_note(flaw: Flaw, assessment: Assessment) -> Text {
  (some(benchmark), some(fwhm)) =
    (assessment.benchmark, assessment.exposure.fwhm) else return "no stars measured"
  match flaw {
    :no_stars => "no stars measured"
    :few_stars => "few stars: {assessment.exposure.stars}, benchmark {benchmark.stars}"
    :blurred => "blurred: FWHM {fwhm.text().without_trailing_zeros()}, benchmark {benchmark.fwhm.text().without_trailing_zeros()}"
  }
}

fn totals_table(totals: Totals) -> Text {
  unicode.format_table(
    [
      ["kept", in_seconds(totals.kept)],
      ["rejected", in_seconds(totals.rejected)],
      ["waiting", in_seconds(totals.waiting)],
      ["total", in_seconds(totals.total)],
    ],
    [:left, :right],
  )
}

fn requests_table(requests: [Request]) -> Text {
  if requests.is_empty() { return "No references to take.\n" }
  "References to take:\n" + unicode.format_table(requests.map(request_row), [])
}

fn request_row(request: Request) -> List<Text> {
  wanted: Text = match request.wanted {
    :flat("") => "flat with no filter"
    :flat(filter) => "flat in {filter}"
    :dark(length, temperature) => "dark of {in_seconds(length)} at {temperature} °C"
  }

  count = request.exposure_ids.size.with_noun("exposure", "exposures")
  deadline: Text = if request.deadline is some(moment) {
    "before {time.Timestamp.of(moment)}"
  } else {
    ""
  }

  [wanted, "for {count}, {in_seconds(request.seconds)}", deadline]
}

fn in_seconds(seconds: Seconds) -> Text { "{seconds.text().without_trailing_zeros()} s" }
