// Writes a report for another program to read. It has types of its own, so that a change to the
// library's doesn't change the format.
import json { Json }
import time
import ./frames { Degrees, Seconds }
import ./requests { Request }
import ./triage { Report }
import ./verdicts { Assessment }

data Document { exposures: List<Entry>, seconds: Sums, references_to_take: List<Task> }

data Entry {
  id: Text,
  verdict: Text,
  reason: Text?,
  dark: Text?,
  flat: Text?,
  too_few_to_compare: Bool?,  // This is either true or left out.
  closest_flat: Text?,
}

data Sums { kept: Seconds, rejected: Seconds, waiting: Seconds, total: Seconds }

data Task {
  kind: Text,
  filter: Text? = none,
  angle: Degrees? = none,
  seconds: Seconds? = none,
  temperature: Degrees? = none,
  before: time.Timestamp?,
  exposures: List<Text>,
}

Document is Json

pub fn render(report: Report) -> Text {
  totals = report.totals
  document = Document {
    exposures: report.assessments.map(entry),
    seconds: Sums {
      kept: totals.kept,
      rejected: totals.rejected,
      waiting: totals.waiting,
      total: totals.total,
    },
    references_to_take: report.requests.map(task),
  }

  json.encode(document) + "\n"
}

fn entry(assessment: Assessment) -> Entry {
  (verdict, reason): (Text, Text?) = match assessment.verdict {
    :keep => ("keep", none)
    :awaiting_calibration => ("awaiting_calibration", none)
    :reject(:interrupted) => ("reject", "interrupted")
    :reject(:poor(flaw)) => ("reject", flaw.name)
    :reject(:too_late_for_dark) => ("reject", "too_late_for_dark")
    :reject(:too_late_for_flat) => ("reject", "too_late_for_flat")
    :reject(:no_time_for_dark(_)) => ("reject", "no_time_for_dark")
    :reject(:no_time_for_flat(_)) => ("reject", "no_time_for_flat")
  }

  Entry {
    id: assessment.exposure.id,
    verdict,
    reason,
    dark: assessment.dark?.id,
    flat: assessment.flat?.id,
    too_few_to_compare: if assessment.has_too_few_to_compare() { true } else { none },
    closest_flat: assessment.closest_flat?.id,
  }
}

fn task(request: Request) -> Task {
  before = request.deadline.map(time.Timestamp.of)
  exposures = request.exposure_ids
  match request.wanted {
    :flat(filter, angle) => Task { kind: "flat", filter, angle, before, exposures }
    :dark(seconds, temperature) => Task { kind: "dark", seconds, temperature, before, exposures }
  }
}
