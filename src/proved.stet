// Rule 7 compares two reports, one from before the listed references are taken and one from after,
// so it can't be a claim on `triage` itself.
import ./calibration { Tolerance }
import ./frames { Span }
import ./requests { Request }
import ./triage { triage }
import ./verdicts { Policy, Records }

spec fn is_in_time(span: Span, request: Request, now: Moment) -> Bool {
  span.start >= now and if request.deadline is some(deadline) { span.end() <= deadline }
}

// The reference was taken as it was asked for at `now`, though the cooler may have been a little
// off.
spec fn was_taken(request: Request, records: Records, tolerance: Tolerance, now: Moment) -> Bool {
  match request.wanted {
    :flat(filter) => any flat in records.flats {
      flat.filter == filter and is_in_time(flat.span, request, now)
    }
    :dark(length, temperature) => any dark in records.darks {
      dark.span.length == length
        and 4 * (dark.temperature.units - temperature.units).abs() <= tolerance.units
        and is_in_time(dark.span, request, now)
    }
  }
}

// The only difference is that `after` has more references, which were begun at `now` or later.
spec fn only_adds_references(before: Records, after: Records, now: Moment) -> Bool {
  after.exposures == before.exposures
    and after.log == before.log
    and (every dark in before.darks { after.darks.has(dark) })
    and (every flat in before.flats { after.flats.has(flat) })
    and (every dark in after.darks { before.darks.has(dark) or dark.span.start >= now })
    and (every flat in after.flats { before.flats.has(flat) or flat.span.start >= now })
}

pub proof fn taking_the_list_leaves_nothing_waiting(
  before: Records,
  after: Records,
  now: Moment,
  later: Moment,
  policy: Policy,
) {
  require only_adds_references(before, after, now), later >= now

  claim if triage(before, now, policy) returns first
      and triage(after, later, policy) returns second
      and (every request in first.requests {
        was_taken(request, after, policy.dark_tolerance, now)
      }) {
    every at, each in first.assessments {
      if each.verdict is :reject(_) {
        second.assessments[at].verdict is :reject(_)
      } else {
        second.assessments[at].verdict is :keep
      }
    }
  }
}
