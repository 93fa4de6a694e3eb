// Works out the references to take, so that no exposure is left waiting.
import ./angle_bands { angle_bands, flat_suits }
import ./angles { Angle, AngleTolerance }
import ./calibration { FlatDays, Tolerance }
import ./equipment { Change, period_at }
import ./frames { Celsius, Exposure, Length, Total, add_length }
import ./temperature_bands { dark_suits, temperature_bands }
import ./verdicts { Assessment, Policy }

pub type Wanted = flat(filter: Text, angle: Angle?) | dark(length: Length, temperature: Celsius)

pub data Request {
  wanted: Wanted,
  exposure_ids: List<Text>,  // These exposures are waiting for it.
  seconds: Total,            // This is their length in all.
  deadline: Moment?,         // After this, it would be of no use to at least one of them.
}

spec fn is_flat_for(wanted: Wanted, exposure: Exposure, tolerance: AngleTolerance) -> Bool {
  wanted is :flat(filter, angle) and flat_suits(filter, angle, exposure, tolerance)
}

spec fn is_dark_for(wanted: Wanted, exposure: Exposure, tolerance: Tolerance) -> Bool {
  wanted is :dark(length, temperature) and dark_suits(length, temperature, exposure, tolerance)
}

// The exposure is waiting, it lacks this kind of reference, and this one would suit it.
spec fn waits_for(assessment: Assessment, wanted: Wanted, policy: Policy) -> Bool {
  assessment.verdict is :awaiting_calibration
    and ((assessment.flat is none
        and is_flat_for(wanted, assessment.exposure, policy.angle_tolerance))
      or (assessment.dark is none
        and is_dark_for(wanted, assessment.exposure, policy.dark_tolerance)))
}

// In microseconds, the last moment at which a flat for the exposure can be begun.
spec fn expiry(exposure: Exposure, days: FlatDays) -> Int {
  exposure.span.start.micros() + days * 86_400_000_000
}

// It names the exposure, and if it's for a flat, is due before the exposure is too old for one.
spec fn names_in_time(request: Request, exposure: Exposure, max_days: FlatDays?) -> Bool {
  request.exposure_ids.has(exposure.id)
    and if request.wanted is :flat(_, _) and max_days is some(days) {
      request.deadline is some(deadline) and deadline.micros() <= expiry(exposure, days)
    }
}

spec fn is_for(request: Request, assessment: Assessment, policy: Policy) -> Bool {
  names_in_time(request, assessment.exposure, policy.max_flat_days)
    and waits_for(assessment, request.wanted, policy)
}

// Each reference that a waiting exposure lacks is asked for, in its name.
pub spec fn lists_all_that_is_lacked(
  requests: [Request],
  assessments: [Assessment],
  policy: Policy,
) -> Bool {
  every each in assessments {
    if each.verdict is :awaiting_calibration {
      (each.flat is not none or any request in requests {
        request.wanted is :flat(_, _) and is_for(request, each, policy)
      })
        and (each.dark is not none or any request in requests {
          request.wanted is :dark(_, _) and is_for(request, each, policy)
        })
    }
  }
}

// The request names at least one exposure, and each that it names is waiting for it.
pub spec fn is_waited_for(request: Request, assessments: [Assessment], policy: Policy) -> Bool {
  request.exposure_ids.size > 0 and every id in request.exposure_ids {
    any each in assessments { each.exposure.id == id and is_for(request, each, policy) }
  }
}

spec fn would_spoil(change: Change, wanted: Wanted) -> Bool {
  change.part is :camera or (change.part is :optics and wanted is :flat(_, _))
}

// No planned change that would spoil the reference comes before its deadline.
pub spec fn is_due_before_plans(request: Request, log: [Change], now: Moment) -> Bool {
  every change in log {
    if would_spoil(change, request.wanted) and change.time > now {
      request.deadline is some(deadline) and deadline <= change.time
    }
  }
}

// If it has a deadline, that's a planned change that would spoil the reference.
spec fn is_due_only_for_plans(request: Request, log: [Change], now: Moment) -> Bool {
  request.deadline is none or any change in log {
    would_spoil(change, request.wanted) and change.time > now and request.deadline == change.time
  }
}

// It's for a flat, and its deadline is the last moment for one that serves this exposure.
spec fn is_due_at_expiry(request: Request, exposure: Exposure, max_days: FlatDays?) -> Bool {
  request.wanted is :flat(_, _)
    and request.exposure_ids.has(exposure.id)
    and max_days is some(days)
    and request.deadline is some(deadline)
    and deadline.micros() == expiry(exposure, days)
}

// The deadline is the first planned change that would spoil the reference, if there is one, unless
// an exposure that waits for it would be too old for a new flat sooner.
pub spec fn has_true_deadline(
  request: Request,
  assessments: [Assessment],
  log: [Change],
  policy: Policy,
  now: Moment,
) -> Bool {
  is_due_before_plans(request, log, now)
    and (is_due_only_for_plans(request, log, now) or any each in assessments {
      each.verdict is :awaiting_calibration
        and each.flat is none
        and is_due_at_expiry(request, each.exposure, policy.max_flat_days)
    })
}

// The request that the most seconds are waiting for comes first.
pub fn requests_for(
  assessments: [Assessment],
  log: [Change],
  policy: Policy,
  now: Moment,
) -> List<Request> {
  claim lists_all_that_is_lacked(result, assessments, policy)
  claim every each in result {
    is_waited_for(each, assessments, policy)
      and has_true_deadline(each, assessments, log, policy, now)
  }

  claim every at in 1..result.size { result[at - 1].seconds >= result[at].seconds }

  // An exposure only waits while the equipment still stands as it did, so there's no need to tell
  // periods apart here.
  waiting = assessments.filter(each => each.verdict is :awaiting_calibration)
  without_flat = waiting.filter(each => each.flat is none).map(each => each.exposure)
  without_dark = waiting.filter(each => each.dark is none).map(each => each.exposure)

  for_flats = flat_requests(without_flat, log, policy.angle_tolerance, policy.max_flat_days, now)
  for_darks = dark_requests(without_dark, log, policy.dark_tolerance, now)

  proof {
    prove every exposure in without_flat {
      any each in assessments {
        each.exposure == exposure and each.verdict is :awaiting_calibration and each.flat is none
      }
    }

    prove every exposure in without_dark {
      any each in assessments {
        each.exposure == exposure and each.verdict is :awaiting_calibration and each.dark is none
      }
    }

    prove lists_all_that_is_lacked(for_flats + for_darks, assessments, policy)
  }

  (for_flats + for_darks).sorted_by(each => -each.seconds)
}

fn flat_requests(
  exposures: [Exposure],
  log: [Change],
  tolerance: AngleTolerance,
  max_days: FlatDays?,
  now: Moment,
) -> List<Request> {
  claim every exposure in exposures {
    any each in result {
      names_in_time(each, exposure, max_days) and is_flat_for(each.wanted, exposure, tolerance)
    }
  }

  claim every each in result {
    is_due_before_plans(each, log, now)
      and (is_due_only_for_plans(each, log, now)
        or any exposure in exposures { is_due_at_expiry(each, exposure, max_days) })
      and each.exposure_ids.size > 0
      and every id in each.exposure_ids {
        any exposure in exposures {
          exposure.id == id
            and names_in_time(each, exposure, max_days)
            and is_flat_for(each.wanted, exposure, tolerance)
        }
      }
  }

  angle_bands(exposures, tolerance).map(band => {
    deadline = flat_deadline(band.exposures, log, max_days, now)
    request(:flat(band.filter, band.angle), band.exposures, deadline)
  })
}

// A flat that's begun over `max_days` after the oldest exposure wouldn't serve that one.
fn flat_deadline(
  exposures: [Exposure],
  log: [Change],
  max_days: FlatDays?,
  now: Moment,
) -> Moment? {
  planned = period_at(now, :flats, log).until
  days = max_days else return planned
  oldest = exposures.min_by(each => each.span.start) else return planned
  last_start = oldest.span.start + days * 24h
  min(planned else last_start, last_start)
}

fn dark_requests(
  exposures: [Exposure],
  log: [Change],
  tolerance: Tolerance,
  now: Moment,
) -> List<Request> {
  claim every exposure in exposures {
    any each in result {
      each.exposure_ids.has(exposure.id) and is_dark_for(each.wanted, exposure, tolerance)
    }
  }

  claim every each in result {
    is_due_before_plans(each, log, now)
      and is_due_only_for_plans(each, log, now)
      and each.exposure_ids.size > 0
      and every id in each.exposure_ids {
        any exposure in exposures {
          exposure.id == id and is_dark_for(each.wanted, exposure, tolerance)
        }
      }
  }

  deadline = period_at(now, :darks, log).until
  temperature_bands(exposures, tolerance)
    .map(band => request(:dark(band.length, band.temperature), band.exposures, deadline))
}

fn request(take wanted: Wanted, exposures: [Exposure], deadline: Moment?) -> Request {
  claim result.wanted == old wanted and result.deadline == deadline
  claim identical(result.exposure_ids, exposures.map(exposure => exposure.id))
  claim result.seconds == exposures.sum(exposure => exposure.span.length)

  var seconds: Total = 0
  for exposure in exposures { seconds = add_length(seconds, exposure.span.length) }

  Request { wanted, exposure_ids: exposures.map(exposure => exposure.id), seconds, deadline }
}
