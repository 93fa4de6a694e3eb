// Works out the references to take, so that no exposure is left waiting.
import ./angle_bands { listed_angles, reach_in_tenths }
import ./angles { Angle, AngleTolerance, are_within, tenths_apart }
import ./calibration { Tolerance }
import ./equipment { Change, Concern, period_at }
import ./frames { Celsius, Exposure, Length, Total, add_length }
import ./verdicts { Assessment, Policy }

pub type Wanted = flat(filter: Text, angle: Angle?) | dark(length: Length, temperature: Celsius)

pub data Request {
  wanted: Wanted,
  exposure_ids: List<Text>,  // These exposures are waiting for it.
  seconds: Total,            // This is their length in all.
  deadline: Moment?,         // After this planned change, it would be of no use to them.
}

// Its angle is near enough even if the rotator misses it by the slack.
spec fn is_flat_for(wanted: Wanted, exposure: Exposure, tolerance: AngleTolerance) -> Bool {
  wanted is :flat(filter, angle)
    and filter == exposure.filter
    and are_within(angle, exposure.angle, reach_in_tenths(tolerance))
}

// Its temperature is near enough even if the cooler misses it by a quarter of the tolerance.
spec fn is_dark_for(wanted: Wanted, exposure: Exposure, tolerance: Tolerance) -> Bool {
  wanted is :dark(length, temperature)
    and length == exposure.span.length
    and (temperature.units - exposure.temperature.units).abs() + tolerance.units / 4
      <= tolerance.units
}

// The exposure is waiting, it lacks this kind of reference, and this one would suit it.
spec fn waits_for(assessment: Assessment, wanted: Wanted, policy: Policy) -> Bool {
  assessment.verdict is :awaiting_calibration
    and ((assessment.flat is none
        and is_flat_for(wanted, assessment.exposure, policy.angle_tolerance))
      or (assessment.dark is none
        and is_dark_for(wanted, assessment.exposure, policy.dark_tolerance)))
}

spec fn is_for(request: Request, assessment: Assessment, policy: Policy) -> Bool {
  request.exposure_ids.has(assessment.exposure.id) and waits_for(assessment, request.wanted, policy)
}

// Each reference that a waiting exposure lacks is asked for, in its name.
pub spec fn lists_all_that_is_lacked(
  requests: [Request],
  assessments: [Assessment],
  policy: Policy,
) -> Bool {
  every each in assessments {
    if each.verdict is :awaiting_calibration {
      (each.flat is not none or any request in requests {
        request.wanted is :flat(_, _) and is_for(request, each, policy)
      })
        and (each.dark is not none or any request in requests {
          request.wanted is :dark(_, _) and is_for(request, each, policy)
        })
    }
  }
}

// The request names at least one exposure, and each that it names is waiting for it.
pub spec fn is_waited_for(request: Request, assessments: [Assessment], policy: Policy) -> Bool {
  request.exposure_ids.size > 0 and every id in request.exposure_ids {
    any each in assessments {
      each.exposure.id == id and waits_for(each, request.wanted, policy)
    }
  }
}

spec fn would_spoil(change: Change, wanted: Wanted) -> Bool {
  change.part is :camera or (change.part is :optics and wanted is :flat(_, _))
}

// The deadline is the first planned change that would spoil the reference, if there is one.
pub spec fn has_true_deadline(request: Request, log: [Change], now: Moment) -> Bool {
  (request.deadline is none or any change in log {
    would_spoil(change, request.wanted) and change.time > now and request.deadline == change.time
  })
    and every change in log {
      if would_spoil(change, request.wanted) and change.time > now {
        request.deadline is some(deadline) and deadline <= change.time
      }
    }
}

// The request that the most seconds are waiting for comes first.
pub fn requests_for(
  assessments: [Assessment],
  log: [Change],
  policy: Policy,
  now: Moment,
) -> List<Request> {
  claim lists_all_that_is_lacked(result, assessments, policy)
  claim every each in result {
    is_waited_for(each, assessments, policy) and has_true_deadline(each, log, now)
  }

  claim every at in 1..result.size { result[at - 1].seconds >= result[at].seconds }

  // An exposure only waits while the equipment still stands as it did, so there's no need to tell
  // periods apart here.
  waiting = assessments.filter(each => each.verdict is :awaiting_calibration)
  without_flat = waiting.filter(each => each.flat is none).map(each => each.exposure)
  without_dark = waiting.filter(each => each.dark is none).map(each => each.exposure)

  for_flats = flat_requests(without_flat, log, policy.angle_tolerance, now)
  for_darks = dark_requests(without_dark, log, policy.dark_tolerance, now)

  proof {
    prove every exposure in without_flat {
      any each in assessments {
        each.exposure == exposure and each.verdict is :awaiting_calibration and each.flat is none
      }
    }

    prove every exposure in without_dark {
      any each in assessments {
        each.exposure == exposure and each.verdict is :awaiting_calibration and each.dark is none
      }
    }

    prove lists_all_that_is_lacked(for_flats + for_darks, assessments, policy)
  }

  (for_flats + for_darks).sorted_by(each => -each.seconds)
}

// They're in the order of their first exposures, whatever their filters are.
fn flat_requests(
  exposures: [Exposure],
  log: [Change],
  tolerance: AngleTolerance,
  now: Moment,
) -> List<Request> {
  claim every exposure in exposures {
    any each in result {
      each.exposure_ids.has(exposure.id) and is_flat_for(each.wanted, exposure, tolerance)
    }
  }

  claim every each in result {
    has_true_deadline(each, log, now)
      and each.exposure_ids.size > 0
      and every id in each.exposure_ids {
        any exposure in exposures {
          exposure.id == id and is_flat_for(each.wanted, exposure, tolerance)
        }
      }
  }

  listed = listed_angles_by_filter(exposures, tolerance)
  groups =
    exposures.group_by(each => (each.filter, each.angle.map(own => listed[each.filter][own])))

  // A group's key is the flat that suits all of its exposures.
  prove every key, group in groups {
    group.size > 0 and every each in group {
      exposures.has(each) and is_flat_for(:flat(key.0, key.1), each, tolerance)
    }
  }

  var requests = List<Request>()
  for (filter, angle), group in groups {
    requests.push(request(:flat(filter, angle), group, log, now))
  }

  requests
}

spec fn has_listed_angle(
  exposure: Exposure,
  listed: Map<Text, Map<Angle, Angle>>,
  tolerance: AngleTolerance,
) -> Bool {
  own = exposure.angle else return true
  listed.get(exposure.filter) is some(angles)
    and angles.get(own) is some(middle)
    and tenths_apart(middle, own) <= reach_in_tenths(tolerance)
}

fn listed_angles_by_filter(
  exposures: [Exposure],
  tolerance: AngleTolerance,
) -> Map<Text, Map<Angle, Angle>> {
  claim every exposure in exposures { has_listed_angle(exposure, result, tolerance) }

  with_angles = exposures.filter(exposure => exposure.angle is not none)
  by_filter = with_angles.group_by(exposure => exposure.filter)
  var listed = Map<Text, Map<Angle, Angle>>()
  for filter, group in by_filter {
    invariant every exposure in with_angles {
      _rest.has(exposure.filter) or has_listed_angle(exposure, listed, tolerance)
    }

    listed[filter] = listed_angles(group.filter_map(exposure => exposure.angle), tolerance)
  }

  listed
}

fn dark_requests(
  exposures: [Exposure],
  log: [Change],
  tolerance: Tolerance,
  now: Moment,
) -> List<Request> {
  claim every exposure in exposures {
    any each in result {
      each.exposure_ids.has(exposure.id) and is_dark_for(each.wanted, exposure, tolerance)
    }
  }

  claim every each in result {
    has_true_deadline(each, log, now)
      and each.exposure_ids.size > 0
      and every id in each.exposure_ids {
        any exposure in exposures {
          exposure.id == id and is_dark_for(each.wanted, exposure, tolerance)
        }
      }
  }

  dark_groups(exposures, tolerance)
    .map(band => request(:dark(band[0].span.length, middle_temperature(band)), band, log, now))
}

// Splits the exposures into groups that can share a dark.
fn dark_groups(exposures: [Exposure], tolerance: Tolerance) -> List<List<Exposure>> {
  claim every band in result {
    is_band(band, exposures, tolerance)
      and every each in band { each.span.length == band[0].span.length }
  }

  claim every exposure in exposures {
    any band in result { band.has(exposure) }
  }

  by_length = exposures.group_by(exposure => exposure.span.length)
  var bands = List<List<Exposure>>()
  for _, group in by_length {
    invariant every exposure in exposures {
      _rest.has(exposure.span.length) or any band in bands { band.has(exposure) }
    }

    bands.append(temperature_bands(group, tolerance))
  }

  bands
}

fn request(take wanted: Wanted, exposures: [Exposure], log: [Change], now: Moment) -> Request {
  claim result.wanted == old wanted and has_true_deadline(result, log, now)
  claim identical(result.exposure_ids, exposures.map(exposure => exposure.id))
  claim result.seconds == exposures.sum(exposure => exposure.span.length)

  concern: Concern = match wanted {
    :flat(_, _) => :flats
    :dark(_, _) => :darks
  }

  var seconds: Total = 0
  for exposure in exposures { seconds = add_length(seconds, exposure.span.length) }

  Request {
    wanted,
    exposure_ids: exposures.map(exposure => exposure.id),
    seconds,
    deadline: period_at(now, concern, log).until,
  }
}

// Some of the exposures, with the coldest first, the warmest last, and both in reach of the middle.
spec fn is_band(band: [Exposure], exposures: [Exposure], tolerance: Tolerance) -> Bool {
  if band.size == 0 { return false }
  coldest = band[0].temperature.units
  warmest = band[band.size - 1].temperature.units
  warmest - coldest <= 2 * (tolerance.units - tolerance.units / 4) and every each in band {
    exposures.has(each) and coldest <= each.temperature.units <= warmest
  }
}

// Splits the exposures into the fewest bands that a dark each can serve, coldest first. A quarter
// of the tolerance is kept in hand, since a cooler doesn't hit its mark exactly.
fn temperature_bands(exposures: [Exposure], tolerance: Tolerance) -> List<List<Exposure>> {
  claim every band in result { is_band(band, exposures, tolerance) }
  claim every exposure in exposures {
    any band in result { band.has(exposure) }
  }

  reach = tolerance - tolerance.div(4, :down)
  var bands = List<List<Exposure>>()
  coldest_first = exposures.sorted_by(each => each.temperature)
  for done, exposure in coldest_first {
    invariant every band in bands { is_band(band, exposures, tolerance) }
    invariant every at in 0..done {
      any band in bands { band.has(coldest_first[at]) }
    }

    invariant if bands.last() is some(band) { done > 0 and band.last() == coldest_first[done - 1] }

    if edit bands.last() is some(band)
        and (exposure.temperature - band[0].temperature).div(2, :up) <= reach {
      band.push(exposure)
    } else {
      bands.push([exposure])
    }
  }

  bands
}

// The band is sorted by temperature.
fn middle_temperature(band: [Exposure]) -> Celsius {
  require band.size > 0

  (band[0].temperature + band[band.size - 1].temperature).div(2, :half_even)
}
