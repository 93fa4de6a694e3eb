// Works out the references to take, so that no exposure is left waiting.
import ./calibration { Tolerance }
import ./equipment { Change, Concern, period_at }
import ./frames { Celsius, Exposure, Length, Seconds }
import ./verdicts { Assessment }

pub type Wanted = flat(filter: Text) | dark(length: Length, temperature: Celsius)

pub data Request {
  wanted: Wanted,
  exposure_ids: List<Text>,  // These exposures are waiting for it.
  seconds: Seconds,          // This is their length in all.
  deadline: Moment?,         // After this planned change, it would be of no use to them.
}

// The request that the most seconds are waiting for comes first.
pub fn requests_for(
  assessments: [Assessment],
  log: [Change],
  tolerance: Tolerance,
  now: Moment,
) -> List<Request> {
  // An exposure only waits while the equipment still stands as it did, so there's no need to tell
  // periods apart here.
  waiting = assessments.filter(each => each.verdict is :awaiting_calibration)
  without_flat = waiting.filter(each => each.flat is none).map(each => each.exposure)
  without_dark = waiting.filter(each => each.dark is none).map(each => each.exposure)

  var requests = List<Request>()
  for filter, group in without_flat.group_by(exposure => exposure.filter) {
    requests.push(request(:flat(filter), group, log, now))
  }

  for length, group in without_dark.group_by(exposure => exposure.span.length) {
    for band in temperature_bands(group, tolerance) {
      requests.push(request(:dark(length, middle_temperature(band)), band, log, now))
    }
  }

  requests.sorted_by(each => -each.seconds)
}

fn request(take wanted: Wanted, exposures: [Exposure], log: [Change], now: Moment) -> Request {
  concern: Concern = match wanted {
    :flat(_) => :flats
    :dark(_, _) => :darks
  }

  Request {
    wanted,
    exposure_ids: exposures.map(exposure => exposure.id),
    seconds: exposures.sum(exposure => exposure.span.length),
    deadline: period_at(now, concern, log).until,
  }
}

// Splits the exposures into the fewest bands that a dark each can serve, coldest first. A quarter
// of the tolerance is kept in hand, since a cooler doesn't hit its mark exactly.
fn temperature_bands(exposures: [Exposure], tolerance: Tolerance) -> List<List<Exposure>> {
  reach = tolerance - tolerance.div(4, :down)
  var bands = List<List<Exposure>>()
  for exposure in exposures.sorted_by(each => each.temperature) {
    if edit bands.last() is some(band)
        and (exposure.temperature - band[0].temperature).div(2, :up) <= reach {
      band.push(exposure)
    } else {
      bands.push([exposure])
    }
  }

  bands
}

// The band is sorted by temperature, and isn't empty.
fn middle_temperature(band: [Exposure]) -> Celsius {
  (band[0].temperature + band[band.size - 1].temperature).div(2, :half_even)
}
