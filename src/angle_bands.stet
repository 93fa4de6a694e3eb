// Splits exposures into bands that can share a flat, and chooses the angle to take each at.
import ./angles { Angle, AngleTolerance, are_within, on_circle, tenths_apart, upward }
import ./frames { Exposure }
import ./slack { reach_in_tenths, reach_of }

// One flat in this filter and at this angle would serve all of these exposures.
pub data AngleBand { filter: Text, angle: Angle?, exposures: List<Exposure> }

// The flat is near enough even if the rotator misses its angle by the slack.
pub spec fn flat_suits(
  filter: Text,
  angle: Angle?,
  exposure: Exposure,
  tolerance: AngleTolerance,
) -> Bool {
  filter == exposure.filter and are_within(angle, exposure.angle, reach_in_tenths(tolerance))
}

// The bands are in the order of their first exposures, whatever their filters are. A filter's
// exposures with no angle make one band.
pub fn angle_bands(exposures: [Exposure], tolerance: AngleTolerance) -> List<AngleBand> {
  claim every exposure in exposures {
    any band in result { band.exposures.has(exposure) }
  }

  claim every band in result {
    band.exposures.size > 0 and every each in band.exposures {
      exposures.has(each) and flat_suits(band.filter, band.angle, each, tolerance)
    }
  }

  listed = listed_angles_by_filter(exposures, tolerance)
  by_flat =
    exposures.group_by(each => (each.filter, each.angle.map(own => listed[each.filter][own])))

  var bands = List<AngleBand>()
  for (filter, angle), band in take by_flat {
    bands.push(AngleBand { filter, angle, exposures: band })
  }

  bands
}

spec fn has_listed_angle(
  exposure: Exposure,
  listed: Map<Text, Map<Angle, Angle>>,
  tolerance: AngleTolerance,
) -> Bool {
  own = exposure.angle else return true
  listed.get(exposure.filter) is some(angles)
    and angles.get(own) is some(middle)
    and tenths_apart(middle, own) <= reach_in_tenths(tolerance)
}

fn listed_angles_by_filter(
  exposures: [Exposure],
  tolerance: AngleTolerance,
) -> Map<Text, Map<Angle, Angle>> {
  claim every exposure in exposures { has_listed_angle(exposure, result, tolerance) }

  with_angles = exposures.filter(exposure => exposure.angle is not none)
  by_filter = with_angles.group_by(exposure => exposure.filter)
  var listed = Map<Text, Map<Angle, Angle>>()
  for filter, group in by_filter {
    invariant every exposure in with_angles {
      _rest.has(exposure.filter) or has_listed_angle(exposure, listed, tolerance)
    }

    listed[filter] = listed_angles(group.filter_map(exposure => exposure.angle), tolerance)
  }

  listed
}

// Maps each of the angles to the one that's listed for its band.
fn listed_angles(angles: [Angle], tolerance: AngleTolerance) -> Map<Angle, Angle> {
  claim every angle in angles { result.has(angle) }
  claim every angle, middle in result { tenths_apart(middle, angle) <= reach_in_tenths(tolerance) }

  var listed = Map<Angle, Angle>()
  bands = split_into_bands(angles, tolerance)
  for done, band in bands {
    invariant every earlier in bands[..done] {
      every angle in earlier { listed.has(angle) }
    }

    middle = halfway(band[0], band[band.size - 1])
    for angle in band { listed[angle] = middle }
  }

  listed
}

// Going upward from its first angle, none is beyond its last, and its middle can reach both.
spec fn is_band(band: [Angle], tolerance: AngleTolerance) -> Bool {
  if band.size == 0 { return false }
  width = upward(band[0], band[band.size - 1])
  width.units <= 2 * reach_in_tenths(tolerance)
    and every angle in band { upward(band[0], angle) <= width }
}

fn split_into_bands(angles: [Angle], tolerance: AngleTolerance) -> List<List<Angle>> {
  claim every band in result { is_band(band, tolerance) }
  claim every angle in angles {
    any band in result { band.has(angle) }
  }

  start = after_widest_gap(angles) else return []
  reach = reach_of(tolerance)
  var bands = List<List<Angle>>()
  once_round = angles.sorted_by(each => upward(start, each))
  for done, angle in once_round {
    invariant every at in 0..done {
      any band in bands { band.has(once_round[at]) }
    }

    invariant if bands.last() is some(band) {
      done > 0
        and band.last() == once_round[done - 1]
        and upward(start, band[0]) <= upward(start, once_round[done - 1])
    }

    if edit bands.last() is some(band) and upward(band[0], angle).div(2, :up) <= reach {
      band.push(angle)
    } else {
      bands.push([angle])
    }
  }

  bands
}

// If gaps tie, this is the lowest angle that follows one of them.
fn after_widest_gap(angles: [Angle]) -> Angle? {
  rising = angles.sorted()
  var start = try rising.first(), widest = start + 360 - rising[rising.size - 1]
  for at in 1..rising.size {
    gap = rising[at] - rising[at - 1]
    if gap > widest {
      start = rising[at]
      widest = gap
    }
  }

  start
}

// It's rounded toward the first. A band can be over 180° wide, so this isn't always the short way.
fn halfway(first: Angle, last: Angle) -> Angle {
  on_circle(first + upward(first, last).div(2, :down))
}
