// Splits exposures into bands that can share a dark, and chooses the temperature to take each at.
import ./calibration { Tolerance }
import ./frames { Celsius, Exposure, Length }
import ./slack { reach_in_tenths, reach_of }

// One dark of this length and temperature would serve all of these exposures.
pub data TemperatureBand { length: Length, temperature: Celsius, exposures: List<Exposure> }

// The dark is near enough even if the cooler misses its temperature by the slack.
pub spec fn dark_suits(
  length: Length,
  temperature: Celsius,
  exposure: Exposure,
  tolerance: Tolerance,
) -> Bool {
  length == exposure.span.length
    and (temperature.units - exposure.temperature.units).abs() <= reach_in_tenths(tolerance)
}

// Lengths are in the order of their first exposures, and each length's bands go from the coldest.
pub fn temperature_bands(exposures: [Exposure], tolerance: Tolerance) -> List<TemperatureBand> {
  claim every exposure in exposures {
    any band in result { band.exposures.has(exposure) }
  }

  claim every band in result {
    band.exposures.size > 0 and every each in band.exposures {
      exposures.has(each) and dark_suits(band.length, band.temperature, each, tolerance)
    }
  }

  var bands = List<TemperatureBand>()
  for band in take split_each_length(exposures, tolerance) {
    length = band[0].span.length
    temperature = halfway(band[0].temperature, band[band.size - 1].temperature)
    bands.push(TemperatureBand { length, temperature, exposures: band })
  }

  bands
}

// Some of the exposures, with the coldest first, the warmest last, and both in reach of the middle.
spec fn is_band(band: [Exposure], exposures: [Exposure], tolerance: Tolerance) -> Bool {
  if band.size == 0 { return false }
  coldest = band[0].temperature.units
  warmest = band[band.size - 1].temperature.units
  warmest - coldest <= 2 * reach_in_tenths(tolerance) and every each in band {
    exposures.has(each) and coldest <= each.temperature.units <= warmest
  }
}

fn split_each_length(exposures: [Exposure], tolerance: Tolerance) -> List<List<Exposure>> {
  claim every band in result {
    is_band(band, exposures, tolerance)
      and every each in band { each.span.length == band[0].span.length }
  }

  claim every exposure in exposures {
    any band in result { band.has(exposure) }
  }

  by_length = exposures.group_by(exposure => exposure.span.length)
  var bands = List<List<Exposure>>()
  for _, same_length in by_length {
    invariant every exposure in exposures {
      _rest.has(exposure.span.length) or any band in bands { band.has(exposure) }
    }

    bands.append(split_into_bands(same_length, tolerance))
  }

  bands
}

// Splits the exposures into the fewest bands that a dark each can serve, coldest first.
fn split_into_bands(exposures: [Exposure], tolerance: Tolerance) -> List<List<Exposure>> {
  claim every band in result { is_band(band, exposures, tolerance) }
  claim every exposure in exposures {
    any band in result { band.has(exposure) }
  }

  reach = reach_of(tolerance)
  var bands = List<List<Exposure>>()
  coldest_first = exposures.sorted_by(each => each.temperature)
  for done, exposure in coldest_first {
    invariant every band in bands { is_band(band, exposures, tolerance) }

    // The prover can do without this one, but it's why no exposure is left out.
    invariant every at in 0..done {
      any band in bands { band.has(coldest_first[at]) }
    }

    invariant if bands.last() is some(band) { done > 0 and band.last() == coldest_first[done - 1] }

    if edit bands.last() is some(band)
        and (exposure.temperature - band[0].temperature).div(2, :up) <= reach {
      band.push(exposure)
    } else {
      bands.push([exposure])
    }
  }

  bands
}

fn halfway(coldest: Celsius, warmest: Celsius) -> Celsius { (coldest + warmest).div(2, :half_even) }
