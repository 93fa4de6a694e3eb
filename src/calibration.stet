// Matches an exposure with the dark and the flat that calibrate it.
import ./angles {
  AngleTolerance, angles_match, are_within, short_way, tenths_apart, widest_tolerance,
}
import ./equipment { Change, is_unchanged, period_at }
import ./frames { Celsius, Dark, Degrees, Exposure, Flat, Span }
import ./shelves { Shelf }

// How far a dark's temperature may be from its exposure's.
pub type Tolerance = Degrees where it >= 0

// How far a flat's start may be from its exposure's, in days of 24 hours.
pub type FlatDays = Int where 1 <= it <= 36_500

// What decides whether a flat serves an exposure, apart from the two images themselves.
pub data FlatRules { log: [Change], angle_tolerance: AngleTolerance, max_days: FlatDays? }

pub spec fn are_within_days(a: Moment, b: Moment, max_days: FlatDays?) -> Bool {
  if max_days is some(days) { (a.micros() - b.micros()).abs() <= days * 86_400_000_000 }
}

pub spec fn flat_serves(flat: Flat, exposure: Exposure, rules: FlatRules) -> Bool {
  flat.filter == exposure.filter
    and are_within(flat.angle, exposure.angle, rules.angle_tolerance.units)
    and are_within_days(flat.span.start, exposure.span.start, rules.max_days)
    and is_unchanged(flat.span, exposure.span, :flats, rules.log)
}

// No two angles are more than 180° apart, so that tolerance rules out none.
spec fn would_serve_at_any_angle(flat: Flat, exposure: Exposure, rules: FlatRules) -> Bool {
  flat_serves(flat, exposure, FlatRules { ..rules, angle_tolerance: 180 })
}

pub spec fn dark_serves(
  dark: Dark,
  exposure: Exposure,
  log: [Change],
  tolerance: Tolerance,
) -> Bool {
  dark.span.length == exposure.span.length
    and (dark.temperature.units - exposure.temperature.units).abs() <= tolerance.units
    and is_unchanged(dark.span, exposure.span, :darks, log)
}

spec fn micros_between(a: Span, b: Span) -> Int { (a.start.micros() - b.start.micros()).abs() }

spec fn tenths_between(a: Celsius, b: Celsius) -> Int { (a.units - b.units).abs() }

// If any of the flats can serve the exposure, one was chosen, and none that can is nearer.
pub spec fn is_nearest_flat(
  choice: Flat?,
  exposure: Exposure,
  flats: [Flat],
  rules: FlatRules,
) -> Bool {
  every flat in flats {
    if flat_serves(flat, exposure, rules) {
      choice is some(chosen)
        and (micros_between(chosen.span, exposure.span), chosen.id)
          <= (micros_between(flat.span, exposure.span), flat.id)
    }
  }
}

// Likewise for darks, by temperature and then by time.
pub spec fn is_nearest_dark(
  choice: Dark?,
  exposure: Exposure,
  darks: [Dark],
  log: [Change],
  tolerance: Tolerance,
) -> Bool {
  every dark in darks {
    if dark_serves(dark, exposure, log, tolerance) {
      choice is some(chosen)
        and (
          tenths_between(chosen.temperature, exposure.temperature),
          micros_between(chosen.span, exposure.span),
          chosen.id,
        )
          <= (
            tenths_between(dark.temperature, exposure.temperature),
            micros_between(dark.span, exposure.span),
            dark.id,
          )
    }
  }
}

// Of the flats that the widest tolerance would let serve, the choice is the closest in angle, and
// then in time. It's none just if there are none, or the exposure has no angle.
pub spec fn is_closest_in_angle(
  choice: Flat?,
  exposure: Exposure,
  flats: [Flat],
  rules: FlatRules,
) -> Bool {
  own = exposure.angle else return choice is none
  chosen =
    choice else return not (any flat in flats { would_serve_at_any_angle(flat, exposure, rules) })
  closest = chosen.angle else return false
  flats.has(chosen) and would_serve_at_any_angle(chosen, exposure, rules) and every flat in flats {
    if would_serve_at_any_angle(flat, exposure, rules) and flat.angle is some(other) {
      (tenths_apart(closest, own), micros_between(chosen.span, exposure.span), chosen.id)
        <= (tenths_apart(other, own), micros_between(flat.span, exposure.span), flat.id)
    }
  }
}

// Of the flats that can serve the exposure, returns the nearest in time, since dust moves even when
// nobody logs it. The id breaks ties, so that the list's order doesn't matter.
pub fn best_flat(exposure: Exposure, flats: [Flat], rules: FlatRules) -> Flat? {
  claim (result is not none) == any flat in flats { flat_serves(flat, exposure, rules) }
  claim if result is some(flat) { flats.has(flat) and flat_serves(flat, exposure, rules) }
  claim is_nearest_flat(result, exposure, flats, rules)

  choose_flat(exposure, flats, rules, rank: all_alike)
}

// Ranks no flat above another, which leaves the choice to time.
fn all_alike(_flat: Flat) -> Degrees { 0 }

// Of the flats that would serve the exposure if the tolerance were wide enough, returns the closest
// in angle, and then in time. No tolerance makes a difference to an exposure that has no angle.
pub fn closest_in_angle(exposure: Exposure, flats: [Flat], rules: FlatRules) -> Flat? {
  claim is_closest_in_angle(result, exposure, flats, rules)

  if exposure.angle is none { return none }
  any_angle = FlatRules { ..rules, angle_tolerance: widest_tolerance }
  choose_flat(exposure, flats, any_angle, rank: flat => degrees_off(flat, exposure))
}

pub fn degrees_off(flat: Flat, exposure: Exposure) -> Degrees {
  (some(own), some(wanted)) = (flat.angle, exposure.angle) else panic("both images have an angle")
  short_way(own, wanted)
}

// Of the flats that can serve, returns the one that ranks lowest, and then by time and id. It's a
// loop because thousands may serve, and `filter` would copy them all for each exposure.
fn choose_flat(
  exposure: Exposure,
  flats: [Flat],
  rules: FlatRules,
  rank: fn(Flat) -> Degrees,
) -> Flat? {
  period = period_at(exposure.span.start, :flats, rules.log)
  if not period.covers(exposure.span) { return none }

  var best: ((Degrees, Duration, Str), Size)? = none
  for at, flat in flats {
    invariant if best is some((lowest, place)) {
      place < at
        and flat_serves(flats[place], exposure, rules)
        and lowest
          == (
            rank(flats[place]),
            time_apart(flats[place].span.start, exposure.span.start),
            flats[place].id[..],
          )
    }

    invariant every seen in flats[..at] {
      if flat_serves(seen, exposure, rules) {
        best is some((lowest, _))
          and lowest <= (rank(seen), time_apart(seen.span.start, exposure.span.start), seen.id[..])
      }
    }

    if period.covers(flat.span)
        and flat.filter == exposure.filter
        and angles_match(flat.angle, exposure.angle, rules.angle_tolerance)
        and is_fresh(flat.span.start, exposure, rules.max_days) {
      key = (rank(flat), time_apart(flat.span.start, exposure.span.start), flat.id[..])
      if best is some((lowest, _)) and lowest <= key { continue }
      best = (key, at)
    }
  }

  (_, chosen) = try best
  flats[chosen]
}

// Of the darks that can serve the exposure, returns the nearest in temperature, and then in time.
pub fn best_dark(
  exposure: Exposure,
  shelves: [Shelf],
  log: [Change],
  tolerance: Tolerance,
) -> Dark? {
  claim if result is some(dark) {
    (any shelf in shelves { shelf.darks.has(dark) }) and dark_serves(dark, exposure, log, tolerance)
  }

  claim every shelf in shelves {
    is_nearest_dark(result, exposure, shelf.darks, log, tolerance)
  }

  period = period_at(exposure.span.start, :darks, log)
  if not period.covers(exposure.span) { return none }

  // Only a shelf's nearest on each side can be chosen. If a change rules that one out, it rules out
  // those beyond it too.
  var nearest = List<read Dark>()
  for at, shelf in shelves {
    invariant every dark in nearest {
      (any each in shelves { each.darks.has(dark) }) and dark_serves(dark, exposure, log, tolerance)
    }

    invariant every done in shelves[..at] {
      every dark in done.darks {
        if dark_serves(dark, exposure, log, tolerance) {
          any near in nearest {
            near.temperature == dark.temperature
              and (micros_between(near.span, exposure.span), near.id)
                <= (micros_between(dark.span, exposure.span), dark.id)
          }
        }
      }
    }

    if shelf.length == exposure.span.length
        and degrees_apart(shelf.temperature, exposure.temperature) <= tolerance {
      if shelf.last_before(exposure.span.start) is some(dark) and period.covers(dark.span) {
        nearest.push(dark)
      }

      if shelf.first_from(exposure.span.start) is some(dark) and period.covers(dark.span) {
        nearest.push(dark)
      }
    }
  }

  nearest.min_by(
    dark => (
      degrees_apart(dark.temperature, exposure.temperature),
      time_apart(dark.span.start, exposure.span.start),
      dark.id[..],
    )
  )
}

// Whether a flat that starts at `start` is near enough in time to serve the exposure.
pub fn is_fresh(start: Moment, exposure: Exposure, max_days: FlatDays?) -> Bool {
  claim result == are_within_days(start, exposure.span.start, max_days)

  days = max_days else return true
  time_apart(start, exposure.span.start) <= days * 24h
}

fn time_apart(a: Moment, b: Moment) -> Duration { max(a, b) - min(a, b) }

fn degrees_apart(a: Celsius, b: Celsius) -> Degrees { max(a, b) - min(a, b) }
