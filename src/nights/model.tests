// A slow model of `triage`, which is written from README.md's and NOTES.md's words, and calls none
// of the library's rules.
import ../angles { Angle, AngleTolerance }
import ../calibration { Tolerance }
import ../equipment { Change, Part }
import ../frames { Dark, Degrees, Exposure, Flat, Span }
import ../quality { Benchmark, Flaw, Limits }
import ../requests { Request, Wanted }
import ../samples { minute }
import ../verdicts { Policy, Records, Verdict }
import ./makers { now_minute }

pub fn turned(angle: Angle, tenths: Int) -> Angle {
  Degrees.units((angle.units + tenths).floor_mod(3600))
}

// The smallest turn, in tenths, that takes one angle to the other.
fn smallest_turn(from: Angle, to: Angle) -> Int {
  [-3600, 0, 3600].map(lap => (to.units + lap - from.units).abs()).sorted()[0]
}

// For each change to one of the parts, both images are wholly before it or wholly after it.
fn same_side(a: Span, b: Span, parts: [Part], log: [Change]) -> Bool {
  log.filter(change => parts.has(change.part)).all(change => {
    at = change.time.micros()
    [a, b].all(span => span.start.micros() >= at)
      or [a, b].all(span => span.start.micros() + span.length.units <= at)
  })
}

fn seconds_apart(a: Span, b: Span) -> Int { (a.start.seconds() - b.start.seconds()).abs() }

fn close_in_days(a: Span, b: Span, policy: Policy) -> Bool {
  days = policy.max_flat_days else return true
  seconds_apart(a, b) <= days * 24 * 60 * 60
}

pub fn valid_flats(exposure: Exposure, night: Records, policy: Policy) -> List<Flat> {
  night.flats.filter(flat => {
    flat.filter == exposure.filter
      and close_in_days(flat.span, exposure.span, policy)
      and same_side(flat.span, exposure.span, [:optics, :camera], night.log)
      and if flat.angle is some(own) and exposure.angle is some(wanted) {
        smallest_turn(own, wanted) <= policy.angle_tolerance.units
      } else {
        flat.angle == exposure.angle
      }
  })
}

pub fn valid_darks(exposure: Exposure, night: Records, tolerance: Tolerance) -> List<Dark> {
  night.darks.filter(dark => {
    dark.span.length == exposure.span.length
      and -tolerance <= dark.temperature - exposure.temperature <= tolerance
      and same_side(dark.span, exposure.span, [:camera], night.log)
  })
}

// Sorts are stable, so the last one counts most, and the first only breaks ties.
pub fn expected_flat(exposure: Exposure, night: Records, policy: Policy) -> Flat? {
  valid_flats(exposure, night, policy)
    .sorted_by(flat => flat.id[..])
    .sorted_by(flat => seconds_apart(flat.span, exposure.span))
    .first()
}

pub fn expected_dark(exposure: Exposure, night: Records, policy: Policy) -> Dark? {
  valid_darks(exposure, night, policy.dark_tolerance)
    .sorted_by(dark => dark.id[..])
    .sorted_by(dark => seconds_apart(dark.span, exposure.span))
    .sorted_by(dark => (dark.temperature - exposure.temperature).abs())
    .first()
}

// Walks down from the best value until at least a quarter of the others have been passed.
fn quarter_down<T: Copy>(best_first: [T]) -> T {
  var passed = 0
  while passed * 4 < best_first.size - 1 { passed += 1 }
  best_first[passed]
}

// The comparable exposures that were measured, and are within the fixed limits.
fn expected_group(exposure: Exposure, night: Records, limits: Limits) -> List<Exposure> {
  night.exposures.filter(other => {
    (other.filter, other.target, other.span.length)
        == (exposure.filter, exposure.target, exposure.span.length)
      and same_side(other.span, exposure.span, Part.all, night.log)
      and other.stars > 0
      and other.stars >= limits.min_stars
      and other.fwhm is some(fwhm)
      and fwhm <= (limits.max_fwhm else fwhm)
  })
}

pub fn expected_benchmark(exposure: Exposure, night: Records, limits: Limits) -> Benchmark? {
  group = expected_group(exposure, night, limits)
  if group.is_empty() { return none }
  stars = quarter_down(group.map(other => other.stars).sorted().reversed())
  clear = group.filter(other => other.stars >= fewest_stars(stars, limits))
  fwhm = quarter_down(clear.filter_map(other => other.fwhm).sorted())
  Benchmark { stars, fwhm, drawn_from: group.size, fwhm_drawn_from: clear.size }
}

fn fewest_stars(benchmark_stars: u32, limits: Limits) -> Int {
  (Int(benchmark_stars) * limits.min_stars_percent).ceil_div(100)
}

fn expected_flaw(exposure: Exposure, night: Records, limits: Limits) -> Flaw? {
  fwhm = exposure.fwhm else return :no_stars
  if exposure.stars == 0 { return :no_stars }
  if exposure.stars < limits.min_stars { return :few_stars }
  if expected_benchmark(exposure, night, limits) is some(good) {
    if exposure.stars < fewest_stars(good.stars, limits) { return :few_stars }
    if fwhm.units > i128(good.fwhm.units) * limits.max_fwhm_percent / 100 { return :blurred }
  }

  if fwhm > (limits.max_fwhm else fwhm) { return :blurred }
  none
}

pub fn without_plans(night: Records) -> Records {
  Records { ..night, log: night.log.filter(change => change.time <= minute(now_minute)) }
}

pub fn expected_verdict(exposure: Exposure, night: Records, policy: Policy) -> Verdict {
  if not same_side(exposure.span, exposure.span, Part.all, night.log) {
    return :reject(:interrupted)
  }

  if expected_flaw(exposure, night, policy.quality) is some(flaw) { return :reject(:poor(flaw)) }

  // Try taking the ideal references at once.
  now = minute(now_minute)
  new_dark = Span { ..exposure.span, start: now }
  dark_helps = same_side(new_dark, exposure.span, [:camera], night.log)
  dark_could_help = same_side(new_dark, exposure.span, [:camera], without_plans(night).log)
  new_flat = Span { start: now, length: 0.000001 }
  flat_helps = same_side(new_flat, exposure.span, [:optics, :camera], night.log)
    and close_in_days(new_flat, exposure.span, policy)

  lacks_dark = valid_darks(exposure, night, policy.dark_tolerance).is_empty()
  lacks_flat = valid_flats(exposure, night, policy).is_empty()
  flat_could_help = flat_helps or valid_flats(exposure, without_plans(night), policy).size > 0
  if lacks_dark and not dark_could_help { return :reject(:too_late_for_dark) }
  if lacks_flat and not flat_could_help { return :reject(:too_late_for_flat) }

  if lacks_dark and not dark_helps {
    return :reject(:no_time_for_dark(plans_for([:camera], night)[0]))
  }

  if lacks_flat and not flat_helps {
    return :reject(:no_time_for_flat(plans_for([:optics, :camera], night)[0]))
  }

  if lacks_dark or lacks_flat { :awaiting_calibration } else { :keep }
}

// When changes to these parts are planned for, soonest first.
fn plans_for(parts: [Part], night: Records) -> List<Moment> {
  night.log
    .filter(change => parts.has(change.part) and change.time > minute(now_minute))
    .map(change => change.time)
    .sorted()
}

pub fn expected_warning(exposure: Exposure, night: Records, policy: Policy) -> Bool {
  if expected_verdict(exposure, night, policy) is :reject(_) { return false }
  limits = policy.quality
  good = expected_benchmark(exposure, night, limits) else panic("it's in its own group")
  fewest = fewest_stars(good.stars, limits)
  expected_group(exposure, night, limits).count(other => other.stars >= fewest) <= 2
}

// The flat that's named as a near miss, and how far off it is.
pub fn expected_near_miss(
  exposure: Exposure,
  verdict: Verdict,
  night: Records,
  policy: Policy,
) -> (Flat, Degrees)? {
  if verdict is not :reject(:too_late_for_flat) { return none }
  own = try exposure.angle
  valid_flats(exposure, night, Policy { ..policy, angle_tolerance: 180 })
    .sorted_by(flat => flat.id[..])
    .sorted_by(flat => seconds_apart(flat.span, exposure.span))
    .filter_map(flat => flat.angle.map(angle => (flat, Degrees.units(smallest_turn(angle, own)))))
    .sorted_by(miss => miss.1)
    .first()
}

pub fn named_by(request: Request, night: Records) -> List<Exposure> {
  night.exposures.filter(exposure => request.exposure_ids.has(exposure.id))
}

pub fn expected_deadline(
  wanted: Wanted,
  waiting: [Exposure],
  night: Records,
  policy: Policy,
) -> Moment? {
  if wanted is :dark(_, _) { return plans_for([:camera], night).first() }
  var deadlines = plans_for([:optics, :camera], night)
  if policy.max_flat_days is some(days) {
    deadlines.extend(waiting.map(exposure => exposure.span.start + days * 24h))
  }

  deadlines.min()
}

// How many tenths it is down from the angle to the next one that's among `angles`.
fn gap_below(angle: Angle, angles: [Angle]) -> Int {
  angles.map(other => (angle.units - other.units - 1).floor_mod(3600) + 1).sorted()[0]
}

// Takes one band after another off the circle, until it comes to the one that has `own`.
fn expected_listed_angle(own: Angle, angles: [Angle], tolerance: AngleTolerance) -> Angle {
  width = 2 * (tolerance.units - tolerance.units / 4)
  start = angles.sorted_by(angle => (-gap_below(angle, angles), angle))[0]
  var remaining = angles.map(angle => (angle.units - start.units).floor_mod(3600)).sorted()
  loop {
    band = remaining.filter(offset => offset <= remaining[0] + width)
    if band.any(offset => turned(start, offset) == own) {
      return turned(start, (band[0] + band[band.size - 1]) / 2)
    }

    remaining.remove_range(0, band.size)
  }
}

// Each flat that's listed for these exposures, in order, with the ids of those that it names.
pub fn expected_flat_requests(waiting: [Exposure], policy: Policy) -> List<(Wanted, List<Text>)> {
  var expected = Map<Wanted, List<Exposure>>()
  for exposure in waiting {
    angles =
      waiting.filter(other => other.filter == exposure.filter).filter_map(other => other.angle)
    angle = exposure.angle.map(own => expected_listed_angle(own, angles, policy.angle_tolerance))
    expected.get_or_insert(:flat(exposure.filter, angle), []).push(exposure)
  }

  expected.entry_list()
    .sorted_by(entry => -entry.value.sum(exposure => exposure.span.length.units))
    .map(entry => (entry.key, entry.value.map(exposure => exposure.id)))
}
