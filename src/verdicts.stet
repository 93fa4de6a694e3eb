// Decides what becomes of one exposure.
import ./angles { AngleTolerance }
import ./calibration {
  FlatDays, FlatRules, Tolerance, are_within_days, best_dark, best_flat, closest_in_angle,
  flat_serves, is_fresh, dark_serves, is_nearest_dark,
}
import ./equipment { Change, Concern, affects, has_changed, is_unchanged, period_at }
import ./frames { Dark, Exposure, Flat }
import ./quality { Benchmark, Flaw, Limits, flaw_of, is_first_flaw }
import ./shelves { Shelf, are_shelved }

// Everything that's known about one telescope. Each list may be in any order.
pub data Records {
  exposures: List<Exposure>,
  darks: List<Dark> = [],
  flats: List<Flat> = [],
  log: List<Change> = [],
}

pub data Policy {
  quality: Limits = Limits {},
  dark_tolerance: Tolerance = 2,
  angle_tolerance: AngleTolerance = 1,
  max_flat_days: FlatDays? = none,
}

pub type Verdict = keep | awaiting_calibration | reject(Reason)

pub type Reason =
  | interrupted  // The equipment changed while the shutter was open.
  | poor(Flaw)
  | too_late_for_dark  // It has no dark, and the camera has been changed since.
  | too_late_for_flat  // It has no flat, and a change or its age rules out a new one.
  | no_time_for_dark(deadline: Moment)  // Only a planned change to the camera is in the way.
  | no_time_for_flat(deadline: Moment)  // It's too old for a new flat, and a plan cuts one short.

// An exposure is matched with references whatever its verdict, in case its owner overrules that.
pub data Assessment {
  exposure: Exposure,
  verdict: Verdict,
  benchmark: Benchmark?,
  dark: Dark?,
  flat: Flat?,
  // If it's too late for its flat, this is the closest of those that only the angle rules out.
  closest_flat: Flat?,
}

// Whether it passed without a real comparison. Of two exposures, the wider one is the benchmark, so
// comparing them finds neither blurred.
pub fn Assessment.has_too_few_to_compare(self) -> Bool {
  if @verdict is :reject(_) { return false }
  benchmark = @benchmark else return true
  benchmark.fwhm_drawn_from <= 2
}

// The claims' own reading of the policy. `assess` builds its rules apart from this, so that a slip
// there can't change the claims too.
pub spec fn flat_rules(log: [Change], policy: Policy) -> FlatRules {
  FlatRules { log, angle_tolerance: policy.angle_tolerance, max_days: policy.max_flat_days }
}

// The exposure itself is good, whether or not it can be calibrated.
pub spec fn is_good(
  exposure: Exposure,
  benchmark: Benchmark?,
  log: [Change],
  policy: Policy,
) -> Bool {
  is_unchanged(exposure.span, exposure.span, :comparisons, log)
    and is_first_flaw(none, exposure, benchmark, policy.quality)
}

spec fn is_too_late_for_dark(exposure: Exposure, log: [Change], now: Moment) -> Bool {
  any change in log {
    change.part is :camera and exposure.span.start < change.time <= now
  }
}

spec fn is_too_late_for_flat(exposure: Exposure, log: [Change], now: Moment) -> Bool {
  any change in log {
    change.part is not :other and exposure.span.start < change.time <= now
  }
}

// The camera is to be changed before a dark that's begun now would be finished.
spec fn has_no_time_for_dark(exposure: Exposure, log: [Change], now: Moment) -> Bool {
  any change in log {
    change.part is :camera
      and now < change.time
      and change.time.micros() < now.micros() + exposure.span.length.units
  }
}

spec fn is_next_change(time: Moment, concern: Concern, log: [Change], now: Moment) -> Bool {
  time > now
    and (any change in log { affects(change.part, concern) and change.time == time })
    and not (any change in log { affects(change.part, concern) and now < change.time < time })
}

pub spec fn has_flat_without_plans(
  exposure: Exposure,
  records: Records,
  policy: Policy,
  now: Moment,
) -> Bool {
  made = records.log.filter(change => change.time <= now)
  any flat in records.flats { flat_serves(flat, exposure, flat_rules(made, policy)) }
}

// What has to be true of an exposure to be given each verdict. No two of these can hold at once.
pub spec fn is_deserved(
  assessment: Assessment,
  records: Records,
  policy: Policy,
  now: Moment,
) -> Bool {
  Assessment { exposure, verdict, benchmark, dark, flat, .. } = assessment
  log = records.log
  whole = is_unchanged(exposure.span, exposure.span, :comparisons, log)
  good = is_good(exposure, benchmark, log, policy)
  missed_dark = dark is none and is_too_late_for_dark(exposure, log, now)
  too_old = flat is none and not are_within_days(now, exposure.span.start, policy.max_flat_days)
  cut_short = too_old and has_flat_without_plans(exposure, records, policy, now)
  missed_flat =
    (flat is none and is_too_late_for_flat(exposure, log, now)) or (too_old and not cut_short)
  no_time =
    dark is none and has_no_time_for_dark(exposure, log, now) and not (missed_dark or missed_flat)
  match verdict {
    :keep => good and dark is not none and flat is not none
    :awaiting_calibration => good
      and (dark is none or flat is none)
      and not (missed_dark or missed_flat or no_time or cut_short)
    :reject(:interrupted) => not whole
    :reject(:poor(flaw)) => whole and is_first_flaw(flaw, exposure, benchmark, policy.quality)
    :reject(:too_late_for_dark) => good and missed_dark
    :reject(:too_late_for_flat) => good and not missed_dark and missed_flat
    :reject(:no_time_for_dark(deadline)) =>
      good and no_time and is_next_change(deadline, :darks, log, now)
    :reject(:no_time_for_flat(deadline)) => good
      and cut_short
      and not (missed_dark or missed_flat or no_time)
      and is_next_change(deadline, :flats, log, now)
  }
}

pub fn assess(
  exposure: Exposure,
  benchmark: Benchmark?,
  records: Records,
  shelves: [Shelf],
  policy: Policy,
  now: Moment,
) -> Assessment {
  proved require are_shelved(records.darks, shelves)

  claim (result.verdict is :keep)
    == (is_good(exposure, benchmark, records.log, policy)
      and result.dark is not none
      and result.flat is not none)
  claim is_deserved(result, records, policy, now)
  claim is_nearest_dark(result.dark, exposure, records.darks, records.log, policy.dark_tolerance)
  claim if result.dark is some(dark) {
    records.darks.has(dark) and dark_serves(dark, exposure, records.log, policy.dark_tolerance)
  }

  rules = FlatRules {
    log: records.log,
    angle_tolerance: policy.angle_tolerance,
    max_days: policy.max_flat_days,
  }

  dark = best_dark(exposure, shelves, records.log, policy.dark_tolerance)
  flat = best_flat(exposure, records.flats, rules)
  span = exposure.span

  // No flat that's begun now would serve it, though one that's still being taken might.
  too_old = flat is none and not is_fresh(now, exposure, policy.max_flat_days)
  cut_short_at = if too_old { plan_in_the_way(exposure, records.flats, rules, now) } else { none }

  verdict: Verdict = if records.log.any(change => span.start < change.time < span.end()) {
    :reject(:interrupted)
  } else if flaw_of(exposure, benchmark, policy.quality) is some(flaw) {
    :reject(:poor(flaw))
  } else if dark is none and has_changed(span.start, now, :darks, records.log) {
    :reject(:too_late_for_dark)
  } else if (flat is none and has_changed(span.start, now, :flats, records.log))
      or (too_old and cut_short_at is none) {
    :reject(:too_late_for_flat)
  } else if dark is none
      and period_at(now, :darks, records.log).until is some(deadline)
      and deadline - now < span.length.units * 1us {
    :reject(:no_time_for_dark(deadline))
  } else if cut_short_at is some(deadline) {
    :reject(:no_time_for_flat(deadline))
  } else if dark is none or flat is none {
    :awaiting_calibration
  } else {
    :keep
  }

  closest_flat = if verdict is :reject(:too_late_for_flat) {
    closest_in_angle(exposure, records.flats, rules)
  } else {
    none
  }

  Assessment { exposure, verdict, benchmark, dark, flat, closest_flat }
}

// For an exposure that has no flat, returns the first planned change that affects flats, if one on
// record would serve it without the plans.
fn plan_in_the_way(exposure: Exposure, flats: [Flat], rules: FlatRules, now: Moment) -> Moment? {
  planned = try period_at(now, :flats, rules.log).until
  made = rules.log.filter(change => change.time <= now)
  flat = best_flat(exposure, flats, FlatRules { ..rules, log: made })
  if flat is none { none } else { planned }
}
