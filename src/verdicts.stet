// Decides what becomes of one exposure.
import ./angles { AngleTolerance }
import ./calibration {
  FlatDays, FlatRules, Tolerance, are_within_days, best_dark, best_flat, closest_in_angle,
  flat_serves, is_fresh, dark_serves, is_nearest_dark,
}
import ./equipment { Change, Concern, affects, has_changed, is_unchanged, period_at }
import ./frames { Dark, Exposure, Flat }
import ./quality { Benchmark, Flaw, Limits, flaw_of, is_first_flaw }
import ./shelves { Shelf }

// Everything that's known about one telescope. Each list may be in any order.
pub data Records {
  exposures: List<Exposure>,
  darks: List<Dark> = [],
  flats: List<Flat> = [],
  log: List<Change> = [],
}

pub data Policy {
  quality: Limits = Limits {},
  dark_tolerance: Tolerance = 2,
  angle_tolerance: AngleTolerance = 1,
  max_flat_days: FlatDays? = none,
}

pub type Verdict = keep | awaiting_calibration | reject(Reason)

pub type Reason =
  | interrupted  // The equipment changed while the shutter was open.
  | poor(Flaw)
  | too_late_for_dark  // It has no dark, and the camera has been changed since.
  | too_late_for_flat  // It has no flat, and a change or its age rules out a new one.
  | no_time_for_dark(deadline: Moment)  // Only a planned change to the camera is in the way.
  | no_time_for_flat(deadline: Moment)  // It's too old for a new flat, and a plan cuts one short.

// An exposure is matched with references whatever its verdict, in case its owner overrules that.
pub data Assessment {
  exposure: Exposure,
  verdict: Verdict,
  benchmark: Benchmark?,
  dark: Dark?,
  flat: Flat?,
  // If it's too late for its flat, this is the closest of those that only the angle rules out.
  closest_flat: Flat?,
}

// Whether it passed without a real comparison. Of two exposures, the wider one is the benchmark, so
// comparing them finds neither blurred.
pub fn Assessment.has_too_few_to_compare(self) -> Bool {
  if @verdict is :reject(_) { return false }
  benchmark = @benchmark else return true
  benchmark.fwhm_drawn_from <= 2
}

// The claims' own reading of the policy. `assess` builds its rules apart from this, so that a slip
// there can't change the claims too.
pub spec fn flat_rules(log: [Change], policy: Policy) -> FlatRules {
  FlatRules { log, angle_tolerance: policy.angle_tolerance, max_days: policy.max_flat_days }
}

// The exposure itself is good, whether or not it can be calibrated.
pub spec fn is_good(
  exposure: Exposure,
  benchmark: Benchmark?,
  log: [Change],
  policy: Policy,
) -> Bool {
  is_unchanged(exposure.span, exposure.span, :comparisons, log)
    and is_first_flaw(none, exposure, benchmark, policy.quality)
}

spec fn is_too_late_for_dark(exposure: Exposure, log: [Change], now: Moment) -> Bool {
  any change in log {
    change.part is :camera and exposure.span.start < change.time <= now
  }
}

// A change that's already made rules out a new flat. Or its age does, and none on record would
// serve it even without the plans.
spec fn is_too_late_for_flat(
  exposure: Exposure,
  flats: [Flat],
  rules: FlatRules,
  now: Moment,
) -> Bool {
  (any change in rules.log {
    change.part is not :other and exposure.span.start < change.time <= now
  })
    or (is_too_old_for_new_flat(exposure, rules, now)
      and not has_flat_without_plans(exposure, flats, rules, now))
}

// The camera is to be changed before a dark that's begun now would be finished.
spec fn has_no_time_for_dark(exposure: Exposure, log: [Change], now: Moment) -> Bool {
  any change in log {
    change.part is :camera
      and now < change.time
      and change.time.micros() < now.micros() + exposure.span.length.units
  }
}

// It's too old for a new flat, and only a plan keeps one on record from serving it.
spec fn has_no_time_for_flat(
  exposure: Exposure,
  flats: [Flat],
  rules: FlatRules,
  now: Moment,
) -> Bool {
  is_too_old_for_new_flat(exposure, rules, now)
    and has_flat_without_plans(exposure, flats, rules, now)
}

spec fn is_too_old_for_new_flat(exposure: Exposure, rules: FlatRules, now: Moment) -> Bool {
  not are_within_days(now, exposure.span.start, rules.max_days)
}

spec fn has_flat_without_plans(
  exposure: Exposure,
  flats: [Flat],
  rules: FlatRules,
  now: Moment,
) -> Bool {
  made = rules.log.filter(change => change.time <= now)
  any flat in flats {
    flat_serves(flat, exposure, FlatRules { ..rules, log: made })
  }
}

spec fn is_next_change(time: Moment, concern: Concern, log: [Change], now: Moment) -> Bool {
  time > now
    and (any change in log { affects(change.part, concern) and change.time == time })
    and not (any change in log { affects(change.part, concern) and now < change.time < time })
}

// What has to be true of an exposure to be given each verdict. No two of these can hold at once.
pub spec fn is_deserved(
  assessment: Assessment,
  flats: [Flat],
  log: [Change],
  policy: Policy,
  now: Moment,
) -> Bool {
  Assessment { exposure, verdict, benchmark, dark, flat, .. } = assessment
  rules = flat_rules(log, policy)
  whole = is_unchanged(exposure.span, exposure.span, :comparisons, log)
  good = is_good(exposure, benchmark, log, policy)
  too_late_for_dark = dark is none and is_too_late_for_dark(exposure, log, now)
  too_late_for_flat = flat is none and is_too_late_for_flat(exposure, flats, rules, now)
  too_late = too_late_for_dark or too_late_for_flat
  no_time_for_dark = dark is none and has_no_time_for_dark(exposure, log, now)
  no_time_for_flat = flat is none and has_no_time_for_flat(exposure, flats, rules, now)
  match verdict {
    :keep => good and dark is not none and flat is not none
    :awaiting_calibration => good
      and (dark is none or flat is none)
      and not (too_late or no_time_for_dark or no_time_for_flat)
    :reject(:interrupted) => not whole
    :reject(:poor(flaw)) => whole and is_first_flaw(flaw, exposure, benchmark, policy.quality)
    :reject(:too_late_for_dark) => good and too_late_for_dark
    :reject(:too_late_for_flat) => good and too_late_for_flat and not too_late_for_dark
    :reject(:no_time_for_dark(deadline)) =>
      good and no_time_for_dark and not too_late and is_next_change(deadline, :darks, log, now)
    :reject(:no_time_for_flat(deadline)) => good
      and no_time_for_flat
      and not (too_late or no_time_for_dark)
      and is_next_change(deadline, :flats, log, now)
  }
}

pub fn assess(
  exposure: Exposure,
  benchmark: Benchmark?,
  shelves: [Shelf],
  flats: [Flat],
  log: [Change],
  policy: Policy,
  now: Moment,
) -> Assessment {
  claim (result.verdict is :keep)
    == (is_good(exposure, benchmark, log, policy)
      and result.dark is not none
      and result.flat is not none)
  claim is_deserved(result, flats, log, policy, now)
  claim every shelf in shelves {
    is_nearest_dark(result.dark, exposure, shelf.darks, log, policy.dark_tolerance)
  }

  claim if result.dark is some(dark) {
    (any shelf in shelves { shelf.darks.has(dark) })
      and dark_serves(dark, exposure, log, policy.dark_tolerance)
  }

  rules = FlatRules { log, angle_tolerance: policy.angle_tolerance, max_days: policy.max_flat_days }
  dark = best_dark(exposure, shelves, log, policy.dark_tolerance)
  flat = best_flat(exposure, flats, rules)

  rejection = own_fault(exposure, benchmark, log, policy.quality)
    else obstacle_to_calibration(exposure, dark, flat, flats, rules, now)
  verdict: Verdict = match rejection {
    some(reason) => :reject(reason)
    none if dark is none or flat is none => :awaiting_calibration
    none => :keep
  }

  closest_flat = near_miss(verdict, exposure, flats, rules)
  Assessment { exposure, verdict, benchmark, dark, flat, closest_flat }
}

// Returns the reason to reject the exposure whatever references it has, or none if it's good.
fn own_fault(exposure: Exposure, benchmark: Benchmark?, log: [Change], limits: Limits) -> Reason? {
  span = exposure.span
  if log.any(change => span.start < change.time < span.end()) { return :interrupted }
  :poor(try flaw_of(exposure, benchmark, limits))
}

// Returns why the exposure can't get a reference that it lacks, or none if nothing's in the way.
// Too late comes before no time, since then putting off a plan wouldn't save it.
fn obstacle_to_calibration(
  exposure: Exposure,
  dark: Dark?,
  flat: Flat?,
  flats: [Flat],
  rules: FlatRules,
  now: Moment,
) -> Reason? {
  if dark is none and has_changed(exposure.span.start, now, :darks, rules.log) {
    return :too_late_for_dark
  }

  to_flat = if flat is none { obstacle_to_flat(exposure, flats, rules, now) } else { none }
  if to_flat is some(:too_late_for_flat) { return to_flat }
  if dark is none and plan_too_soon_for_dark(exposure, rules.log, now) is some(planned) {
    return :no_time_for_dark(planned)
  }

  to_flat
}

// Returns the first planned change to the camera, if it would cut short a dark that's begun now.
fn plan_too_soon_for_dark(exposure: Exposure, log: [Change], now: Moment) -> Moment? {
  planned = try period_at(now, :darks, log).until
  if planned - now < exposure.span.length.units * 1us { planned } else { none }
}

// For an exposure that has no flat. A flat has no set length, so no plan is too soon for a new one.
fn obstacle_to_flat(exposure: Exposure, flats: [Flat], rules: FlatRules, now: Moment) -> Reason? {
  if has_changed(exposure.span.start, now, :flats, rules.log) { return :too_late_for_flat }
  if is_fresh(now, exposure, rules.max_days) { return none }

  // It's too old for a new flat. Its only hope is one that's being taken, which a plan cuts short.
  planned = period_at(now, :flats, rules.log).until else return :too_late_for_flat
  made = rules.log.filter(change => change.time <= now)
  without_plans = best_flat(exposure, flats, FlatRules { ..rules, log: made })
  if without_plans is none { :too_late_for_flat } else { :no_time_for_flat(planned) }
}

fn near_miss(verdict: Verdict, exposure: Exposure, flats: [Flat], rules: FlatRules) -> Flat? {
  if verdict is not :reject(:too_late_for_flat) { return none }
  closest_in_angle(exposure, flats, rules)
}
