// These rules compare two reports, from before and after the listed references are taken, the
// plans are changed or every image is turned, so they can't be claims on `triage` itself.
import ./angles { Angle, are_within }
import ./calibration { dark_serves, flat_serves, is_nearest_dark, is_nearest_flat }
import ./cohorts { peers, peers_ignore_angles }
import ./equipment { Change }
import ./frames { Exposure, Flat, Span, without_angle }
import ./quality { Limits, benchmark_ignores_angles, benchmark_of }
import ./requests { Request, is_due_before_plans, lists_all_that_is_lacked }
import ./triage { triage }
import ./verdicts { Assessment, Policy, Records, flat_rules, is_deserved }

spec fn is_in_time(span: Span, request: Request, now: Moment) -> Bool {
  span.start >= now and if request.deadline is some(deadline) { span.end() <= deadline }
}

// A flat need only be begun by its deadline, so long as no planned change cuts it short.
spec fn is_begun_in_time(span: Span, request: Request, log: [Change], now: Moment) -> Bool {
  request.deadline is some(deadline) and now <= span.start <= deadline and every change in log {
    change.part is :other or change.time <= now or change.time >= span.end()
  }
}

// The reference was taken as it was asked for at `now`, though the cooler or the rotator may have
// been a little off.
spec fn was_taken(request: Request, records: Records, policy: Policy, now: Moment) -> Bool {
  match request.wanted {
    :flat(filter, angle) => any flat in records.flats {
      flat.filter == filter
        and are_within(flat.angle, angle, policy.angle_tolerance.units / 4)
        and (is_in_time(flat.span, request, now)
          or is_begun_in_time(flat.span, request, records.log, now))
    }
    :dark(length, temperature) => any dark in records.darks {
      dark.span.length == length
        and 4 * (dark.temperature.units - temperature.units).abs() <= policy.dark_tolerance.units
        and is_in_time(dark.span, request, now)
    }
  }
}

// The only difference is that `after` has more references, which were begun at `now` or later.
spec fn only_adds_references(before: Records, after: Records, now: Moment) -> Bool {
  after.exposures == before.exposures
    and after.log == before.log
    and (every dark in before.darks { after.darks.has(dark) })
    and (every flat in before.flats { after.flats.has(flat) })
    and (every dark in after.darks { before.darks.has(dark) or dark.span.start >= now })
    and (every flat in after.flats { before.flats.has(flat) or flat.span.start >= now })
}

pub proof fn taking_the_list_leaves_nothing_waiting(
  before: Records,
  after: Records,
  now: Moment,
  later: Moment,
  policy: Policy,
) {
  require only_adds_references(before, after, now), later >= now

  claim if triage(before, now, policy) returns first
      and triage(after, later, policy) returns second
      and (every request in first.requests { was_taken(request, after, policy, now) }) {
    every at, each in first.assessments {
      if each.verdict is :reject(_) {
        second.assessments[at].verdict is :reject(_)
      } else {
        second.assessments[at].verdict is :keep
      }
    }
  }

  if triage(before, now, policy) returns first
      and triage(after, later, policy) returns second
      and (every request in first.requests { was_taken(request, after, policy, now) }) {
    // References have no say in an exposure's quality.
    prove second.assessments.size == first.assessments.size
      and every at, each in first.assessments {
        second.assessments[at].exposure == each.exposure
          and second.assessments[at].benchmark == each.benchmark
      }

    // What was taken in time is on the same side of every change as what waited for it.
    prove every each in first.assessments { each.exposure.span.start <= now }
    taken_references_serve(first.assessments, first.requests, before, after, policy, now)

    // An exposure that wasn't rejected has its old flat or the new one.
    prove every each in first.assessments {
      each.verdict is :reject(_) or any flat in after.flats {
        flat_serves(flat, each.exposure, flat_rules(after.log, policy))
      }
    }

    // The same goes for its dark.
    prove every each in first.assessments {
      each.verdict is :reject(_) or any dark in after.darks {
        dark_serves(dark, each.exposure, after.log, policy.dark_tolerance)
      }
    }
  }
}

proof fn taken_references_serve(
  assessments: [Assessment],
  listed: [Request],
  before: Records,
  after: Records,
  policy: Policy,
  now: Moment,
) {
  require after.log == before.log
  require every each in assessments {
    is_deserved(each, before.flats, before.log, policy, now) and each.exposure.span.start <= now
  }

  require lists_all_that_is_lacked(listed, assessments, policy)
  require every request in listed {
    is_due_before_plans(request, after.log, now) and was_taken(request, after, policy, now)
  }

  claim every each in assessments {
    if each.verdict is :awaiting_calibration and each.flat is none {
      any flat in after.flats {
        flat_serves(flat, each.exposure, flat_rules(after.log, policy))
      }
    }
  }

  claim every each in assessments {
    if each.verdict is :awaiting_calibration and each.dark is none {
      any dark in after.darks {
        dark_serves(dark, each.exposure, after.log, policy.dark_tolerance)
      }
    }
  }
}

// The images, and the changes that are already made, are the same. The plans may be any at all.
spec fn only_changes_plans(before: Records, after: Records, now: Moment) -> Bool {
  after.exposures == before.exposures
    and after.darks == before.darks
    and after.flats == before.flats
    and (every change in before.log { change.time > now or after.log.has(change) })
    and (every change in after.log { change.time > now or before.log.has(change) })
}

// People delete what's too late. This covers putting off any of the plans, each by any time.
pub proof fn no_change_of_plans_saves_what_is_too_late(
  before: Records,
  after: Records,
  now: Moment,
  policy: Policy,
) {
  require only_changes_plans(before, after, now)

  claim if triage(before, now, policy) returns first and triage(after, now, policy) returns second {
    every at, each in first.assessments {
      if each.verdict is :reject(:too_late_for_dark | :too_late_for_flat) {
        second.assessments[at].verdict is :reject(_)
      }
    }
  }

  if triage(before, now, policy) returns first and triage(after, now, policy) returns second {
    prove second.assessments.size == first.assessments.size
      and every at, each in first.assessments { second.assessments[at].exposure == each.exposure }

    prove every at, each in first.assessments {
      if each.verdict is :reject(:too_late_for_dark | :too_late_for_flat) {
        second.assessments[at].verdict is :reject(_)
      }
    } by {
      reason_says_if_plans_matter(each, second.assessments[at], before, after, now, policy)
    }
  }
}

// An unfinished exposure that a plan would have cut short may raise the benchmark, so one that had
// no time may be found poor.
pub proof fn dropping_plans_leaves_time_for_references(
  before: Records,
  after: Records,
  now: Moment,
  policy: Policy,
) {
  require only_changes_plans(before, after, now), every change in after.log { change.time <= now }

  claim if triage(before, now, policy) returns first and triage(after, now, policy) returns second {
    every at, each in first.assessments {
      if each.verdict is :reject(:no_time_for_dark(_) | :no_time_for_flat(_)) {
        second.assessments[at].verdict is :keep | :awaiting_calibration | :reject(:poor(_))
      }
    }
  }

  if triage(before, now, policy) returns first and triage(after, now, policy) returns second {
    prove second.assessments.size == first.assessments.size
      and every at, each in first.assessments { second.assessments[at].exposure == each.exposure }

    prove every at, each in first.assessments {
      if each.verdict is :reject(:no_time_for_dark(_) | :no_time_for_flat(_)) {
        second.assessments[at].verdict is :keep | :awaiting_calibration | :reject(:poor(_))
      }
    } by {
      reason_says_if_plans_matter(each, second.assessments[at], before, after, now, policy)
    }
  }
}

// It has each kind of reference just if one on record serves it, and then it has the nearest.
spec fn has_nearest_references(each: Assessment, records: Records, policy: Policy) -> Bool {
  Records { darks, flats, log, .. } = records
  rules = flat_rules(log, policy)
  is_nearest_flat(each.flat, each.exposure, flats, rules)
    and is_nearest_dark(each.dark, each.exposure, darks, log, policy.dark_tolerance)
    and (if each.flat is some(flat) { flats.has(flat) and flat_serves(flat, each.exposure, rules) })
    and (if each.dark is some(dark) {
      darks.has(dark) and dark_serves(dark, each.exposure, log, policy.dark_tolerance)
    })
}

// Under any other plans, what was too late is still rejected. With none, what had no time isn't
// rejected for want of a reference.
proof fn reason_says_if_plans_matter(
  first: Assessment,
  second: Assessment,
  before: Records,
  after: Records,
  now: Moment,
  policy: Policy,
) {
  require only_changes_plans(before, after, now), first.exposure == second.exposure
  require has_nearest_references(first, before, policy),
    has_nearest_references(second, after, policy)
  require is_deserved(first, before.flats, before.log, policy, now),
    is_deserved(second, after.flats, after.log, policy, now)

  claim if first.verdict is :reject(:too_late_for_dark | :too_late_for_flat) {
    second.verdict is :reject(_)
  }

  claim if first.verdict is :reject(:no_time_for_dark(_) | :no_time_for_flat(_))
      and (every change in after.log { change.time <= now }) {
    second.verdict is :keep | :awaiting_calibration | :reject(:poor(_))
  }
}

spec fn is_turned(before: Angle?, after: Angle?, turn: Angle) -> Bool {
  from = before else return after is none
  after is some(to)
    and (to.units == from.units + turn.units or to.units == from.units + turn.units - 3600)
}

spec fn is_turned_exposure(before: Exposure, after: Exposure, turn: Angle) -> Bool {
  without_angle(after) == without_angle(before) and is_turned(before.angle, after.angle, turn)
}

spec fn is_turned_flat(before: Flat, after: Flat, turn: Angle) -> Bool {
  after == Flat { ..before, angle: after.angle } and is_turned(before.angle, after.angle, turn)
}

spec fn only_turns_images(before: Records, after: Records, turn: Angle) -> Bool {
  after.darks == before.darks
    and after.log == before.log
    and after.exposures.size == before.exposures.size
    and after.flats.size == before.flats.size
    and (every at, each in before.exposures { is_turned_exposure(each, after.exposures[at], turn) })
    and (every at, each in before.flats { is_turned_flat(each, after.flats[at], turn) })
}

spec fn have_same_outcome(first: Assessment, second: Assessment) -> Bool {
  first.verdict == second.verdict
    and first.dark?.id == second.dark?.id
    and first.flat?.id == second.flat?.id
}

pub proof fn turning_every_image_changes_no_verdict_or_match(
  before: Records,
  after: Records,
  turn: Angle,
  now: Moment,
  policy: Policy,
) {
  require only_turns_images(before, after, turn)

  claim if triage(before, now, policy) returns first and triage(after, now, policy) returns second {
    every at, each in first.assessments { have_same_outcome(each, second.assessments[at]) }
  }

  if triage(before, now, policy) returns first and triage(after, now, policy) returns second {
    prove second.assessments.size == first.assessments.size
      and every at, each in first.assessments {
        is_turned_exposure(each.exposure, second.assessments[at].exposure, turn)
      }

    prove every at, each in first.assessments {
      have_same_outcome(each, second.assessments[at])
    } by {
      turned = second.assessments[at]
      turning_keeps_benchmark(each.exposure, turned.exposure, before, after, policy.quality)
      turning_keeps_matches(each, turned, before, after, turn, policy)
      turning_keeps_verdict(each, turned, before, after, turn, now, policy)
    }
  }
}

proof fn turning_keeps_benchmark(
  first: Exposure,
  second: Exposure,
  before: Records,
  after: Records,
  limits: Limits,
) {
  require without_angle(first) == without_angle(second), after.log == before.log
  require identical(before.exposures.map(without_angle), after.exposures.map(without_angle))

  claim benchmark_of(peers(first, before.exposures, before.log), limits)
    == benchmark_of(peers(second, after.exposures, after.log), limits)

  // Each is the benchmark that it would be with no angles at all.
  peers_ignore_angles(first, before.exposures, before.log)
  peers_ignore_angles(second, after.exposures, after.log)
  benchmark_ignores_angles(peers(first, before.exposures, before.log), limits)

  // The prover can do without this one, but it's the other half of the argument.
  benchmark_ignores_angles(peers(second, after.exposures, after.log), limits)
}

proof fn turning_keeps_matches(
  first: Assessment,
  second: Assessment,
  before: Records,
  after: Records,
  turn: Angle,
  policy: Policy,
) {
  require only_turns_images(before, after, turn),
    is_turned_exposure(first.exposure, second.exposure, turn)
  require has_nearest_references(first, before, policy),
    has_nearest_references(second, after, policy)

  claim first.dark?.id == second.dark?.id and first.flat?.id == second.flat?.id

  // A turn keeps the distance between two angles, so the same flats serve.
  prove every at, flat in before.flats {
    flat_serves(flat, first.exposure, flat_rules(before.log, policy))
      == flat_serves(after.flats[at], second.exposure, flat_rules(after.log, policy))
  }
}

proof fn turning_keeps_verdict(
  first: Assessment,
  second: Assessment,
  before: Records,
  after: Records,
  turn: Angle,
  now: Moment,
  policy: Policy,
) {
  require only_turns_images(before, after, turn),
    is_turned_exposure(first.exposure, second.exposure, turn)
  require first.benchmark == second.benchmark
  require first.dark?.id == second.dark?.id, first.flat?.id == second.flat?.id
  require is_deserved(first, before.flats, before.log, policy, now),
    is_deserved(second, after.flats, after.log, policy, now)

  claim first.verdict == second.verdict
}
