// Checks the list of references to take on generated nights, against the slow model and by taking
// what it asks for.
import sim
import ../frames { Celsius, Dark, Flat, Span }
import ../requests { Request }
import ../samples { day, minute }
import ../triage { triage }
import ../verdicts { Policy, Records }
import ./makers { make_night, make_policy, now_minute }
import ./model {
  expected_deadline, expected_flat_requests, named_by, turned, valid_darks, valid_flats,
}

// Adds the reference, begun now. It misses its angle or temperature by as much as it may, either
// way.
fn take_reference(edit night: Records, id: Str, request: Request, policy: Policy) {
  start = minute(now_minute)
  match request.wanted {
    :flat(filter, asked) => {
      slack = policy.angle_tolerance.units / 4
      miss = if Sim.below(2) == 0 { -slack } else { slack }
      angle = asked.map(listed => turned(listed, miss))
      night.flats.push(Flat { id, span: Span { start, length: 3 }, filter, angle })
    }
    :dark(length, asked) => {
      miss = policy.dark_tolerance.div(4, :down)
      temperature: Celsius = if Sim.below(2) == 0 { asked - miss } else { asked + miss }
      night.darks.push(Dark { id, span: Span { start, length }, temperature })
    }
  }
}

test "taking the listed references keeps all that waited, even if each is a little off" (
  seed: u64,
  policy_seed: u64,
) {
  var night = make_night(seed)
  policy = make_policy(policy_seed)
  before = triage(night, minute(now_minute), policy)
  for n, request in before.requests { take_reference(edit night, "new {n}", request, policy) }

  // The references take two minutes at most, and every planned change is made within the hour.
  for later in [2, 60] {
    after = triage(night, minute(now_minute + later), policy)
    expect after.requests.is_empty()
    expect after.totals.waiting == 0
    expect after.totals.kept == before.totals.kept + before.totals.waiting
  }
}

test "a listed flat still serves its exposures if it's left until the last moment" (
  seed: u64,
  policy_seed: u64,
) {
  night = make_night(seed)
  policy = make_policy(policy_seed)
  for request in triage(night, minute(now_minute), policy).requests {
    :flat(filter, angle) = request.wanted else continue
    due = request.deadline else minute(now_minute + 40_000 * day)
    start = if night.log.any(change => change.time == due) { due - 1s } else { due }
    flat = Flat { id: "new", span: Span { start, length: 1 }, filter, angle }
    for exposure in named_by(request, night) {
      expect valid_flats(exposure, Records { ..night, flats: [flat] }, policy) == [flat]
    }
  }
}

test "a limit on days that no two images reach changes nothing but flats' deadlines" (
  seed: u64,
  policy_seed: u64,
) {
  night = make_night(seed)
  policy = make_policy(policy_seed)
  limited = triage(night, minute(now_minute), Policy { ..policy, max_flat_days: some(2) })
  unlimited = triage(night, minute(now_minute), Policy { ..policy, max_flat_days: none })
  expect limited.assessments == unlimited.assessments
  expect limited.requests.map(each => (each.wanted, each.exposure_ids))
    == unlimited.requests.map(each => (each.wanted, each.exposure_ids))
}

test "each listed reference serves the exposures that it names" (seed: u64, policy_seed: u64) {
  night = make_night(seed)
  policy = make_policy(policy_seed)
  for request in triage(night, minute(now_minute), policy).requests {
    var alone = Records { exposures: [], log: night.log }
    take_reference(edit alone, "new", request, policy)
    for exposure in named_by(request, night) {
      expect valid_flats(exposure, alone, policy).size
          + valid_darks(exposure, alone, policy.dark_tolerance).size
        == 1
    }
  }
}

test "an exposure is named once for each reference that it waits for" (
  seed: u64,
  policy_seed: u64,
) {
  report = triage(make_night(seed), minute(now_minute), make_policy(policy_seed))
  for each in report.assessments {
    naming = report.requests.filter(request => request.exposure_ids.has(each.exposure.id))
    waits = each.verdict is :awaiting_calibration
    expect naming.count(request => request.wanted is :flat(_, _))
      == Int(waits and each.flat is none)
    expect naming.count(request => request.wanted is :dark(_, _))
      == Int(waits and each.dark is none)
  }
}

test "a request has the right seconds, deadline and place in the list" (
  seed: u64,
  policy_seed: u64,
) {
  night = make_night(seed)
  now = minute(now_minute)
  policy = make_policy(policy_seed)
  listed = triage(night, now, policy).requests
  expect listed.map(request => request.seconds).reversed().is_sorted()
  for request in listed {
    named = named_by(request, night)
    expect named.size == request.exposure_ids.size and named.size > 0
    expect request.seconds == named.sum(exposure => exposure.span.length)
    expect listed.count(other => other.wanted == request.wanted) == 1
    expect request.deadline == expected_deadline(request.wanted, named, night, policy)
    if request.wanted is :dark(length, _) and request.deadline is some(deadline) {
      expect now.micros() + length.units <= deadline.micros()
    }
  }
}

test "the listed flats, their exposures and their order match the model" (
  seed: u64,
  policy_seed: u64,
) {
  // With no flats and no changes, many more of the exposures wait.
  night = each(make_night(seed), Records { ..make_night(seed), flats: [], log: [] })
  policy = make_policy(policy_seed)
  report = triage(night, minute(now_minute), policy)
  waiting = report.assessments
    .filter(each => each.verdict is :awaiting_calibration and each.flat is none)
    .map(each => each.exposure)

  expect report.requests
      .filter(request => request.wanted is :flat(_, _))
      .map(request => (request.wanted, request.exposure_ids))
    == expected_flat_requests(waiting, policy)
  expect report.requests.map(each => (-each.seconds, each.wanted is :dark(_, _))).is_sorted()
}

test "no one dark could stand in for two that are listed" (seed: u64, policy_seed: u64) {
  night = make_night(seed)
  policy = make_policy(policy_seed)
  reach = policy.dark_tolerance.units - policy.dark_tolerance.units / 4
  bands = triage(night, minute(now_minute), policy).requests
    .filter(request => request.wanted is :dark(_, _))
    .map(request => named_by(request, night))
  for at, band in bands {
    for other in bands[..at].filter(each => each[0].span.length == band[0].span.length) {
      tenths = (band + other).map(exposure => exposure.temperature.units).sorted()
      expect tenths[tenths.size - 1] - tenths[0] > 2 * reach
    }
  }
}
