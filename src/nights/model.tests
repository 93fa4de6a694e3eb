// Checks `triage` on generated nights, against a slow model that's written from README.md's words
// and calls none of the library's rules.
import json
import random
import sim
import ../angles { Angle, AngleTolerance }
import ../calibration { FlatDays, Tolerance }
import ../equipment { Change, Part }
import ../frames { Celsius, Dark, Degrees, Exposure, Flat, Fwhm, Length, Span }
import ../json_report
import ../quality { Benchmark, Flaw, FwhmPercent, Limits, StarPercent }
import ../requests { Request, Wanted }
import ../samples { day, minute }
import ../text_report
import ../triage { triage }
import ../verdicts { Policy, Records, Verdict }
import ./makers {
  make_last_flats, make_last_minutes, make_many_darks, make_night, make_policy, now_minute, pick,
  tolerances,
}

fn turned(angle: Angle, tenths: Int) -> Angle {
  Degrees.units((angle.units + tenths).floor_mod(3600))
}

// The smallest turn, in tenths, that takes one angle to the other.
fn smallest_turn(from: Angle, to: Angle) -> Int {
  [-3600, 0, 3600].map(lap => (to.units + lap - from.units).abs()).sorted()[0]
}

// For each change to one of the parts, both images are wholly before it or wholly after it.
fn same_side(a: Span, b: Span, parts: [Part], log: [Change]) -> Bool {
  log.filter(change => parts.has(change.part)).all(change => {
    at = change.time.micros()
    [a, b].all(span => span.start.micros() >= at)
      or [a, b].all(span => span.start.micros() + span.length.units <= at)
  })
}

fn seconds_apart(a: Span, b: Span) -> Int { (a.start.seconds() - b.start.seconds()).abs() }

fn close_in_days(a: Span, b: Span, policy: Policy) -> Bool {
  days = policy.max_flat_days else return true
  seconds_apart(a, b) <= days * 24 * 60 * 60
}

fn valid_flats(exposure: Exposure, night: Records, policy: Policy) -> List<Flat> {
  night.flats.filter(flat => {
    flat.filter == exposure.filter
      and close_in_days(flat.span, exposure.span, policy)
      and same_side(flat.span, exposure.span, [:optics, :camera], night.log)
      and if flat.angle is some(own) and exposure.angle is some(wanted) {
        smallest_turn(own, wanted) <= policy.angle_tolerance.units
      } else {
        flat.angle == exposure.angle
      }
  })
}

fn valid_darks(exposure: Exposure, night: Records, tolerance: Tolerance) -> List<Dark> {
  night.darks.filter(dark => {
    dark.span.length == exposure.span.length
      and -tolerance <= dark.temperature - exposure.temperature <= tolerance
      and same_side(dark.span, exposure.span, [:camera], night.log)
  })
}

// Sorts are stable, so the last one counts most, and the first only breaks ties.
fn expected_flat(exposure: Exposure, night: Records, policy: Policy) -> Flat? {
  valid_flats(exposure, night, policy)
    .sorted_by(flat => flat.id[..])
    .sorted_by(flat => seconds_apart(flat.span, exposure.span))
    .first()
}

fn expected_dark(exposure: Exposure, night: Records, policy: Policy) -> Dark? {
  valid_darks(exposure, night, policy.dark_tolerance)
    .sorted_by(dark => dark.id[..])
    .sorted_by(dark => seconds_apart(dark.span, exposure.span))
    .sorted_by(dark => (dark.temperature - exposure.temperature).abs())
    .first()
}

// Walks down from the best value until at least a quarter of the others have been passed.
fn quarter_down<T: Copy>(best_first: [T]) -> T {
  var passed = 0
  while passed * 4 < best_first.size - 1 { passed += 1 }
  best_first[passed]
}

// The comparable exposures that were measured, and are within the fixed limits.
fn expected_group(exposure: Exposure, night: Records, limits: Limits) -> List<Exposure> {
  night.exposures.filter(other => {
    (other.filter, other.target, other.span.length)
        == (exposure.filter, exposure.target, exposure.span.length)
      and same_side(other.span, exposure.span, Part.all, night.log)
      and other.stars > 0
      and other.stars >= limits.min_stars
      and other.fwhm is some(fwhm)
      and fwhm <= (limits.max_fwhm else fwhm)
  })
}

fn expected_benchmark(exposure: Exposure, night: Records, limits: Limits) -> Benchmark? {
  group = expected_group(exposure, night, limits)
  if group.is_empty() { return none }
  stars = quarter_down(group.map(other => other.stars).sorted().reversed())
  clear = group.filter(other => other.stars >= fewest_stars(stars, limits))
  fwhm = quarter_down(clear.filter_map(other => other.fwhm).sorted())
  Benchmark { stars, fwhm, drawn_from: group.size, fwhm_drawn_from: clear.size }
}

fn fewest_stars(benchmark_stars: u32, limits: Limits) -> Int {
  (Int(benchmark_stars) * limits.min_stars_percent).ceil_div(100)
}

fn expected_flaw(exposure: Exposure, night: Records, limits: Limits) -> Flaw? {
  fwhm = exposure.fwhm else return :no_stars
  if exposure.stars == 0 { return :no_stars }
  if exposure.stars < limits.min_stars { return :few_stars }
  if expected_benchmark(exposure, night, limits) is some(good) {
    if exposure.stars < fewest_stars(good.stars, limits) { return :few_stars }
    if fwhm.units > i128(good.fwhm.units) * limits.max_fwhm_percent / 100 { return :blurred }
  }

  if fwhm > (limits.max_fwhm else fwhm) { return :blurred }
  none
}

fn without_plans(night: Records) -> Records {
  Records { ..night, log: night.log.filter(change => change.time <= minute(now_minute)) }
}

fn expected_verdict(exposure: Exposure, night: Records, policy: Policy) -> Verdict {
  if not same_side(exposure.span, exposure.span, Part.all, night.log) {
    return :reject(:interrupted)
  }

  if expected_flaw(exposure, night, policy.quality) is some(flaw) { return :reject(:poor(flaw)) }

  // Try taking the ideal references at once.
  now = minute(now_minute)
  new_dark = Span { ..exposure.span, start: now }
  dark_helps = same_side(new_dark, exposure.span, [:camera], night.log)
  dark_could_help = same_side(new_dark, exposure.span, [:camera], without_plans(night).log)
  new_flat = Span { start: now, length: 0.000001 }
  flat_helps = same_side(new_flat, exposure.span, [:optics, :camera], night.log)
    and close_in_days(new_flat, exposure.span, policy)

  lacks_dark = valid_darks(exposure, night, policy.dark_tolerance).is_empty()
  lacks_flat = valid_flats(exposure, night, policy).is_empty()
  flat_could_help = flat_helps or valid_flats(exposure, without_plans(night), policy).size > 0
  if lacks_dark and not dark_could_help { return :reject(:too_late_for_dark) }
  if lacks_flat and not flat_could_help { return :reject(:too_late_for_flat) }

  if lacks_dark and not dark_helps {
    return :reject(:no_time_for_dark(plans_for([:camera], night)[0]))
  }

  if lacks_flat and not flat_helps {
    return :reject(:no_time_for_flat(plans_for([:optics, :camera], night)[0]))
  }

  if lacks_dark or lacks_flat { :awaiting_calibration } else { :keep }
}

// When changes to these parts are planned for, soonest first.
fn plans_for(parts: [Part], night: Records) -> List<Moment> {
  night.log
    .filter(change => parts.has(change.part) and change.time > minute(now_minute))
    .map(change => change.time)
    .sorted()
}

test "verdicts, benchmarks and references match the model" (seed: u64, policy_seed: u64) {
  night = each(make_night(seed), make_last_minutes(seed), make_last_flats(seed))
  policy = make_policy(policy_seed)
  report = triage(night, minute(now_minute), policy)
  expect report.assessments.map(each => each.verdict)
    == night.exposures.map(exposure => expected_verdict(exposure, night, policy))

  for each in report.assessments {
    exposure = each.exposure
    expect each.benchmark == expected_benchmark(exposure, night, policy.quality)
    expect each.flat == expected_flat(exposure, night, policy)
    expect each.dark == expected_dark(exposure, night, policy)
  }
}

test "of many darks, with ties and changes among them, the model's is chosen" (seed: u64) {
  night = make_many_darks(seed)
  policy = Policy { dark_tolerance: sim.one_of(tolerances) }
  for each in triage(night, minute(now_minute), policy).assessments {
    expect each.dark == expected_dark(each.exposure, night, policy)
  }
}

fn expected_warning(exposure: Exposure, night: Records, policy: Policy) -> Bool {
  if expected_verdict(exposure, night, policy) is :reject(_) { return false }
  limits = policy.quality
  good = expected_benchmark(exposure, night, limits) else panic("it's in its own group")
  fewest = fewest_stars(good.stars, limits)
  expected_group(exposure, night, limits).count(other => other.stars >= fewest) <= 2
}

test "each report warns just where two or fewer had a say in the FWHM" (
  seed: u64,
  policy_seed: u64,
) {
  night = make_night(seed)
  policy = make_policy(policy_seed)
  report = triage(night, minute(now_minute), policy)
  lines = text_report.render(report).lines()
  document = json.parse(json_report.render(report))
  for at, exposure in night.exposures {
    warns = expected_warning(exposure, night, policy)
    expect report.assessments[at].has_too_few_to_compare() == warns
    expect lines[at + 1].ends_with("too few like it to compare") == warns
    expect document.at("exposures").item(at).at("too_few_to_compare").opt_bool()
      == if warns { some(true) } else { none }
  }
}

// The flat that's named as a near miss, and how far off it is.
fn expected_near_miss(
  exposure: Exposure,
  verdict: Verdict,
  night: Records,
  policy: Policy,
) -> (Flat, Degrees)? {
  if verdict is not :reject(:too_late_for_flat) { return none }
  own = try exposure.angle
  valid_flats(exposure, night, Policy { ..policy, angle_tolerance: 180 })
    .sorted_by(flat => flat.id[..])
    .sorted_by(flat => seconds_apart(flat.span, exposure.span))
    .filter_map(flat => flat.angle.map(angle => (flat, Degrees.units(smallest_turn(angle, own)))))
    .sorted_by(miss => miss.1)
    .first()
}

test "each report names a near miss just where the model does" (seed: u64, policy_seed: u64) {
  var night = make_night(seed)
  if each(false, true) {
    night.log.push(Change { time: minute(now_minute), part: :optics })
  }

  policy = make_policy(policy_seed)
  report = triage(night, minute(now_minute), policy)
  lines = text_report.render(report).lines()
  document = json.parse(json_report.render(report))
  for at, found in report.assessments {
    miss = expected_near_miss(found.exposure, found.verdict, night, policy)
    named = document.at("exposures").item(at).at("closest_flat").opt_text()
    if miss is some((flat, off)) {
      expect found.closest_flat == flat and named == flat.id
      expect lines[at + 1].ends_with("too late to take its flat ({flat.id} is {off}° off)")
    } else {
      expect found.closest_flat is none and named is none and not lines[at + 1].contains("°")
    }
  }
}

test "the order of the lists doesn't matter" (seed: u64, policy_seed: u64) {
  night = make_night(seed)
  policy = make_policy(policy_seed)
  reversed = Records {
    exposures: night.exposures.reversed(),
    darks: night.darks.reversed(),
    flats: night.flats.reversed(),
    log: night.log.reversed(),
  }

  expect triage(reversed, minute(now_minute), policy).assessments.reversed()
    == triage(night, minute(now_minute), policy).assessments
}

test "turning every image by the same amount changes no verdict or match" (
  seed: u64,
  policy_seed: u64,
  tenths: i16,
) {
  var night = make_night(seed)
  policy = make_policy(policy_seed)
  before = triage(night, minute(now_minute), policy).assessments
  for edit exposure in night.exposures {
    exposure.angle = exposure.angle.map(angle => turned(angle, tenths))
  }

  for edit flat in night.flats { flat.angle = flat.angle.map(angle => turned(angle, tenths)) }
  for at, each in triage(night, minute(now_minute), policy).assessments {
    expect each.verdict == before[at].verdict and each.dark == before[at].dark
    expect each.flat?.id == before[at].flat?.id
    expect each.closest_flat?.id == before[at].closest_flat?.id
  }
}

test "leaving out what misses a fixed limit changes nothing for the others" (
  seed: u64,
  policy_seed: u64,
) {
  night = make_night(seed)
  policy = make_policy(policy_seed)
  limits = policy.quality
  others = night.exposures.filter(exposure => {
    exposure.stars >= limits.min_stars
      and exposure.fwhm is some(fwhm)
      and fwhm <= (limits.max_fwhm else fwhm)
  })

  expect triage(Records { ..night, exposures: others }, minute(now_minute), policy).assessments
    == triage(night, minute(now_minute), policy).assessments
      .filter(each => others.has(each.exposure))
}

type HotPixels = u32 where 1 <= it < 20

test "by default, any amount of cloud is rejected and changes nothing for the others" (
  seed: u64,
  clouds: List<(HotPixels, Fwhm)>,
) {
  night = make_night(seed)
  var cloudy = copy night
  for n, (stars, fwhm) in clouds {
    for clear in night.exposures.first_items(5) {
      cloudy.exposures.push(Exposure { ..clear, id: "cloud {n} like {clear.id}", stars, fwhm })
    }
  }

  found = triage(cloudy, minute(now_minute)).assessments
  expect found[..night.exposures.size] == triage(night, minute(now_minute)).assessments
  expect found[night.exposures.size..].all(each => {
    each.verdict is :reject(:poor(:few_stars) | :interrupted)
  })
}

test "a good exposure's reason says what dropping the plans would do" (
  seed: u64,
  policy_seed: u64,
) {
  policy = make_policy(policy_seed)
  for night in [make_night(seed), make_last_minutes(seed), make_last_flats(seed)] {
    unplanned = triage(without_plans(night), minute(now_minute), policy).assessments
    for at, each in triage(night, minute(now_minute), policy).assessments {
      is_saved = unplanned[at].verdict is :keep | :awaiting_calibration
      if each.verdict is :reject(:too_late_for_dark | :too_late_for_flat) { expect not is_saved }
      if each.verdict is :reject(:no_time_for_dark(_) | :no_time_for_flat(_)) {
        expect is_saved or unplanned[at].verdict is :reject(:poor(_))
      }
    }
  }
}

const delays: List<Duration> = [0s, 1us, 30s, 1m, 2m, 24h]

test "no putting off of plans, short or long, saves an exposure that's too late" (
  seed: u64,
  policy_seed: u64,
) {
  policy = make_policy(policy_seed)
  var rng = random.new(seed)
  for night in [make_night(seed), make_last_minutes(seed), make_last_flats(seed)] {
    before = triage(night, minute(now_minute), policy).assessments
    for _ in 0..8 {
      var delayed = copy night
      for edit change in delayed.log {
        if change.time > minute(now_minute) { change.time += pick(edit rng, delays) }
      }

      for at, each in triage(delayed, minute(now_minute), policy).assessments {
        if before[at].verdict is :reject(:too_late_for_dark | :too_late_for_flat) {
          expect each.verdict is :reject(_)
        }
      }
    }
  }
}

// Adds the reference, begun now. It misses its angle or temperature by as much as it may, either
// way.
fn take_reference(edit night: Records, id: Str, request: Request, policy: Policy) {
  start = minute(now_minute)
  match request.wanted {
    :flat(filter, asked) => {
      slack = policy.angle_tolerance.units / 4
      miss = if Sim.below(2) == 0 { -slack } else { slack }
      angle = asked.map(listed => turned(listed, miss))
      night.flats.push(Flat { id, span: Span { start, length: 3 }, filter, angle })
    }
    :dark(length, asked) => {
      miss = policy.dark_tolerance.div(4, :down)
      temperature: Celsius = if Sim.below(2) == 0 { asked - miss } else { asked + miss }
      night.darks.push(Dark { id, span: Span { start, length }, temperature })
    }
  }
}

fn named_by(request: Request, night: Records) -> List<Exposure> {
  night.exposures.filter(exposure => request.exposure_ids.has(exposure.id))
}

test "taking the listed references keeps all that waited, even if each is a little off" (
  seed: u64,
  policy_seed: u64,
) {
  var night = make_night(seed)
  policy = make_policy(policy_seed)
  before = triage(night, minute(now_minute), policy)
  for n, request in before.requests { take_reference(edit night, "new {n}", request, policy) }

  // The references take two minutes at most, and every planned change is made within the hour.
  for later in [2, 60] {
    after = triage(night, minute(now_minute + later), policy)
    expect after.requests.is_empty()
    expect after.totals.waiting == 0
    expect after.totals.kept == before.totals.kept + before.totals.waiting
  }
}

test "a listed flat still serves its exposures if it's left until the last moment" (
  seed: u64,
  policy_seed: u64,
) {
  night = make_night(seed)
  policy = make_policy(policy_seed)
  for request in triage(night, minute(now_minute), policy).requests {
    :flat(filter, angle) = request.wanted else continue
    due = request.deadline else minute(now_minute + 40_000 * day)
    start = if night.log.any(change => change.time == due) { due - 1s } else { due }
    flat = Flat { id: "new", span: Span { start, length: 1 }, filter, angle }
    for exposure in named_by(request, night) {
      expect valid_flats(exposure, Records { ..night, flats: [flat] }, policy) == [flat]
    }
  }
}

test "a limit on days that no two images reach changes nothing but flats' deadlines" (
  seed: u64,
  policy_seed: u64,
) {
  night = make_night(seed)
  policy = make_policy(policy_seed)
  limited = triage(night, minute(now_minute), Policy { ..policy, max_flat_days: some(2) })
  unlimited = triage(night, minute(now_minute), Policy { ..policy, max_flat_days: none })
  expect limited.assessments == unlimited.assessments
  expect limited.requests.map(each => (each.wanted, each.exposure_ids))
    == unlimited.requests.map(each => (each.wanted, each.exposure_ids))
}

test "each listed reference serves the exposures that it names" (seed: u64, policy_seed: u64) {
  night = make_night(seed)
  policy = make_policy(policy_seed)
  for request in triage(night, minute(now_minute), policy).requests {
    var alone = Records { exposures: [], log: night.log }
    take_reference(edit alone, "new", request, policy)
    for exposure in named_by(request, night) {
      expect valid_flats(exposure, alone, policy).size
          + valid_darks(exposure, alone, policy.dark_tolerance).size
        == 1
    }
  }
}

test "an exposure is named once for each reference that it waits for" (
  seed: u64,
  policy_seed: u64,
) {
  report = triage(make_night(seed), minute(now_minute), make_policy(policy_seed))
  for each in report.assessments {
    naming = report.requests.filter(request => request.exposure_ids.has(each.exposure.id))
    waits = each.verdict is :awaiting_calibration
    expect naming.count(request => request.wanted is :flat(_, _))
      == Int(waits and each.flat is none)
    expect naming.count(request => request.wanted is :dark(_, _))
      == Int(waits and each.dark is none)
  }
}

test "a request has the right seconds, deadline and place in the list" (
  seed: u64,
  policy_seed: u64,
) {
  night = make_night(seed)
  now = minute(now_minute)
  policy = make_policy(policy_seed)
  listed = triage(night, now, policy).requests
  expect listed.map(request => request.seconds).reversed().is_sorted()
  for request in listed {
    named = named_by(request, night)
    expect named.size == request.exposure_ids.size and named.size > 0
    expect request.seconds == named.sum(exposure => exposure.span.length)
    expect listed.count(other => other.wanted == request.wanted) == 1
    expect request.deadline == expected_deadline(request.wanted, named, night, policy)
    if request.wanted is :dark(length, _) and request.deadline is some(deadline) {
      expect now.micros() + length.units <= deadline.micros()
    }
  }
}

fn expected_deadline(
  wanted: Wanted,
  waiting: [Exposure],
  night: Records,
  policy: Policy,
) -> Moment? {
  if wanted is :dark(_, _) { return plans_for([:camera], night).first() }
  var deadlines = plans_for([:optics, :camera], night)
  if policy.max_flat_days is some(days) {
    deadlines.extend(waiting.map(exposure => exposure.span.start + days * 24h))
  }

  deadlines.min()
}

// How many tenths it is down from the angle to the next one that's among `angles`.
fn gap_below(angle: Angle, angles: [Angle]) -> Int {
  angles.map(other => (angle.units - other.units - 1).floor_mod(3600) + 1).sorted()[0]
}

// Takes one band after another off the circle, until it comes to the one that has `own`.
fn expected_listed_angle(own: Angle, angles: [Angle], tolerance: AngleTolerance) -> Angle {
  width = 2 * (tolerance.units - tolerance.units / 4)
  start = angles.sorted_by(angle => (-gap_below(angle, angles), angle))[0]
  var remaining = angles.map(angle => (angle.units - start.units).floor_mod(3600)).sorted()
  loop {
    band = remaining.filter(offset => offset <= remaining[0] + width)
    if band.any(offset => turned(start, offset) == own) {
      return turned(start, (band[0] + band[band.size - 1]) / 2)
    }

    remaining.remove_range(0, band.size)
  }
}

// Each flat that's listed for these exposures, in order, with the ids of those that it names.
fn expected_flat_requests(waiting: [Exposure], policy: Policy) -> List<(Wanted, List<Text>)> {
  var expected = Map<Wanted, List<Exposure>>()
  for exposure in waiting {
    angles =
      waiting.filter(other => other.filter == exposure.filter).filter_map(other => other.angle)
    angle = exposure.angle.map(own => expected_listed_angle(own, angles, policy.angle_tolerance))
    expected.get_or_insert(:flat(exposure.filter, angle), []).push(exposure)
  }

  expected.entry_list()
    .sorted_by(entry => -entry.value.sum(exposure => exposure.span.length.units))
    .map(entry => (entry.key, entry.value.map(exposure => exposure.id)))
}

test "the listed flats, their exposures and their order match the model" (
  seed: u64,
  policy_seed: u64,
) {
  // With no flats and no changes, many more of the exposures wait.
  night = each(make_night(seed), Records { ..make_night(seed), flats: [], log: [] })
  policy = make_policy(policy_seed)
  report = triage(night, minute(now_minute), policy)
  waiting = report.assessments
    .filter(each => each.verdict is :awaiting_calibration and each.flat is none)
    .map(each => each.exposure)

  expect report.requests
      .filter(request => request.wanted is :flat(_, _))
      .map(request => (request.wanted, request.exposure_ids))
    == expected_flat_requests(waiting, policy)
  expect report.requests.map(each => (-each.seconds, each.wanted is :dark(_, _))).is_sorted()
}

test "no one dark could stand in for two that are listed" (seed: u64, policy_seed: u64) {
  night = make_night(seed)
  policy = make_policy(policy_seed)
  reach = policy.dark_tolerance.units - policy.dark_tolerance.units / 4
  bands = triage(night, minute(now_minute), policy).requests
    .filter(request => request.wanted is :dark(_, _))
    .map(request => named_by(request, night))
  for at, band in bands {
    for other in bands[..at].filter(each => each[0].span.length == band[0].span.length) {
      tenths = (band + other).map(exposure => exposure.temperature.units).sorted()
      expect tenths[tenths.size - 1] - tenths[0] > 2 * reach
    }
  }
}

test "the generated nights reach every verdict that needs no limit on days" {
  var seen = Set<Verdict>()
  for seed in 0..100 {
    seen.extend(
      triage(make_night(u64(seed)), minute(now_minute)).assessments.map(each => each.verdict)
    )
  }

  expected: List<Verdict> = [
    :keep,
    :awaiting_calibration,
    :reject(:interrupted),
    :reject(:poor(:no_stars)),
    :reject(:poor(:few_stars)),
    :reject(:poor(:blurred)),
    :reject(:too_late_for_dark),
    :reject(:too_late_for_flat),
    :reject(:no_time_for_dark(minute(now_minute + 1))),
  ]

  expect seen == Set.of(expected)
}

test "the generated nights reach a dark that only just meets its deadline" {
  var count = 0
  for seed in 0..100 {
    count += triage(make_night(u64(seed)), minute(now_minute)).requests.count(request => {
      request.wanted is :dark(length, _)
        and request.deadline == minute(now_minute) + length.units * 1us
    })
  }

  expect count > 0
}

test "the generated nights reach a match by angle, a near miss and a band of several angles" {
  var matches = 0, misses = 0, bands = 0
  for seed in 0..100 {
    night = make_night(u64(seed))
    report = triage(night, minute(now_minute))
    matches += report.assessments.count(
      each => each.flat is some(flat) and flat.angle != each.exposure.angle
    )
    misses += report.assessments.count(each => each.closest_flat is not none)
    bands += report.requests.count(request => {
      request.wanted is :flat(_, angle)
        and named_by(request, night).any(each => each.angle != angle)
    })
  }

  expect matches > 0 and misses > 0 and bands > 0
}

test "the generated nights reach the limit on days exactly, and a last flat that's cut short" {
  policy = Policy { max_flat_days: some(1) }
  var exact = 0, due_now = 0, cut_short = 0
  for seed in 0..100 {
    report = triage(make_last_flats(u64(seed)), minute(now_minute), policy)
    exact += report.assessments.count(
      each => each.flat?.span.start == each.exposure.span.start + 24h
    )
    due_now += report.requests.count(request => request.deadline == minute(now_minute))
    cut_short += report.assessments.count(each => each.verdict is :reject(:no_time_for_flat(_)))
  }

  expect exact > 0 and due_now > 0 and cut_short > 0
}
