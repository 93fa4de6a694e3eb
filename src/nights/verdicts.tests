// Checks verdicts, benchmarks and references on generated nights, against the slow model and
// against the reports for nights that differ in one way.
import json
import random
import sim
import ../equipment { Change }
import ../frames { Exposure, Fwhm }
import ../json_report
import ../samples { minute }
import ../text_report
import ../triage { triage }
import ../verdicts { Policy, Records }
import ./makers {
  make_last_flats, make_last_minutes, make_many_darks, make_night, make_policy, now_minute, pick,
  tolerances,
}
import ./model {
  expected_benchmark, expected_dark, expected_flat, expected_near_miss, expected_verdict,
  expected_warning, turned, without_plans,
}

test "verdicts, benchmarks and references match the model" (seed: u64, policy_seed: u64) {
  night = each(make_night(seed), make_last_minutes(seed), make_last_flats(seed))
  policy = make_policy(policy_seed)
  report = triage(night, minute(now_minute), policy)
  expect report.assessments.map(each => each.verdict)
    == night.exposures.map(exposure => expected_verdict(exposure, night, policy))

  for each in report.assessments {
    exposure = each.exposure
    expect each.benchmark == expected_benchmark(exposure, night, policy.quality)
    expect each.flat == expected_flat(exposure, night, policy)
    expect each.dark == expected_dark(exposure, night, policy)
  }
}

test "of many darks, with ties and changes among them, the model's is chosen" (seed: u64) {
  night = make_many_darks(seed)
  policy = Policy { dark_tolerance: sim.one_of(tolerances) }
  for each in triage(night, minute(now_minute), policy).assessments {
    expect each.dark == expected_dark(each.exposure, night, policy)
  }
}

test "each report warns just where two or fewer had a say in the FWHM" (
  seed: u64,
  policy_seed: u64,
) {
  night = make_night(seed)
  policy = make_policy(policy_seed)
  report = triage(night, minute(now_minute), policy)
  lines = text_report.render(report).lines()
  document = json.parse(json_report.render(report))
  for at, exposure in night.exposures {
    warns = expected_warning(exposure, night, policy)
    expect report.assessments[at].has_too_few_to_compare() == warns
    expect lines[at + 1].ends_with("too few like it to compare") == warns
    expect document.at("exposures").item(at).at("too_few_to_compare").opt_bool()
      == if warns { some(true) } else { none }
  }
}

test "each report names a near miss just where the model does" (seed: u64, policy_seed: u64) {
  var night = make_night(seed)
  if each(false, true) {
    night.log.push(Change { time: minute(now_minute), part: :optics })
  }

  policy = make_policy(policy_seed)
  report = triage(night, minute(now_minute), policy)
  lines = text_report.render(report).lines()
  document = json.parse(json_report.render(report))
  for at, found in report.assessments {
    miss = expected_near_miss(found.exposure, found.verdict, night, policy)
    named = document.at("exposures").item(at).at("closest_flat").opt_text()
    if miss is some((flat, off)) {
      expect found.closest_flat == flat and named == flat.id
      expect lines[at + 1].ends_with("too late to take its flat ({flat.id} is {off}° off)")
    } else {
      expect found.closest_flat is none and named is none and not lines[at + 1].contains("°")
    }
  }
}

test "the order of the lists doesn't matter" (seed: u64, policy_seed: u64) {
  night = make_night(seed)
  policy = make_policy(policy_seed)
  reversed = Records {
    exposures: night.exposures.reversed(),
    darks: night.darks.reversed(),
    flats: night.flats.reversed(),
    log: night.log.reversed(),
  }

  expect triage(reversed, minute(now_minute), policy).assessments.reversed()
    == triage(night, minute(now_minute), policy).assessments
}

test "turning every image by the same amount changes no verdict or match" (
  seed: u64,
  policy_seed: u64,
  tenths: i16,
) {
  var night = make_night(seed)
  policy = make_policy(policy_seed)
  before = triage(night, minute(now_minute), policy).assessments
  for edit exposure in night.exposures {
    exposure.angle = exposure.angle.map(angle => turned(angle, tenths))
  }

  for edit flat in night.flats { flat.angle = flat.angle.map(angle => turned(angle, tenths)) }
  for at, each in triage(night, minute(now_minute), policy).assessments {
    expect each.verdict == before[at].verdict and each.dark == before[at].dark
    expect each.flat?.id == before[at].flat?.id
    expect each.closest_flat?.id == before[at].closest_flat?.id
  }
}

test "leaving out what misses a fixed limit changes nothing for the others" (
  seed: u64,
  policy_seed: u64,
) {
  night = make_night(seed)
  policy = make_policy(policy_seed)
  limits = policy.quality
  others = night.exposures.filter(exposure => {
    exposure.stars >= limits.min_stars
      and exposure.fwhm is some(fwhm)
      and fwhm <= (limits.max_fwhm else fwhm)
  })

  expect triage(Records { ..night, exposures: others }, minute(now_minute), policy).assessments
    == triage(night, minute(now_minute), policy).assessments
      .filter(each => others.has(each.exposure))
}

type HotPixels = u32 where 1 <= it < 20

test "by default, any amount of cloud is rejected and changes nothing for the others" (
  seed: u64,
  clouds: List<(HotPixels, Fwhm)>,
) {
  night = make_night(seed)
  var cloudy = copy night
  for n, (stars, fwhm) in clouds {
    for clear in night.exposures.first_items(5) {
      cloudy.exposures.push(Exposure { ..clear, id: "cloud {n} like {clear.id}", stars, fwhm })
    }
  }

  found = triage(cloudy, minute(now_minute)).assessments
  expect found[..night.exposures.size] == triage(night, minute(now_minute)).assessments
  expect found[night.exposures.size..].all(each => {
    each.verdict is :reject(:poor(:few_stars) | :interrupted)
  })
}

test "a good exposure's reason says what dropping the plans would do" (
  seed: u64,
  policy_seed: u64,
) {
  policy = make_policy(policy_seed)
  for night in [make_night(seed), make_last_minutes(seed), make_last_flats(seed)] {
    unplanned = triage(without_plans(night), minute(now_minute), policy).assessments
    for at, each in triage(night, minute(now_minute), policy).assessments {
      is_saved = unplanned[at].verdict is :keep | :awaiting_calibration
      if each.verdict is :reject(:too_late_for_dark | :too_late_for_flat) { expect not is_saved }
      if each.verdict is :reject(:no_time_for_dark(_) | :no_time_for_flat(_)) {
        expect is_saved or unplanned[at].verdict is :reject(:poor(_))
      }
    }
  }
}

const delays: List<Duration> = [0s, 1us, 30s, 1m, 2m, 24h]

test "no putting off of plans, short or long, saves an exposure that's too late" (
  seed: u64,
  policy_seed: u64,
) {
  policy = make_policy(policy_seed)
  var rng = random.new(seed)
  for night in [make_night(seed), make_last_minutes(seed), make_last_flats(seed)] {
    before = triage(night, minute(now_minute), policy).assessments
    for _ in 0..8 {
      var delayed = copy night
      for edit change in delayed.log {
        if change.time > minute(now_minute) { change.time += pick(edit rng, delays) }
      }

      for at, each in triage(delayed, minute(now_minute), policy).assessments {
        if before[at].verdict is :reject(:too_late_for_dark | :too_late_for_flat) {
          expect each.verdict is :reject(_)
        }
      }
    }
  }
}
