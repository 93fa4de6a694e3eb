// Checks that the generated nights reach the rare cases, so that the tests on them mean something.
import ../samples { minute }
import ../triage { triage }
import ../verdicts { Policy, Verdict }
import ./makers { make_last_flats, make_night, now_minute }
import ./model { named_by }

test "the generated nights reach every verdict that needs no limit on days" {
  var seen = Set<Verdict>()
  for seed in 0..100 {
    seen.extend(
      triage(make_night(u64(seed)), minute(now_minute)).assessments.map(each => each.verdict)
    )
  }

  expected: List<Verdict> = [
    :keep,
    :awaiting_calibration,
    :reject(:interrupted),
    :reject(:poor(:no_stars)),
    :reject(:poor(:few_stars)),
    :reject(:poor(:blurred)),
    :reject(:too_late_for_dark),
    :reject(:too_late_for_flat),
    :reject(:no_time_for_dark(minute(now_minute + 1))),
  ]

  expect seen == Set.of(expected)
}

test "the generated nights reach a dark that only just meets its deadline" {
  var count = 0
  for seed in 0..100 {
    count += triage(make_night(u64(seed)), minute(now_minute)).requests.count(request => {
      request.wanted is :dark(length, _)
        and request.deadline == minute(now_minute) + length.units * 1us
    })
  }

  expect count > 0
}

test "the generated nights reach a match by angle, a near miss and a band of several angles" {
  var matches = 0, misses = 0, bands = 0
  for seed in 0..100 {
    night = make_night(u64(seed))
    report = triage(night, minute(now_minute))
    matches += report.assessments.count(
      each => each.flat is some(flat) and flat.angle != each.exposure.angle
    )
    misses += report.assessments.count(each => each.closest_flat is not none)
    bands += report.requests.count(request => {
      request.wanted is :flat(_, angle)
        and named_by(request, night).any(each => each.angle != angle)
    })
  }

  expect matches > 0 and misses > 0 and bands > 0
}

test "the generated nights reach the limit on days exactly, and a last flat that's cut short" {
  policy = Policy { max_flat_days: some(1) }
  var exact = 0, due_now = 0, cut_short = 0
  for seed in 0..100 {
    report = triage(make_last_flats(u64(seed)), minute(now_minute), policy)
    exact += report.assessments.count(
      each => each.flat?.span.start == each.exposure.span.start + 24h
    )
    due_now += report.requests.count(request => request.deadline == minute(now_minute))
    cut_short += report.assessments.count(each => each.verdict is :reject(:no_time_for_flat(_)))
  }

  expect exact > 0 and due_now > 0 and cut_short > 0
}
