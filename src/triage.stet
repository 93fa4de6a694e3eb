// The library's entry point: `triage` turns a telescope's records into a report.
import ./calibration {
  dark_serves, flat_serves, is_closest_in_angle, is_nearest_dark, is_nearest_flat,
}
import ./cohorts { are_comparable, benchmarks, peers }
import ./frames { Dark, Exposure, Flat, Total, add_length, too_many_seconds }
import ./quality { benchmark_of, is_benchmark, is_first_flaw, is_no_better }
import ./requests {
  Request, has_true_deadline, is_waited_for, lists_all_that_is_lacked, requests_for,
}
import ./shelves { shelve }
import ./verdicts { Assessment, Policy, Records, assess, flat_rules, is_deserved, is_good }

pub data Totals { kept: Total, rejected: Total, waiting: Total, total: Total }

pub data Report {
  assessments: List<Assessment>,  // There's one for each exposure, in the same order.
  totals: Totals,
  requests: List<Request>,
  policy: Policy,  // The exposures were judged by this.
}

// Each holds an image's id.
pub type Problem =
  | repeated_id(Text)    // Its seconds would count twice, or the wrong reference might be used.
  | in_the_future(Text)  // Its time is wrong, so it may be on the wrong side of a change.

pub Problem is Shown {
  fn text(self) -> Text {
    match self {
      :repeated_id(id) => "more than one image is called {id}"
      :in_the_future(id) => "{id} starts in the future, so check its time and time zone"
    }
  }
}

spec fn image_ids(records: Records) -> [Text] {
  records.exposures.map(each => each.id)
    + records.darks.map(each => each.id)
    + records.flats.map(each => each.id)
}

// No two images share an id, and none starts later than `now`.
pub spec fn are_valid(records: Records, now: Moment) -> Bool {
  image_ids(records).all_distinct(id => id)
    and (every exposure in records.exposures { exposure.span.start <= now })
    and (every dark in records.darks { dark.span.start <= now })
    and (every flat in records.flats { flat.span.start <= now })
}

// Each of the three sums is the length of the exposures that have its verdict.
pub spec fn match_verdicts(totals: Totals, assessments: [Assessment]) -> Bool {
  totals.kept
      == assessments.sum(each => if each.verdict is :keep { each.exposure.span.length } else { 0 })
    and totals.rejected == assessments.sum(each => if each.verdict is :reject(_) {
      each.exposure.span.length
    } else {
      0
    })
    and totals.waiting == assessments.sum(each => if each.verdict is :awaiting_calibration {
      each.exposure.span.length
    } else {
      0
    })
}

pub fn triage(records: Records, now: Moment, policy: Policy = Policy {}) -> Report {
  spec rules = flat_rules(records.log, policy)

  // Valid records are accepted, and no others.
  claim succeeds == are_valid(records, now)
  claim never panics except [too_many_seconds]

  // Each exposure is assessed once.
  claim if succeeds {
    result.assessments.map(each => each.exposure) == records.exposures
  }

  // The seconds add up.
  claim if succeeds { match_verdicts(result.totals, result.assessments) }
  claim if succeeds {
    totals = result.totals
    totals.kept + totals.rejected + totals.waiting == totals.total
      and totals.total == records.exposures.sum(exposure => exposure.span.length)
  }

  // A flat never serves an exposure on the other side of a change to the optics or the camera.
  claim if succeeds {
    every each in result.assessments {
      if each.flat is some(flat) {
        every change in records.log {
          change.part is :other
            or (change.time <= flat.span.start and change.time <= each.exposure.span.start)
            or (change.time >= flat.span.end() and change.time >= each.exposure.span.end())
        }
      }
    }
  }

  // Nor does a dark, across a change to the camera.
  claim if succeeds {
    every each in result.assessments {
      if each.dark is some(dark) {
        every change in records.log {
          change.part is not :camera
            or (change.time <= dark.span.start and change.time <= each.exposure.span.start)
            or (change.time >= dark.span.end() and change.time >= each.exposure.span.end())
        }
      }
    }
  }

  // A flat has an angle just if its exposure does, and a turn within the tolerance lines them up.
  claim if succeeds {
    every each in result.assessments {
      if each.flat is some(flat) {
        if flat.angle is some(own) and each.exposure.angle is some(wanted) {
          off = (own.units - wanted.units).abs()
          off <= policy.angle_tolerance.units or off >= 3600 - policy.angle_tolerance.units
        } else {
          flat.angle is none and each.exposure.angle is none
        }
      }
    }
  }

  // With a limit on days, no flat from further off is named, whatever the verdict is.
  claim if succeeds and policy.max_flat_days is some(days) {
    every each in result.assessments {
      every flat in records.flats {
        if each.flat == flat or each.closest_flat == flat {
          flat.span.start - days * 24h <= each.exposure.span.start <= flat.span.start + days * 24h
        }
      }
    }
  }

  // A near miss is named only for an exposure that's too late for its flat, and is the closest.
  claim if succeeds {
    every each in result.assessments {
      if each.verdict is :reject(:too_late_for_flat) {
        is_closest_in_angle(each.closest_flat, each.exposure, records.flats, rules)
      } else {
        each.closest_flat is none
      }
    }
  }

  // The references that are named are real ones that serve the exposure, and a kept one names both.
  claim if succeeds {
    every each in result.assessments {
      (if each.flat is some(flat) {
        records.flats.has(flat) and flat_serves(flat, each.exposure, rules)
      })
        and (if each.dark is some(dark) {
          records.darks.has(dark)
            and dark_serves(dark, each.exposure, records.log, policy.dark_tolerance)
        })
        and (if each.verdict is :keep { each.flat is not none and each.dark is not none })
    }
  }

  // No reference that could serve is overlooked, or passed over for one that's further off.
  claim if succeeds {
    every each in result.assessments {
      is_nearest_flat(each.flat, each.exposure, records.flats, rules)
        and is_nearest_dark(
          each.dark, each.exposure, records.darks, records.log, policy.dark_tolerance,
        )
    }
  }

  // An exposure's benchmark comes from the comparable exposures alone.
  claim if succeeds {
    every each in result.assessments {
      each.benchmark
        == benchmark_of(peers(each.exposure, records.exposures, records.log), policy.quality)
    }
  }

  // Its values are a quarter of the way down from the best of theirs.
  claim if succeeds {
    every each in result.assessments {
      is_benchmark(
        each.benchmark,
        peers(each.exposure, records.exposures, records.log),
        policy.quality,
      )
    }
  }

  // An exposure is kept if it's good and has both references, and only then.
  claim if succeeds {
    every each in result.assessments {
      (each.verdict is :keep)
        == (is_good(each.exposure, each.benchmark, records.log, policy)
          and (any flat in records.flats { flat_serves(flat, each.exposure, rules) })
          and (any dark in records.darks {
            dark_serves(dark, each.exposure, records.log, policy.dark_tolerance)
          }))
    }
  }

  // If an exposure is rejected for its quality, so is each comparable one that's no better.
  claim if succeeds {
    every poor in result.assessments {
      every other in result.assessments {
        if poor.verdict is :reject(:poor(_))
            and are_comparable(poor.exposure, other.exposure, records.log)
            and is_no_better(other.exposure, poor.exposure) {
          other.verdict is :reject(:poor(_))
        }
      }
    }
  }

  // Comparison never costs a whole group. If an exposure would pass with no benchmark, then it or a
  // comparable one passes with its benchmark.
  claim if succeeds {
    every each in result.assessments {
      if is_good(each.exposure, none, records.log, policy) {
        any other in peers(each.exposure, records.exposures, records.log) {
          is_first_flaw(none, other, each.benchmark, policy.quality)
        }
      }
    }
  }

  // Each verdict, and the reason for it, is the one that the rules give.
  claim if succeeds {
    every each in result.assessments { is_deserved(each, records.flats, records.log, policy, now) }
  }

  // If an exposure is rejected for want of a reference, none could save it as the log stands: none
  // that's on record, and none that's begun from now on.
  claim if succeeds {
    every each in result.assessments {
      (if each.verdict is :reject(:too_late_for_dark | :no_time_for_dark(_)) {
        every dark: Dark {
          if records.darks.has(dark) or dark.span.start >= now {
            not dark_serves(dark, each.exposure, records.log, policy.dark_tolerance)
          }
        }
      })
        and (if each.verdict is :reject(:too_late_for_flat | :no_time_for_flat(_)) {
          every flat: Flat {
            if records.flats.has(flat) or flat.span.start >= now {
              not flat_serves(flat, each.exposure, rules)
            }
          }
        })
    }
  }

  // The list has every reference that's waited for, and no other.
  claim if succeeds {
    lists_all_that_is_lacked(result.requests, result.assessments, policy)
      and every request in result.requests { is_waited_for(request, result.assessments, policy) }
  }

  // Each deadline is right, and a dark that's begun now would be finished by it.
  claim if succeeds {
    every request in result.requests {
      has_true_deadline(request, result.assessments, records.log, policy, now)
        and (if request.wanted is :dark(length, _) and request.deadline is some(deadline) {
          now.micros() + length.units <= deadline.micros()
        })
    }
  }

  // No deadline has passed already.
  claim if succeeds {
    every request in result.requests {
      if request.deadline is some(deadline) { deadline >= now }
    }
  }

  // The request with the most seconds comes first.
  claim if succeeds {
    every at in 1..result.requests.size {
      result.requests[at - 1].seconds >= result.requests[at].seconds
    }
  }

  check_images(records, now)
  assessments = assess_all(records, policy, now)
  totals = add_up(assessments)
  requests = requests_for(assessments, records.log, policy, now)

  // A dark is listed for an exposure that's as long, which only waits if there's time for one.
  prove every request in requests {
    if request.wanted is :dark(length, _) {
      any each in assessments {
        each.verdict is :awaiting_calibration
          and each.dark is none
          and each.exposure.span.length == length
      }
    }
  }

  Report { assessments, totals, requests, policy }
}

fn check_images(records: Records, now: Moment) {
  claim succeeds == are_valid(records, now)

  spec ids = image_ids(records)
  var seen = Set<Text>()
  for at, exposure in records.exposures {
    invariant has_first(seen, ids, at)
    invariant every each in records.exposures[..at] { each.span.start <= now }

    check_image(exposure.id, exposure.span.start, now, edit seen)
  }

  for at, dark in records.darks {
    invariant has_first(seen, ids, records.exposures.size + at)
    invariant every each in records.darks[..at] { each.span.start <= now }

    check_image(dark.id, dark.span.start, now, edit seen)
  }

  for at, flat in records.flats {
    invariant has_first(seen, ids, records.exposures.size + records.darks.size + at)
    invariant every each in records.flats[..at] { each.span.start <= now }

    check_image(flat.id, flat.span.start, now, edit seen)
  }
}

// The first `count` ids are all different, and are just those that have been seen.
spec fn has_first(seen: Set<Text>, ids: [Text], count: Int) -> Bool {
  0 <= count <= ids.size
    and (every i in 0..count {
      every j in 0..i { ids[i] != ids[j] }
    })
    and (every i in 0..count { seen.has(ids[i]) })
    and (every id in seen {
      any i in 0..count { ids[i] == id }
    })
}

fn check_image(id: Str, start: Moment, now: Moment, edit seen: Set<Text>) {
  if not seen.add(id) { fail Problem.repeated_id(id) }
  if start > now { fail Problem.in_the_future(id) }
}

fn assess_all(records: Records, policy: Policy, now: Moment) -> List<Assessment> {
  found = benchmarks(records.exposures, records.log, policy.quality)
  shelves = shelve(records.darks)
  List.filled_by(found.size, at => {
    assess(records.exposures[at], found[at], shelves, records.flats, records.log, policy, now)
  })
}

fn add_up(assessments: [Assessment]) -> Totals {
  claim result.kept + result.rejected + result.waiting == result.total
  claim result.total == assessments.sum(each => each.exposure.span.length)
  claim match_verdicts(result, assessments)

  var totals = Totals { kept: 0, rejected: 0, waiting: 0, total: 0 }
  for assessment in assessments {
    length = assessment.exposure.span.length
    totals.total = add_length(totals.total, length)
    match assessment.verdict {
      :keep => totals.kept = add_length(totals.kept, length)
      :reject(_) => totals.rejected = add_length(totals.rejected, length)
      :awaiting_calibration => totals.waiting = add_length(totals.waiting, length)
    }
  }

  totals
}
