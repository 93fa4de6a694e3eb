// Sorts exposures into cohorts that may be compared, and finds each one's benchmark.
import ./equipment { Change, Period, is_unchanged, period_at }
import ./frames { Exposure, Length, without_angle }
import ./quality { Benchmark, Limits, benchmark_of }

// The target and the length count too, because each changes how many stars there are to see.
pub spec fn are_comparable(a: Exposure, b: Exposure, log: [Change]) -> Bool {
  a.filter == b.filter
    and a.target == b.target
    and a.span.length == b.span.length
    and is_unchanged(a.span, b.span, :comparisons, log)
}

pub spec fn peers(exposure: Exposure, exposures: [Exposure], log: [Change]) -> [Exposure] {
  exposures.filter(other => are_comparable(exposure, other, log))
}

data Cohort { filter: Text, target: Text, length: Length, setup: Period }

// Returns none if the equipment changed during the exposure, which then belongs to no one setup.
fn cohort_of(exposure: Exposure, log: [Change]) -> Cohort? {
  setup = period_at(exposure.span.start, :comparisons, log)
  if not setup.covers(exposure.span) { return none }
  Cohort { filter: exposure.filter, target: exposure.target, length: exposure.span.length, setup }
}

fn benchmarks_by_cohort(
  exposures: [Exposure],
  log: [Change],
  limits: Limits,
) -> Map<Cohort?, Benchmark?> {
  claim every exposure in exposures { result.has(cohort_of(exposure, log)) }
  claim every cohort, benchmark in result {
    benchmark == benchmark_of(members(cohort, exposures, log), limits)
  }

  var found = Map<Cohort?, Benchmark?>()
  for cohort, group in exposures.group_by(exposure => cohort_of(exposure, log)) {
    found[cohort] = benchmark_of(group, limits)
  }

  found
}

// Returns the benchmark for each exposure, in the same order.
pub fn benchmarks(exposures: [Exposure], log: [Change], limits: Limits) -> List<Benchmark?> {
  claim result.size == exposures.size
  claim every at, exposure in exposures {
    result[at] == benchmark_of(peers(exposure, exposures, log), limits)
  }

  claim every i, a in exposures {
    every j, b in exposures {
      if are_comparable(a, b, log) { result[i] == result[j] }
    }
  }

  by_cohort = benchmarks_by_cohort(exposures, log, limits)
  var found = List<Benchmark?>()
  for done, exposure in exposures {
    invariant found.size == done

    // Each benchmark so far was looked up by cohort, and is the one that its peers give.
    invariant every at in 0..done {
      found[at] == benchmark_of(peers(exposures[at], exposures, log), limits)
    }

    proof peers_are_the_cohort(exposure, exposures, log)
    cohort = cohort_of(exposure, log)
    found.push(if cohort is none { none } else { by_cohort[cohort] })
  }

  found
}

spec fn members(cohort: Cohort?, exposures: [Exposure], log: [Change]) -> [Exposure] {
  exposures.filter(other => cohort_of(other, log) == cohort)
}

// Grouping by period finds the same exposures as asking of each pair whether a change lies between.
proof fn peers_are_the_cohort(exposure: Exposure, exposures: [Exposure], log: [Change]) {
  claim if cohort_of(exposure, log) is none {
    peers(exposure, exposures, log).size == 0
  } else {
    identical(peers(exposure, exposures, log), members(cohort_of(exposure, log), exposures, log))
  }
}

pub proof fn peers_ignore_angles(exposure: Exposure, exposures: [Exposure], log: [Change]) {
  claim identical(
    peers(exposure, exposures, log).map(without_angle),
    peers(without_angle(exposure), exposures.map(without_angle), log),
  )
}
