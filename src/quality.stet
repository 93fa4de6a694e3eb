// Judges an exposure's stars against a benchmark that's drawn from comparable exposures.
import ./frames { Exposure, Fwhm, without_angle }

pub type StarPercent = Int where 0 <= it <= 100
pub type FwhmPercent = u32 where it >= 100

pub data Limits {
  // An exposure needs at least this share of the benchmark's stars.
  min_stars_percent: StarPercent = 50,
  // Its stars may be at most this wide, as a share of the benchmark's.
  max_fwhm_percent: FwhmPercent = 150,
  // These two hold whatever the others are like, so they catch a night that was bad throughout. An
  // exposure that misses either has no say in the benchmark.
  min_stars: u32 = 20,  // Fewer are likely to be hot pixels, under cloud.
  max_fwhm: Fwhm? = none,
}

// What a good exposure in a group looks like, and how many exposures it was drawn from.
pub data Benchmark {
  stars: u32,
  fwhm: Fwhm,
  drawn_from: Size,
  fwhm_drawn_from: Size,  // Only those with enough stars have a say in the FWHM.
}

pub type Flaw = no_stars | few_stars | blurred

// The spec functions here say in README.md's words what the code has to find. They call none of it,
// so that a slip in the code can't change them too.
pub spec fn is_measured(exposure: Exposure) -> Bool {
  exposure.stars > 0 and exposure.fwhm is not none
}

// In billionths. It's only asked of an exposure that was measured.
spec fn width(exposure: Exposure) -> Int { exposure.fwhm?.units else 0 }

// If the scores were lined up from the highest, `score` would be a quarter of the way down, rounded
// toward the lowest.
spec fn is_quarter_down(score: Int, scores: [Int]) -> Bool {
  place = (scores.size - 1).ceil_div(4)
  scores.count(other => other > score) <= place < scores.count(other => other >= score)
}

// It was measured, and is within the fixed limits.
spec fn has_a_say(exposure: Exposure, limits: Limits) -> Bool {
  is_first_flaw(none, exposure, none, limits)
}

pub spec fn is_benchmark(benchmark: Benchmark?, group: [Exposure], limits: Limits) -> Bool {
  measured = group.filter(each => has_a_say(each, limits))
  good = benchmark else return measured.size == 0
  clear = measured.filter(each => each.stars * 100 >= good.stars * limits.min_stars_percent)
  good.drawn_from == measured.size
    and good.fwhm_drawn_from == clear.size
    and is_quarter_down(good.stars, measured.map(each => Int(each.stars)))
    and is_quarter_down(-good.fwhm.units, clear.map(each => -width(each)))
}

spec fn has_few_stars(exposure: Exposure, benchmark: Benchmark?, limits: Limits) -> Bool {
  exposure.stars < limits.min_stars
    or (benchmark is some(good) and exposure.stars * 100 < good.stars * limits.min_stars_percent)
}

spec fn is_blurred(exposure: Exposure, benchmark: Benchmark?, limits: Limits) -> Bool {
  (limits.max_fwhm is some(widest) and width(exposure) > widest.units)
    or (benchmark is some(good)
      and width(exposure) * 100 > good.fwhm.units * limits.max_fwhm_percent)
}

// Whether `flaw` is the first of the three that the exposure has, or is none and it has none.
pub spec fn is_first_flaw(
  flaw: Flaw?,
  exposure: Exposure,
  benchmark: Benchmark?,
  limits: Limits,
) -> Bool {
  few_stars = has_few_stars(exposure, benchmark, limits)
  blurred = is_blurred(exposure, benchmark, limits)
  match flaw {
    some(:no_stars) => not is_measured(exposure)
    some(:few_stars) => is_measured(exposure) and few_stars
    some(:blurred) => is_measured(exposure) and not few_stars and blurred
    none => is_measured(exposure) and not few_stars and not blurred
  }
}

// `a` has no more stars than `b`, and is no sharper. Having no FWHM is the least sharp of all.
pub spec fn is_no_better(a: Exposure, b: Exposure) -> Bool {
  a.stars <= b.stars and (a.fwhm is none or (b.fwhm is not none and width(a) >= width(b)))
}

data Measurement { stars: u32, fwhm: Fwhm }

fn measure(exposure: Exposure) -> Measurement? {
  if exposure.stars == 0 { return none }
  Measurement { stars: exposure.stars, fwhm: try exposure.fwhm }
}

fn measure_within_limits(exposure: Exposure, limits: Limits) -> Measurement? {
  if flaw_of(exposure, none, limits) is none { measure(exposure) } else { none }
}

// Returns none if no exposure has stars that could be measured and are within the fixed limits.
pub fn benchmark_of(group: [Exposure], limits: Limits) -> Benchmark? {
  claim is_benchmark(result, group, limits)

  // A benchmark is never one that no exposure could meet.
  claim result is none or any each in group { is_first_flaw(none, each, result, limits) }

  measured = group.filter_map(each => measure_within_limits(each, limits))
  if measured.is_empty() { return none }

  star_counts = measured.map(each => each.stars).sorted()
  stars = star_counts[star_counts.size - 1 - benchmark_rank(star_counts.size)]

  // Under cloud, hot pixels get measured as very sharp stars. So an exposure with few stars has no
  // say in how sharp the others should be.
  clear = measured.filter(each => has_enough_stars(each.stars, stars, limits))
  widths = clear.map(each => each.fwhm).sorted()
  fwhm = widths[benchmark_rank(widths.size)]

  proof {
    measuring_keeps_scores(group, stars, limits)
    place_in_sorted(
      star_counts,
      star_counts.size - 1 - benchmark_rank(star_counts.size),
      each => Int(each),
    )
    place_in_sorted(widths, benchmark_rank(widths.size), each => each.units)
    prove is_quarter_down(stars, star_counts.map(each => Int(each)))
    prove is_quarter_down(-fwhm.units, widths.map(each => -each.units))
    prove is_quarter_down(stars, measured.map(each => Int(each.stars)))
    prove is_quarter_down(-fwhm.units, clear.map(each => -each.fwhm.units))

    // The exposure that gave the benchmark its FWHM passes.
    prove any each in clear { each.fwhm == fwhm }
    prove any each in group {
      measure_within_limits(each, limits) is some(own)
        and own.fwhm == fwhm
        and has_enough_stars(own.stars, stars, limits)
    }
  }

  Benchmark { stars, fwhm, drawn_from: measured.size, fwhm_drawn_from: clear.size }
}

// How many of `count` values rank above the benchmark, which is a quarter of the way down from the
// best. A median would be a cloudy exposure if half of the night was cloudy. It's rounded toward
// the worse end, so that one freak exposure never sets the standard for the others.
fn benchmark_rank(count: Size) -> Size { (count + 2) / 4 }

fn has_enough_stars(stars: u32, benchmark_stars: u32, limits: Limits) -> Bool {
  Int(stars) * 100 >= Int(benchmark_stars) * limits.min_stars_percent
}

fn is_sharp_enough(fwhm: Fwhm, benchmark_fwhm: Fwhm, limits: Limits) -> Bool {
  i128(fwhm.units) * 100 <= i128(benchmark_fwhm.units) * limits.max_fwhm_percent
}

// Returns none if the exposure is good enough to keep.
pub fn flaw_of(exposure: Exposure, benchmark: Benchmark?, limits: Limits) -> Flaw? {
  claim is_first_flaw(result, exposure, benchmark, limits)

  Measurement { stars, fwhm } = measure(exposure) else return :no_stars
  if stars < limits.min_stars { return :few_stars }
  if benchmark is some(good) {
    if not has_enough_stars(stars, good.stars, limits) { return :few_stars }
    if not is_sharp_enough(fwhm, good.fwhm, limits) { return :blurred }
  }

  if limits.max_fwhm is some(widest) and fwhm > widest { return :blurred }
  none
}

pub proof fn benchmark_ignores_angles(group: [Exposure], limits: Limits) {
  claim benchmark_of(group, limits) == benchmark_of(group.map(without_angle), limits)

  prove identical(
    group.filter_map(each => measure_within_limits(each, limits)),
    group.map(without_angle).filter_map(each => measure_within_limits(each, limits)),
  )
}

// An item's place in a sorted list says how many items are below it, and how many above.
proof fn place_in_sorted<T: Exact>(items: [T], at: Int, key: fn(T) -> Int) {
  require 0 <= at < items.size, items.sorted((a, b) => key(a) < key(b))

  claim items.count(each => key(each) < key(items[at]))
    <= at
    < items.count(each => key(each) <= key(items[at]))
  claim items.count(each => key(each) > key(items[at]))
    < items.size - at
    <= items.count(each => key(each) >= key(items[at]))
}

// The code ranks Measurements, and `is_benchmark` ranks the exposures that they came from.
proof fn measuring_keeps_scores(group: [Exposure], stars: u32, limits: Limits) {
  claim group.filter_map(each => measure_within_limits(each, limits)).map(each => Int(each.stars))
    == group.filter(each => has_a_say(each, limits)).map(each => Int(each.stars))
  claim group
      .filter_map(each => measure_within_limits(each, limits))
      .filter(each => has_enough_stars(each.stars, stars, limits))
      .map(each => -each.fwhm.units)
    == group
      .filter(each => has_a_say(each, limits))
      .filter(each => each.stars * 100 >= stars * limits.min_stars_percent)
      .map(each => -width(each))
}
