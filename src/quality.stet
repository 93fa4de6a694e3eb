// Judges an exposure's stars against a benchmark that's drawn from comparable exposures.
import ./frames { Exposure, Fwhm }

pub type StarPercent = Int where 0 <= it <= 100
pub type FwhmPercent = u32 where it >= 100

pub data Limits {
  // An exposure needs at least this share of the benchmark's stars.
  min_stars_percent: StarPercent = 50,
  // Its stars may be at most this wide, as a share of the benchmark's.
  max_fwhm_percent: FwhmPercent = 150,
  // These two hold whatever the others are like, so they catch a night that was bad throughout.
  min_stars: u32 = 0,
  max_fwhm: Fwhm? = none,
}

// What a good exposure in a group looks like, and how many measured exposures it was drawn from.
pub data Benchmark { stars: u32, fwhm: Fwhm, drawn_from: Size }

pub type Flaw = no_stars | few_stars | blurred

data Measurement { stars: u32, fwhm: Fwhm }

fn measure(exposure: Exposure) -> Measurement? {
  if exposure.stars == 0 { return none }
  Measurement { stars: exposure.stars, fwhm: try exposure.fwhm }
}

// Returns none if no exposure has stars that could be measured.
pub fn benchmark_of(group: [Exposure], limits: Limits) -> Benchmark? {
  measured = group.filter_map(measure)
  if measured.is_empty() { return none }

  star_counts = measured.map(each => each.stars).sorted()
  stars = star_counts[star_counts.size - 1 - benchmark_rank(star_counts.size)]

  // Under cloud, hot pixels get measured as very sharp stars. So an exposure with few stars has no
  // say in how sharp the others should be.
  clear = measured.filter(each => has_enough_stars(each.stars, stars, limits))
  widths = clear.map(each => each.fwhm).sorted()
  Benchmark { stars, fwhm: widths[benchmark_rank(widths.size)], drawn_from: measured.size }
}

// How many of `count` values rank above the benchmark, which is a quarter of the way down from the
// best. A median would be a cloudy exposure if half of the night was cloudy. It's rounded toward
// the worse end, so that one freak exposure never sets the standard for the others.
fn benchmark_rank(count: Size) -> Size { (count + 2) / 4 }

fn has_enough_stars(stars: u32, benchmark_stars: u32, limits: Limits) -> Bool {
  Int(stars) * 100 >= Int(benchmark_stars) * limits.min_stars_percent
}

fn is_sharp_enough(fwhm: Fwhm, benchmark_fwhm: Fwhm, limits: Limits) -> Bool {
  i128(fwhm.units) * 100 <= i128(benchmark_fwhm.units) * limits.max_fwhm_percent
}

// Returns none if the exposure is good enough to keep.
pub fn flaw_of(exposure: Exposure, benchmark: Benchmark?, limits: Limits) -> Flaw? {
  Measurement { stars, fwhm } = measure(exposure) else return :no_stars
  if stars < limits.min_stars { return :few_stars }
  if benchmark is some(good) {
    if not has_enough_stars(stars, good.stars, limits) { return :few_stars }
    if not is_sharp_enough(fwhm, good.fwhm, limits) { return :blurred }
  }

  if limits.max_fwhm is some(widest) and fwhm > widest { return :blurred }
  none
}

// If an exposure passes, so does one that has as many stars and is as sharp.
pub proof fn better_passes_too(
  better: Exposure,
  worse: Exposure,
  benchmark: Benchmark?,
  limits: Limits,
) {
  require better.stars >= worse.stars
  require better.fwhm is some(narrow) and worse.fwhm is some(wide) and narrow <= wide

  claim if flaw_of(worse, benchmark, limits) is none { flaw_of(better, benchmark, limits) is none }
}
