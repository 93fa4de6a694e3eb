import ./samples { light }

fn flaws(group: [Exposure], limits: Limits = Limits {}) -> List<Flaw?> {
  benchmark = benchmark_of(group, limits)
  group.map(exposure => flaw_of(exposure, benchmark, limits))
}

fn with_stars(counts: [u32]) -> List<Exposure> { counts.map(stars => light(0, stars: stars)) }

fn with_widths(widths: [Fwhm]) -> List<Exposure> { widths.map(fwhm => light(0, fwhm: fwhm)) }

test "the benchmark is a quarter of the way down from the best" {
  expect benchmark_of(with_stars([500, 900, 600, 700, 100, 800, 400, 300, 200]), Limits {})
    == Benchmark { stars: 700, fwhm: 2, drawn_from: 9, fwhm_drawn_from: 6 }
  expect benchmark_of(with_widths([5, 1, 4, 2, 3]), Limits {})
    == Benchmark { stars: 1000, fwhm: 2, drawn_from: 5, fwhm_drawn_from: 5 }
  expect benchmark_of([], Limits {}) is none
}

test "an exposure right at a limit passes" {
  expect flaws(with_stars([1000, 1000, 500, 499])) == [none, none, none, :few_stars]
  expect flaws(with_widths([2, 2, 3, 3.001])) == [none, none, none, :blurred]
}

test "cloudy exposures are caught even if most of the night was cloudy" {
  expect flaws(with_stars([990, 1000, 980, 200, 210, 190, 220, 180]))
      .count(flaw => flaw == :few_stars)
    == 5
}

test "one freak exposure doesn't get the others rejected" {
  expect flaws(with_stars([90_000, 1000])) == [none, none]
  expect flaws(with_widths([0.1, 2, 2.1])) == [none, none, none]
}

test "hot pixels under cloud don't make clear exposures look blurred" {
  cloudy = light(0, stars: 9, fwhm: some(0.8))
  expect flaws([cloudy, cloudy, light(0), light(0)], Limits { min_stars: 0 })
    == [:few_stars, :few_stars, none, none]
}

test "an exposure with nothing to measure is rejected, and sets no standard" {
  blank = each(light(0, stars: 0), light(0, fwhm: none))
  expect flaws([blank]) == [:no_stars]
  expect benchmark_of([blank, light(0)], Limits {})
    == Benchmark { stars: 1000, fwhm: 2, drawn_from: 1, fwhm_drawn_from: 1 }
}

test "fixed limits catch a night that was bad throughout" {
  expect flaws(with_stars([40, 39]), Limits { min_stars: 40 }) == [none, :few_stars]
  expect flaws(with_widths([6, 6.001]), Limits { max_fwhm: some(6) }) == [none, :blurred]
}

test "an exposure needs 20 stars, unless that limit is turned off" {
  expect flaws(with_stars([19, 20, 21])) == [:few_stars, none, none]
  expect flaws(with_stars([1, 1, 1]), Limits { min_stars: 0 }) == [none, none, none]
}

test "a fixed limit on stars saves the clear exposures of a cloudy night" {
  hot_pixels = light(0, stars: 9, fwhm: some(0.8))
  night = [light(0), light(0)] + List.filled(6, hot_pixels)
  expect flaws(night, Limits { min_stars: 100 })[..3] == [none, none, :few_stars]
}

test "a fixed limit on width saves the sharp exposures from noise that's counted as stars" {
  noise = light(0, stars: 5000, fwhm: some(9))
  expect flaws([light(0), light(0), light(0), noise, noise], Limits { max_fwhm: some(4) })
    == [none, none, none, :blurred, :blurred]
}

test "comparison never rejects a whole group" (
  first: (u32, Fwhm),
  rest: List<(u32, Fwhm)>,
  min_stars_percent: StarPercent,
  max_fwhm_percent: FwhmPercent,
) {
  group = ([first] + rest).map(((stars, fwhm)) => light(0, stars: stars, fwhm: fwhm))
  expect flaws(group, Limits { min_stars_percent, max_fwhm_percent, min_stars: 0 }).has(none)
    == group.any(exposure => exposure.stars > 0)
}
