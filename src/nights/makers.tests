// Makes nights and limits from a seed, for tests that try many.
import random
import ../angles { Angle, AngleTolerance }
import ../calibration { FlatDays, Tolerance }
import ../equipment { Change, Part }
import ../frames { Celsius, Dark, Exposure, Flat, Fwhm, Length, Span }
import ../quality { FwhmPercent, Limits, StarPercent }
import ../samples { day, minute }
import ../verdicts { Policy, Records }

pub const now_minute = 60

// Each value comes from a short list, so that images often match, touch a change or sit at a limit.
pub fn make_night(seed: u64) -> Records {
  var rng = random.new(seed), records = Records { exposures: [] }
  for _ in 0..rng.below(4) {
    at = if rng.below(3) == 0 { now_minute + rng.below(4) } else { rng.below(80) }
    records.log.push(Change { time: minute(at), part: pick(edit rng, Part.all) })
  }

  for n in 0..rng.below(40) {
    records.exposures.push(Exposure {
      id: "light {n}",
      span: make_span(edit rng),
      filter: pick(edit rng, filters),
      target: if rng.below(8) == 0 { "M31" } else { "M42" },
      temperature: pick(edit rng, temperatures),
      stars: pick(edit rng, star_counts),
      fwhm: if rng.below(12) == 0 { none } else { pick(edit rng, widths) },
    })
  }

  for n in 0..rng.below(6) {
    records.darks.push(Dark {
      id: "dark {n}",
      span: make_span(edit rng),
      temperature: pick(edit rng, temperatures),
    })
  }

  for n in 0..rng.below(6) {
    records.flats.push(Flat {
      id: "flat {n}",
      span: make_span(edit rng),
      filter: pick(edit rng, filters),
    })
  }

  // Half of the telescopes have a rotator.
  if rng.below(2) == 0 {
    for edit exposure in records.exposures { exposure.angle = make_angle(edit rng) }
    for edit flat in records.flats { flat.angle = make_angle(edit rng) }
  }

  // A third have images from the day before, of which about half are now over a day old.
  if rng.below(3) == 0 {
    for edit exposure in records.exposures { exposure.span.start -= make_age(edit rng) }
    for edit flat in records.flats { flat.span.start -= make_age(edit rng) }
  }

  records
}

// A night that isn't over: a few images, some of them unfinished, and a camera change that's due.
pub fn make_last_minutes(seed: u64) -> Records {
  var rng = random.new(seed), night = make_night(seed)
  night.exposures.truncate(10)
  for edit exposure in night.exposures { exposure.span.start = minute(now_minute - rng.below(3)) }
  for edit dark in night.darks { dark.span.start = minute(now_minute - rng.below(3)) }
  night.log.push(Change { time: minute(now_minute + 1), part: :camera })
  night
}

// The exposures are about a day old, their flats are being taken, and a change is due.
pub fn make_last_flats(seed: u64) -> Records {
  var rng = random.new(seed), night = make_night(seed)
  for edit exposure in night.exposures {
    exposure.span.start = minute(now_minute - day - rng.below(3))
  }

  for edit flat in night.flats {
    flat.span = Span { start: minute(now_minute - rng.below(3)), length: 180 }
  }

  night.log.retain(change => change.time > minute(now_minute))
  night.log.push(Change { time: minute(now_minute + 1), part: pick(edit rng, Part.all) })
  night
}

// A hundred darks, so that many tie, and changes fall among them.
pub fn make_many_darks(seed: u64) -> Records {
  var rng = random.new(seed), night = make_night(seed)
  night.darks = List.filled_by(100, n => Dark {
    id: "dark {n}",
    span: make_span(edit rng),
    temperature: pick(edit rng, temperatures),
  })

  night
}

// One in four is the default. The others take each limit from a list that has its extremes.
pub fn make_policy(seed: u64) -> Policy {
  var rng = random.new(seed)
  if rng.below(4) == 0 { return Policy {} }
  Policy {
    quality: Limits {
      min_stars_percent: pick(edit rng, star_percents),
      max_fwhm_percent: pick(edit rng, fwhm_percents),
      min_stars: if rng.below(2) == 0 { 0 } else { pick(edit rng, star_counts) },
      max_fwhm: if rng.below(2) == 0 { none } else { pick(edit rng, widths) },
    },
    dark_tolerance: pick(edit rng, tolerances),
    angle_tolerance: pick(edit rng, angle_tolerances),
    max_flat_days: if rng.below(4) == 0 { none } else { pick(edit rng, day_limits) },
  }
}

const star_percents: List<StarPercent> = [0, 10, 50, 90, 100]
const fwhm_percents: List<FwhmPercent> = [100, 110, 150, 300, 4_294_967_295]
pub const tolerances: List<Tolerance> = [0, 0.1, 0.7, 1, 1.1, 2, 3.1, 500]
const angle_tolerances: List<AngleTolerance> = [0, 0.1, 0.7, 1, 1.1, 80, 120, 179.9, 180]
const day_limits: List<FlatDays> = [1, 1, 1, 2, 36_500]
const positions: List<Angle> = [359, 359.9, 0, 0, 0.6, 1, 1.6, 1.7, 120, 180, 240]
const filters: List<Text> = ["Ha", "L"]
const lengths: List<Length> = [60, 120, 120]
const temperatures: List<Celsius> = [-13.1, -12, -10, -10, -9, -7.9]
const star_counts: List<u32> = [0, 100, 499, 500, 900, 1000, 1000, 2100]
const widths: List<Fwhm> = [1, 2, 2, 2.2, 3, 3.001]

pub fn pick<T: Copy>(edit rng: random.Rng, choices: [T]) -> T { choices[rng.below(choices.size)] }

fn make_span(edit rng: random.Rng) -> Span {
  Span { start: minute(rng.below(now_minute)), length: pick(edit rng, lengths) }
}

fn make_age(edit rng: random.Rng) -> Duration {
  if rng.below(2) == 0 { 0s } else { 24h - 30m }
}

fn make_angle(edit rng: random.Rng) -> Angle? {
  if rng.below(8) == 0 { none } else { pick(edit rng, positions) }
}
