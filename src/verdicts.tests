import ./equipment { Part }
import ./samples { change, dark_at, day, flat_at, light, minute }
import ./shelves { shelve }

// The verdict at minute 600 on an exposure that's compared with no others.
fn verdict(
  exposure: Exposure,
  darks: [Dark],
  flats: [Flat],
  log: [Change] = [],
  max_flat_days: FlatDays? = none,
) -> Verdict {
  assess(exposure, none, shelve(darks), flats, log, Policy { max_flat_days }, minute(600)).verdict
}

test "a good exposure is kept with both references, and waits without either" {
  expect verdict(light(0), [dark_at(9)], [flat_at(20)]) == :keep
  expect verdict(light(0), [], [flat_at(20)]) == :awaiting_calibration
  expect verdict(light(0), [dark_at(9)], []) == :awaiting_calibration
}

test "a poor exposure doesn't wait for references, but is told of those that it has" {
  poor = light(0, stars: 0)
  found = assess(poor, none, shelve([dark_at(9)]), [], [], Policy {}, minute(600))
  expect found.verdict == :reject(:poor(:no_stars))
  expect found.dark == dark_at(9) and found.flat is none
}

test "a change while the shutter is open rejects the exposure" {
  log = [change(2, each(Part.all))]
  expect verdict(light(0), [dark_at(9)], [flat_at(20)], log) == :reject(:interrupted)
}

test "an exposure doesn't wait for a reference that can no longer be taken" {
  at = each(5, 600)
  expect verdict(light(0), [dark_at(-9)], [], [change(at, :optics)]) == :reject(:too_late_for_flat)
  expect verdict(light(0), [], [flat_at(-9)], [change(at, :camera)]) == :reject(:too_late_for_dark)
  expect verdict(light(0), [], [flat_at(-9)], [change(at, :optics)]) == :awaiting_calibration
}

test "a later change doesn't undo a calibration" {
  expect verdict(light(0), [dark_at(9)], [flat_at(20)], [change(30, :camera)]) == :keep
}

test "a change that's only planned leaves time to take references" {
  expect verdict(light(0), [], [], [change(each(605, 50_000_000), :camera)])
    == :awaiting_calibration
}

test "a dark has to be finished by a planned change to the camera" {
  expect verdict(light(0), [], [], [change(601, :camera)])
    == :reject(:no_time_for_dark(minute(601)))
  expect verdict(light(0, length: 300.000001), [], [], [change(605, :camera)])
    == :reject(:no_time_for_dark(minute(605)))
  expect verdict(light(0), [], [], [change(601, each(Part.optics, Part.other))])
    == :awaiting_calibration
}

test "a change that's already made, even just now, is the reason ahead of one that's planned" {
  planned = Change { time: minute(600) + 1us, part: :camera }
  at = each(5, 600)
  expect verdict(light(0), [], [], [planned, change(at, :camera)]) == :reject(:too_late_for_dark)
  expect verdict(light(0), [], [], [planned, change(at, :optics)]) == :reject(:too_late_for_flat)
  expect verdict(light(0), [], [], [planned, change(at, :other)])
    == :reject(:no_time_for_dark(planned.time))
}

test "a flat can be short, so any time before a planned change will do" {
  planned = Change { time: minute(600) + 1us, part: each(Part.all) }
  expect verdict(light(0), [dark_at(9)], [], [planned]) == :awaiting_calibration
}

test "an exposure waits for a flat only while one that's begun now would be within the limit" {
  var exposure = light(600 - day)
  expect verdict(exposure, [dark_at(9)], [], [], some(1)) == :awaiting_calibration

  exposure.span.start -= 1us
  expect verdict(exposure, [dark_at(9)], [], [], some(1)) == :reject(:too_late_for_flat)
  expect verdict(exposure, [dark_at(9)], []) == :awaiting_calibration
}

test "an old exposure keeps the flat of its own day, and any dark will do" {
  flats = [flat_at(-900 * day)]
  expect verdict(light(-901 * day), [dark_at(9)], flats, [], some(1)) == :keep
  expect verdict(light(-901 * day), [], flats, [], some(1)) == :awaiting_calibration
}

test "an exposure that's too old for a flat isn't told to put off a plan for its dark" {
  expect verdict(light(-day), [], [], [change(601, :camera)], some(1))
    == :reject(:too_late_for_flat)
}

test "an old exposure isn't too late if only a plan would cut short the flat that's being taken" {
  exposure = light(599 - day)
  flats = [flat_at(599, length: 180)]
  cleaning = change(601, :optics)
  expect verdict(exposure, [dark_at(9)], flats, [], some(1)) == :keep
  expect verdict(exposure, [dark_at(9)], flats, [cleaning], some(1))
    == :reject(:no_time_for_flat(minute(601)))

  // Wherever another reason is true, that one is given.
  expect verdict(light(598 - day), [dark_at(9)], flats, [cleaning], some(1))
    == :reject(:too_late_for_flat)
  expect verdict(exposure, [], flats, [change(601, :camera)], some(1))
    == :reject(:no_time_for_dark(minute(601)))
}

test "the default limits are those that README.md gives" {
  expect Policy {} == Policy {
    quality: Limits { min_stars_percent: 50, max_fwhm_percent: 150, min_stars: 20, max_fwhm: none },
    dark_tolerance: 2,
    angle_tolerance: 1,
    max_flat_days: none,
  }
}
