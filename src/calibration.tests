import ./angles { Angle }
import ./equipment { Part }
import ./samples { change, dark_at, day, flat_at, light, minute }
import ./shelves { shelve }

fn rules(log: [Change] = [], max_days: FlatDays? = none) -> FlatRules {
  FlatRules { log, angle_tolerance: 1, max_days }
}

test "a flat doesn't reach across a change to the optics or the camera, in either direction" {
  log = [change(50, each(Part.optics, Part.camera))]
  expect best_flat(light(0), [flat_at(51)], rules(log)) is none
  expect best_flat(light(51), [flat_at(0)], rules(log)) is none
  expect best_flat(light(44), [flat_at(51), flat_at(-900)], rules(log)) == flat_at(-900)
}

test "a flat reaches across a change to other equipment" {
  expect best_flat(light(0), [flat_at(51)], rules([change(50, :other)])) == flat_at(51)
}

test "a change at the instant between two images separates them" {
  log = [change(50, :optics)]
  expect best_flat(light(50), [flat_at(49)], rules(log)) is none
  expect best_flat(light(45), [flat_at(50)], rules(log)) is none
  expect best_flat(light(45), [flat_at(40)], rules(log)) == flat_at(40)
  expect best_flat(light(60), [flat_at(50)], rules(log)) == flat_at(50)
}

test "an image with a change in the middle matches nothing on either side" {
  log = [change(50, :camera)]
  expect best_flat(light(48), [flat_at(0), flat_at(60)], rules(log)) is none
  expect best_dark(light(48), shelve([dark_at(0), dark_at(60)]), log, 2) is none
  expect best_flat(light(each(0, 60)), [flat_at(49, length: 120)], rules(log)) is none
  expect best_dark(light(each(0, 60)), shelve([dark_at(48)]), log, 2) is none
}

test "the flat is the nearest in time of those with the same filter" {
  flats = [flat_at(-100), flat_at(10, "OIII"), flat_at(20, "ha"), flat_at(60), flat_at(300)]
  expect best_flat(light(0), flats, rules()) == flat_at(60)
}

test "a dark outlasts a change to the optics, and not one to the camera" {
  expect best_dark(light(60), shelve([dark_at(0)]), [change(30, :optics)], 2) == dark_at(0)
  expect best_dark(light(60), shelve([dark_at(0)]), [change(30, :camera)], 2) is none
}

test "a dark has the same length, and a temperature within the tolerance" {
  expect best_dark(light(0), shelve([dark_at(9, length: each(299.999999, 301))]), [], 2) is none
  expect best_dark(light(0), shelve([dark_at(9, temperature: each(-12, -8))]), [], 2) is not none
  expect best_dark(light(0), shelve([dark_at(9, temperature: each(-12.1, -7.9))]), [], 2) is none
}

test "the dark is the nearest in temperature, and then in time" {
  darks = [dark_at(10, temperature: -9), dark_at(900), dark_at(-500)]
  expect best_dark(light(0), shelve(darks), [], 2) == dark_at(-500)
}

test "a tie goes the same way in either order" {
  expect best_flat(light(0), [flat_at(9), flat_at(-9)], rules()) == flat_at(-9)
  expect best_flat(light(0), [flat_at(-9), flat_at(9)], rules()) == flat_at(-9)
  expect best_dark(light(0), shelve([dark_at(9), dark_at(-9)]), [], 2) == dark_at(-9)
  expect best_dark(light(0), shelve([dark_at(-9), dark_at(9)]), [], 2) == dark_at(-9)
}

// Whether a flat at one angle serves an exposure at another.
fn serves(flat: Angle?, exposure: Angle?, tolerance: AngleTolerance, log: [Change] = []) -> Bool {
  within = FlatRules { ..rules(log), angle_tolerance: tolerance }
  best_flat(light(0, angle: exposure), [flat_at(60, angle: flat)], within) is not none
}

test "a flat's angle is within the tolerance, the short way round" {
  expect serves(some(359.5), some(0.5), 1) and serves(some(0.5), some(359.5), 1)
  expect not serves(some(359.4), some(0.5), 1) and not serves(some(0.5), some(359.4), 1)
  expect serves(some(90), some(90), 0) and not serves(some(90), some(90.1), 0)
  expect serves(some(90), some(270), 180) and not serves(some(90), some(270), 179.9)
}

test "an image with an angle never matches one without" {
  expect not serves(some(0), none, 180) and not serves(none, some(0), 180)
  expect serves(none, none, 0)
}

test "no angle lets a flat serve across a change to the optics" {
  expect not serves(some(90), some(90), 180, [change(30, :optics)])
}

test "of the flats that serve, the nearest in time is chosen, and not the closest in angle" {
  flats = [flat_at(90, angle: some(30)), flat_at(60, angle: some(31)), flat_at(9, angle: some(32))]
  expect best_flat(light(0, angle: some(30)), flats, rules()) == flats[1]
}

test "a near miss is the closest in angle, then in time, and then has the lowest id" {
  flats = [
    flat_at(6, angle: some(3)),
    flat_at(-60, angle: some(2)),
    flat_at(9, angle: some(2)),
    flat_at(-9, angle: some(358)),
  ]

  expect closest_in_angle(light(0, angle: some(0)), each(flats, flats.reversed()), rules())
    == flats[3]
}

test "a flat that no tolerance would let serve is no near miss" {
  flats = [flat_at(9), flat_at(10, "L", angle: some(2)), flat_at(60, angle: some(2))]
  expect closest_in_angle(light(0, angle: some(0)), flats, rules([change(30, :optics)])) is none
  expect closest_in_angle(light(0), flats[1..], rules()) is none
}

test "a flat serves up to exactly the limit on days, before or after its exposure" {
  days: FlatDays = each(1, 7, 36_500)
  side = each(-1, 1)
  var flat = flat_at(side * days * day)
  expect best_flat(light(0), [flat], rules(max_days: days)) == flat

  flat.span.start = minute(side * days * day) + side * 1us
  expect best_flat(light(0), [flat], rules(max_days: days)) is none
  expect best_flat(light(0), [flat], rules()) == flat
}

test "a flat that's beyond the limit on days is no near miss" {
  flats = [flat_at(-day - 1, angle: some(2)), flat_at(day, angle: some(9))]
  expect closest_in_angle(light(0, angle: some(0)), flats, rules(max_days: some(2))) == flats[0]
  expect closest_in_angle(light(0, angle: some(0)), flats, rules(max_days: some(1))) == flats[1]
  expect closest_in_angle(light(0, angle: some(0)), flats[..1], rules(max_days: some(1))) is none
}
