// A rotator's positions, and the distances between them round the circle.
import ./frames { Degrees }

// A rotator's mechanical position.
pub type Angle = Degrees where 0 <= it < 360

// How far a flat's angle may be from its exposure's.
pub type AngleTolerance = Degrees where 0 <= it <= 180

// Every angle is within this of every other.
pub const widest_tolerance: AngleTolerance = 180

// In tenths of a degree, the short way round.
pub spec fn tenths_apart(a: Angle, b: Angle) -> Int {
  direct = (a.units - b.units).abs()
  min(direct, 3600 - direct)
}

// Neither is an angle, or both are, and they're at most this far apart.
pub spec fn are_within(a: Angle?, b: Angle?, tenths: Int) -> Bool {
  (a is none and b is none)
    or (a is some(one) and b is some(other) and tenths_apart(one, other) <= tenths)
}

// Takes any number of degrees round the circle, so 360 is 0 and -10 is 350.
pub fn on_circle(degrees: Degrees) -> Angle {
  claim (result.units - degrees.units) % 3600 == 0

  Degrees.units(degrees.units.floor_mod(3600))
}

// How far it is from one angle to the other, going upward round the circle.
pub fn upward(from: Angle, to: Angle) -> Degrees {
  if to >= from { to - from } else { to - from + 360 }
}

pub fn short_way(a: Angle, b: Angle) -> Degrees {
  claim result.units == tenths_apart(a, b)

  min(upward(a, b), upward(b, a))
}

pub fn angles_match(a: Angle?, b: Angle?, tolerance: AngleTolerance) -> Bool {
  match (a, b) {
    (some(one), some(other)) => short_way(one, other) <= tolerance
    (none, none) => true
    else => false
  }
}
