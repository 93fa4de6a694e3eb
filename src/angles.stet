// A rotator's positions, and the distances between them round the circle.
import ./frames { Degrees }

// A rotator's mechanical position.
pub type Angle = Degrees where 0 <= it < 360

// Takes any number of degrees round the circle, so 360 is 0 and -10 is 350.
pub fn on_circle(degrees: Degrees) -> Angle {
  claim (result.units - degrees.units) % 3600 == 0

  Degrees.units(degrees.units.floor_mod(3600))
}
