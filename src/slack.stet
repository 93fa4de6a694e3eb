// A rotator or a cooler doesn't hit its mark exactly. So the list keeps a quarter of each tolerance
// in hand, rounded down to a tenth, as *slack*. The rest is a listed reference's *reach*.
import ./frames { Degrees }

// For angles or for temperatures.
type AnyTolerance = Degrees where it >= 0

pub spec fn reach_in_tenths(tolerance: AnyTolerance) -> Int {
  tolerance.units - tolerance.units / 4
}

// How far a listed angle or temperature may be from that of an exposure which waits for it.
pub fn reach_of(tolerance: AnyTolerance) -> Degrees {
  claim result.units == reach_in_tenths(tolerance)

  tolerance - tolerance.div(4, :down)
}
