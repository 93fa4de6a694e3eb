// The images that a telescope takes: exposures of the sky, and the references that calibrate them.
import ./angles { Angle }

// Times are exact to the microsecond, so that sums of them are exact too.
pub type Seconds = Decimal(6)

// An image is taken within one night, so none is longer than a day.
pub type Length = Seconds where 0 < it <= 86_400

// The length of any number of images together.
pub type Total = Seconds where it >= 0

pub fn add_length(total: Total, length: Length) -> Total {
  total.checked_add(length) else too_many_seconds()
}

pub fn too_many_seconds() -> never { panic("the exposures last over 292,000 years in all") }

pub type Degrees = Decimal(1)

// A sensor's temperature. The range keeps out the likes of -999, which stand for no reading.
pub type Celsius = Degrees where -273.1 <= it <= 200

// Nine places keep a width's detail even in radians, where it's about 0.00001.
pub type Width = Decimal(9)

// A star's full width at half maximum, in any one unit. Smaller is sharper.
pub type Fwhm = Width where it > 0

// A time before the year 10000. A Moment's arithmetic stops at the end of its range, so an image
// that started there would seem to take no time.
pub type Start = Moment where it.micros() < 253_402_300_800_000_000

// The time for which the shutter was open.
pub data Span { start: Start, length: Length }

pub fn Span.end(self) -> Moment {
  claim result.micros() == @start.micros() + @length.units

  @start + @length.units * 1us
}

pub data Exposure {
  id: Text,
  span: Span,
  filter: Text,
  target: Text = "",
  temperature: Celsius,
  stars: u32,
  fwhm: Fwhm?,  // This is none if there were no stars to measure.
  angle: Angle? = none,
}

pub spec fn without_angle(exposure: Exposure) -> Exposure { Exposure { ..exposure, angle: none } }

// A reference taken with no light, which shows the sensor's own signal.
pub data Dark { id: Text, span: Span, temperature: Celsius }

// An evenly lit reference, which shows dust and vignetting.
pub data Flat { id: Text, span: Span, filter: Text, angle: Angle? = none }
