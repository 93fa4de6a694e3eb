// Short ways for tests to write frames and changes. Times are minutes from the start of a night.
import ./angles { Angle }
import ./equipment { Change, Part }
import ./frames { Celsius, Dark, Exposure, Flat, Fwhm, Length, Span }
import ./verdicts { Records }

pub const day = 24 * 60

pub fn minute(n: Int) -> Moment { Moment.from_seconds(1_799_280_000 + n * 60) }

pub fn span(start: Int, length: Length = 300) -> Span { Span { start: minute(start), length } }

pub fn change(at: Int, part: Part) -> Change { Change { time: minute(at), part } }

// An exposure that's as good as any other, unless the test says otherwise.
pub fn light(
  start: Int,
  filter: Str = "Ha",
  length: Length = 300,
  temperature: Celsius = -10,
  stars: u32 = 1000,
  fwhm: Fwhm? = some(2),
  angle: Angle? = none,
) -> Exposure {
  Exposure {
    id: "light {start}",
    span: span(start, length),
    filter,
    temperature,
    stars,
    fwhm,
    angle,
  }
}

pub fn dark_at(start: Int, length: Length = 300, temperature: Celsius = -10) -> Dark {
  Dark { id: "dark {start}", span: span(start, length), temperature }
}

pub fn flat_at(start: Int, filter: Str = "Ha", length: Length = 60, angle: Angle? = none) -> Flat {
  Flat { id: "flat {start}", span: span(start, length), filter, angle }
}

// At minute 600, these get every verdict, and a request of each kind has a deadline. They get every
// reason but the two for no time, which command/plans.tests has.
pub fn every_verdict() -> Records {
  Records {
    exposures: [
      light(0),
      light(8),
      light(20),
      light(40),
      light(45),
      light(50, stars: 0),
      light(55, fwhm: none),
      light(60, stars: 90),
      light(65, fwhm: some(7)),
      light(70, "", length: 0.000001),
    ],
    darks: [dark_at(100)],
    flats: [flat_at(90)],
    log: [change(10, :camera), change(30, :optics), change(660, :optics), change(720, :camera)],
  }
}
