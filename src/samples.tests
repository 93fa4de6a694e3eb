// Short ways for tests to write frames and changes. Times are minutes from the start of a night.
import ./equipment { Change, Part }
import ./frames { Length, Span }

pub fn minute(n: Int) -> Moment { Moment.from_seconds(1_799_280_000 + n * 60) }

pub fn span(start: Int, length: Length = 300) -> Span { Span { start: minute(start), length } }

pub fn change(at: Int, part: Part) -> Change { Change { time: minute(at), part } }
