// The log of equipment changes, and the periods for which the equipment stood as it was.
import ./frames { Span }

// A rotator's turn is no change, since it can be undone. Each image has its angle instead.
pub type Part =
  | optics  // The light's path: a lens, a filter, cleaning, or turning the camera by hand.
  | camera  // Another camera, or another gain, offset or binning.
  | other   // Anything else, such as the mount or the guider.

pub data Change { time: Moment, part: Part }

// The things that a change may put out of date.
pub type Concern = flats | darks | comparisons

pub table affects(part: Part, concern: Concern) -> Bool {
  :camera | _            => true
  :optics | :flats       => true
  :optics | :darks       => false
  :other  | :flats       => false
  :other  | :darks       => false
  _       | :comparisons => true
}

// Other claims use the table too, so these keep a slip in it from passing them all.
claim every part: Part { affects(part, :comparisons) }
claim every part: Part { affects(part, :flats) == (part is :optics | :camera) }
claim every part: Part { affects(part, :darks) == (part is :camera) }

// The time from one change to the next. An end is none if the log has no change on that side.
pub data Period { since: Moment?, until: Moment? }

// A change at the instant when the shutter opens or closes doesn't touch the image.
pub fn Period.covers(self, span: Span) -> Bool {
  if @since is some(since) and span.start < since { return false }
  if @until is some(until) and span.end() > until { return false }
  true
}

// Nothing that affects `concern` changed while either image was taken, or between the two.
pub spec fn is_unchanged(a: Span, b: Span, concern: Concern, log: [Change]) -> Bool {
  every change in log {
    if affects(change.part, concern) {
      change.time <= min(a.start, b.start) or change.time >= max(a.end(), b.end())
    }
  }
}

// Returns the period around `time` in which nothing that affects `concern` changed. The log may be
// in any order.
pub fn period_at(time: Moment, concern: Concern, log: [Change]) -> Period {
  claim result.since is none or any change in log {
    affects(change.part, concern) and result.since == change.time and change.time <= time
  }

  claim result.until is none or any change in log {
    affects(change.part, concern) and result.until == change.time and change.time > time
  }

  claim every change in log {
    if affects(change.part, concern) {
      (result.since is some(since) and change.time <= since)
        or (result.until is some(until) and change.time >= until)
    }
  }

  var since: Moment? = none, until: Moment? = none
  for change in log {
    if not affects(change.part, concern) { continue }
    if change.time <= time {
      since = max(since else change.time, change.time)
    } else {
      until = min(until else change.time, change.time)
    }
  }

  Period { since, until }
}

// Whether something that affects `concern` has changed since `then`. A change at `now` is already
// made, and a later one is only planned.
pub fn has_changed(then: Moment, now: Moment, concern: Concern, log: [Change]) -> Bool {
  log.any(change => affects(change.part, concern) and then < change.time <= now)
}
