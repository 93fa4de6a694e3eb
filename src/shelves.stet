// Sorts darks onto shelves, so that an exposure needn't look at each of those that can serve it.
import ./frames { Celsius, Dark, Length }

// The darks of one length and temperature, by start and then by id.
pub type Shelf {
  pub readonly length: Length,
  pub readonly temperature: Celsius,
  pub readonly darks: List<Dark>,
}
  claim every dark in @darks {
    dark.span.length == @length and dark.temperature == @temperature
  }
  claim every j, later in @darks {
    every earlier in @darks[..j] {
      (earlier.span.start, earlier.id) <= (later.span.start, later.id)
    }
  }

// Each dark is on a shelf, and nothing else is.
pub spec fn are_shelved(darks: [Dark], shelves: [Shelf]) -> Bool {
  (every dark in darks {
    any shelf in shelves { shelf.darks.has(dark) }
  })
    and (every shelf in shelves {
      every dark in shelf.darks { darks.has(dark) }
    })
}

pub fn shelve(darks: [Dark]) -> List<Shelf> {
  claim are_shelved(darks, result)

  groups = darks.group_by(dark => (dark.span.length, dark.temperature))
  var shelves = List<Shelf>()
  for (length, temperature), group in groups {
    invariant every dark in darks {
      _rest.has((dark.span.length, dark.temperature))
        or any shelf in shelves { shelf.darks.has(dark) }
    }

    in_order = group.sorted_by(dark => (dark.span.start, dark.id[..]))
    shelves.push(Shelf { length, temperature, darks: in_order })
  }

  shelves
}

// Of the darks that start at `time` or later, returns the earliest, and in a tie the lowest id.
pub fn Shelf.first_from(self, time: Moment) -> read Dark? {
  claim if result is some(first) { @darks.has(first) and first.span.start >= time }
  claim every dark in @darks {
    if dark.span.start >= time {
      result is some(first) and (first.span.start, first.id) <= (dark.span.start, dark.id)
    }
  }

  @darks.get(@darks.partition_point(dark => dark.span.start < time))
}

// Of the darks that start before `time`, returns the latest, and in a tie the lowest id.
pub fn Shelf.last_before(self, time: Moment) -> read Dark? {
  claim if result is some(last) { @darks.has(last) and last.span.start < time }
  claim every dark in @darks {
    if dark.span.start < time {
      result is some(last) and (dark.span.start, last.id) <= (last.span.start, dark.id)
    }
  }

  latest = try @darks.get(@darks.partition_point(dark => dark.span.start < time) - 1)
  @first_from(latest.span.start)
}
