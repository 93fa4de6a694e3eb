import ./samples { change, minute, span }

test "with an empty log, one period covers all time" {
  period = period_at(minute(0), each(Concern.all), [])
  expect period == Period { since: none, until: none }
  expect period.covers(span(each(-1_000_000, 0, 1_000_000)))
}

test "a period runs between the nearest changes that matter, in a log of any order" {
  log = [change(90, :camera), change(40, :other), change(10, :camera), change(70, :optics)]
  expect period_at(minute(50), :darks, log) == Period { since: minute(10), until: minute(90) }
  expect period_at(minute(50), :flats, log) == Period { since: minute(10), until: minute(70) }
  expect period_at(minute(50), :comparisons, log) == Period { since: minute(40), until: minute(70) }
}

test "a change at the very time begins the period" {
  expect period_at(minute(10), :flats, [change(10, :optics)])
    == Period { since: minute(10), until: none }
}

test "a period covers an image that touches its ends, and not one that crosses them" {
  period = Period { since: minute(10), until: minute(15) }
  expect period.covers(span(10, 300))
  expect not period.covers(span(10, 300.000001))
  expect not period.covers(span(9, 300))
  expect not period.covers(span(15, 0.000001))
}
