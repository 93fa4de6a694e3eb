# Notes

SPEC.md's "evenly lit reference" is called a *flat* here, and its dark reference a *dark*.

## Open questions
- **Should a header's name that's only a line break be refused?** If the header ends with a lone `"`
  and a file's only row begins with one, that row is read as more column names. No cell has both a
  line break and a comma, so the file is accepted, as one with no rows.

REVIEWS.md has the reviewers' questions.

## Rules that must always hold
1. A flat never serves an exposure on the other side of a change to the optics, at any angle.
2. A dark serves my exposure only if it's as long, about as warm, and from the camera as it stood.
3. My exposures are compared only with others of the same filter and setup.
4. Each exposure gets one verdict, and kept, rejected and waiting seconds add up exactly to the total.
5. A kept exposure has both references, and a good exposure that has both is kept.
6. An exposure is never rejected for its quality while a comparable one that's no better passes.
7. If I take the references on the list, nothing is left waiting, even if each flat misses its listed
   angle by the slack. It lists only what's waited for.
8. An exposure is rejected for want of a reference only if none that I could still take would serve
   it, as the log stands. The list never asks for a dark that can't be finished by its deadline.
9. An exposure that misses a fixed limit never gets another one rejected.
10. An exposure is called too late only if no putting off of planned changes, short or long, would
    save it.
11. One that has no time for its dark or flat would wait, be kept, or be rejected for its quality, if
    the planned changes were dropped.
12. The text and the JSON warn of too few to compare on the same exposures.
13. A flat never serves an exposure whose angle is beyond the tolerance, the short way round. An
    image with an angle never matches one without.
14. Turning every image's angle, once it's rounded, by the same number of tenths changes no verdict
    or match.
15. With a limit of N days, no flat serves an exposure that started more than N days before or after
    it. Without one, age alone rules out no flat.
16. In a file that's accepted, no row is hidden inside another row's cell.
17. The names of ignored columns never change the answer, so long as none has both a line break and
    a comma.

## Other rules
- In the rule that no cell holds both a line break and a comma, a lone CR is a line break too.
- A change at the instant when an image starts is before it, and one at the instant when it ends is
  after it. A reference with a change that affects it in the middle serves nothing.
- A change that's logged for later than now is a plan. It's the deadline for the references that it
  affects, which have to be finished by then. A change at exactly now is already made.
- Each listed reference need only fit its deadline alone, and any time left will do for a flat.
- The whole input is refused if two images share an id, or one starts later than now. The library
  refuses nothing else. Overlapping and unfinished images are accepted, so an exposure that's listed
  again under another id counts twice.
- A good exposure that can never be calibrated is rejected, since it would wait forever. If the
  references that it lacks turn up and are added, it's kept.
- A rotator's turn isn't a change, so an exposure can wait for its flat despite later turns. Angles
  play no part in comparisons, or in choosing among the flats that serve.
- If an exposure is too late for its flat, and a wider tolerance would let one serve it, the closest
  in angle is named. Time and then id break ties.
- Age alone rules out no dark. A flat that's beyond the limit on days is never named, even for a
  rejected exposure or as a near miss.
- An exposure that started exactly N days ago still waits for its flat, and the deadline is now.
- A listed flat's deadline is N days after its oldest exposure started, or the first planned change
  that would spoil it if that's sooner. It need only be begun by the former. Age splits no request.
- The default limits are 20 stars, half of the benchmark's stars, one and a half times its FWHM,
  2 °C for a dark and 1° for a flat. The caller can change each.
- Filters and targets match only if they're spelled alike, case included, since R and r are
  different filters. A blank one is a name like any other, so a blank `target` is used even if
  there's an `object`.
- Comparable exposures share their target and length too, since each changes how many stars there
  are.
- A comparison reaches across nights, so adding exposures can change the verdict on earlier ones.
- An exposure with no stars, or an FWHM that's blank, 0 or NaN, is rejected and sets no benchmark.
- An exposure that's exactly at a limit passes. Of two equally near references, the lower id is used.
- An image lasts from a microsecond to a day, and a sensor is from -273.1 to 200 °C. CSV is rounded to
  the microsecond, a tenth of a degree and a billionth of FWHM as it's read. A FWHM over 9.2 billion
  is refused.
- An angle in CSV is from -360 to 360 as it's written, so 360.04 is refused, even for a dark. It's
  rounded to a tenth, and then taken round the circle.
- The list asks for one dark for each length and band of temperatures. A dark that misses the listed
  temperature by a quarter of the tolerance, rounded down to a tenth, still serves.
- In each filter, it asks for one flat for the exposures with no angle, and one for each band of
  angles. The *slack* is a quarter of the tolerance, rounded down to a tenth, and a band is at most
  twice as wide as the rest of the tolerance. Bands go once round, upward, from the angle after the
  widest gap, or the lowest such angle. Each takes all that it can. Its listed angle is halfway from
  its first to its last, rounded toward the first.
- The request that the most seconds wait for comes first. In a tie, flats come before darks, and go
  by their first exposure in the input. A flat's request names its exposures in input order.
