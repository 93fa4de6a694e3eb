# Notes

## Rules that must always hold
1. A flat serves an exposure only if they have the same filter, no change to the optics or the camera
   lies between them, and they started within any limit on days of each other. Their angles are
   within the tolerance, the short way round, or else neither has one.
2. A dark serves an exposure only if it's as long, about as warm, and from the camera as it stood.
3. Exposures are compared only with others of the same filter and setup. One is never rejected for
   its quality while a comparable one that's no better passes, and one that misses a fixed limit
   never gets another rejected.
4. Each exposure gets one verdict, and kept, rejected and waiting seconds add up exactly to the total.
5. An exposure is kept exactly when it's good and has both references.
6. An exposure is rejected for want of a reference only if none that could still be taken would serve
   it, as the log stands. It's too late only if no putting off of planned changes, short or long,
   would save it. One that has no time would wait, be kept, or be rejected for its quality, if the
   planned changes were dropped.
7. Taking the references on the list leaves nothing waiting, even if each flat misses its listed
   angle by the slack. The list has only what's waited for, and never a dark that can't be finished
   by its deadline.
8. The text and the JSON warn of too few to compare on the same exposures.
9. Turning every image's angle, once it's rounded, by the same number of tenths changes no verdict
   or match.
10. In a file that's accepted, no row is hidden inside another row's cell. (README.md's limits give
    the one way that a header can swallow a row.)
11. The names of ignored columns never change the answer, so long as none has both a line break and
    a comma.

## Other rules
These are the ones that neither SPEC.md nor README.md gives.

### Input
- An image lasts from a microsecond to a day, and a sensor is from -273.1 to 200 °C. CSV is rounded to
  the microsecond, a tenth of a degree and a billionth of FWHM as it's read. A FWHM over 9.2 billion
  is refused.
- An angle's range is checked before it's rounded, so 360.04 is refused.
- In the rule that no cell holds both a line break and a comma, a lone CR is a line break too.
- Overlapping and unfinished images are accepted, so an exposure that's listed again under another id
  counts twice.
- Filters and targets match only if they're spelled alike, case included, since R and r are
  different filters. A blank one is a name like any other, so a blank `target` is used even if
  there's an `object`.

### Changes
- A change at the instant when an image starts is before it, and one at the instant when it ends is
  after it. A reference with a change that affects it in the middle serves nothing.
- A change at exactly now is already made, and isn't a plan.

### Verdicts
- An exposure with no stars, or an FWHM that's blank, 0 or NaN, is rejected and sets no benchmark.
- An exposure that's exactly at a limit passes.
- A comparison reaches across nights and angles, so adding exposures can change the verdict on
  earlier ones.

### The list
- It asks for one dark for each length and band of temperatures.
- In each filter, it asks for one flat for each band of angles, whatever the exposures' ages are. A
  band is at most twice as wide as the tolerance less the slack. Bands go once round, upward, from
  the angle after the widest gap, or the lowest such angle. Each takes all that it can. Its listed
  angle is halfway from its first to its last, rounded toward the first.
- Of requests that the same seconds wait for, flats come before darks, and go by their first exposure
  in the input. A flat's request names its exposures in input order.
