# Usable telescope exposures

After a night on a remote telescope you may have hundreds of exposures, and need to know which are
usable. This program sorts them into **keep**, **reject** and **awaiting calibration**, and lists
the calibration images that you still have to take. It's a Stet library with a small command. It
reads lists of your images, and never opens, moves or deletes an image.

These are the words that it uses:

- An **exposure** is one picture of the sky.
- Its **FWHM** (full width at half maximum) is how wide its stars look, so smaller is sharper. Cloud
  lowers an exposure's count of stars, and blur raises its FWHM.
- A **dark** is an image taken with no light, which shows the camera's own signal.
- A **flat** is an evenly lit image, which shows dust and dim corners.
- Darks and flats are **references**. An exposure needs one of each to be *calibrated*, that is, to
  have those faults removed. A reference that fits an exposure is said to *serve* it.
- A **change** is work on the equipment, such as cleaning a lens. A reference can't serve across a
  change that affects it. A change that's logged for later than now is a **plan**.

## Running it

The command takes three CSV files, which list your exposures, your references and your changes. To
try it on the ones in example/, run this from the project's top:

```console
stet build
tmp/main example/exposures.csv example/references.csv example/changes.csv --now 2027-01-07T15:00:00Z
```

It prints this report:

```report
exposure  verdict               dark      flat     note
ha-1      keep                  dark-300  flat-ha
ha-2      keep                  dark-300  flat-ha
ha-3      reject                dark-300  flat-ha  blurred: FWHM 4, benchmark 2.2
ha-4      reject                dark-300  flat-ha  few stars: 150, benchmark 805
oiii-1    reject                dark-300  -        good, but it's too late to take its flat
ha-5      awaiting calibration  dark-300  -
ha-6      awaiting calibration  dark-300  -
ha-7      awaiting calibration  dark-300  -
l-1       awaiting calibration  -         flat-l   too few like it to compare

kept         600 s
rejected     900 s
waiting    960.5 s
total     2460.5 s

References to take:
flat in Ha                 for 3 exposures, 900 s  before 2027-01-09T20:00:00Z
dark of 60.5 s at -5.0 °C  for 1 exposure, 60.5 s
```

Two exposures are good and have both references, so they're kept. Two are much worse than the others
like them. `oiii-1` is good, but the optics were changed before its flat was taken. The last four
will be kept once you take the two references at the bottom, and the flat is due before a cleaning
that's planned.

On your own files, leave out `--now` to use the clock, and add `--json` if a script will read the
report. The command exits with 1 for a mistake in the data, 2 for a wrong option or an unreadable
file, and 3 if output was lost.

**Before you delete an exposure that's too late for a reference,** check the log of changes, and see
whether an older reference, a wider tolerance or a higher `--max-flat-days` would save it. The
program knows only what you give it, and takes each plan to happen on time.

## Your files

Each file begins with a header line. Its columns may be in any order and any case, and others are
ignored.

| File | Columns |
|-|-|
| exposures | `id`, `time`, `seconds`, `filter`, `temperature` (°C), `stars`, `fwhm`, and optionally `target` and `angle` |
| references | `id`, `kind` (`dark` or `flat`), `time`, `seconds`, `filter` (for a flat), `temperature` (for a dark), and optionally `angle` |
| changes | `time`, `part` |

An image's `time` is when it started, with `Z` or an offset, and `seconds` is the length that you
asked the camera for. `fwhm` may be in any one unit. A reference is usually a stacked master. The
whole input is refused if two images share an `id`, or if one starts later than now.

`target` is what you pointed at. If there's no such column, one called `object` is read in its place.
With neither, all exposures count as one target, so a galaxy's may be rejected for having fewer stars
than a nebula's. `angle` is only for [a camera on a rotator](#a-rotator).

A change's `part` is one of these:

| `part` | For | Ends the use of |
|-|-|-|
| `optics` | a lens, a reducer or a new filter, cleaning, collimating, or turning the camera by hand | flats |
| `camera` | another camera, gain, offset or binning | flats and darks |
| `other` | the mount, the guider or anything else | neither |

## How it decides

1. **It compares like with like.** Exposures are *comparable* if they have the same filter, target
   and length, with no change of any kind between them. Their *benchmark* is the star count a quarter
   of the way down from the best, and likewise the FWHM, among those with enough stars.
2. **It rejects the poor ones.** An exposure is rejected if the equipment changed during it, if it has
   no stars, or if it has too few stars or too wide an FWHM for the limits below. The rest are *good*.
3. **It finds each exposure's references.** Its flat is the nearest in time of those with the same
   filter. Its dark has the same length, and is the nearest in temperature within the tolerance, and
   then in time. In a tie, the lower id is used. Either may be taken before or after the exposure,
   but not across a change that ends its use.
4. **It keeps a good exposure that has both.** If what it lacks can still be taken, the exposure is
   awaiting calibration. Otherwise it would wait forever, so it's rejected. It's *too late* for its
   dark, or else for its flat, if a change that's already made rules that out. If the reference turns
   up later and you add it, the exposure is kept.
5. **It lists the references to take,** beginning with the one that the most seconds wait for. A
   deadline ("before …") is the first planned change that would spoil the reference, which has to be
   finished by then.

You can move each limit, and `--help` lists them too:

| Option | What it limits | Default |
|-|-|-|
| `--min-stars-percent` | the fewest stars, as a share of the benchmark's | 50 |
| `--max-fwhm-percent` | the widest FWHM, as a share of the benchmark's | 150 |
| `--min-stars` | the fewest stars, whatever the benchmark is | 20 |
| `--max-fwhm` | the widest FWHM, whatever the benchmark is | no limit |
| `--dark-tolerance` | how far a dark's temperature may be from its exposure's | 2 °C |
| `--angle-tolerance` | how far a flat's angle may be from its exposure's | 1° |
| `--max-flat-days` | how many days a flat may be from its exposure | no limit |

`--min-stars` and `--max-fwhm` are the *fixed limits*. They help where a group is nearly all bad, and
so has a bad benchmark, or is too small to have anything to go by. An exposure that misses either is
rejected, and has no say in the benchmark.

## Limits of today's program

- **A small group needs several good exposures to catch the poor ones.** The benchmark's quarter is
  rounded toward the worse end, so a group of six needs three. If two exposures have 800 stars and
  four have 100, all six are kept. With three of each, the poor three are rejected.
- **Blurred exposures can get sharp ones rejected,** if noise or trailing has inflated their star
  counts. Three blurred exposures with 1,700 stars set a benchmark that four sharper ones with about
  800 miss. Set `--max-fwhm` to prevent that, since an exposure that's over it has no say in the
  benchmark.
- **Two stray quotes can lose a file's only row.** If the header ends with a lone `"` and that row
  begins with one, the row is read as more column names, and the file as having no rows.

## Less common cases

You can skip these until you meet one. NOTES.md has the finest points, such as how numbers are
rounded.

### Cloud and small groups
On a cloudy night, a camera's hot pixels can pass for sharp stars, and get the clear exposures
rejected as blurred. That's why `--min-stars` is 20. Raise it for a camera with more hot pixels, lower
it for a sparse field, or set it to 0 to turn it off.

A kept or waiting exposure gets the note "too few like it to compare" if two or fewer had a say in its
benchmark's FWHM. In JSON, just those entries have `"too_few_to_compare":true`.

### A plan that's too soon
If only a planned change to the camera keeps a dark from being finished, the exposure is rejected as
having *no time* for its dark (`no_time_for_dark` in JSON), and the note names the first such change.
Put that off in the log, and run the command again. The exposure may then be found poor, beside an
unfinished one that the plan would have cut short.

### A rotator
`angle` is the rotator's mechanical position, from -360 to 360 degrees, or blank for none. It's
rounded to a tenth and taken round the circle, so -10 is 350. A dark's is checked, but has no effect.
Don't log a rotator's turns as changes, since it can be turned back for a flat.

A flat serves only if its angle is within `--angle-tolerance` of the exposure's, the short way
round, or if neither has one. The tolerance is from 0 to 180, in tenths. Of the flats that serve,
the nearest in time is still chosen. **An image with an angle never matches one without.** So if you
give your exposures angles, give your flats theirs too, or good exposures may be rejected as too
late for a flat.

If an exposure is too late for its flat, and a wider tolerance would let one serve it, the note names
the closest in angle, as in "(f1 is 2.5° off)". That's a *near miss*, and just those JSON entries end
with `"closest_flat":"f1"`.

In each filter, the list asks for a flat for the exposures with no angle, and one for each band of
close angles, as in "flat in Ha at 90.0°" (`"angle":90.0` in JSON). The rotator may miss that by the
*slack*, which is a quarter of the tolerance, rounded down to a tenth. So by default the slack is
0.2°, and a band is at most 1.6° wide.

### Flats that go stale
`--max-flat-days N` lets a flat serve only if it and the exposure started at most N days apart,
whichever came first. N is a whole number from 1 to 36500, and a day is 24 hours. A flat that's beyond
the limit is never named, even for a rejected exposure or as a near miss. Darks have no such limit.

A listed flat has to be begun within N days of the oldest exposure that waits for it, so its
deadline is that time if no plan comes sooner. A good exposure that has no flat and is over N days
old is too late for one, since a new flat wouldn't serve it. Raise the limit to get it back. But if
a flat that would serve it is being taken now, and only a planned change would cut that short, it
has *no time* for its flat instead (`no_time_for_flat` in JSON), and the note names the change to
put off.

### Repeated columns and stray quotes
Ignored columns may share a name, but a file that repeats a column that's read from it is refused.

No cell may hold both a line break and a comma, even in the header or an ignored column. Two stray
quotes, such as ditto marks, can hide a row in such a cell, so the file is refused, with the line
where that cell's row begins. A quoted cell may have either one alone.

## The library

The library's `triage` does the command's job. It takes plain values and the time, and uses no files
or clock, so it needs no grants. To use it in a new project, run this with `$LIBRARY` set to the
folder that holds this README.md:

```sh
stet new night tool empty
cd night
stet add "$LIBRARY" ranch/triage
```

Put this in src/main.stet:

```stet
import time
import ranch/triage { Limits, Policy, Records, read_exposures, read_log, read_references, triage }

const exposure_sheet = """
  id,time,seconds,filter,temperature,stars,fwhm
  a,2027-01-07T01:00:00Z,300,Ha,-10,800,2
  b,2027-01-07T02:00:00Z,300,OIII,-10,700,2.1
  """

const reference_sheet = """
  id,kind,time,seconds,filter,temperature
  d,dark,2027-01-06T12:00:00Z,300,,-10
  f,flat,2027-01-06T12:30:00Z,3,Ha,
  """

fn main() {
  references = read_references(reference_sheet)
  records = Records {
    exposures: read_exposures(exposure_sheet),
    darks: references.darks,
    flats: references.flats,
    log: read_log("time,part\n2027-01-05T20:00:00Z,optics"),
  }

  policy = Policy {
    quality: Limits {
      min_stars_percent: 60,
      max_fwhm_percent: 140,
      min_stars: 30,
      max_fwhm: some(5),
    },
    dark_tolerance: 1.5,
    angle_tolerance: 0.5,
    max_flat_days: some(30),
  }

  now = time.parse("2027-01-07T15:00:00Z") else panic("it's a valid time")  // Or use Clock.now().
  report = triage(records, now, policy)
  for each in report.assessments { Console.print("{each.exposure.id}: {each.verdict}") }
  for request in report.requests {
    if request.wanted is :flat(filter, _) { Console.print("take a flat in {filter}") }
  }

  Console.print("kept {report.totals.kept} of {report.totals.total} s")
}
```

Then `stet run` prints:

```text
a: keep
b: awaiting_calibration
take a flat in OIII
kept 300.000000 of 600.000000 s
```

That sets every limit. Leave any out, or the whole `Policy`, to get the defaults. triage.stet, at the
top of this project, lists all that you can import.

- `read_exposures`, `read_references` and `read_log` take a sheet's text, and fail where the command
  would refuse it. You can build an `Exposure`, a `Dark`, a `Flat` or a `Change` yourself too. An
  `angle` is from 0 to 359.9, and `on_circle` makes one from any number of degrees.
- A `Report` has `assessments`, `totals`, `requests` and the `policy`. `to_text` and `to_json` write
  it as the command does.
- An `Assessment` has its `exposure`, `verdict`, `benchmark`, `dark` and `flat`. Its `closest_flat` is
  the near miss, and `has_too_few_to_compare()` says whether the report warns of that.
- A `Request` has what's `wanted`, the `exposure_ids` and `seconds` that wait for it, and any
  `deadline`.

## What's proved, and what's only tested

The compiler has proved the main rules for every input: that no reference serves across a change that
affects it, that only comparable exposures are compared, that each verdict follows the rules above,
and that the seconds add up. Reading the files and printing the report are only tested.

In full, it's proved that `triage` accepts records exactly when no two images share an id and none
starts in the future, and that its only panic is the check that a sum of seconds fits in 292,000
years. These are proved too, for any limits that you set:

- **Flats.** A flat has its exposure's filter, and never serves across a change to the optics or the
  camera. Their angles are within the tolerance, or neither has one. With a limit on days, they
  started at most that far apart.
- **Darks.** A dark has its exposure's length and a temperature within the tolerance, and never
  serves across a change to the camera.
- **The choice.** If any flat or dark can serve, the nearest is chosen, and in a tie the one with the
  lower id.
- **Turning.** Turning every image's rounded angle by the same number of tenths changes no verdict,
  and no exposure's dark or flat.
- **Near misses.** One is named exactly when an exposure with an angle is too late for its flat, and
  a tolerance of 180° would let one serve, within any limit on days. It's the closest of those in
  angle, then time, then id.
- **Comparison.** An exposure's benchmark is drawn, as described above, from just the comparable
  exposures that were measured and are within the fixed limits. If there are any, at least one is
  good enough to pass. The count of those that had a say in its FWHM is right. If an exposure is
  rejected for its quality, so is each comparable one that has no more stars and is no sharper.
- **Verdicts.** Each exposure has one verdict, with the reason that the rules above give. It's kept
  exactly when it's good and has both references. It waits exactly when it's good, lacks a
  reference, and each that it lacks can still be taken.
- **Too late, or no time.** If an exposure is rejected for want of a dark or a flat, none that's on
  record can serve it, and nor could any that's begun from now on. One that's too late would still
  be rejected if any of the planned changes were put off, by any time, or dropped. If they were all
  dropped, one that has no time would wait, be kept, or be rejected for its quality. A "no time"
  reason names the first planned change that would spoil that kind of reference.
- **Seconds.** Kept, rejected and waiting seconds are each the length of the exposures with that
  verdict, and add up exactly to the length of them all.
- **The list.** It asks for every reference that an exposure waits for, and names only exposures that
  wait for it. Requests are in order of their seconds, most first.
- **Deadlines.** Each is the first planned change that would spoil the reference. With a limit of N
  days, a flat's is N days after the oldest exposure that waits for it started, if that's sooner. No
  deadline is in the past, and a dark that's begun now would be finished in time.
- **Taking the list.** If you finish each listed reference by its deadline and change nothing else,
  the next report keeps all that waited or was kept, and nothing waits. A flat need only be begun by
  its deadline, if no planned change cuts it short. It may miss its angle by the slack, and a dark
  its temperature by a quarter of the tolerance, rounded down to a tenth of a degree.

The claims are on `triage` in src/triage.stet, but those that compare two reports are in
src/proved.stet. They stop here:

- They hold for the records and limits that you gave. A change that wasn't logged is unknown to
  them, and a planned one is taken to happen on time. Hence the warning above about deleting.
- "No time" doesn't promise that some delay would save the exposure, or say how long a delay it needs.
- There's time for each listed reference alone, and not always for all of them in a row. A flat has
  no set length, so any time before its deadline counts as enough. With a limit of N days, an
  exposure that's exactly that old still waits, though its flat has to be begun that instant.
- They begin with the values that `triage` is given, and end with the report that it returns. They
  say nothing of time or memory.

These are only tested:

- **The list's details** are tested on generated nights and limits. A request's seconds are the length
  of the exposures that it names, no exposure is named twice for one kind of reference, and no one
  dark could stand in for two that are listed. A slow model checks where the bands of angles begin and
  end, their listed angles, and the order of tied requests and of the exposures that a flat's names.
- **What's printed** is tested on those nights too. The model checks the near misses in the text and
  the JSON, and which exposures they and the library call too few to compare. It checks verdicts,
  benchmarks and references as well. The figures that are printed for a poor exposure are checked
  against the limits.
- **Three things that should make no difference** are tried on those nights. The order of the input
  changes no verdict or match. By default, any number of exposures with under 20 stars change nothing
  for the others. A limit on days that no image reaches changes no verdict or match, and no listed
  reference but for its deadline.
- **Generated sheets** test which column is read as the target, that ignored columns change nothing,
  and that a sheet with stray quotes in a column of notes is refused or loses no row, but for the one
  limit above.
- **Examples** test the default limits, which image a refusal names, reading CSV and rounding its
  numbers, the options, the exit codes, and printing text and JSON. Scripts run both of this page's
  examples, and one reads each part of a report from a new project.
- **Large archives** are tested by scripts. Two check the totals and the list for 300,000 exposures
  with 6,000 references, one with no angles and one with every angle, which also tries a limit on
  days. Measured by hand, each run takes 4 to 7 seconds, with about 250 and 340 MB. A third checks
  that 6,000 darks that can all serve are chosen from rightly, and take about as long as flats at
  most, on one night or spread over 1,000. They take 1 to 2 seconds, and as many flats with no changes
  take about 10, since that time grows with exposures times flats. All of those exposures wait, which
  takes nearly 500 MB. One night takes a hundredth of a second.

The ranges of lengths, temperatures, angles and limits are checked at run time, as they're read.
