# Reviews

## 2027-01-08, at a6ebf08

I found no wrong verdict, match or total on records that one telescope could produce. There's one
real slowness, and three small answers that README.md or NOTES.md rules out.

### What I tried
- 8,000 random nights through the built command, against a model of my own. They had ties, time
  zones, plans, unfinished images, angles round 0°, and every limit at its edge. Verdicts,
  references, near misses, warnings and totals all agreed. Taking each list at the last moment, off
  by the slack, left nothing waiting.
- Odd CSV (byte-order mark, line endings, quotes, control characters, the ends of each range, the
  years 0 and 9999), odd options, and files that were cut short, swapped, doubled, linked or piped.
- README.md's library example, and 500,000 generated calls of `triage`, printed as text and JSON
  unless they were refused. Nothing panicked.
- 300,000 exposures, with many flats, many darks or many changes.

### Bugs, worst first
In 2 to 4, `--now` is 2027-01-07T15:00:00Z.

1. **A large archive takes minutes if many darks can serve.** Run the command on these files:

       awk -v kind=dark -v count=6000 'BEGIN {
         print "id,time,seconds,filter,temperature,stars,fwhm" > "e.csv"
         print "id,kind,time,seconds,filter,temperature" > "r.csv"
         print "time,part" > "c.csv"
         split("L R G B Ha OIII", f, " ")
         for (n = 0; n < 300000; n++) print "e" n ",2026-01-02T00:00:00Z,60," f[n % 6 + 1] ",-10,800,2" > "e.csv"
         for (n = 0; n < count; n++) print "r" n "," kind ",2026-01-01T00:00:00Z,60," f[n % 6 + 1] ",-10" > "r.csv"
       }'

   It should take about 10 s, as README.md said of this size, and as it does with `kind=flat` (8 s).
   It took 54 s. With the images spread over 1,000 nights, 3,000 darks and 3,000 flats took 38 s,
   and 20 darks a night took 178 s. Anyone who lists single darks, and keeps one camera, could have
   that. One night's exposures are still quick.

2. **Two ignored columns with one name get the file refused.** Add `COMMENT,COMMENT`, as a FITS
   header can have, or `Note,note`, to a good sheet's columns. README.md says that other columns are
   ignored, so there should be a report. It exits with 1: "two columns have the same name, on line 1".

3. **An exposure is called too late for its flat, though putting off a plan saves it.** This needs a
   flat and an exposure to be under way at once. With `--max-flat-days 7`:

       id,time,seconds,filter,temperature,stars,fwhm
       a,2026-12-31T14:59:59Z,300,Ha,-10,300,2
       b,2027-01-01T00:00:00Z,300,Ha,-10,800,2
       u,2027-01-07T14:59:00Z,300,Ha,-10,800,2

       id,kind,time,seconds,filter,temperature
       d,dark,2027-01-06T12:00:00Z,300,,-10
       f,flat,2027-01-07T14:59:58Z,30,Ha,

       time,part
       2027-01-07T15:00:10Z,optics

   Only the plan cuts `f` short, so by README.md's rule for the limit, `a` has no time for its flat.
   By rule 10 it isn't too late, since it's kept if the change is put off to 15:00:30. The program
   says "too late to take its flat". If the plan is dropped, `a` is poor beside `u`, but README.md
   and NOTES.md made that an exception only for darks.

4. **A dark that misses by a quarter of the tolerance may not serve.** With `--dark-tolerance 1`,
   exposures at -10.9 and -9.3 °C get one listed dark, at -10.1. NOTES.md says that one at -10.35
   still serves, so both should be kept. The warmer is left waiting. README.md rounds the quarter
   down to a tenth, and the program meets that, so the fault may be in NOTES.md's wording.

### For the owner to decide
I saw each of these. They're known or look deliberate, but could cost a user, the likeliest first.

- **Should the note say when the limit on days is the cause?** With `--max-flat-days 7`, an 18-day-old
  exposure whose flat is 8 days older is "too late to take its flat", in the same words and JSON as
  after a change to the optics. Raising the limit keeps it, but someone who deletes by the verdict
  loses it. So it is for an exposure with an angle whose only flat has none, after a change.
- **Should mostly cloudy groups get a warning?** Three cloudy exposures with 25 hot pixels (FWHM 0.8)
  are kept with no note, and a clear one with 800 stars (FWHM 2) is rejected as blurred.
- **Should a missing `target` or `angle` column get a warning?** With targets under `name`, a galaxy
  is rejected for having fewer stars than a nebula. With angles under `rotator`, a flat at 0° serves
  an exposure at 90°.
- **Should a plan be told from a change that was made?** A plan that slipped, and is still in the log,
  makes good exposures too late once its time passes. An unfinished exposure that a plan would cut
  short is rejected with "the equipment changed during it", though nothing has changed yet.
- **Should the list say when it can't be done?** It asks for 540 s of darks with 300 s left. One
  exposure that's exactly N days old makes a shared flat due "before" now, though last night's
  exposures could use it for days yet.
- **Should a last line with no line ending get a warning?** A file that's cut inside its last number
  is read: FWHM 12.5 becomes 1, and a blurred exposure is kept.
- **Should the same exposure under two ids be refused?** Its seconds count twice.

## 2027-01-08, a second review, at 3cab136

I found one small bug, which is a contrived relative of 3 above. The questions for the owner are
likelier to matter. No code has changed since the first review, so its findings are still open.

### What I tried
- Using the library from another project.
- Sheets as spreadsheets, capture programs and people write them: ditto and inch marks, blank and
  short rows, other encodings, stand-ins for no reading, and a dozen forms of time.
- 3,000 random nights, each written plainly and again with shuffled, quoted and padded columns, and
  notes that look like rows. The two reports always agreed. 9,000 damaged copies caused no panic.
- The gaps in README.md and NOTES.md that the first review didn't list, small groups, two plans at
  once, and a full or closed output.
- 300,000 exposures that all wait, or each have their own length, target or filter (under 2 s). With
  6,000 flats at other angles, 5,000 changes, a plan and a limit on days, they took 21 s.

### Bugs
`--now` is 2027-01-07T15:00:00Z, here and below.

1. **An exposure is called too late for its dark, though putting off every plan saves it.** This needs
   two plans, and an exposure that's under way:

       id,time,seconds,filter,temperature,stars,fwhm
       a,2027-01-07T02:00:00Z,300,Ha,-10,300,2
       b,2027-01-07T03:00:00Z,300,Ha,-10,800,2
       u,2027-01-07T14:59:50Z,300,Ha,-10,800,2

       id,kind,time,seconds,filter,temperature
       f,flat,2027-01-06T12:30:00Z,3,Ha,

       time,part
       2027-01-07T15:00:10Z,other
       2027-01-07T15:01:40Z,camera

   By rule 10, `a` isn't too late. With both plans put off by 4 minutes it waits, and with a dark
   that's begun now in place of `u`, it's kept. The program says "too late to take its dark". That
   follows NOTES.md's exception, since `a` is poor if the plans are dropped, so the exception and
   rule 10 disagree. README.md warns that a short delay may save it only "for a flat".

### For the owner to decide
I saw each of these. They're known or look deliberate, but could cost a user, the likeliest first.

- **Should another project be able to use the library?** SPEC.md asks for a library, but
  `stet add DIR ranch/triage` refuses both the project ("The source has no `triage.stet`") and its
  src/ ("nothing in it could be imported"). An import by path is refused too. It works only from a
  file in src/, as README.md shows, or by copying the source files.
- **Should "too late" name a reference that only just fails to match?** After a change, exposures in
  `HA` are too late for their flat beside one in `Ha`. Those of 300.001 s are too late for their dark
  beside one of 300 s, and so is one at -7.9 °C beside one at -10. An edit or an option would keep
  each, but the note reads as if it were lost. Only an angle gets a near miss.
- **Should a group of six need three good exposures?** Of two at FWHM 2 and four at FWHM 6, all six
  are kept with no note. So are two with 800 stars and four with 60. README.md warns only of a group
  that's "nearly all bad", and doesn't say that its quarter is rounded toward the worse end.
- **Should blurred exposures have a say in the stars' benchmark?** Trailing or noise can inflate a
  count. Three exposures with 1,700 stars at FWHM 8 are kept with no note, and get five with 800 at
  FWHM 2 rejected for few stars. `--max-fwhm 5` reverses all eight verdicts.
- **Should a comparison across nights be pointed out?** Four exposures with 380 stars are kept. Add
  three with 800 from a darker night, and all four are rejected, with no hint of the other night.
- **Should a blank `target` give way to `object`?** With both columns, and `target` left empty, M81's
  exposures (300 stars) are rejected beside M42's (2,000), with no warning.
- **Should a cell that no verdict needs get the whole night refused?** A flat's temperature of -999 or
  NaN does, though README.md says that the column is for a dark. So do a blank `stars`, where a blank
  `fwhm` only rejects that exposure, and a Latin-1 `°` or a bare `2"` in an ignored note.
- **Should the report say which changes it read?** This log is valid CSV, in which the two ditto marks
  quote the last row. So the change to the optics is lost without a word, and a flat from before it
  serves exposures after it. The same happens if its year is mistyped as 2072.

      time,part,note
      2027-01-01T20:00:00Z,other,service
      2027-01-01T21:00:00Z,other,"
      2027-01-06T20:00:00Z,optics,"
