# Reviews

## 2027-01-08, at a6ebf08

I found no wrong verdict, match or total on records that one telescope could produce. There's one
real slowness, and three small answers that README.md or NOTES.md rules out.

### What I tried
- 8,000 random nights through the built command, against a model of my own. They had ties, time
  zones, plans, unfinished images, angles round 0°, and every limit at its edge. Verdicts,
  references, near misses, warnings and totals all agreed. Taking each list at the last moment, off
  by the slack, left nothing waiting.
- Odd CSV (byte-order mark, line endings, quotes, control characters, the ends of each range, the
  years 0 and 9999), odd options, and files that were cut short, swapped, doubled, linked or piped.
- README.md's library example, and 500,000 generated calls of `triage`, printed as text and JSON
  unless they were refused. Nothing panicked.
- 300,000 exposures, with many flats, many darks or many changes.

### Bugs, worst first
In 2 to 4, `--now` is 2027-01-07T15:00:00Z.

1. **A large archive takes minutes if many darks can serve.** Run the command on these files:

       awk -v kind=dark -v count=6000 'BEGIN {
         print "id,time,seconds,filter,temperature,stars,fwhm" > "e.csv"
         print "id,kind,time,seconds,filter,temperature" > "r.csv"
         print "time,part" > "c.csv"
         split("L R G B Ha OIII", f, " ")
         for (n = 0; n < 300000; n++) print "e" n ",2026-01-02T00:00:00Z,60," f[n % 6 + 1] ",-10,800,2" > "e.csv"
         for (n = 0; n < count; n++) print "r" n "," kind ",2026-01-01T00:00:00Z,60," f[n % 6 + 1] ",-10" > "r.csv"
       }'

   It should take about 10 s, as README.md said of this size, and as it does with `kind=flat` (8 s).
   It took 54 s. With the images spread over 1,000 nights, 3,000 darks and 3,000 flats took 38 s,
   and 20 darks a night took 178 s. Anyone who lists single darks, and keeps one camera, could have
   that. One night's exposures are still quick.

2. **Two ignored columns with one name get the file refused.** Add `COMMENT,COMMENT`, as a FITS
   header can have, or `Note,note`, to a good sheet's columns. README.md says that other columns are
   ignored, so there should be a report. It exits with 1: "two columns have the same name, on line 1".

3. **An exposure is called too late for its flat, though putting off a plan saves it.** This needs a
   flat and an exposure to be under way at once. With `--max-flat-days 7`:

       id,time,seconds,filter,temperature,stars,fwhm
       a,2026-12-31T14:59:59Z,300,Ha,-10,300,2
       b,2027-01-01T00:00:00Z,300,Ha,-10,800,2
       u,2027-01-07T14:59:00Z,300,Ha,-10,800,2

       id,kind,time,seconds,filter,temperature
       d,dark,2027-01-06T12:00:00Z,300,,-10
       f,flat,2027-01-07T14:59:58Z,30,Ha,

       time,part
       2027-01-07T15:00:10Z,optics

   Only the plan cuts `f` short, so by README.md's rule for the limit, `a` has no time for its flat.
   By rule 10 it isn't too late, since it's kept if the change is put off to 15:00:30. The program
   says "too late to take its flat". If the plan is dropped, `a` is poor beside `u`, but README.md
   and NOTES.md made that an exception only for darks.

4. **A dark that misses by a quarter of the tolerance may not serve.** With `--dark-tolerance 1`,
   exposures at -10.9 and -9.3 °C get one listed dark, at -10.1. NOTES.md says that one at -10.35
   still serves, so both should be kept. The warmer is left waiting. README.md rounds the quarter
   down to a tenth, and the program meets that, so the fault may be in NOTES.md's wording.

### For the owner to decide
I saw each of these. They're known or look deliberate, but could cost a user, the likeliest first.

- **Should the note say when the limit on days is the cause?** With `--max-flat-days 7`, an 18-day-old
  exposure whose flat is 8 days older is "too late to take its flat", in the same words and JSON as
  after a change to the optics. Raising the limit keeps it, but someone who deletes by the verdict
  loses it. So it is for an exposure with an angle whose only flat has none, after a change.
- **Should mostly cloudy groups get a warning?** Three cloudy exposures with 25 hot pixels (FWHM 0.8)
  are kept with no note, and a clear one with 800 stars (FWHM 2) is rejected as blurred.
- **Should a missing `target` or `angle` column get a warning?** With targets under `name`, a galaxy
  is rejected for having fewer stars than a nebula. With angles under `rotator`, a flat at 0° serves
  an exposure at 90°.
- **Should a plan be told from a change that was made?** A plan that slipped, and is still in the log,
  makes good exposures too late once its time passes. An unfinished exposure that a plan would cut
  short is rejected with "the equipment changed during it", though nothing has changed yet.
- **Should the list say when it can't be done?** It asks for 540 s of darks with 300 s left. One
  exposure that's exactly N days old makes a shared flat due "before" now, though last night's
  exposures could use it for days yet.
- **Should a last line with no line ending get a warning?** A file that's cut inside its last number
  is read: FWHM 12.5 becomes 1, and a blurred exposure is kept.
- **Should the same exposure under two ids be refused?** Its seconds count twice.
