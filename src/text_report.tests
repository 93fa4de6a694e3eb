import ./nights/makers { make_night, make_policy, now_minute }
import ./quality { Limits }
import ./samples { dark_at, every_verdict, flat_at, light, minute }
import ./triage { triage }
import ./verdicts { Policy, Records }

// The report at minute 600, with single spaces between the columns.
fn lines_for(records: Records, policy: Policy = Policy {}) -> List<Text> {
  render(triage(records, minute(600), policy)).lines().map(line => line.words().list().join(" "))
}

test "each verdict is printed with its own reason, and each sum on its own line" {
  expect lines_for(every_verdict()) == [
    "exposure verdict dark flat note",
    "light 0 reject - - good, but it's too late to take its dark",
    "light 8 reject - - the equipment changed during it",
    "light 20 reject dark 100 - good, but it's too late to take its flat",
    "light 40 keep dark 100 flat 90",
    "light 45 keep dark 100 flat 90",
    "light 50 reject dark 100 flat 90 no stars measured",
    "light 55 reject dark 100 flat 90 no stars measured",
    "light 60 reject dark 100 flat 90 few stars: 90, benchmark 1000",
    "light 65 reject dark 100 flat 90 blurred: FWHM 7, benchmark 2",
    "light 70 awaiting calibration - - too few like it to compare",
    "",
    "kept 600 s",
    "rejected 2100 s",
    "waiting 0.000001 s",
    "total 2700.000001 s",
    "",
    "References to take:",
    "flat with no filter for 1 exposure, 0.000001 s before 2027-01-07T11:00:00Z",
    "dark of 0.000001 s at -10.0 °C for 1 exposure, 0.000001 s before 2027-01-07T12:00:00Z",
  ]
}

test "a group of two is too few to compare, and one of three isn't" {
  pair = Records { exposures: [light(0), light(5)], darks: [dark_at(100)], flats: [flat_at(90)] }
  expect lines_for(pair)[1] == "light 0 keep dark 100 flat 90 too few like it to compare"
  expect lines_for(Records { ..pair, exposures: pair.exposures + [light(10)] })[1]
    == "light 0 keep dark 100 flat 90"
}

test "an exposure that misses a fixed limit is told that limit" {
  alone = Records { exposures: [light(0, stars: 30, fwhm: some(6))] }
  expect lines_for(alone, Policy { quality: Limits { min_stars: 50 } })[1]
    == "light 0 reject - - few stars: 30, limit 50"
  expect lines_for(alone, Policy { quality: Limits { max_fwhm: some(4) } })[1]
    == "light 0 reject - - blurred: FWHM 6, limit 4"
}

// Reads a number that a note prints, in billionths.
fn figure(word: Str) -> i128 {
  number = word.trim_suffix(",").to_float() else panic("it's a number")
  (number * 1e9).round().to_int() else panic("it fits")
}

test "the two figures in a note are enough to reject the exposure" (seed: u64, policy_seed: u64) {
  policy = make_policy(policy_seed)
  limits = policy.quality
  report = triage(make_night(seed), minute(now_minute), policy)
  lines = render(report).lines()
  for at, each in report.assessments {
    if each.verdict is not :reject(:poor(:few_stars | :blurred)) { continue }
    words = lines[at + 1].words().list()
    [flaw, own, standard, bar] = words.last_items(4) else panic("a note has four words")
    expect match (flaw, standard) {
      ("stars:", "limit") => bar == "{limits.min_stars}" and figure(own) < figure(bar)
      ("stars:", "benchmark") => figure(own) * 100 < figure(bar) * limits.min_stars_percent
      ("FWHM", "limit") => limits.max_fwhm.map(widest => figure("{widest}")) == figure(bar)
        and figure(own) > figure(bar)
      ("FWHM", "benchmark") => figure(own) * 100 > figure(bar) * limits.max_fwhm_percent
      else => false
    }
  }
}

test "an empty list says so" {
  expect lines_for(Records { exposures: [] }).last() == "No references to take."
}
