import ./samples { change, dark_at, day, flat_at, light, minute }
import ./triage { triage }
import ./verdicts { Policy, Records }

fn requests(records: Records) -> List<Request> { triage(records, minute(600)).requests }

test "one flat is asked for in each filter, and the one that most seconds wait for is first" {
  exposures = [light(0, "SII"), light(5, "OIII"), light(10, "OIII"), light(15, "Ha")]
  expect requests(Records { exposures, darks: [dark_at(100)], flats: [flat_at(90)] }) == [
    Request {
      wanted: :flat("OIII", none),
      exposure_ids: ["light 5", "light 10"],
      seconds: 600,
      deadline: none,
    },
    Request { wanted: :flat("SII", none), exposure_ids: ["light 0"], seconds: 300, deadline: none },
  ]
}

test "one dark is asked for at each length and each band of temperatures" {
  exposures = [
    light(0, temperature: -8.5),
    light(5, temperature: -11.5),
    light(10, temperature: -8.4),
    light(15, length: 60),
  ]

  expect requests(Records { exposures, flats: [flat_at(90)] }).map(each => each.wanted)
    == [:dark(300, -10), :dark(300, -8.4), :dark(60, -10)]
}

test "nothing is asked for on behalf of a rejected exposure" {
  expect requests(Records { exposures: [light(0, stars: 0)] }).is_empty()

  // A dark could still be taken, but it would be no use without the flat.
  expect requests(Records { exposures: [light(0)], log: [change(50, :optics)] }).is_empty()
}

test "a planned change is the deadline for the references that it affects" {
  log = [change(900, :camera), change(700, :other), change(800, :optics)]
  expect requests(Records { exposures: [light(0)], log }).map(each => (each.wanted, each.deadline))
    == [(:flat("Ha", none), some(minute(800))), (:dark(300, -10), some(minute(900)))]
}

test "a dark of 600 s isn't asked for when the camera is to be changed in 60 s" {
  exposures = [light(0, length: 600), light(20, length: 60)]
  records = Records { exposures, flats: [flat_at(90)], log: [change(601, :camera)] }
  expect requests(records) == [
    Request {
      wanted: :dark(60, -10),
      exposure_ids: ["light 20"],
      seconds: 60,
      deadline: minute(601),
    },
  ]
}

test "tied flats go by their first exposures, even across filters, and before darks" {
  exposures = [
    light(0, "Ha", angle: some(90)),
    light(5, "L", temperature: 0, angle: some(90.4)),
    light(10, "Ha", temperature: 10),
    light(15, "Ha", temperature: 20, angle: some(30)),
  ]

  expect requests(Records { exposures }).map(each => each.wanted)[..5] == [
    :flat("Ha", some(90)),
    :flat("L", some(90.4)),
    :flat("Ha", none),
    :flat("Ha", some(30)),
    :dark(300, -10),
  ]
}

// The deadlines for a flat in Ha, a flat in L and a dark, with flats that are good for two days.
fn deadlines(log: [Change]) -> List<Moment?> {
  exposures = [light(20), light(10), light(30), light(0, stars: 0), light(40, "L")]
  triage(Records { exposures, log }, minute(600), Policy { max_flat_days: some(2) }).requests
    .sorted_by(each => each.wanted is :dark(_, _))
    .map(each => each.deadline)
}

test "a flat is due when the oldest exposure that waits for it would be too old, or at a plan" {
  expect deadlines([]) == [minute(2 * day + 10), minute(2 * day + 40), none]
  expect deadlines([change(2 * day + 25, :camera)])
    == [minute(2 * day + 10), minute(2 * day + 25), minute(2 * day + 25)]
}

test "a flat that's begun at its deadline serves, even if that's now, and a later one doesn't" {
  policy = Policy { max_flat_days: some(1) }
  var records = Records { exposures: [light(0)], darks: [dark_at(9)] }
  expect triage(records, minute(day), policy).requests.map(each => each.deadline) == [minute(day)]

  records.flats.push(flat_at(day + 1))
  expect triage(records, minute(2 * day), policy).totals.rejected == 300

  records.flats.push(flat_at(day))
  expect triage(records, minute(2 * day), policy).totals.kept == 300
}
