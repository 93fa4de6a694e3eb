import ./equipment { Part }
import ./samples { change, light }

fn group_sizes(exposures: [Exposure], log: [Change]) -> List<Int> {
  benchmarks(exposures, log, Limits {}).map(benchmark => Int(benchmark?.drawn_from else 0))
}

test "another filter, length or target is another cohort" {
  odd_one = each(light(10, "OIII"), light(10, length: 60), Exposure { ..light(10), target: "M31" })
  expect group_sizes([light(0), odd_one, light(20)], []) == [2, 1, 2]
}

test "any logged change begins a new setup" {
  expect group_sizes([light(0), light(10), light(5)], [change(10, each(Part.all))]) == [2, 1, 2]
}

test "a cohort reaches across nights and temperatures" {
  expect group_sizes([light(0), light(1440, temperature: 5)], []) == [2, 2]
}

test "an exposure with a change in the middle is compared with nothing" {
  expect group_sizes([light(0), light(8), light(9), light(20)], [change(10, :other)])
    == [1, 0, 0, 1]
}

test "each cohort has its own benchmark" {
  found = benchmarks([light(0, "L", stars: 5000), light(5, "Ha", stars: 300)], [], Limits {})
  expect found.map(benchmark => benchmark?.stars) == [some(5000), some(300)]
}
