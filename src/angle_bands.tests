fn listed(angles: [Angle], tolerance: AngleTolerance = 1) -> List<Angle> {
  found = listed_angles(angles, tolerance)
  angles.map(angle => found[angle])
}

test "no angles make no bands, and equal ones make one" {
  expect listed([]).is_empty()
  expect listed([359.9, 359.9], each(0, 1, 180)) == [359.9, 359.9]
}

test "a band is at most twice as wide as the tolerance less the slack" {
  expect listed([10, 11.6, 11.7]) == [10.8, 10.8, 11.7]
  expect listed([10, 11.2, 11.3], 0.7) == [10.6, 10.6, 11.3]
  expect listed([10, 10.1], 0) == [10, 10.1]
}

test "a band may cross 0, and its middle is rounded toward its first angle" {
  expect listed([0, 359.9]) == [359.9, 359.9]
  expect listed([0.2, 359.9]) == [0, 0]
}

test "of gaps that tie, the one before the lowest angle is where the bands begin" {
  expect listed([240, 120, 0], 80) == [240, 60, 60]
  expect listed([0, 100, 230], 100) == [50, 50, 230]
  expect listed([0, 130, 260], 100) == [0, 195, 195]
}

test "a band that's over half of the circle has its middle along the band" {
  expect listed([0, 90, 180, 270], 180) == [135, 135, 135, 135]
}
