test "lines are numbered from the origin, rising to the left of their direction" {
  flat = Lines(point(5.0, 1.0), 0.0, 2.0)
  expect flat.level(point(-40.0, 1.0), 0.0) == 0.0
  expect flat.level(point(3.0, 6.0), 0.0) == 2.5
  expect flat.position(point(3.0, 6.0)) == 3.0

  upright = Lines(point(5.0, 1.0), 90.0, 2.0)
  expect upright.level(point(8.0, 77.0), 0.0) == -1.5
  expect upright.position(point(8.0, 77.0)) == 77.0
}

test "angles that differ by half a turn give the same lines" {
  angle = each(0.0, 30.0, 90.0, 135.0)
  turns = each(-360.0, -180.0, 180.0, 720.0)
  expect Lines(point(1.0, 2.0), angle + turns, 1.0) == Lines(point(1.0, 2.0), angle, 1.0)
}

test "a point that misses a line only by rounding is on it" {
  expect Lines(point(0.0, 0.0), 0.0, 0.1).level(point(0.0, 0.3), 0.0) == 3.0
  expect Lines(point(0.0, 0.0), 45.0, 1.0).level(point(1e6, 1e6), 0.0) == 0.0
  expect Lines(point(0.0, 0.0), 0.0, 0.1).level(point(0.0, 0.3 + 1e-12), 0.0) > 3.0
}

test "a point that misses a line by no more than the slack is on it" {
  lines = Lines(point(0.0, 0.0), 0.0, 0.1)
  expect lines.level(point(0.0, 1e-11), 1e-11) == 0.0
  expect lines.level(point(0.0, 2e-11), 1e-11) > 0.0
}

test "map coordinates in meters are within reach of lines a centimeter apart" {
  expect Lines(point(0.0, 0.0), 20.0, 0.01).can_reach(point(500_000.0, 9_000_000.0))
  expect not Lines(point(0.0, 0.0), 20.0, 1.0).can_reach(point(0.0, -2e10))
  expect not Lines(point(2e10, 0.0), 20.0, 1.0).can_reach(point(0.0, 0.0))
}

test line_above {
  2.0  => 2
  2.1  => 3
  -0.5 => 0
  -1.0 => -1
}
