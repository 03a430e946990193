import ./geometry { point }
import ./shapes { boundary_of, diamond, points, rectangle, unit_lines }

test "crossings come in order around the ring" {
  found = find_crossings(boundary_of(points([(0, 0), (4, 0), (0, 2)])), unit_lines())
  expect found.map(each => each.point) == points([(4, 0), (2, 1), (0, 1), (0, 0)])
  expect found.map(each => (each.line, each.edge)) == [(0, 1), (1, 1), (1, 2), (0, 2)]
  expect found.map(each => each.fraction) == [0.0, 0.5, 0.5, 1.0]
  expect found.map(each => each.is_rising) == [true, true, false, false]
}

test "a corner on a line is crossed once if the ring passes through, and else twice or never" {
  found = find_crossings(boundary_of(diamond(0.0, 1.0, 1.0)), unit_lines())
  expect found.map(each => each.point) == points([(0, 0), (1, 1), (-1, 1), (0, 0)])
}

test "an edge has the same crossings whichever way its ring runs" (degrees: u8) {
  corners = [point(0.1, 0.2), point(7.3, 1.9), point(2.7, 8.1)]
  lines = Lines(point(0.3, 0.4), F64(degrees), 0.7)
  forward = find_crossings(boundary_of(corners), lines).map(each => (each.point.x, each.point.y))
  backward = find_crossings(boundary_of(corners.reversed()), lines)
  expect backward.map(each => (each.point.x, each.point.y)).sorted() == forward.sorted()
}

test "a hole is crossed only by the lines that cross the outline" {
  boundary = boundary_of(rectangle(0.0, 0.0, 4.0, 2.0), [rectangle(1.0, -1e9, 2.0, 1e9)])
  expect find_crossings(boundary, unit_lines()).size == 8
}
