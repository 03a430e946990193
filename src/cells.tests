import ./contacts { find_contacts }
import ./geometry { Point }
import ./shapes { boundary_of, diamond, points, rectangle, unit_lines }

fn cells_in(outline: [Point], holes: [List<Point>] = []) -> List<Size> {
  boundary = boundary_of(outline, holes)
  strokes = Strokes.of(boundary, unit_lines())
  find_cells(strokes, Links.of(strokes, find_contacts(boundary)))
}

test "a shape that never splits is one cell, however it leans" {
  expect cells_in(diamond(0.0, 2.0, 2.0)) == [0, 0, 0]
  expect cells_in(points([(0, 0), (1, 0), (31, 3), (30, 3)])) == [0, 0, 0]
}

test "a hole has a cell below it, one on each side and one above" {
  found = cells_in(rectangle(0.0, 0.0, 9.0, 6.0), [rectangle(3.0, 1.5, 5.0, 3.5)])
  expect found == [0, 0, 1, 2, 1, 2, 3, 3]
}

test "a hole that no line passes through splits nothing" {
  expect cells_in(rectangle(0.0, 0.0, 9.0, 3.0), [diamond(4.0, 1.25, 0.25)]) == [0, 0, 0]
}

test "each arm of a U is a cell" {
  u = points([(0, 0), (6, 0), (6, 4), (4, 4), (4, 2), (2, 2), (2, 4), (0, 4)])
  expect cells_in(u) == [0, 0, 1, 2, 1, 2]
}

test "a cell ends where a hole blocks its edge" {
  found = cells_in(rectangle(0.0, 0.0, 9.0, 4.0), [rectangle(8.0, 1.25, 10.0, 1.75)])
  expect found == [0, 0, 1, 1]
}
