import ./geometry { edges_around, point }
import ./shapes { Coordinate, Place, boundary_of, point_at, points, rectangle }

test "the index finds the walls that a plain search does" (
  holes: List<List<Place>>,
  from: Place,
  to: Place,
  quarters: Coordinate,
) {
  rings = holes.map(hole => hole.map(corner => point_at(corner)))
  boundary = boundary_of(rectangle(0.0, 0.0, 20.0, 20.0), rings)
  walls = Walls.of(boundary)
  step = (point_at(from), point_at(to))
  reach = F64(quarters) / 4.0

  found = walls.near(step, reach)
  for index, ring in boundary.rings {
    expected = edges_around(ring.corners).filter(edge => walls.gap_between(step, edge) < reach)
    edges = found.filter(wall => wall.ring == index).map(wall => wall.edge)
    expect edges.size == expected.size and expected.all(edge => edges.has(edge))
  }
}

test "the gap between two edges is from the nearest end, unless they cross" {
  walls = Walls.of(boundary_of(points([(0, 0), (9, 0), (0, 9)])))
  (x, gap) = each((-2.0, 2.0), (4.0, 0.0), (12.0, 3.0))
  level = (point(0.0, 0.0), point(9.0, 0.0))
  upright = (point(x, -5.0), point(x, 5.0))
  expect walls.gap_between(level, upright) == gap and walls.gap_between(upright, level) == gap
}
