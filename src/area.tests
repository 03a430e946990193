import random
import ./geometry { path_length, point }
import ./shapes { off_grid, points, rectangle, shape_of }

fn lengths_of(loops: [Ring]) -> List<F64> {
  loops.map(ring => path_length(ring.corners + [ring.corners[0]])).sorted()
}

test "holes that overlap have one loop, and one that pokes out is part of the outline's" {
  holes = [
    rectangle(2.0, 2.0, 5.0, 5.0),
    rectangle(4.0, 4.0, 7.0, 7.0),
    rectangle(8.0, 4.0, 12.0, 6.0),
  ]
  expect lengths_of(loops_around(shape_of(rectangle(0.0, 0.0, 10.0, 10.0), holes), 0.0))
    == [20.0, 44.0]
}

test "a seam, a slit and a hole inside another don't border the area" {
  extra = each(
    rectangle(-2.0, 1.0, 0.0, 9.0),
    rectangle(3.0, 3.0, 5.0, 4.0),
    points([(6, 6), (7, 7), (8, 8)]),
  )

  shape = shape_of(rectangle(0.0, 0.0, 10.0, 10.0), [rectangle(2.0, 2.0, 5.0, 5.0), extra])
  expect lengths_of(loops_around(shape, 0.0)) == [12.0, 40.0]
}

test "a margin of about the tolerance leaves no sliver along an edge" (seed: u32) {
  var rng = random.new(seed)
  for _ in 0..50 {
    corners = points(List.filled_by(5, _ => (rng.below(9), rng.below(9))))
    if Ring.of(corners) is none { continue }
    shape = shape_of(corners.map(corner => corner * 0.7 + off_grid))
    for ring in loops_around(shape, 6.0 * rng.float() * shape.boundary.tolerance) {
      start = ring.corners[0]
      twice_area = edges_around(ring.corners).sum(((from, to)) => (from - start).cross(to - start))

      // A loop that runs clockwise is around an obstacle, which may be a slit.
      expect not 0.0 < twice_area < 1e-9
    }
  }
}
