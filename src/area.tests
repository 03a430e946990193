import ./geometry { path_length }
import ./shapes { boundary_of, points, rectangle }

fn lengths_of(loops: [Ring]) -> List<F64> {
  loops.map(ring => path_length(ring.corners + [ring.corners[0]])).sorted()
}

test "holes that overlap have one loop, and one that pokes out is part of the outline's" {
  holes = [
    rectangle(2.0, 2.0, 5.0, 5.0),
    rectangle(4.0, 4.0, 7.0, 7.0),
    rectangle(8.0, 4.0, 12.0, 6.0),
  ]
  expect lengths_of(loops_around(boundary_of(rectangle(0.0, 0.0, 10.0, 10.0), holes), 0.0))
    == [20.0, 44.0]
}

test "a seam, a slit and a hole inside another don't border the area" {
  extra = each(
    rectangle(-2.0, 1.0, 0.0, 9.0),
    rectangle(3.0, 3.0, 5.0, 4.0),
    points([(6, 6), (7, 7), (8, 8)]),
  )

  shape = boundary_of(rectangle(0.0, 0.0, 10.0, 10.0), [rectangle(2.0, 2.0, 5.0, 5.0), extra])
  expect lengths_of(loops_around(shape, 0.0)) == [12.0, 40.0]
}
