import ./geometry { point }
import ./shapes { points, rectangle }

test "repeated corners are left out, and so is a last one that closes the ring" {
  ring = Ring.of(points([(0, 0), (4, 0), (4, 0), (0, 3), (0, 0), (0, 0)]))
  expect ring?.corners == points([(0, 0), (4, 0), (0, 3)])
}

test "a ring with fewer than three corners encloses nothing" {
  square = rectangle(0.0, 0.0, 4.0, 4.0)
  sliver = points([(1, 1), (2, 2), (1, 1)])
  origin = square[0]
  expect Boundary.of([], [square], origin) is none and Boundary.of(sliver, [], origin) is none
  expect Boundary.of(square, [[], sliver], origin)?.rings.size == 1
}

test "the tolerance is 1.4e-14 of the largest corner of any ring, plus that of the origin" {
  hole = rectangle(1.0, 1.0, 300.0, 700.0)
  tolerance = Boundary.of(rectangle(0.0, 0.0, 4.0, 4.0), [hole], point(-2000.0, 0.0))?.tolerance
  expect tolerance is some(found) and (found / 3000.0).is_near(1.4e-14, 0.05e-14)
}
