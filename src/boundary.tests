import ./geometry { point }
import ./shapes { points, rectangle }

test "repeated corners are left out, and so is a last one that closes the ring" {
  ring = Ring.of(points([(0, 0), (4, 0), (4, 0), (0, 3), (0, 0), (0, 0)]))
  expect ring?.corners == points([(0, 0), (4, 0), (0, 3)])
}

test "a ring with fewer than three corners encloses nothing" {
  square = rectangle(0.0, 0.0, 4.0, 4.0)
  sliver = points([(1, 1), (2, 2), (1, 1)])
  origin = square[0]
  expect Shape.of([], [square], origin, 1.0) is none and Shape.of(sliver, [], origin, 1.0) is none
  expect Shape.of(square, [[], sliver], origin, 1.0)?.boundary.rings.size == 1
}

test "the tolerance is 1.4e-14 of the largest corner of any ring, plus that of the origin" {
  hole = rectangle(1.0, 1.0, 300.0, 700.0)
  tolerance =
    Shape.of(rectangle(0.0, 0.0, 4.0, 4.0), [hole], point(-2000.0, 0.0), 1e-6)?.boundary.tolerance
  expect tolerance is some(found) and (found / 3000.0).is_near(1.4e-14, 0.05e-14)
}

test "the slack is 1e-10 of the spacing, or of the coordinates and the origin if they're less" {
  (spacing, origin, size) = each((0.5, 0.0, 0.5), (50.0, 0.0, 4.0), (50.0, -9.0, 9.0))
  shape = Shape.of(rectangle(0.0, 0.0, 4.0, 3.0), [], point(origin, 0.0), spacing)
  expect shape?.boundary is some(found)
    and found.slack == 1e-10 * size
    and found.tolerance > found.slack
}
