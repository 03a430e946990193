import ./geometry { point }
import ./shapes { boundary_of, points, rectangle }

// Lists the places as "ring.edge: fraction". Each is 0.7 of the way along its seam.
fn seams_in(outline: [Point], holes: [List<Point>] = []) -> List<Text> {
  shape = boundary_of(outline, holes)
  seams_on(find_suspects(shape), shape)
    .map(each => "{each.ring}.{each.edge}: {each.from.round_to(6)}")
    .sorted()
}

// The ring goes from (8, 4) to the tip, and back.
fn square_with(tip: Point) -> List<Point> {
  points([(8, 4)]) + [tip] + points([(8, 4), (8, 8), (0, 8), (0, 0), (8, 0)])
}

test "a whisker is a seam both ways, and a slit into the area isn't" {
  expect seams_in(square_with(point(12.0, 4.0))) == ["0.0: 0.7", "0.1: 0.7"]
  expect seams_in(square_with(point(4.0, 4.0))) == []
}

test "a slit is a seam only where it's in a hole, or has come out of the outline" {
  expect seams_in(square_with(point(-2.0, 4.0))) == ["0.0: 0.94", "0.1: 0.14"]
  expect seams_in(square_with(point(4.0, 4.0)), [rectangle(5.0, 3.0, 6.0, 5.0)])
    == ["0.0: 0.675", "0.1: 0.425"]
}

test "a hole that crosses itself on the outline's edge makes a seam of the part that's inside" {
  hole = points([(8, 1), (8, 5), (7, 4), (9, 2)])
  expect seams_in(rectangle(0.0, 0.0, 8.0, 8.0), [hole]) == ["0.1: 0.55", "1.0: 0.85"]
}

test "a spike is only a seam if it's as thin as rounding" {
  (width, count) = each((0.5, 2), (1.5, 0))
  spike = width * boundary_of(square_with(point(12.0, 4.0))).tolerance
  var outline = square_with(point(12.0, 4.0))
  outline[2].y += spike
  outline.insert(2, point(12.0, 4.0 + spike))
  expect seams_in(outline).size == count
}

test "the pinch where an edge crosses a doubled one at a shallow angle isn't a seam" {
  rise = each(1e-1, 1e-3, 1e-5)
  bow: List<Point> = [point(0.0, 0.0), point(8.0, 0.0), point(8.0, rise), point(0.0, -rise)]
  expect seams_in(bow + bow + bow) == []
}
