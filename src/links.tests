import ./contacts { find_contacts }
import ./geometry { point }
import ./shapes { boundary_of, points, rectangle, unit_lines }

// Returns the path of the link that leaves a stroke's end, on the lines y = n.
fn link_from(boundary: Boundary, stroke: Size, side: Side, way: Way) -> List<Point>? {
  strokes = Strokes.of(boundary, unit_lines())
  links = Links.of(strokes, find_contacts(boundary))
  from = End { stroke, side }
  links.path(boundary, strokes, from, try links.follow(strokes, from, way))
}

test "a link goes around the corners between two lines, however the ring is written" {
  var corners = rectangle(0.0, 0.0, 9.0, 2.0)
  corners.insert(2, point(9.0, 1.0))
  corners.insert(2, point(5.0, 0.5))
  start = each(0..6)
  var ring = corners[start..] + corners[..start]
  if each(false, true) { ring.reverse() }

  expected: List<Point> = [point(9.0, 0.0), point(5.0, 0.5), point(9.0, 1.0)]
  expect link_from(boundary_of(ring), 0, :right, :up) == expected
  expect link_from(boundary_of(ring), 1, :right, :down) == expected.reversed()
  expect link_from(boundary_of(ring), 0, :left, :up) == points([(0, 0), (0, 1)])
}

test "a link between strokes on one line takes the shorter way around their hole" {
  boundary = boundary_of(rectangle(0.0, 0.5, 9.0, 1.9), [rectangle(3.0, 0.75, 5.0, 1.5)])
  expect link_from(boundary, 0, :right, :up)
    == [point(3.0, 1.0), point(3.0, 0.75), point(5.0, 0.75), point(5.0, 1.0)]
}

test "there's no link where a hole straddles the edge between two lines" {
  corners = rectangle(0.0, 0.0, 9.0, 3.0)
  start = each(0..4)
  boundary = boundary_of(corners[start..] + corners[..start], [rectangle(8.0, 0.25, 10.0, 0.75)])
  expect link_from(boundary, 0, :right, :up) is none
    and link_from(boundary, 1, :right, :down) is none
  expect link_from(boundary, 0, :left, :up) is not none
  expect link_from(boundary, 1, :right, :up) is not none
}

test "each link has its own stretches of an edge, and one that's blocked has none" {
  boundary = boundary_of(rectangle(0.0, 0.0, 9.0, 4.0), [rectangle(8.0, 1.25, 10.0, 1.75)])
  strokes = Strokes.of(boundary, unit_lines())
  links = Links.of(strokes, find_contacts(boundary))
  found = links.stretches_on(Set.of([(0, 0), (0, 1)]), boundary, strokes)
  expect found.map(link => link.map(each => "{each.edge}: {each.from}..{each.to}").join(", "))
    == ["1: 0..0.25", "1: 0.5..0.75", "1: 0.75..1", "0: 0..1, 1: 0..0"]
}

test "a link to an earlier place on its own edge goes all the way around" {
  boundary = boundary_of(rectangle(0.0, 0.0, 9.0, 3.0))
  crossings = Strokes.of(boundary, unit_lines()).crossings
  expect along_ring(boundary.rings[0], crossings[2], crossings[1])
    == points([(9, 2), (9, 3), (0, 3), (0, 0), (9, 0), (9, 1)])
}
