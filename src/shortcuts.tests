import ./boundary { Shape }
import ./shapes { diamond, points, rectangle, shape_of, unit_lines }

const field: List<Point> = rectangle(0.0, 0.0, 9.0, 3.0)

// Each step starts at the end of a stroke that was drawn along y = 0 from here.
const entry = Crossing {
  line: 0,
  point: point(0.0, 0.0),
  ring: 0,
  edge: 0,
  fraction: 0.0,
  is_rising: false,
}

fn shortcuts_in(shape: Shape, margin: F64) -> Shortcuts {
  Shortcuts.of(Area.of(shape, margin) else panic("the margin leaves nothing"))
}

fn can_step(from: Point, to: Point, shape: Shape, margin: F64 = 0.0) -> Bool {
  shortcuts_in(shape, margin).can_replace([from, point(99.0, 99.0), to], entry, unit_lines())
}

// The step is from (6, 0) to (6, 1), and these are the outline's corners between.
fn can_pass(corners: [Point], holes: [List<Point>] = []) -> Bool {
  var outline = points([(0, 0), (6, 0)]) + corners + points([(6, 1), (0, 1)])
  if each(false, true) { outline.reverse() }
  can_step(point(6.0, 0.0), point(6.0, 1.0), shape_of(outline, holes))
}

test "a step may cut off a bulge, and touch the edge or run along it" {
  expect can_pass([point(7.0, 0.5)])
  expect can_pass([point(7.0, 0.25), point(6.0, 0.5), point(7.0, 0.75)])
  expect can_pass([point(6.0, 0.5), point(7.0, 0.75)])
}

test "a step may not cross a dent, however shallow or short" {
  depth = each(1.0, 1e-11)
  expect not can_pass([point(6.0 - depth, 0.5)])
  expect not can_pass([point(7.0, 0.25), point(6.0 - depth, 0.5), point(7.0, 0.75)])
}

test "a step may pass a hole or touch it, but not go through it" {
  (hole, is_safe) = each(
    (diamond(6.5, 0.5, 0.25), true),
    (diamond(6.25, 0.5, 0.25), true),
    (rectangle(5.0, 0.25, 6.0, 0.75), true),
    (rectangle(5.0, 0.5, 6.5, 0.5), true),
    (diamond(6.1, 0.5, 0.25), false),
    (diamond(6.0, 0.5, 0.25), false),
    (rectangle(5.0, 0.5, 6.5, 0.5 + 1e-11), false),
  )

  expect can_pass([point(9.0, 0.5)], [hole]) == is_safe
}

test "a step may not go between two holes that share an edge, or through their overlap" {
  left = rectangle(5.5, 0.25, each(6.0, 6.5), 0.75)
  right = rectangle(each(5.5, 6.0), 0.25, 6.5, 0.75)
  expect not can_pass([point(9.0, 0.5)], [left, right])
}

test "a step may go between two holes that only share a corner" {
  expect can_pass([point(9.0, 0.5)], [diamond(5.75, 0.5, 0.25), diamond(6.25, 0.5, 0.25)])
}

test "a step may start in a sharp corner" {
  shape = shape_of(points([(0, 0), (90, 0), (45, 1), (0, 1)]))
  expect can_step(point(90.0, 0.0), point(0.0, 1.0), shape)
}

test "a step along the line may not cross the hole that the stroke ends on" {
  shape = shape_of(field, [diamond(4.0, 0.0, 1.0)])
  expect not can_step(point(3.0, 0.0), point(5.0, 0.0), shape)
}

test "a stroke that all but lies along an edge shows which side is safe, whichever that is" {
  (tilt, up) = (each(2e-13, 1e-12, 1e-6), each(1.0, -1.0))
  corners = [point(0.0, -tilt), point(8.0, tilt), point(8.0, 2.0), point(0.0, 2.0)]
  shape = shape_of(corners.map(corner => point(corner.x, corner.y * up)))
  expect can_step(point(4.0, 0.0), point(8.0, up), shape)
  expect not can_step(point(4.0, 0.0), point(8.0, -up), shape)
}

test "a stroke with next to no area above it can't show which side is safe" {
  sliver = rectangle(0.0, 0.0, 9.0, 2e-13)
  expect not can_step(point(9.0, 0.0), point(0.0, 1.0), shape_of(sliver))
}

test "a step may come exactly as near as the margin, to an edge or a corner" {
  shape = shape_of(rectangle(-1.0, -1.0, 9.0, 9.0), [diamond(4.0, 2.0, 1.0)])
  (x, is_safe) = each((2.5, true), (2.5 + 1e-11, false), (8.5, true), (8.5 + 1e-11, false))
  expect can_step(point(x, 0.0), point(x, 4.0), shape, 0.5) == is_safe
}

test "a step may not cross a hole whose corners are all farther than the margin" {
  shape = shape_of(rectangle(-1.0, -1.0, 9.0, 9.0), [diamond(4.0, 2.0, 1.0)])
  expect not can_step(point(4.5, 0.0), point(4.5, 4.0), shape, each(0.1, 1e-11, 1e-300))
}

test "a link that ends where it starts is left with just that point" {
  var link = points([(9, 0), (9, 3), (0, 3), (0, 0), (9, 0)])
  shape = shape_of(field)
  shortcuts_in(shape, 0.0).straighten(edit link, entry, unit_lines())
  expect link == points([(9, 0)])
}
