// The pen is lifted only where the shape makes it hard to avoid.

import hatching { Point, Polygon, Settings, hatch, point }
import math { tau }
import random
import ../src/shapes { off_grid, points, rectangle }

test "a convex shape is one run at any angle" (seed: u32, angle: i16) {
  var rng = random.new(seed)
  polygon = Polygon { outline: convex(edit rng, point(0.0, 0.0), 10.0) }
  expect hatch([polygon], Settings { spacing: 0.4, angle: F64(angle) }).runs.size == 1
}

test "a convex hole adds at most three cells and one run" (seed: u32, angle: i16, count: u8) {
  var rng = random.new(seed), holes = List<List<Point>>()
  for index in 0..Int(count) % 10 {
    holes.push(convex(edit rng, point(F64(index % 3 - 1), F64(index / 3 - 1)) * 5.0, 2.0))
  }

  outline = [point(-9.0, -9.0), point(9.0, -9.0), point(9.0, 9.0), point(-9.0, 9.0)]
  runs = hatch([Polygon { outline, holes }], Settings { spacing: 0.4, angle: F64(angle) }).runs
  cells = Set.of(runs.flat_map(run => run.strokes.map(stroke => stroke.cell)))
  expect cells.size <= 1 + 3 * holes.size
  expect runs.size <= 1 + holes.size
}

test "rings that run along each other cost a few lifts, and not one for every turn" {
  (holes, most_runs) = each(
    // The same bed twice.
    ([rectangle(2.0, 2.0, 4.0, 8.0), rectangle(2.0, 2.0, 4.0, 8.0)], 2),
    // An L-shaped house, as two rectangles that overlap.
    ([rectangle(2.0, 2.0, 4.0, 8.0), rectangle(2.0, 2.0, 8.0, 4.0)], 5),
    // A shed on either side of the lawn, flush with its edge.
    ([rectangle(-2.0, 1.0, 0.0, 9.0), rectangle(10.0, 1.0, 12.0, 9.0)], 5),
  )

  lawn = Polygon { outline: rectangle(0.0, 0.0, 10.0, 10.0), holes }
  expect hatch([lawn], Settings { spacing: 0.01, angle: each(0.0, 30.0) }).runs.size <= most_runs
}

test "a ring that goes over its own edge again doesn't cost a lift for every turn" {
  hole =
    points([(5, 5), (7, 7), (5, 7), (5, 6), (6, 6), (7, 7)]).map(corner => corner * 0.7 + off_grid)
  outline = rectangle(0.0, 0.0, 5.6, 5.6).map(corner => corner + off_grid)
  runs = hatch([Polygon { outline, holes: [hole] }], Settings { spacing: 0.013, angle: 90.0 }).runs
  expect runs.size <= 2 and runs.all(run => run.strokes.all(stroke => stroke.cell < 4))
}

test "repeating a hole changes nothing, wherever its ring starts" (seed: u32, angle: i16) {
  var rng = random.new(seed)
  hole = convex(edit rng, point(1.0, 2.0), 5.0)
  start = rng.below(hole.size)
  var again = hole[start..] + hole[..start]
  if rng.below(2) == 0 { again.reverse() }

  once = Polygon { outline: rectangle(-9.0, -9.0, 9.0, 9.0), holes: [hole] }
  settings = Settings { spacing: 0.4, angle: F64(angle) }
  expect hatch([Polygon { ..once, holes: [hole, again] }], settings) == hatch([once], settings)
}

// Its corners are on a circle, one in each of its equal sectors.
fn convex(edit rng: random.Rng, center: Point, radius: F64) -> List<Point> {
  count = 5 + rng.below(8)
  var ring = List<Point>()
  for corner in 0..count {
    angle = tau * (F64(corner) + rng.float()) / F64(count)
    ring.push(center + point(angle.cos(), angle.sin()) * radius)
  }

  ring
}
