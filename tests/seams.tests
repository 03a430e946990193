// A seam is a stretch of edge that has area on neither side. The pen never goes along one.

import hatching { Point, Polygon, Run, Settings, hatch, point }
import ../src/shapes { points, rectangle }
import ./edge_pass { steps_of }

test "no link follows the slit that joins a pond to its island" {
  shore = halves([(4, 3), (36, 3), (36, 17), (4, 17), (4, 9)])
  way_back = each(halves([(4, 9)]), halves([(12, 9), (4, 9)]))
  pond = Polygon { outline: rectangle(0.0, 0.0, 20.0, 10.0), holes: [shore + island() + way_back] }
  (angle, count) = each((0.0, 19), (90.0, 38))
  runs = hatch([pond], Settings { spacing: 1.0, angle, straight_links: each(false, true) }).runs

  strokes = runs.flat_map(run => run.strokes)
  expect strokes.size == count and runs.size <= 4
  expect strokes.sum(stroke => (stroke.to - stroke.from).length()) == 92.0
  expect not steps_of(runs).any(((from, to)) => {
    from.y == 4.5 and to.y == 4.5 and max(from.x, to.x) > 2.0 and min(from.x, to.x) < 9.0
  })
}

test "no link crosses a bridge with no width" {
  right_room = halves([(16, 1), (16, 0), (24, 0), (24, 8), (16, 8), (16, 1)])
  runs = runs_in(halves([(0, 0), (8, 0), (8, 1)]) + right_room + halves([(8, 1), (8, 8), (0, 8)]))
  expect runs.sum(run => run.strokes.size) == 8
  expect runs.all(
    run => run.points.all(each => each.x <= 4.0) or run.points.all(each => each.x >= 8.0)
  )
}

test "no link goes out along a whisker" {
  runs = runs_in(halves([(0, 0), (8, 0), (8, 1), (16, 1), (8, 1), (8, 6), (0, 6)]))
  expect runs.sum(run => run.strokes.size) == 3
  expect runs.all(run => run.points.all(each => each.x <= 4.0))
}

test "a slit with area on both sides costs no lift" {
  outline = rectangle(0.0, 0.0, 20.0, 10.0) + [point(0.0, 4.5)] + island() + [point(0.0, 4.5)]
  expect runs_in(outline).map(run => run.strokes.size) == [12]
}

test "a slit costs no lift where it comes out of a hole at a shallow angle" {
  corners = halves([(0, 4), (1000, 4), (1000, 8), (0, 8), (1000, 2), (500, 5), (0, 8)])
  rings = [rectangle(0.0, 0.0, 1000.0, 4.0), corners].map(ring => {
    // This puts the hole's lower edge just off a line, so that strokes end on the slit.
    ring.map(corner => corner + point(0.0, 1.8e-10 - 2.6e-13 * corner.x))
  })

  lawn = Polygon { outline: rings[0], holes: [rings[1]] }
  expect hatch([lawn], Settings { spacing: 1.0 }).runs.size == 2
}

test "a whisker that the pen had no need of costs no lift" {
  plain = points([(1, 2), (0, 0), (3, 2), (3, 4), (2, 1)])
  whiskered = plain[..3] + [point(2.0, 2.0)] + plain[2..]
  settings = Settings { spacing: 1.0, origin: point(0.0, 0.5) }
  expect hatch([Polygon { outline: whiskered }], settings).runs is [run]
    and hatch([Polygon { outline: plain }], settings).runs.map(each => each.points) == [run.points]
}

// It starts and ends where a slit along y = 4.5 meets it.
fn island() -> List<Point> {
  halves([(18, 9), (18, 11), (22, 11), (22, 7), (18, 7), (18, 9)])
}

fn halves(pairs: [(Int, Int)]) -> List<Point> { points(pairs).map(corner => corner * 0.5) }

fn runs_in(outline: [Point]) -> List<Run> {
  hatch([Polygon { outline }], Settings { spacing: 1.0, straight_links: each(false, true) }).runs
}
