// A seam is a stretch of edge that has area on neither side. The pen never goes along one.

import hatching { Point, Polygon, Run, Settings, hatch, point }
import ../src/shapes { points, rectangle }
import ./checks { steps_of }

test "no link follows the slit that joins a pond to its island" {
  pond = lawn_with_pond(way_back: each(halves([(4, 9)]), halves([(12, 9), (4, 9)])))
  (angle, count) = each((0.0, 19), (90.0, 38))
  runs = hatch([pond], Settings { spacing: 1.0, angle, straight_links: each(false, true) }).runs

  strokes = runs.flat_map(run => run.strokes)
  expect strokes.size == count and runs.size <= 4
  expect strokes.sum(stroke => (stroke.to - stroke.from).length()) == 92.0
  expect not steps_of(runs).any(((from, to)) => {
    from.y == 4.5 and to.y == 4.5 and max(from.x, to.x) > 2.0 and min(from.x, to.x) < 9.0
  })
}

test "with a margin, a pond and its island each get an edge pass" {
  pond = lawn_with_pond(way_back: halves([(4, 9)]))
  runs = hatch([pond], Settings { spacing: 1.0, margin: 0.25, edge_pass: true }).runs
  expect runs.sum(run => run.strokes.size) == 18

  lengths = runs.filter(run => run.layer == :edge).map(run => run.drawn_length).sorted()
  expect lengths is [inner, shore, outer]
    and inner == 6.0
    and 47.57 <= shore <= 47.59
    and outer == 58.0
}

test "no link crosses a bridge with no width" {
  runs = runs_in(bridged_rooms())
  expect runs.sum(run => run.strokes.size) == 8
  expect runs.all(
    run => run.points.all(each => each.x <= 4.0) or run.points.all(each => each.x >= 8.0)
  )
}

test "no edge pass crosses a bridge with no width" {
  runs =
    hatch([Polygon { outline: bridged_rooms() }], Settings { spacing: 1.0, edge_pass: true }).runs
  expect runs.map(run => (run.layer, run.drawn_length))
    == [(:main, 19.0), (:main, 19.0), (:edge, 16.0), (:edge, 16.0)]
}

test "no link goes out along a whisker" {
  runs = runs_in(halves([(0, 0), (8, 0), (8, 1), (16, 1), (8, 1), (8, 6), (0, 6)]))
  expect runs.sum(run => run.strokes.size) == 3
  expect runs.all(run => run.points.all(each => each.x <= 4.0))
}

test "a whisker on each side ends the cell, even if a straight link could cut it off" {
  right_side = halves([(8, 0), (8, 1), (16, 1), (8, 1), (8, 4)])
  left_side = halves([(0, 4), (0, 1), (-8, 1), (0, 1)])
  whiskered = Polygon { outline: halves([(0, 0)]) + right_side + left_side }
  result = hatch([whiskered], Settings { spacing: 1.0, straight_links: each(false, true) })
  expect result.runs.map(run => run.strokes.map(stroke => stroke.cell)) == [[0], [1]]
  expect result.drawn_length == 8.0 and result.travel_length == 1.0
}

test "a slit with area on both sides costs no lift" {
  outline = rectangle(0.0, 0.0, 20.0, 10.0) + [point(0.0, 4.5)] + island() + [point(0.0, 4.5)]
  expect runs_in(outline).map(run => run.strokes.size) == [12]
}

test "a slit costs no lift where it comes out of a hole at a shallow angle" {
  corners = halves([(0, 4), (1000, 4), (1000, 8), (0, 8), (1000, 2), (500, 5), (0, 8)])
  rings = [rectangle(0.0, 0.0, 1000.0, 4.0), corners].map(ring => {
    // This puts the hole's lower edge just off a line, so that strokes end on the slit.
    ring.map(corner => corner + point(0.0, 1.8e-10 - 2.6e-13 * corner.x))
  })

  lawn = Polygon { outline: rings[0], holes: [rings[1]] }
  expect hatch([lawn], Settings { spacing: 1.0 }).runs.size == 2
}

test "a whisker that the pen had no need of costs no lift" {
  plain = points([(1, 2), (0, 0), (3, 2), (3, 4), (2, 1)])
  whiskered = plain[..3] + [point(2.0, 2.0)] + plain[2..]
  settings = Settings { spacing: 1.0, origin: point(0.0, 0.5) }
  expect hatch([Polygon { outline: whiskered }], settings).runs is [run]
    and hatch([Polygon { outline: plain }], settings).runs.map(each => each.points) == [run.points]
}

// The pond's ring goes around its shore, out along a slit to its island, and back by these corners.
fn lawn_with_pond(way_back: [Point]) -> Polygon {
  shore = halves([(4, 3), (36, 3), (36, 17), (4, 17), (4, 9)])
  Polygon { outline: rectangle(0.0, 0.0, 20.0, 10.0), holes: [shore + island() + way_back] }
}

// It starts and ends where a slit along y = 4.5 meets it.
fn island() -> List<Point> {
  halves([(18, 9), (18, 11), (22, 11), (22, 7), (18, 7), (18, 9)])
}

// The bridge is from (4, 0.5) to (8, 0.5).
fn bridged_rooms() -> List<Point> {
  right_room = halves([(16, 1), (16, 0), (24, 0), (24, 8), (16, 8), (16, 1)])
  halves([(0, 0), (8, 0), (8, 1)]) + right_room + halves([(8, 1), (8, 8), (0, 8)])
}

fn halves(pairs: [(Int, Int)]) -> List<Point> { points(pairs).map(corner => corner * 0.5) }

fn runs_in(outline: [Point]) -> List<Run> {
  hatch([Polygon { outline }], Settings { spacing: 1.0, straight_links: each(false, true) }).runs
}
