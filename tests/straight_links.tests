// What straight links make of some plain shapes.

import hatching { Hatching, Point, Polygon, Settings, hatch, point }
import ../src/shapes { circle, diamond, points, rectangle }

const off = Settings { spacing: 1.0 }
const on = Settings { spacing: 1.0, straight_links: true }

const tip = point(7.2, 0.5)

const bulging = Polygon {
  outline: points([(0, 0), (6, 0)]) + [tip] + points([(6, 1), (6, 3), (0, 3)]),
}

test "a link cuts off a bulge, but only when that's asked for" {
  straight = points([(0, 0), (6, 0), (6, 1), (0, 1), (0, 2), (6, 2)])
  result = hatch([bulging], on)
  expect paths_of(result) == [straight] and result.drawn_length == 20.0

  plain = hatch([bulging], off)
  expect paths_of(plain) == [straight[..2] + [tip] + straight[2..]]
  expect plain.drawn_length.is_near(21.6, 1e-9)
}

test "an edge pass still has every corner" {
  result = hatch([bulging], Settings { ..on, edge_pass: true })
  expect result.runs is [run, pass]
    and run == hatch([bulging], on).runs[0]
    and pass.travel_length == 1.0
    and pass.drawn_length.is_near(19.6, 1e-9)
    and pass.points.has(tip)
  expect result.drawn_length.is_near(39.6, 1e-9)
}

test "a link cuts across a ledge" {
  ledge = Polygon { outline: points([(0, 0), (9, 0), (9, 1), (3, 1), (3, 3), (0, 3)]) }
  result = hatch([ledge], on)
  expect paths_of(result) == [points([(0, 0), (9, 0), (3, 1), (0, 1), (0, 2), (3, 2)])]
  expect result.drawn_length.to_fixed(3) == "22.083" and hatch([ledge], off).drawn_length == 23.0
}

test "a link under an overhang goes over part of the next stroke, straight links or not" {
  overhang = Polygon { outline: points([(0, 0), (3, 0), (3, 1), (9, 1), (9, 3), (0, 3)]) }
  result = hatch([overhang], each(off, on))
  expect paths_of(result) == [points([(0, 0), (3, 0), (3, 1), (9, 1), (0, 1), (0, 2), (9, 2)])]
  expect result.drawn_length == 29.0
}

test "a link goes across the mouth of a notch in a hole" {
  hole = rectangle(3.0, 1.5, 5.0, 3.5) + [point(3.0, 3.0), point(4.2, 2.5), point(3.0, 2.0)]
  lawn = Polygon { outline: rectangle(0.0, 0.0, 9.0, 6.0), holes: [hole] }
  (result, plain) = (hatch([lawn], on), hatch([lawn], off))
  expect paths_of(result).map(path => path.size) == [12, 4]
  expect result.runs[0].points[5..7] == points([(3, 2), (3, 3)])
  expect result.drawn_length == 56.0 and plain.drawn_length.is_near(57.6, 1e-9)
  expect result.travel_length.to_fixed(3) == "5.385" and plain.travel_length == result.travel_length
}

test "links are straight in both layers" {
  settings = Settings { ..on, origin: point(0.5, 0.5), cross_angle: 90.0 }
  result = hatch([Polygon { outline: diamond(2.0, 2.0, 2.0) }], settings)
  expect sizes_of(result) == [(4, 8), (4, 8)]
  expect result.drawn_length.to_fixed(3) == "23.657" and result.travel_length.to_fixed(3) == "2.236"
}

test "a round outline needs just two points for each stroke, with a margin or without" {
  outline = circle(100.0, 20_000)
  (margin, strokes) = each((0.0, 200), (5.0, 190))
  result = hatch([Polygon { outline }], Settings { ..on, origin: point(0.0, 0.5), margin })
  expect sizes_of(result) == [(strokes, 2 * strokes)]
}

test "a link from one cell to another is straight too, unless it's around a notch" {
  notch = [point(5.0, 2.0), point(5.0, 0.5), point(3.0, 0.5), point(3.0, 2.0)]
  outline = points([(0, 0), (6, 0)]) + [tip] + points([(6, 1), (6, 2)]) + notch + points([(0, 2)])
  expect hatch([Polygon { outline }], on).runs is [run]
    and run.strokes.map(stroke => stroke.cell) == [0, 2, 1]
    and run.points
      == points([(0, 0), (6, 0), (6, 1), (5, 1)]) + notch[1..3] + points([(3, 1), (0, 1)])
  expect hatch([Polygon { outline }], off).runs[0].points.has(tip)
}

test "a link keeps its corners if a step would leave the outline, and the others don't" {
  dent = point(5.0, 0.5)
  outline = points([(0, 0), (6, 0)])
    + [dent]
    + points([(6, 1), (6, 3), (0, 3), (0, 2)])
    + [point(-1.0, 1.5), point(0.0, 1.0)]
  expect paths_of(hatch([Polygon { outline }], on))
    == [points([(0, 0), (6, 0)]) + [dent] + points([(6, 1), (0, 1), (0, 2), (6, 2)])]
}

test "a link keeps its corners if a step would cross a hole that lies between two lines" {
  holed = Polygon { ..bulging, holes: [diamond(6.0, 0.5, 0.2)] }
  expect hatch([holed], on) == hatch([holed], off)
}

test "a link keeps its corners if a step would come within the margin of a hole" {
  outline = [point(0.0, -0.5), point(6.0, -0.5), point(9.0, 0.5), point(6.0, 1.5), point(0.0, 1.5)]
  settings = Settings { ..on, margin: 0.1 }
  step_x = hatch([Polygon { outline }], settings).runs[0].points[1].x
  (gap, size) = each((0.099, 5), (0.1, 4))
  hole = rectangle(6.5, 0.4, step_x - gap, 0.6)
  expect sizes_of(hatch([Polygon { outline, holes: [hole] }], settings)) == [(2, size)]
}

test "a link is straight where a line meets the edge at a very shallow angle, even on a map" {
  site = each(point(0.0, 0.0), point(431_000.0, 5_411_900.0))
  corners = [point(0.0, -0.001), point(1000.0, 0.001), point(1000.0, 1.0), point(0.0, 1.0)]
  field = Polygon { outline: corners.map(corner => corner + site) }
  expect paths_of(hatch([field], Settings { ..on, spacing: 0.5 })) is [path]
    and path.map(each => (each - site).map(part => part.round_to(2)))
      == [point(0.0, 0.0), point(500.0, 0.0), point(1000.0, 0.5), point(0.0, 0.5)]
}

fn paths_of(result: Hatching) -> List<List<Point>> { result.runs.map(run => run.points) }

// Each run's strokes and points.
fn sizes_of(result: Hatching) -> List<(Int, Int)> {
  result.runs.map(run => (run.strokes.size, run.points.size))
}
