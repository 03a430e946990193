// What a margin leaves of some plain shapes.

import hatching { Hatching, Polygon, Settings, hatch, point }
import ../src/shapes { map_site, points, rectangle }

const lawn = Polygon { outline: rectangle(0.0, 0.0, 10.0, 6.0) }

test "strokes end at exactly the margin, on the same lines, and the edge pass goes around them" {
  plain = hatch([lawn], Settings { spacing: 1.0, margin: 0.5 })
  expect plain.runs.size == 1 and plain.drawn_length == 49.0
  expect spans_of(plain) == List.filled_by(5, index => (index + 1, 0.5, 9.5))

  edged = with_edge_pass([lawn], 0.5)
  expect edged.runs.map(run => (run.layer, run.drawn_length, run.travel_length))
    == [(:main, 49.0, 0.0), (:edge, 28.0, 0.5)]
  expect edged.drawn_length == 77.0
}

test "adjoining shapes each keep their own margin, and still line up" {
  next_door = Polygon { outline: rectangle(10.0, 0.0, 20.0, 6.0) }
  expect spans_of(with_edge_pass([lawn, next_door], 0.5))
    == [1, 2, 3, 4, 5].flat_map(line => [(line, 0.5, 9.5), (line, 10.5, 19.5)])
}

test "a line along the area's edge is drawn for one side" {
  result = hatch([lawn], Settings { spacing: 1.0, margin: 1.0 })
  expect spans_of(result) == List.filled_by(4, index => (index + 1, 1.0, 9.0))
  expect result.drawn_length == 35.0
}

test "a tiny margin keeps the pen off the edge, unless it's lost in rounding" {
  expect hatch([lawn], Settings { spacing: 1.0, margin: 1e-10 }).runs is [whole]
    and whole.strokes.map(stroke => stroke.line) == [0, 1, 2, 3, 4, 5]
    and whole.drawn_length == 65.0
  expect hatch([lawn], Settings { spacing: 1.0, margin: each(1e-8, 1e-6) }).runs is [inset]
    and inset.strokes.map(stroke => stroke.line) == [1, 2, 3, 4, 5]
    and inset.drawn_length.to_fixed(3) == "54.000"
}

test "a margin may leave nothing, or a piece that only gets an edge pass" {
  expect with_edge_pass([lawn], each(3.0, 4.0, 1e100)).runs.is_empty()

  runs = hatch([lawn], Settings { spacing: 4.0, margin: 2.75, edge_pass: true }).runs
  expect runs.map(run => (run.layer, run.drawn_length)) == [(:edge, 10.0)]
}

test "the area goes around a hole's corners in arcs" {
  plate = Polygon {
    outline: rectangle(0.0, 0.0, 10.0, 10.0),
    holes: [rectangle(4.0, 4.0, 6.0, 6.0)],
  }

  result = with_edge_pass([plate], 1.25)
  spans = spans_of(result)
  expect spans.size == 12
  expect spans.filter(span => span.0 == 5) == [(5, 1.25, 2.75), (5, 7.25, 8.75)]
  expect spans.first_where(span => span.0 == 3) is some(left) and 3.229 <= left.2 <= 3.25
  expect pass_lengths(result) is [inner, outer] and 15.85 <= inner <= 15.94 and outer == 30.0
}

test "a corridor stays open if it's wider than twice the margin, and otherwise closes" {
  rooms = Polygon {
    outline: points([
      (0, 0),
      (8, 0),
      (8, 3),
      (16, 3),
      (16, 0),
      (24, 0),
      (24, 8),
      (16, 8),
      (16, 5),
      (8, 5),
      (8, 8),
      (0, 8),
    ]).map(corner => corner * 0.5),
  }

  open = with_edge_pass([rooms], 0.25)
  expect spans_of(open).filter(span => span.0 == 2) == [(2, 0.25, 11.75)]
  expect pass_lengths(open).size == 1

  closed = with_edge_pass([rooms], 0.75)
  expect closed.runs.map(run => (run.polygon, run.strokes.size)) == [(0, 3), (0, 3), (0, 0), (0, 0)]
  expect spans_of(closed).first_where(span => span.0 == 2) is some(left) and 3.43 <= left.2 <= 3.441
}

test "a gap of just twice the margin closes, however it's turned and rounded" (degrees: u8) {
  turn = point(F64(degrees).to_radians().cos(), F64(degrees).to_radians().sin())
  site = each(point(0.0, 0.0), map_site)
  rings = [
    rectangle(0.0, 0.0, 20.0, 10.0),
    rectangle(5.0, 3.0, 9.0, 7.0),
    rectangle(10.0, 3.0, 14.0, 7.0),
    rectangle(0.0, 0.0, 9.0, 1.0),
  ].map(ring => ring.map(corner => corner.rotate(turn) * 0.3 + site))

  beds = Polygon { outline: rings[0], holes: rings[1..3] }
  expect pass_lengths(with_edge_pass([beds], 0.15)).size == 2
  expect pass_lengths(with_edge_pass([beds], 0.1499)).size == 3
  expect with_edge_pass([Polygon { outline: rings[3] }], 0.15).runs.is_empty()
}

test "holes that grow into each other have one edge, and links follow it" {
  beds = Polygon {
    outline: rectangle(0.0, 0.0, 20.0, 10.0),
    holes: [rectangle(5.0, 3.0, 9.0, 7.0), rectangle(10.0, 3.0, 14.0, 7.0)],
  }

  runs = hatch([beds], Settings { spacing: 1.0, angle: 90.0, margin: 0.75, edge_pass: true }).runs
  expect runs.map(run => run.layer) == [:main, :main, :edge, :edge]
  strokes = runs.flat_map(run => run.strokes)
  expect strokes.size == 29 and Set.of(strokes.map(stroke => stroke.cell)).size == 4

  // Nothing starts or ends in the gap, or passes through it.
  expect runs.all(
    run => run.points.all(each => not (9.0 <= each.x <= 10.0 and 3.0 <= each.y <= 7.0))
  )
  expect strokes.all(
    each => not 9.0 <= each.from.x <= 10.0 or (each.from.y < 5.0) == (each.to.y < 5.0)
  )
}

test "holes that close around a place leave an island, which is filled" {
  hedges = [
    rectangle(4.0, 4.0, 16.0, 5.0),
    rectangle(4.0, 15.0, 16.0, 16.0),
    rectangle(4.0, 6.0, 5.0, 14.0),
    rectangle(15.0, 6.0, 16.0, 14.0),
  ]

  result =
    with_edge_pass([Polygon { outline: rectangle(0.0, 0.0, 20.0, 20.0), holes: hedges }], 0.75)
  expect spans_of(result).filter(span => span.0 == 10)
    == [(10, 0.75, 3.25), (10, 5.75, 14.25), (10, 16.75, 19.25)]
  expect pass_lengths(result).size == 3
}

test "a slit has a margin, and a ring with fewer than three corners doesn't" {
  slit = Polygon { ..lawn, holes: [points([(5, 2), (5, 3), (5, 4)])] }
  expect spans_of(with_edge_pass([slit], 0.5)).filter(span => span.0 == 3)
    == [(3, 0.5, 4.5), (3, 5.5, 9.5)]

  ignored = Polygon { ..lawn, holes: [points([(5, 2), (5, 4), (5, 2)]), points([(2, 2)])] }
  expect with_edge_pass([ignored], 0.5) == with_edge_pass([lawn], 0.5)
}

test "a tiny triangle stands for a post, and corners that go out and back for a bent fence" {
  post = [point(2.0, 2.0), point(2.0 + 1e-6, 2.0), point(2.0, 2.0 + 1e-6)]
  fence = points([(5, 1), (5, 4), (9, 4), (5, 4)])
  spans = spans_of(with_edge_pass([Polygon { ..lawn, holes: [post, fence] }], 0.5))
  expect spans.filter(span => span.0 == 2).map(span => (span.1.round_to(3), span.2.round_to(3)))
    == [(0.5, 1.5), (2.5, 4.5), (5.5, 9.5)]
}

test "a hole that goes around twice is filled, apart from the margin of its edges" {
  hole = rectangle(3.0, 1.5, 7.0, 4.5)
  spans = spans_of(with_edge_pass([Polygon { ..lawn, holes: [hole + hole] }], 0.5))
  expect spans.filter(span => span.0 == 3) == [(3, 0.5, 2.5), (3, 3.5, 6.5), (3, 7.5, 9.5)]
}

fn with_edge_pass(polygons: [Polygon], margin: F64) -> Hatching {
  hatch(polygons, Settings { spacing: 1.0, margin, edge_pass: true })
}

// Each stroke's line, and its least and greatest x.
fn spans_of(result: Hatching) -> List<(Int, F64, F64)> {
  strokes = result.runs.flat_map(run => run.strokes)
  strokes
    .map(each => (each.line, min(each.from.x, each.to.x), max(each.from.x, each.to.x)))
    .sorted()
}

fn pass_lengths(result: Hatching) -> List<F64> {
  result.runs.filter(run => run.layer == :edge).map(run => run.drawn_length).sorted()
}
