// The edge pass goes once around each loop of the area's edge, after everything else.

import hatching { Point, Polygon, Run, Settings, hatch, point }
import random
import ../src/shapes { off_grid, points, rectangle }
import ./awkward { Corners, Holes, blocky_polygon, polygon_of, random_polygon }
import ./checks { checked_passes, steps_of }
import ./model

test "overlapping holes are gone around as one, and crossed strokes don't double the pass" {
  lawn = Polygon {
    outline: rectangle(0.0, 0.0, 10.0, 10.0),
    holes: [
      rectangle(2.0, 2.0, 5.0, 5.0),
      rectangle(4.0, 4.0, 7.0, 7.0),
      rectangle(8.0, 4.0, 12.0, 6.0),
    ],
  }

  passes = checked_passes([lawn], Settings { spacing: 1.0, cross_angle: each(none, some(90.0)) })
  expect passes.map(run => run.drawn_length).sorted() == [20.0, 44.0]
}

test "a hole that goes around twice is filled, and gets no pass" {
  hole = rectangle(3.0, 1.5, 5.0, 3.5)
  lawn = Polygon { outline: rectangle(0.0, 0.0, 9.0, 6.0), holes: [hole + hole] }
  runs = hatch([lawn], Settings { spacing: 1.0, edge_pass: true }).runs
  expect runs.map(run => (run.layer, run.strokes.size, run.drawn_length))
    == [(:main, 6, 59.0), (:edge, 0, 30.0)]
}

test "a pass starts at its corner that's nearest the pen" {
  result = hatch([Polygon { outline: rectangle(0.0, 0.0, 10.0, 5.0) }], Settings {
    spacing: 2.0,
    edge_pass: true,
  })

  expect result.runs.map(run => run.layer) == [:main, :edge]
  expect result.runs[1].points == points([(10, 5), (0, 5), (0, 0), (10, 0), (10, 5)])
  expect result.drawn_length == 64.0 and result.travel_length == 1.0
}

test "a shape that no line passes through still gets its pass, and an empty one doesn't" {
  strip = rectangle(0.0, 1.0, 4.0, 2.0)
  polygons: List<Polygon> = [
    Polygon { outline: strip, holes: [strip] },
    Polygon { outline: [] },
    Polygon { outline: strip },
  ]
  runs = hatch(polygons, Settings { spacing: 4.0, edge_pass: true }).runs
  expect runs.map(run => (run.polygon, run.layer, run.drawn_length, run.travel_length))
    == [(2, :edge, 10.0, 0.0)]
}

test "the passes are the real edge of any rings on a small grid" (outline: Corners, holes: Holes) {
  polygon = polygon_of(outline, holes)
  expect_real_edge(checked_passes([polygon], Settings { spacing: 1.0 }), polygon)
}

test "the passes are each polygon's real edge, when rings meet only to within rounding" (
  seed: u32,
) {
  var rng = random.new(seed)
  polygons = [
    blocky_polygon(edit rng),
    random_polygon(edit rng, 0.7, off_grid),
    random_polygon(edit rng, 0.7, off_grid + point(4.2, 0.0)),
  ]

  passes = checked_passes(polygons, Settings { spacing: 0.35, angle: F64(rng.below(180)) })
  for index, polygon in polygons {
    expect_real_edge(passes.filter(run => run.polygon == index), polygon)
  }
}

fn expect_real_edge(passes: [Run], polygon: Polygon) {
  steps = steps_of(passes)
  for (from, to) in steps { expect model.has_the_shape_on_its_left(from, to, polygon) }
  for place in model.places_on_the_border(polygon) {
    expect steps.count(step => model.is_on_edge(place, step)) == 1
  }
}
