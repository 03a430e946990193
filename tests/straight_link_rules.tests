// Checks the rules for straight links against the model, on shapes that are made to be awkward.

import hatching { Point, Polygon, Run, Settings, hatch, point }
import random
import ./awkward { Corners, Holes, blocky_polygon, random_polygon, ring_of, through_grid }
import ./margin_rules { traced }
import ./model { slack }
import ./rules { expect_lengths }

type Quarters = Int where 0 <= it <= 4

// Steps often touch corners, lie along edges and pass at exactly the margin.
test "the rules hold for any rings on a small grid" (
  outline: Corners,
  holes: Holes,
  margin: Quarters,
) {
  polygon = Polygon { outline: ring_of(outline), holes: holes.map(hole => ring_of(hole)) }
  expect_rules([polygon], Settings { spacing: 1.0, cross_angle: 90.0 })
  expect_rules([polygon], Settings { spacing: 3.0, cross_angle: 90.0, margin: F64(margin) / 4.0 })
}

test "the rules hold when steps meet corners and seams only to within rounding" (seed: u32) {
  var rng = random.new(seed)
  origin = point(100.1, -30.3)
  for _ in 0..10 {
    polygons = [blocky_polygon(edit rng), random_polygon(edit rng, 0.7, origin)]
    grid = through_grid(rng.below(7) - 3, rng.below(3))
    spacing = 0.7 * grid.spacing * F64(1 + rng.below(5))
    expect_rules(polygons, Settings { ..grid, spacing, origin })
  }
}

test "the rules hold for a margin of any size, down to far below rounding" (seed: u32) {
  var rng = random.new(seed)
  polygon = random_polygon(edit rng, 0.7, point(100.1, -30.3))
  for margin in [0.5 * rng.float(), 10.0.pow(-14.0 * rng.float()), 2e-9 * rng.float(), 1e-300] {
    settings = Settings { spacing: 0.2 + rng.float(), angle: 180.0 * rng.float(), margin }
    expect_rules([polygon], Settings { ..settings, edge_pass: true })
  }
}

test "the rules hold for traced rings, with specks between the lines" (seed: u32) {
  var rng = random.new(seed)
  outline = traced(edit rng, point(0.0, 0.0), 4.0, 50)
  holes = List.filled_by(4, _ => {
    traced(edit rng, outline[rng.below(50)] * (0.8 + 0.2 * rng.float()), 0.3 * rng.float(), 8)
  })

  settings = Settings { spacing: 0.5 + 2.0 * rng.float(), angle: 180.0 * rng.float() }
  expect_rules([Polygon { outline, holes }], settings)
  expect_rules([Polygon { outline, holes }], Settings { ..settings, margin: 0.3 * rng.float() })
}

test "the rules hold on map coordinates, or when the origin is far away" (seed: u32) {
  var rng = random.new(seed)
  (near, far) = (point(0.0, 0.0), point(431_200.7, 5_411_900.1))
  for (offset, origin) in [(far, near), (far, far), (near, far)] {
    polygon = random_polygon(edit rng, 0.7, offset)
    expect_rules([polygon], Settings { spacing: 1.1, angle: F64(15 * rng.below(12)), origin })
  }
}

test "the unit makes no difference, from tiny to huge" (seed: u32) {
  var rng = random.new(seed)
  polygon = random_polygon(edit rng, 1.0, point(0.0, 0.0))
  margin = 0.25 * F64(rng.below(2))
  settings = Settings { spacing: 1.5, angle: 30.0, margin, straight_links: true }
  expected = hatch([polygon], settings).runs.map(run => run.points)
  for exponent in [-300, 300] {
    scale = 1.0.ldexp(exponent)
    scaled = Polygon {
      outline: polygon.outline.map(corner => corner * scale),
      holes: polygon.holes.map(hole => hole.map(corner => corner * scale)),
    }

    runs =
      hatch([scaled], Settings { ..settings, spacing: 1.5 * scale, margin: margin * scale }).runs
    expect runs.map(run => run.points.map(each => each * (1.0 / scale))) == expected
  }
}

fn expect_rules(polygons: [Polygon], settings: Settings) {
  plain = hatch(polygons, settings)
  result = hatch(polygons, Settings { ..settings, straight_links: true })
  expect result.runs.size == plain.runs.size and result.travel_length == plain.travel_length
  expect_lengths(result)
  for index, run in result.runs {
    was = plain.runs[index]
    expect Run { ..run, points: was.points, drawn_length: was.drawn_length } == was
    expect run.points.size <= was.points.size and run.drawn_length <= was.drawn_length + 1e-9
    if run.layer == :edge { expect run == was }

    old_links = links_of(was)
    for at, link in links_of(run) {
      expect_link(link, old_links[at], model.tidied(polygons[run.polygon]), settings.margin)
    }
  }
}

// A link is straight if that's clearly safe, and is as it was if that's clearly not.
fn expect_link(link: [Point], was: [Point], polygon: Polygon, margin: F64) {
  (from, to) = (was[0], was[was.size - 1])
  if link == was {
    expect was.size <= 2 or not model.is_surely_safe(from, to, polygon, margin)
  } else if from == to {
    expect link == [from]
  } else {
    expect link == [from, to] and not model.strays(from, to, polygon)
    expect model.clearance(from, to, polygon) >= margin - 1e-9

    // A link along an edge may have been in a seam already.
    expect model.borders_the_shape(from, to, polygon)
      or was.all(corner => model.is_on_edge(corner, (from, to)))
  }
}

// Returns the paths between a run's strokes, once it has checked that the run draws those in order.
fn links_of(run: Run) -> List<List<Point>> {
  if run.strokes.is_empty() { return [] }
  var pieces: List<List<Point>> = [[run.points[0]]]
  for index in 1..run.points.size {
    (from, to) = (run.points[index - 1], run.points[index])
    expect from != to
    if run.strokes.get(pieces.size - 1) is some(stroke) and (stroke.from, stroke.to) == (from, to) {
      pieces.push([])
    }

    pieces[pieces.size - 1].push(to)
  }

  expect pieces.size == run.strokes.size + 1
  expect pieces[0].size == 1 and pieces[pieces.size - 1].size == 1
  pieces[1..pieces.size - 1]
}
