// Checks the rules in NOTES.md against the model, on shapes that are made to be awkward.

import hatching { Hatching, Layer, Point, Polygon, Run, Settings, Stroke, hatch, point }
import random
import ../src/shapes { map_site, off_grid, points }
import ./awkward {
  Corners, Holes, blocky_polygon, polygon_of, random_polygon, retraced_polygon, square,
  through_grid, transformed,
}
import ./checks { expect_drawing_order, expect_lengths, expect_whole_cells, stretches_of }
import ./model { slack }

// A step for `through_grid`.
data Step { x: Int where -3 <= it <= 3, y: Int where 1 <= it <= 3 }

test "the rules hold for any rings on a small grid" (outline: Corners, holes: Holes, step: Step) {
  polygon = polygon_of(outline, holes)
  expect_matches_model([polygon], Settings { spacing: 1.0, cross_angle: 90.0 })
  expect_matches_model([polygon], through_grid(step.x, step.y))
}

test "the rules hold at any angle, when the numbers aren't round" (seed: u32) {
  var rng = random.new(seed)
  for _ in 0..10 {
    polygon = random_polygon(edit rng, 0.7, off_grid)
    angle = F64(rng.below(720) - 360)
    cross_angle = angle + F64(1 + rng.below(179))
    expect_matches_model([polygon], Settings {
      spacing: 0.35,
      angle,
      cross_angle,
      origin: off_grid,
    })
  }
}

test "the rules hold when lines meet corners only to within rounding" (seed: u32) {
  var rng = random.new(seed)
  for _ in 0..10 {
    origin = off_grid
    settings = through_grid(rng.below(7) - 3, rng.below(3))
    polygon = random_polygon(edit rng, 0.7, origin)
    expect_matches_model([polygon], Settings {
      ..settings,
      spacing: 0.7 * settings.spacing,
      origin,
    })
  }
}

test "the rules hold for each of several polygons, and after one that's empty" (seed: u32) {
  var rng = random.new(seed), polygons = List<Polygon>()
  for _ in 0..2 + rng.below(4) {
    // They may overlap, adjoin or lie apart.
    polygon = random_polygon(edit rng, 1.0, point(F64(4 * rng.below(4)), F64(4 * rng.below(4))))
    corners = if rng.below(4) == 0 { rng.below(3) } else { polygon.outline.size }
    polygons.push(Polygon { ..polygon, outline: polygon.outline[..corners] })
  }

  angle = F64(15 * rng.below(12))
  expect_matches_model(polygons, Settings { spacing: 0.5, angle })
  expect_matches_model(polygons, Settings { spacing: 0.5, angle, cross_angle: angle + 60.0 })
}

test "each polygon has its own holes and both layers, wherever it is in the list" {
  var polygons: List<Polygon> = [
    Polygon { outline: square, holes: [points([(1, 1), (3, 1), (2, 4)])] },
    Polygon { outline: points([(0, 0), (8, 8)]), holes: [square] },
    Polygon { outline: square, holes: [points([(5, 3), (7, 3), (6, 7)])] },
    Polygon { outline: square },
  ]

  polygons.swap(0, each(0..4))
  expect_matches_model(polygons, Settings { spacing: 1.0, cross_angle: 90.0 })
}

test "a line that cuts a sliver off a corner still makes a stroke" {
  origin = off_grid
  outline = points([(4, 6), (6, 6), (4, 3), (7, 7), (5, 8)]).map(corner => corner * 0.7 + origin)
  expect_matches_model([Polygon { outline }], Settings { spacing: 0.35, angle: 127.0, origin })
}

test "nothing strays on map coordinates, or when the origin is far away" (seed: u32) {
  var rng = random.new(seed)
  (near, far) = (point(0.0, 0.0), map_site)
  for (offset, origin) in [(far, near), (far, far), (near, far)] {
    polygon = random_polygon(edit rng, 0.7, offset)
    settings = Settings { spacing: 0.35, angle: F64(15 * rng.below(12)), origin }
    for run in hatch([polygon], settings).runs { expect_safe_path(run, polygon) }
  }
}

test "the strokes are the same on map coordinates, or when the origin is far away" (seed: u32) {
  var rng = random.new(seed)

  // Both are points of the grid, so the lines still meet corners, but only to within rounding.
  (near, far) = (point(0.0, 0.0), point(616_001.0, 7_731_285.0) * 0.7)
  for (offset, origin) in [(far, near), (far, far), (near, far)] {
    grid = through_grid(rng.below(7) - 3, rng.below(3))
    settings = Settings { ..grid, spacing: 0.7 * grid.spacing }
    polygon = random_polygon(edit rng, 0.7, near)
    moved = transformed(polygon, corner => corner + offset)

    level = model.direction_of(settings.angle).cross(offset - origin) / settings.spacing
    shift = level.round().to_int() else panic("it's a few million")
    strokes = hatch([moved], Settings { ..settings, origin }).runs.flat_map(run => run.strokes)
    moved_back = strokes.map(each => Stroke {
      ..each,
      from: each.from - offset,
      to: each.to - offset,
      line: each.line - shift,
    })

    expect_each_stroke_once(moved_back, polygon, settings)
  }
}

test "a cell only ends at a corner or where edges cross, however rings overlap" (seed: u32) {
  var rng = random.new(seed)
  polygon = if rng.below(2) == 0 {
    blocky_polygon(edit rng)
  } else {
    random_polygon(edit rng, 0.7, off_grid)
  }

  settings = Settings { ..through_grid(rng.below(7) - 3, rng.below(3)), spacing: 0.013 }
  direction = model.direction_of(settings.angle)
  levels = model.landmarks_of(polygon).map(place => direction.cross(place) / settings.spacing)
  for run in hatch([polygon], settings).runs {
    for cell in run.strokes.chunks_by(stroke => stroke.cell) {
      for last in [cell[0], cell[cell.size - 1]] {
        expect levels.any(level => (level - F64(last.line)).abs() <= 1.0 + slack)
      }
    }
  }
}

test "no link goes between two holes, or behind one that's flush with the outline" (seed: u32) {
  var rng = random.new(seed)
  for _ in 0..10 {
    polygon = blocky_polygon(edit rng)
    grid = through_grid(rng.below(7) - 3, rng.below(3))
    spacing = 0.7 * grid.spacing * F64(1 + rng.below(3))
    settings = Settings { ..grid, spacing, origin: off_grid }
    expect_matches_model([polygon], settings)
  }
}

test "every link has area beside it, when rings go over their own edges" (seed: u32) {
  var rng = random.new(seed)
  for origin in [point(0.0, 0.0), off_grid, map_site] {
    for _ in 0..5 {
      degrees = F64(rng.below(2) * rng.below(360))
      polygon = retraced_polygon(edit rng, degrees, origin)
      angle = degrees + F64(45 * rng.below(4))
      settings = Settings { spacing: 0.35 * F64(1 + rng.below(4)), angle, origin }
      for run in hatch([polygon], settings).runs { expect_safe_path(run, polygon) }
    }
  }
}

// The tolerance is about 6e-14 for coordinates of this size, plus 1e-10 of the spacing.
test "a shape or a hole is ignored only if it's as thin as rounding" {
  (lines_per_unit, width, is_seen) = each(
    (1, 0.0, false),
    (1, 5e-11, false),
    (1, 2e-10, true),
    (10_000, 2e-14, false),
    (10_000, 3e-13, true),
  )

  strip = [point(1.0, 0.5), point(1.0 + width, 0.5), point(1.0 + width, 1.5), point(1.0, 1.5)]
  outline = points([(2, 0), (2, 2), (0, 2), (0, 0)])
  settings = Settings { spacing: 1.0 / F64(lines_per_unit) }
  expect hatch([Polygon { outline: strip }], settings).runs.size == Int(is_seen)

  runs = hatch([Polygon { outline, holes: [strip] }], settings).runs
  expect runs.sum(run => run.strokes.count(stroke => stroke.line == lines_per_unit))
    == 1 + Int(is_seen)
}

// With no margin, the strokes are the model's, and the runs are safe, in order and measured right.
fn expect_matches_model(polygons: [Polygon], settings: Settings) {
  result = hatch(polygons, settings)
  expect result.runs.all(run => run.polygon < polygons.size)
  for index, polygon in polygons {
    expect_layer(runs_of(result, index, :main), polygon, settings)
    crossed = runs_of(result, index, :cross)
    if settings.cross_angle is some(angle) {
      expect_layer(crossed, polygon, Settings { ..settings, angle })
    } else {
      expect crossed.is_empty()
    }
  }

  expect_drawing_order(result.runs)
  expect_lengths(result)
}

fn runs_of(result: Hatching, polygon: Int, layer: Layer) -> List<Run> {
  result.runs.filter(run => run.polygon == polygon and run.layer == layer)
}

fn expect_layer(runs: [Run], polygon: Polygon, settings: Settings) {
  expect_each_stroke_once(runs.flat_map(run => run.strokes), polygon, settings)
  expect_whole_cells(runs, settings)
  for run in runs { expect_safe_path(run, polygon) }
}

fn expect_each_stroke_once(strokes: [Stroke], polygon: Polygon, settings: Settings) {
  found = stretches_of(strokes, settings)
  expected = model.stretches_in(polygon, settings)
  expect found.map(stretch => stretch.line) == expected.map(stretch => stretch.line)
  for index, stretch in found {
    expect stretch.from.is_near(expected[index].from, slack)
    expect stretch.to.is_near(expected[index].to, slack)
  }
}

// The path is the run's strokes in order, with nothing between them but pieces of edges that have
// the shape beside them.
fn expect_safe_path(run: Run, polygon: Polygon) {
  expect run.points.first() == run.strokes.first()?.from
  expect run.points.last() == run.strokes.last()?.to

  var drawn = 0
  for index in 1..run.points.size {
    (from, to) = (run.points[index - 1], run.points[index])
    expect from != to and not model.strays(from, to, polygon)
    if run.strokes.get(drawn) is some(stroke) and (stroke.from, stroke.to) == (from, to) {
      drawn += 1
    } else {
      expect model.follows_an_edge(from, to, polygon)
      expect model.borders_the_shape(from, to, polygon)
    }
  }

  expect drawn == run.strokes.size
}
