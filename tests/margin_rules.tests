// Checks the rules for a margin against the model, on shapes that are made to be awkward.

import hatching { Point, Polygon, Run, Settings, hatch, point }
import math { tau }
import random
import ../src/shapes { off_grid, points, winding_at }
import ./awkward {
  Corners, Holes, blocky_polygon, polygon_of, random_polygon, square, through_grid, traced,
}
import ./checks { checked_passes, expect_drawing_order, expect_whole_cells, steps_of, stretches_of }
import ./model { slack }

type Quarters = Int where 1 <= it <= 8

// Gaps are often exactly twice the margin, and lines often lie along the area's edge.
test "the rules hold for any rings on a small grid" (
  outline: Corners,
  holes: Holes,
  margin: Quarters,
) {
  polygon = polygon_of(outline, holes)
  expect_fills_to_margin(polygon, Settings { spacing: 0.5, margin: F64(margin) / 4.0 })
}

test "the rules hold when gaps and lines meet the margin only to within rounding" (seed: u32) {
  var rng = random.new(seed)
  origin = off_grid
  for polygon in [blocky_polygon(edit rng), random_polygon(edit rng, 0.7, origin)] {
    grid = through_grid(rng.below(7) - 3, rng.below(3))
    margin = 0.35 * grid.spacing * F64(1 + rng.below(3))
    expect_fills_to_margin(polygon, Settings {
      ..grid,
      spacing: 0.35 * grid.spacing,
      origin,
      margin,
    })
  }
}

test "the rules hold for a margin of any size, down to far below rounding" (seed: u32) {
  var rng = random.new(seed)
  polygon = random_polygon(edit rng, 0.7, off_grid)
  for margin in [rng.float(), 10.0.pow(-14.0 * rng.float()), 3e-10 * rng.float(), 1e-300] {
    expect_fills_to_margin(polygon, Settings { spacing: 0.35, angle: 180.0 * rng.float(), margin })
  }
}

test "the rules hold for a margin that's just over the rounding" {
  outline = points([(4, 5), (1, 5), (6, 0), (8, 5)]).map(each => each * 0.7 + off_grid)
  expect_fills_to_margin(
    Polygon { outline },
    Settings { spacing: 0.35, angle: 157.6, margin: 6.65e-11 },
  )
}

test "the rules hold for traced rings, whose edges are much shorter than the margin" (seed: u32) {
  var rng = random.new(seed)
  outline = traced(edit rng, point(0.0, 0.0), 4.0, 50)
  hole = traced(edit rng, point(3.0 * rng.float(), 0.0), 0.3, 20)
  settings = Settings { spacing: 1.0, angle: 180.0 * rng.float(), margin: 1.0 + rng.float() }
  expect_fills_to_margin(Polygon { outline, holes: [hole] }, settings)
}

test "the rules hold for dented holes of about the margin's size, or far smaller" (seed: u32) {
  var rng = random.new(seed)
  holes = List.filled_by(2, hole => {
    (count, radius) = (3 + rng.below(10), 10.0.pow(0.3 - 2.0 * rng.float()))
    way = if rng.below(2) == 0 { tau } else { -tau }
    List.filled_by(count, index => {
      angle = way * F64(index) / F64(count)
      point(3.0 + 2.0 * F64(hole), 4.0) + point(angle.cos(), angle.sin()) * (radius * rng.float())
    })
  })

  settings = Settings { spacing: 0.5, angle: 180.0 * rng.float(), margin: 0.1 + rng.float() }
  expect_fills_to_margin(Polygon { outline: square, holes }, settings)
}

test "the rules hold for rings with a pause in them, where the corners make a cloud" (seed: u32) {
  var rng = random.new(seed)
  var rings = [traced(edit rng, point(0.0, 0.0), 4.0, 6), traced(edit rng, point(1.0, 0.0), 1.0, 4)]
  for edit ring in rings {
    scatter = 10.0.pow(0.3 - 3.0 * rng.float())
    ring.append(List.filled_by(12, _ => ring[0] + point(rng.float(), rng.float()) * scatter))
  }

  settings = Settings { spacing: 0.5, angle: 180.0 * rng.float(), margin: 0.5 * rng.float() }
  expect_fills_to_margin(Polygon { outline: rings[0], holes: [rings[1]] }, settings)
}

// The strokes cover the area, the links and passes follow its edge, and nothing comes any nearer.
fn expect_fills_to_margin(given: Polygon, settings: Settings) {
  polygon = model.tidied(given)
  runs = hatch([given], settings).runs
  passes = checked_passes([given], settings)
  expect_clear(runs + passes, polygon, settings.margin)
  expect_covered(runs, polygon, settings)
  expect_around_the_area(passes, polygon, settings.margin)
  expect_linked_along(passes, runs, settings)
  expect_whole_cells(runs, settings)
  expect_drawing_order(runs)
}

fn expect_clear(runs: [Run], polygon: Polygon, margin: F64) {
  for (from, to) in steps_of(runs) {
    expect model.clearance(from, to, polygon) >= margin - 1e-9
    expect not model.strays(from, to, polygon)
  }
}

fn expect_covered(runs: [Run], polygon: Polygon, settings: Settings) {
  found = stretches_of(runs.flat_map(run => run.strokes), settings)
  for index in 1..found.size {
    expect found[index - 1].line < found[index].line or found[index - 1].to < found[index].from
  }

  for wanted in model.stretches_beyond(1.01 * settings.margin, polygon, settings) {
    expect found.any(each => {
      each.line == wanted.line and each.from <= wanted.from + slack and wanted.to - slack <= each.to
    })
  }
}

fn expect_around_the_area(passes: [Run], polygon: Polygon, margin: F64) {
  steps = steps_of(passes)
  corners = ([polygon.outline] + polygon.holes).flat_map(ring => ring)
  for place in steps.flat_map(((from, to)) => [from, from.mix(to, 0.5)]) {
    is_at_a_corner = corners.any(corner => (corner - place).length() <= 1.01 * margin)
    most = if is_at_a_corner { 1.01 * margin } else { margin }
    expect model.clearance(place, place, polygon) <= most + 1e-9
  }

  // They go once around each place in the area, so no loop is missed or drawn twice.
  var rng = random.new(1)
  for corner in corners {
    for _ in 0..5 {
      place = corner + point(rng.float() - 0.5, rng.float() - 0.5) * 4.0
      clearance = model.clearance(place, place, polygon)
      if margin - slack <= clearance <= 1.01 * margin + slack { continue }
      expect winding_at(place, steps) == Int(clearance > margin and model.is_filled(place, polygon))
    }
  }
}

// Links keep to the area's edge, and a cell only ends where that edge turns back across the lines.
fn expect_linked_along(passes: [Run], runs: [Run], settings: Settings) {
  edges = steps_of(passes)
  turns = passes.flat_map(run => turning_levels(run.points[1..], settings))
  for run in runs {
    for (from, to) in steps_of([run]) {
      expect run.strokes.any(stroke => (stroke.from, stroke.to) == (from, to))
        or edges.any(edge => model.is_on_edge(from, edge) and model.is_on_edge(to, edge))
    }

    for cell in run.strokes.chunks_by(stroke => stroke.cell) {
      for last in [cell[0], cell[cell.size - 1]] {
        expect turns.any(level => (level - F64(last.line)).abs() <= 1.0 + slack)
      }
    }
  }
}

fn turning_levels(ring: [Point], settings: Settings) -> List<F64> {
  direction = model.direction_of(settings.angle)
  levels = ring.map(corner => direction.cross(corner - settings.origin) / settings.spacing)
  var turns = List<F64>()
  for index, level in levels {
    before = levels[(index + levels.size - 1) % levels.size]
    after = levels[(index + 1) % levels.size]
    if (level - before) * (after - level) <= 0.0 { turns.push(level) }
  }

  turns
}
