// The terms that `hatch`'s claims are written in. They start again from the caller's polygons and
// settings, so that a slip in how `hatch` passes those on can't change them too.

part of hatching

// A stroke, whichever way it's drawn.
spec data Segment { line: Int, a: Point, b: Point }

spec fn Segment.is_at(self, line: Int, from: Point, to: Point) -> Bool {
  line == @line
    and ((identical(from, @a) and identical(to, @b)) or (identical(from, @b) and identical(to, @a)))
}

spec fn times_drawn(segment: Segment, polygon: Int, layer: Layer, runs: [Run]) -> Int {
  runs.sum(run => if run.polygon == polygon and run.layer == layer {
    times_in_run(segment, run)
  } else {
    0
  })
}

spec fn times_in_run(segment: Segment, run: Run) -> Int {
  run.strokes.count(stroke => segment.is_at(stroke.line, stroke.from, stroke.to))
}

spec fn times_found(segment: Segment, polygon: Polygon, layer: Layer, settings: Settings) -> Int {
  if found_for(polygon, layer, settings) is some(found) {
    times_among(segment, found.strokes)
  } else {
    0
  }
}

data Found { boundary: Boundary, strokes: Strokes }

// Only claims call this. It's ordinary code so that it has a value even if finding the strokes
// panics.
fn found_for(polygon: Polygon, layer: Layer, settings: Settings) -> Found? {
  boundary = try area_of(polygon, settings)
  Found { boundary, strokes: Strokes.of(boundary, try lines_of(layer, settings)) }
}

fn area_of(polygon: Polygon, settings: Settings) -> Boundary? {
  shape = try Shape.of(polygon.outline, polygon.holes, settings.origin, settings.spacing)
  if settings.margin == 0.0 { return shape.boundary }
  shape.boundary_of_part(loops_around(shape, settings.margin))
}

fn lines_of(layer: Layer, settings: Settings) -> Lines? {
  angle = match layer {
    :main => settings.angle
    :cross => try settings.cross_angle
    :edge => return none
  }

  Lines(settings.origin, angle, settings.spacing)
}

spec fn times_among(segment: Segment, strokes: Strokes) -> Int {
  range_list(0, strokes.count()).count(stroke => is_stroke(segment, stroke, strokes))
}

spec fn is_stroke(segment: Segment, stroke: Int, strokes: Strokes) -> Bool {
  if not 0 <= stroke < strokes.count() { return false }
  left = strokes.crossing(End { stroke, side: :left })
  right = strokes.crossing(End { stroke, side: :right })
  segment.is_at(left.line, left.point, right.point)
}

spec fn keep_to_their_polygons(runs: [Run], polygons: [Polygon], settings: Settings) -> Bool {
  every run in runs {
    run.polygon < polygons.size and keeps_to(run, polygons[run.polygon], settings)
  }
}

spec fn keeps_to(run: Run, polygon: Polygon, settings: Settings) -> Bool {
  // `end_with_their_passes` says where an edge pass goes.
  run.layer == :edge
    or (found_for(polygon, run.layer, settings) is some(found)
      and is_safe_path(run, found.boundary, found.strokes.crossings, settings.straight_links))
}

spec fn is_safe_path(run: Run, boundary: Boundary, crossings: [Crossing], may_cut: Bool) -> Bool {
  opaque

  has_each_stroke(run.points, run.strokes)
    and has_only_safe_steps(run.points, run.strokes, boundary, crossings, may_cut)
}

spec fn has_each_stroke(points: [Point], strokes: [Stroke]) -> Bool {
  every stroke in strokes {
    any step in 1..points.size { stroke.goes(points[step - 1], points[step]) }
  }
}

spec fn has_only_safe_steps(
  points: [Point],
  strokes: [Stroke],
  boundary: Boundary,
  crossings: [Crossing],
  may_cut: Bool,
) -> Bool {
  every step in 1..points.size {
    is_along_an_edge(points[step - 1], points[step], boundary, crossings)
      or (may_cut and is_straight_link(points[step - 1], points[step], strokes))
      or any stroke in strokes { stroke.goes(points[step - 1], points[step]) }
  }
}

spec fn is_straight_link(from: Point, to: Point, strokes: [Stroke]) -> Bool {
  any next in 1..strokes.size {
    is_same(strokes[next - 1].to, from) and is_same(strokes[next].from, to)
  }
}

spec fn Stroke.goes(self, from: Point, to: Point) -> Bool {
  is_same(@from, from) and is_same(@to, to)
}

// There are as many passes as loops, each pass goes around a loop, and each loop has a pass.
spec fn end_with_their_passes(runs: [Run], polygons: [Polygon], settings: Settings) -> Bool {
  opaque

  first_pass = runs.size - polygons.sum(polygon => loops_for(polygon, settings).size)
  first_pass >= 0
    and (every index, run in runs { (run.layer == :edge) == (index >= first_pass) })
    and (every run in runs {
      if run.layer == :edge {
        run.polygon < polygons.size and any ring in loops_for(polygons[run.polygon], settings) {
          is_pass_around(run, run.polygon, ring)
        }
      }
    })
    and every index, polygon in polygons {
      every ring in loops_for(polygon, settings) {
        any run in runs { is_pass_around(run, index, ring) }
      }
    }
}

spec fn loops_for(polygon: Polygon, settings: Settings) -> List<Ring> {
  if settings.edge_pass and loops_found(polygon, settings) is some(loops) { loops } else { [] }
}

// Like `found_for`, this is ordinary code that only claims call.
fn loops_found(polygon: Polygon, settings: Settings) -> List<Ring>? {
  shape = try Shape.of(polygon.outline, polygon.holes, settings.origin, settings.spacing)
  loops_around(shape, settings.margin)
}

spec fn is_pass_around(run: Run, polygon: Int, ring: Ring) -> Bool {
  run.polygon == polygon
    and run.layer == :edge
    and run.strokes.size == 0
    and goes_around(run.points, ring)
}

// The path has each corner in turn, and ends where it starts.
spec fn goes_around(path: [Point], ring: Ring) -> Bool {
  opaque

  count = ring.corners.size
  path.size == count + 1 and any start in 0..count {
    every step, place in path {
      identical(
        place,
        ring.corners[if start + step < count { start + step } else { start + step - count }],
      )
    }
  }
}

spec fn has_true_lengths(hatching: Hatching) -> Bool {
  (every index in 0..hatching.runs.size { is_measured(hatching.runs, index) })
    and identical(hatching.drawn_length, hatching.runs.sum(run => run.drawn_length))
    and identical(hatching.travel_length, hatching.runs.sum(run => run.travel_length))
}

spec fn is_measured(runs: [Run], index: Int) -> Bool {
  run = runs.get(index) else return false
  start = run.points.first() else return false
  if not identical(run.drawn_length, length_along(run.points)) { return false }
  if index == 0 { return run.travel_length == 0.0 }
  runs[index - 1].points.last() is some(pen)
    and identical(run.travel_length, length_between(pen, start))
}
