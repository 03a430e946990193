// The terms and lemmas that carry `hatch`'s claims from the routes to the finished runs.

part of hatching

spec fn have_points(runs: [Run]) -> Bool {
  every run in runs { run.points.size > 0 }
}

spec fn are_layers_of(layers: [(Layer, Lines)], settings: Settings) -> Bool {
  layers.size == 1 + Int(settings.cross_angle is not none) and every index, each in layers {
    Int(each.0) == index and lines_of(each.0, settings) is some(lines) and identical(each.1, lines)
  }
}

spec fn have_same_strokes(runs: [Run], originals: [Run]) -> Bool {
  every polygon: Size {
    every layer: Layer {
      every segment: Segment {
        times_drawn(segment, polygon, layer, runs)
          == times_drawn(segment, polygon, layer, originals)
      }
    }
  }
}

spec fn have_same_paths(runs: [Run], originals: [Run]) -> Bool {
  every run in runs {
    any original in originals { has_same_path(run, original) }
  }
}

// It may be drawn the other way, and have other lengths.
spec fn has_same_path(run: Run, original: Run) -> Bool {
  run.polygon == original.polygon
    and run.layer == original.layer
    and ((identical(run.points, original.points) and identical(run.strokes, original.strokes))
      or is_reverse_of(run, original))
}

spec fn is_reverse_of(run: Run, original: Run) -> Bool {
  opaque

  identical(run.points, original.points.reversed())
    and run.strokes.size == original.strokes.size
    and every index, stroke in run.strokes {
      was = original.strokes[original.strokes.size - 1 - index]
      identical(stroke.from, was.to) and identical(stroke.to, was.from)
    }
}

proof fn paths_stay_safe(runs: [Run], originals: [Run], polygons: [Polygon], settings: Settings) {
  require have_same_paths(runs, originals), keep_to_their_polygons(originals, polygons, settings)
  claim keep_to_their_polygons(runs, polygons, settings)

  prove every run in runs {
    every original in originals {
      if has_same_path(run, original) { keeps_to(run, polygons[original.polygon], settings) }
    }
  } by {
    path_stays_safe(run, original, polygons[original.polygon], settings)
  }
}

proof fn path_stays_safe(run: Run, original: Run, polygon: Polygon, settings: Settings) {
  claim if has_same_path(run, original) and keeps_to(original, polygon, settings) {
    keeps_to(run, polygon, settings)
  }

  if found_for(polygon, run.layer, settings) is some(found) {
    copy_is_safe(run, original, found.boundary, found.strokes.crossings, settings.straight_links)
  }
}

proof fn copy_is_safe(
  run: Run,
  original: Run,
  boundary: Boundary,
  crossings: [Crossing],
  may_cut: Bool,
) {
  claim if has_same_path(run, original) and is_safe_path(original, boundary, crossings, may_cut) {
    is_safe_path(run, boundary, crossings, may_cut)
  }
}

// Each of the originals' strokes is either in a run that's ordered, or in one that's waiting.
spec fn are_split(originals: [Run], ordered: [Run], waiting: [Run?]) -> Bool {
  every polygon: Size {
    every layer: Layer {
      every segment: Segment {
        times_drawn(segment, polygon, layer, originals)
          == times_drawn(segment, polygon, layer, ordered)
            + waiting.sum(
              each => if each is some(run) and run.polygon == polygon and run.layer == layer {
                times_in_run(segment, run)
              } else {
                0
              }
            )
      }
    }
  }
}

spec fn times_in_route(segment: Segment, route: [End], strokes: Strokes) -> Int {
  route.count(entry => is_stroke(segment, entry.stroke, strokes))
}

proof fn each_is_routed_once(routes: [Route], strokes: Strokes) {
  require every stroke in 0..strokes.count() { routes.sum(route => times_in(route, stroke)) == 1 }
  claim every segment: Segment {
    routes.sum(route => times_in_route(segment, route, strokes)) == times_among(segment, strokes)
  } by {
    routed_once_below(strokes.count(), segment, routes, strokes)
  }
}

spec fn times_below(limit: Int, segment: Segment, route: [End], strokes: Strokes) -> Int {
  route.count(entry => entry.stroke < limit and is_stroke(segment, entry.stroke, strokes))
}

proof fn routed_once_below(limit: Int, segment: Segment, routes: [Route], strokes: Strokes) {
  require 0 <= limit <= strokes.count()
  require every stroke in 0..strokes.count() { routes.sum(route => times_in(route, stroke)) == 1 }
  decreases limit
  claim routes.sum(route => times_below(limit, segment, route, strokes))
    == range_list(0, limit).count(stroke => is_stroke(segment, stroke, strokes))

  if limit > 0 {
    routed_once_below(limit - 1, segment, routes, strokes)
    one_more_stroke(limit - 1, segment, routes, strokes)
  }
}

proof fn one_more_stroke(stroke: Int, segment: Segment, routes: [Route], strokes: Strokes) {
  claim routes.sum(route => times_below(stroke + 1, segment, route, strokes))
    == routes.sum(route => times_below(stroke, segment, route, strokes))
      + if is_stroke(segment, stroke, strokes) {
        routes.sum(route => times_in(route, stroke))
      } else {
        0
      }
}
