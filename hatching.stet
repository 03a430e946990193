// Fills polygons with evenly spaced strokes, and links them into back-and-forth runs that keep out
// of holes and need few pen lifts.
//
//     wedge = Polygon { outline: [point(0.0, 0.0), point(9.0, 0.0), point(9.0, 9.0)] }
//     for run in hatch([wedge], Settings { spacing: 0.5, angle: 45.0 }).runs { plot(run.points) }

pub module

must only panic explicitly

part src/rules, src/proofs/runs, src/proofs/passes

import ./src/area { Area, loops_around }
import ./src/boundary { Boundary, Ring, Shape }
import ./src/crossings { Crossing }
import ./src/geometry {
  distance, is_in_range, is_same, largest_number, length_along, length_between, path_length,
  smallest_number,
}
import ./src/lines { Lines, farthest_line, line_above }
import ./src/links { is_along_an_edge }
import ./src/ordering { order_by_travel, order_loops, times_started, times_visited }
import ./src/plans { Hazards, Plan }
import ./src/routes { Route, is_linked, times_in }
import ./src/shortcuts { Shortcuts }
import ./src/strokes { End, Strokes }

// This is std's vectors.Vec2<F64>, with fields x and y.
pub type Point = geometry.Point

// A ring may run either way, and needn't repeat its first point at the end. Holes may overlap each
// other and the outline.
pub data Polygon { outline: List<Point>, holes: List<List<Point>> = [] }

pub data Settings {
  // The distance between lines, in the same unit as the points.
  spacing: F64,
  // The direction of the lines, in degrees from the x axis toward the y axis.
  angle: F64 = 0.0,
  // One line passes through this point.
  origin: Point = point(0.0, 0.0),
  // The direction of a second set of lines, for crossed strokes.
  cross_angle: F64? = none,
  // How far to keep from every edge of a polygon, in the same unit as the points. What's left to
  // fill is its area.
  margin: F64 = 0.0,
  // Whether to finish by going once around each loop of the area's edge.
  edge_pass: Bool = false,
  // Whether a link is one straight step. It still follows the edge if that step would enter a hole,
  // leave the outline or come within the margin.
  straight_links: Bool = false,
}

// What a run is on: the lines at `angle`, those at `cross_angle`, or for an edge pass, the edge.
pub type Layer = main | cross | edge

// A stretch of one line that's inside a polygon's area, in the direction that it's drawn.
pub data Stroke {
  from: Point,
  to: Point,
  // Line 0 passes through the origin. At an angle of 0, the numbers rise with y.
  line: Int,
  // Cells are numbered from 0 in each layer of each polygon.
  cell: Size,
}

// What's drawn between putting the pen down and lifting it.
pub data Run {
  // The index of the polygon that it fills.
  polygon: Size,
  layer: Layer,
  // The whole path: the strokes, and the links between them.
  points: List<Point>,
  // Just the strokes, in the same order. An edge pass has none.
  strokes: List<Stroke>,
  drawn_length: F64,
  // The straight distance from the end of the run before. It's 0 for the first.
  travel_length: F64,
}

// The runs in the order to draw them, and the totals of their lengths.
pub data Hatching { runs: List<Run>, drawn_length: F64, travel_length: F64 }

// The cases that hold a number give the index of the polygon at fault.
pub type Problem =
  | bad_spacing
  | bad_angle
  | same_angle
  | bad_origin
  | bad_margin
  | bad_point(Size)
  | too_fine(Size)

Problem is Shown {
  fn text(self) -> Text {
    match self {
      :bad_spacing => "the spacing has to be from {smallest_number} to {largest_number}"
      :bad_angle => "an angle has to be a finite number"
      :same_angle => "the cross angle gives the same lines as the angle"
      :bad_origin => "the origin's coordinates have to be numbers within {largest_number} of 0"
      :bad_margin => "the margin has to be from 0 to {largest_number}"
      :bad_point(polygon) =>
        "polygon {polygon} has a coordinate that isn't a number within {largest_number} of 0"
      :too_fine(polygon) => "the spacing is too fine: polygon {polygon} or the origin is over {farthest_line} spacings from 0"
    }
  }
}

// Everything that's known about one polygon on one set of lines.
type Fill {
  polygon: Size,
  layer: Layer,
  boundary: read Boundary,
  strokes: read Strokes,
  plan: read Plan,
  lines: Lines,
  // This is none unless links are to be straight.
  shortcuts: read Shortcuts?,
}
  claim @strokes.is_on(@boundary) and @plan.covers(@strokes)

// One polygon's runs of strokes, and the loops that are to get an edge pass.
data Work { runs: List<Run>, loops: List<Ring> }

// One loop of the edge of a polygon's area.
data Loop { polygon: Size, ring: Ring }

pub fn point(x: F64, y: F64) -> Point { geometry.point(x, y) }

// Each polygon is filled by itself. Time and memory grow with the number of strokes, which nothing
// limits, and time also grows with the pairs of rings whose bounding boxes overlap. With a margin
// or an edge pass, it grows with such pairs of edges too.
pub fn hatch(polygons: [Polygon], settings: Settings) -> Hatching fails Problem {
  claim terminates
  claim never panics except [line_above]

  // Each stroke that's found for a polygon and a layer is in exactly one run, and no other stroke
  // is.
  claim if succeeds {
    every index in 0..polygons.size {
      every layer: Layer {
        every segment: Segment {
          times_drawn(segment, index, layer, result.runs)
            == times_found(segment, polygons[index], layer, settings)
        }
      }
    }
  }

  // A run's path has each of its strokes, and between them it stays on the edge of its own area.
  // Only with straight links may it step from the end of one stroke to the start of the next.
  claim if succeeds { keep_to_their_polygons(result.runs, polygons, settings) }

  // The runs end with one pass around each loop that's found for a polygon, if that's asked for,
  // and there are no other passes.
  claim if succeeds { end_with_their_passes(result.runs, polygons, settings) }

  // The lengths are those of the runs that are returned, to the last bit.
  claim if succeeds { has_true_lengths(result) }

  layers = layers_for(settings)
  if not (0.0 <= settings.margin <= largest_number) { fail :bad_margin }
  for index, polygon in polygons { check_polygon(index, polygon, settings) }

  var runs = List<Run>(), loops = List<Loop>()
  for index, polygon in polygons {
    // These are what the later steps start from.
    invariant have_points(runs), keep_to_their_polygons(runs, polygons, settings)
    invariant have_no_passes(runs), are_loops_of(loops, polygons[..index], settings)
    invariant every each in 0..polygons.size {
      every layer: Layer {
        every segment: Segment {
          times_drawn(segment, each, layer, runs)
            == if each < index { times_found(segment, polygons[each], layer, settings) } else { 0 }
        }
      }
    }

    work = work_for(index, polygon, layers, settings)
    runs.append(work.runs)
    loops.append(work.loops.map(ring => Loop { polygon: index, ring }))
  }

  spec found = runs
  var ordered = in_drawing_order(runs)
  proof paths_stay_safe(ordered, found, polygons, settings)
  passes = edge_passes(loops, ordered.last().map(run => run.finish()))
  proof passes_come_last(ordered, passes, loops, polygons, settings)
  ordered.append(passes)
  measured(ordered)
}

// Returns none if there's nothing to fill.
fn area_to_fill(polygon: Polygon, settings: Settings) -> Area? {
  shape = try Shape.of(polygon.outline, polygon.holes, settings.origin, settings.spacing)
  Area.of(shape, settings.margin)
}

fn work_for(index: Size, polygon: Polygon, layers: [(Layer, Lines)], settings: Settings) -> Work {
  proved require are_layers_of(layers, settings), settings.margin >= 0.0
  claim identical(result.loops, loops_for(polygon, settings))
  claim have_points(result.runs),
    have_no_passes(result.runs),
    every run in result.runs { run.polygon == index and keeps_to(run, polygon, settings) }
  claim every layer: Layer {
    every segment: Segment {
      times_drawn(segment, index, layer, result.runs)
        == times_found(segment, polygon, layer, settings)
    }
  }

  area = area_to_fill(polygon, settings) else return Work { runs: [], loops: [] }
  boundary = area.boundary()
  hazards = Hazards.of(area)
  shortcuts: Shortcuts? = if settings.straight_links { Shortcuts.of(area) } else { none }

  var runs = List<Run>()
  for done, (layer, lines) in layers {
    invariant have_points(runs),
      have_no_passes(runs),
      every run in runs { run.polygon == index and keeps_to(run, polygon, settings) }
    invariant every each: Layer {
      every segment: Segment {
        times_drawn(segment, index, each, runs)
          == if Int(each) < done { times_found(segment, polygon, each, settings) } else { 0 }
      }
    }

    strokes = Strokes.of(boundary, lines)
    plan = Plan.of(strokes, hazards)
    runs.append(Fill { polygon: index, layer, boundary, strokes, plan, lines, shortcuts }.runs())
  }

  Work { runs, loops: if settings.edge_pass { area.loops() } else { [] } }
}

fn layers_for(settings: Settings) -> List<(Layer, Lines)> fails Problem {
  claim if succeeds { are_layers_of(result, settings) }

  // The tolerance stops shrinking at the smallest number, so it could swallow finer strokes whole.
  if not (smallest_number <= settings.spacing <= largest_number) { fail :bad_spacing }
  if not is_in_range(settings.origin) { fail :bad_origin }
  main = lines_at(settings.angle, settings)
  cross_angle = settings.cross_angle else return [(:main, main)]
  cross = lines_at(cross_angle, settings)

  // Every stroke would be drawn twice.
  if cross.is_parallel_to(main) { fail :same_angle }
  [(:main, main), (:cross, cross)]
}

fn lines_at(angle: F64, settings: Settings) -> Lines fails Problem {
  if not angle.is_finite() { fail :bad_angle }
  Lines(settings.origin, angle, settings.spacing)
}

fn check_polygon(index: Size, polygon: Polygon, settings: Settings) fails Problem {
  lines = lines_at(settings.angle, settings)
  if not polygon.has_only(corner => is_in_range(corner)) { fail :bad_point(index) }
  if not polygon.has_only(corner => lines.can_reach(corner)) { fail :too_fine(index) }
}

fn Polygon.has_only(self, is_allowed: fn(Point) -> Bool) -> Bool {
  @outline.all(is_allowed) and @holes.all(hole => hole.all(is_allowed))
}

fn Fill.runs(self) -> List<Run> {
  claim have_points(result), every run in result { run.polygon == @polygon and run.layer == @layer }
  claim every run in result {
    is_safe_path(run, @boundary, @strokes.crossings, @shortcuts is not none)
  }

  claim every segment: Segment {
    result.sum(run => times_in_run(segment, run)) == times_among(segment, @strokes)
  }

  routes = @plan.routes
  proof each_is_routed_once(routes, @strokes)
  var runs = List<Run>()
  for done, route in routes {
    invariant every segment: Segment {
      runs.sum(run => times_in_run(segment, run))
        == routes[..done].sum(each => times_in_route(segment, each, @strokes))
    }

    runs.push(@draw(route))
  }

  runs
}

fn Fill.draw(self, route: Route) -> Run {
  proved require route.size > 0, is_linked(route, @strokes, @plan.links)
  claim result.points.size > 0 and result.polygon == @polygon and result.layer == @layer
  claim is_safe_path(result, @boundary, @strokes.crossings, @shortcuts is not none)
  claim every segment: Segment {
    times_in_run(segment, result) == times_in_route(segment, route, @strokes)
  }

  // The run has the route's strokes, whole and in order, and no others.
  claim result.strokes.size == route.size
  claim every index, entry in route {
    stroke = result.strokes[index]
    other_end = End { stroke: entry.stroke, side: if entry.side == :left { :right } else { :left } }
    identical(stroke.from, @strokes.crossing(entry).point)
      and identical(stroke.to, @strokes.crossing(other_end).point)
  }

  var points = List<Point>(), strokes = List<Stroke>()
  for index, entry in route {
    // The strokes so far are those of the route so far.
    invariant every segment: Segment {
      strokes.count(stroke => segment.is_at(stroke.line, stroke.from, stroke.to))
        == times_in_route(segment, route[..index], @strokes)
    }

    invariant strokes.size == index and (index == 0) == points.is_empty()
    invariant index == 0
      or identical(points[points.size - 1], @strokes.crossing(route[index - 1].opposite()).point)

    // The pen is at the end of the last stroke, so that's where a straight link starts.
    invariant index == 0 or identical(points[points.size - 1], strokes[index - 1].to)
    invariant has_each_stroke(points, strokes)
      and has_only_safe_steps(
        points,
        strokes,
        @boundary,
        @strokes.crossings,
        @shortcuts is not none,
      )

    from = @strokes.crossing(entry)
    to = @strokes.crossing(entry.opposite())
    strokes.push(Stroke {
      from: from.point,
      to: to.point,
      line: from.line,
      cell: @plan.cells[entry.stroke],
    })

    if index == 0 {
      points.push(from.point)
    } else {
      link = @link(route[index - 1], entry)

      // A link of one step joins the last two strokes.
      prove if link.size == 2 { is_straight_link(link[0], link[1], strokes) }
      points.extend(link[1..])
    }

    points.push(to.point)
  }

  Run { polygon: @polygon, layer: @layer, points, strokes, drawn_length: 0.0, travel_length: 0.0 }
}

// Returns the path from the end of one stroke to the start of the next, given their entries.
fn Fill.link(self, last: End, next: End) -> List<Point> {
  proved require last.stroke < @strokes.count(),
    next.stroke < @strokes.count(),
    @plan.links.joins(last.opposite(), next)
  claim result.size > 0
    and is_same(result[0], @strokes.crossing(last.opposite()).point)
    and is_same(result[result.size - 1], @strokes.crossing(next).point)
  claim (result.size == 2 and @shortcuts is not none) or every step in 1..result.size {
    is_along_an_edge(result[step - 1], result[step], @boundary, @strokes.crossings)
  }

  var link = @plan.links.path(@boundary, @strokes, last.opposite(), next)
  if @shortcuts is some(shortcuts) {
    shortcuts.straighten(edit link, @strokes.crossing(last), @lines)
  }

  link
}

fn in_drawing_order(take runs: List<Run>) -> List<Run> {
  proved require have_points(runs)
  claim have_points(result), have_same_strokes(result, old runs), have_same_paths(result, old runs)

  visits = order_by_travel(runs.map(run => (run.start(), run.finish())))
  var waiting = List<Run?>()
  for done, run in take runs {
    invariant waiting.size == done
    invariant every index, each in waiting {
      each is some(held) and identical(held, (old runs)[index])
    }

    waiting.push(run)
  }

  var ordered = List<Run>()
  for done, visit in visits {
    invariant every index, each in waiting {
      times_visited(index, visits[..done]) == Int(each is none)
    }

    invariant have_points(ordered) and are_split(old runs, ordered, waiting)
    invariant waiting.size == old runs.size and have_same_paths(ordered, old runs)
    invariant every index, each in waiting {
      if each is some(held) { identical(held, (old runs)[index]) }
    }

    var run = waiting[visit.run].take() else never
    if visit.is_reversed { run.reverse() }
    ordered.push(run)
  }

  prove every each in waiting { each is none }
  ordered
}

// The pen is none if nothing has been drawn.
fn edge_passes(loops: [Loop], pen: Point?) -> List<Run> {
  claim have_points(result), are_passes_around(result, loops)

  order_loops(loops.map(each => each.ring), pen).map(start => loops[start.ring].draw(start.corner))
}

fn Loop.draw(self, start: Size) -> Run {
  proved require start < @ring.corners.size
  claim result.points.size > 0 and is_pass_around(result, @polygon, @ring)

  points = @ring.corners[start..] + @ring.corners[..start + 1]
  Run {
    polygon: @polygon,
    layer: :edge,
    points,
    strokes: [],
    drawn_length: 0.0,
    travel_length: 0.0,
  }
}

// This comes last, since a path's length may round differently when it's reversed.
fn measured(take runs: List<Run>) -> Hatching {
  proved require have_points(runs)
  claim has_true_lengths(result),
    have_same_strokes(result.runs, old runs),
    have_same_paths(result.runs, old runs),
    differ_only_in_lengths(result.runs, old runs)

  for index in 0..runs.size {
    runs[index].drawn_length = path_length(runs[index].points)
    runs[index].travel_length = if index == 0 {
      0.0
    } else {
      distance(runs[index - 1].finish(), runs[index].start())
    }
  }

  drawn_length = runs.sum(run => run.drawn_length)
  travel_length = runs.sum(run => run.travel_length)
  Hatching { runs, drawn_length, travel_length }
}

fn Run.start(self) -> Point {
  proved require @points.size > 0

  @points[0]
}

fn Run.finish(self) -> Point {
  proved require @points.size > 0

  @points[@points.size - 1]
}

fn Run.reverse(edit self) {
  claim @polygon == old @polygon and @layer == old @layer and is_reverse_of(self, old self)
  claim every segment: Segment {
    times_in_run(segment, self) == times_in_run(segment, old self)
  }

  @points.reverse()
  @strokes.reverse()
  for edit stroke in @strokes { swap(edit stroke.from, edit stroke.to) }
}
