// A slow, plain account of what a hatching should be, which uses none of the package's code. It's
// meant for shapes of a few units across, within a few hundred of 0.

import hatching { Point, Polygon, Settings }

// Two places may differ by this much and still be the same answer.
pub const slack = 1e-6

// A line is moved up by this much, so that it never passes exactly through a corner.
const nudge = 1e-12

// A shorter stroke or gap than this comes from the nudge, where the line really grazes a corner.
const shortest = 1e-8

// A stretch of a line, by its ends' distances along it.
pub data Stretch { line: Int, from: F64, to: F64 }

pub fn direction_of(degrees: F64) -> Point {
  radians = degrees.floor_mod(180.0).to_radians()
  Point { x: radians.cos(), y: radians.sin() }
}

// Returns the stretches of the lines that are inside the polygon, in order.
pub fn stretches_in(polygon: Polygon, settings: Settings) -> List<Stretch> {
  direction = direction_of(settings.angle)
  edges = edges_of(polygon)
  levels =
    polygon.outline.map(corner => direction.cross(corner - settings.origin) / settings.spacing)
  lowest = levels.min() else return []
  highest = levels.max() else return []

  var stretches = List<Stretch>()
  for line in whole(lowest) - 1..=whole(highest) + 1 {
    base = settings.origin + direction.perpendicular() * (F64(line) * settings.spacing + nudge)
    cuts = cuts_along(base, direction, edges)
    for index in 1..cuts.size {
      (from, to) = (cuts[index - 1], cuts[index])
      if to - from < shortest or not is_filled(base + direction * ((from + to) / 2.0), polygon) {
        continue
      }

      if edit stretches.last() is some(last) and last.line == line and from - last.to < shortest {
        last.to = to
      } else {
        stretches.push(Stretch { line, from, to })
      }
    }
  }

  stretches
}

// Whether some part of a segment is clearly inside a hole, or clearly outside the outline.
pub fn strays(from: Point, to: Point, polygon: Polygon) -> Bool {
  cuts = cuts_along(from, to - from, edges_of(polygon)).filter(cut => 0.0 < cut < 1.0)
  stops = [0.0] + cuts + [1.0]
  for index in 1..stops.size {
    place = from.mix(to, (stops[index - 1] + stops[index]) / 2.0)
    if not encloses(polygon.outline, place) and not is_on_ring(place, polygon.outline) {
      return true
    }

    if polygon.holes.any(hole => encloses(hole, place) and not is_on_ring(place, hole)) {
      return true
    }
  }

  false
}

// Whether a segment is part of one of the polygon's edges.
pub fn follows_an_edge(from: Point, to: Point, polygon: Polygon) -> Bool {
  edges_of(polygon).any(edge => is_on_edge(from, edge) and is_on_edge(to, edge))
}

// Whether a segment has the shape beside it all the way, as a seam between two holes doesn't.
pub fn borders_the_shape(from: Point, to: Point, polygon: Polygon) -> Bool {
  step = to - from
  aside = step.perpendicular() * (shortest / step.length())
  cuts = [from + aside, from - aside].flat_map(base => cuts_along(base, step, edges_of(polygon)))
  stops = [0.0] + cuts.filter(cut => 0.0 < cut < 1.0).sorted_by(cut => cut) + [1.0]
  for index in 1..stops.size {
    if (stops[index] - stops[index - 1]) * step.length() < slack { continue }
    place = from.mix(to, (stops[index - 1] + stops[index]) / 2.0)
    if not is_filled(place + aside, polygon) and not is_filled(place - aside, polygon) {
      return false
    }
  }

  true
}

// Whether a segment between two places in the area keeps the margin, and has the shape beside it.
pub fn is_surely_safe(from: Point, to: Point, polygon: Polygon, margin: F64) -> Bool {
  from == to
    or (clearance(from, to, polygon) >= margin - nudge
      and not strays(from, to, polygon)
      and borders_the_shape(from, to, polygon))
}

// Returns the corners, and the points where two edges cross.
pub fn landmarks_of(polygon: Polygon) -> List<Point> {
  edges = edges_of(polygon)
  var landmarks = edges.map(edge => edge.0)
  for (a, b) in edges {
    across = edges.filter(((c, d)) => (b - a).cross(d - c).abs() > slack)
    for cut in cuts_along(a, b - a, across) {
      if 0.0 < cut < 1.0 { landmarks.push(a.mix(b, cut)) }
    }
  }

  landmarks
}

// Returns the middle of each piece of a ring that has the shape on just one side.
pub fn places_on_the_border(polygon: Polygon) -> List<Point> {
  landmarks = landmarks_of(polygon)
  var places = List<Point>()
  for (a, b) in edges_of(polygon) {
    stops =
      landmarks.filter(each => is_on_edge(each, (a, b))).sorted_by(each => (each - a).length())
    for index in 1..stops.size {
      (from, to) = (stops[index - 1], stops[index])
      if (to - from).length() > 10.0 * slack
          and sides_filled(from, to, polygon) is (true, false) | (false, true) {
        places.push(from.mix(to, 0.5))
      }
    }
  }

  places
}

// Whether the shape is on the left of a segment's middle, and whether it's on the right.
fn sides_filled(from: Point, to: Point, polygon: Polygon) -> (Bool, Bool) {
  aside = (to - from).perpendicular() * (shortest / (to - from).length())
  middle = from.mix(to, 0.5)
  (is_filled(middle + aside, polygon), is_filled(middle - aside, polygon))
}

// Whether a segment has the shape on its left all the way, and nowhere on its right.
pub fn has_the_shape_on_its_left(from: Point, to: Point, polygon: Polygon) -> Bool {
  stops = landmarks_of(polygon).filter(each => is_on_edge(each, (from, to))) + [from, to]
  in_order = stops.sorted_by(each => (each - from).length())
  for index in 1..in_order.size {
    (a, b) = (in_order[index - 1], in_order[index])
    if (b - a).length() > slack and sides_filled(a, b, polygon) != (true, false) { return false }
  }

  true
}

// The polygon without its rings that have fewer than three corners, not counting repeats.
pub fn tidied(polygon: Polygon) -> Polygon {
  if not has_three_corners(polygon.outline) { return Polygon { outline: [] } }
  Polygon { ..polygon, holes: polygon.holes.filter(hole => has_three_corners(hole)) }
}

fn has_three_corners(ring: [Point]) -> Bool { ring_edges(ring).count(((a, b)) => a != b) >= 3 }

// The least distance from a segment, which may be just a point, to any of the polygon's edges.
pub fn clearance(from: Point, to: Point, polygon: Polygon) -> F64 {
  edges = edges_of(polygon)
  if cuts_along(from, to - from, edges).any(cut => 0.0 <= cut <= 1.0) { return 0.0 }

  var least = F64.infinity()
  for edge in edges {
    least = min(least, min(gap_to(from, edge), gap_to(to, edge)))
    least = min(least, gap_to(edge.0, (from, to)))
  }

  least
}

// Returns the stretches of the lines that are in the polygon, and over `reach` from every edge.
pub fn stretches_beyond(reach: F64, polygon: Polygon, settings: Settings) -> List<Stretch> {
  direction = direction_of(settings.angle)
  var stretches = List<Stretch>()
  for whole_stretch in stretches_in(polygon, settings) {
    line = whole_stretch.line
    base = settings.origin + direction.perpendicular() * (F64(line) * settings.spacing)
    stops = cuts_at_distance(reach, base, direction, polygon)
      .filter(cut => whole_stretch.from < cut < whole_stretch.to)

    for index in 1..stops.size {
      (from, to) = (stops[index - 1], stops[index])
      middle = base + direction * ((from + to) / 2.0)
      if to - from > slack and clearance(middle, middle, polygon) > reach + slack {
        stretches.push(Stretch { line, from, to })
      }
    }
  }

  stretches
}

// Returns, in order, every place along a line that's at this distance from an edge, and some more.
fn cuts_at_distance(reach: F64, base: Point, direction: Point, polygon: Polygon) -> List<F64> {
  var cuts = List<F64>()
  for (a, b) in edges_of(polygon) {
    if a == b { continue }
    aside = (b - a).perpendicular() * (reach / (b - a).length())
    cuts.append(cuts_along(base, direction, [(a + aside, b + aside), (a - aside, b - aside)]))

    (along, across) = (direction.dot(a - base), direction.cross(a - base))
    if across.abs() <= reach + slack {
      half_chord = max(reach * reach - across * across, 0.0).sqrt()
      cuts.extend([along - half_chord, along + half_chord])
    }
  }

  cuts.sorted_by(cut => cut)
}

pub fn is_filled(place: Point, polygon: Polygon) -> Bool {
  encloses(polygon.outline, place) and not polygon.holes.any(hole => encloses(hole, place))
}

// Counts the edges to the right of the place.
fn encloses(ring: [Point], place: Point) -> Bool {
  count = ring_edges(ring).count(((a, b)) => {
    (a.y > place.y) != (b.y > place.y)
      and place.x < a.x + (place.y - a.y) / (b.y - a.y) * (b.x - a.x)
  })

  count % 2 == 1
}

fn is_on_ring(place: Point, ring: [Point]) -> Bool {
  ring_edges(ring).any(edge => is_on_edge(place, edge))
}

pub fn is_on_edge(place: Point, edge: (Point, Point)) -> Bool { gap_to(place, edge) < slack }

fn gap_to(place: Point, edge: (Point, Point)) -> F64 {
  (a, b) = edge
  share = if a == b { 0.0 } else { (place - a).dot(b - a) / (b - a).length_squared() }
  (a.mix(b, share.clamp(0.0, 1.0)) - place).length()
}

// Returns, in order, each t for which an edge crosses the line at base + t * step.
fn cuts_along(base: Point, step: Point, edges: [(Point, Point)]) -> List<F64> {
  var cuts = List<F64>()
  for (a, b) in edges {
    (side_of_a, side_of_b) = (step.cross(a - base), step.cross(b - base))
    if (side_of_a > 0.0) != (side_of_b > 0.0) {
      meeting = a.mix(b, side_of_a / (side_of_a - side_of_b))
      cuts.push((meeting - base).dot(step) / step.length_squared())
    }
  }

  cuts.sorted_by(cut => cut)
}

fn edges_of(polygon: Polygon) -> List<(Point, Point)> {
  ring_edges(polygon.outline) + polygon.holes.flat_map(hole => ring_edges(hole))
}

fn ring_edges(ring: [Point]) -> List<(Point, Point)> {
  List.filled_by(ring.size, index => (ring[index], ring[(index + 1) % ring.size]))
}

fn whole(number: F64) -> Int { number.to_int() else panic("too far for the model") }
