// Points and edges, and how far apart two places have to be before rounding can't explain it.

import vectors

pub type Point = vectors.Vec2<F64>

// A straight step from one corner to another.
pub type Edge = (Point, Point)

// The coordinates in which a step runs along the x axis, from 0 to its length.
pub type Frame { origin: Point, direction: Point }

// Between these sizes, a product of two distances neither overflows nor rounds to zero.
pub const largest_number = 1e100
pub const smallest_number = 1e-100

// Turning a point into the frame of the lines costs a few roundings, and this leaves the caller's
// own arithmetic room for a few dozen more.
const relative_tolerance = 64.0 * F64.epsilon()

// A direction of length 1 that a drawing's edges and rows seldom follow.
pub const slant = point(1.0.cos(), 1.0.sin())

pub fn point(x: F64, y: F64) -> Point { Point { x, y } }

// This is false for an infinity or a NaN too.
pub fn is_in_range(point: Point) -> Bool {
  point.x.abs() <= largest_number and point.y.abs() <= largest_number
}

// The distance below which two places near this point count as the same place.
pub fn tolerance_at(point: Point) -> F64 {
  relative_tolerance * max(point.x.abs() + point.y.abs(), smallest_number)
}

// In order of x, and then of y.
pub fn is_before(a: Point, b: Point) -> Bool { a.x < b.x or (a.x == b.x and a.y < b.y) }

pub fn distance(from: Point, to: Point) -> F64 { (to - from).length() }

pub fn distance_to_edge(place: Point, edge: Edge) -> F64 {
  (from, to) = edge
  if (place - from).dot(to - from) <= 0.0 { return distance(place, from) }
  if (place - to).dot(from - to) <= 0.0 { return distance(place, to) }
  (to - from).cross(place - from).abs() / distance(from, to)
}

// This is positive on the edge's left. It's the distance from its line, times its length.
pub fn side_of(place: Point, edge: Edge) -> F64 { (edge.1 - edge.0).cross(place - edge.0) }

// Returns none unless the edges clearly cross. If they barely do, a corner of one is within the
// tolerance of the other.
pub fn crossing_of(a: Edge, b: Edge, tolerance: F64) -> Point? {
  if not (straddles(a, b, tolerance) and straddles(b, a, tolerance)) { return none }

  // Each edge has to get the same point, so the rounding mustn't depend on which is which.
  (edge, other) = if is_before(a.0, b.0) { (a, b) } else { (b, a) }
  (before, after) = (side_of(edge.0, other), side_of(edge.1, other))
  place = edge.0 + (edge.1 - edge.0) * (before / (before - after))

  // This makes a crossing exact where the other edge is level or upright.
  place.max(other.0.min(other.1)).min(other.0.max(other.1))
}

// Whether an edge's ends are on opposite sides of another's line, by more than rounding.
fn straddles(edge: Edge, other: Edge, tolerance: F64) -> Bool {
  (a, b) = (side_of(edge.0, other), side_of(edge.1, other))
  (a > 0.0) != (b > 0.0) and min(a.abs(), b.abs()) > 0.5 * tolerance * distance(other.0, other.1)
}

// An offset as it would be if this direction, of length 1, were the x axis.
pub fn in_frame(offset: Point, direction: Point) -> Point {
  Point { x: direction.dot(offset), y: direction.cross(offset) }
}

pub fn Frame.along(step: Edge, length: F64) -> Frame {
  Frame { origin: step.0, direction: (step.1 - step.0).map(part => part / length) }
}

pub fn Frame.place(self, place: Point) -> Point { in_frame(place - @origin, @direction) }

pub fn Frame.edge(self, edge: Edge) -> Edge { (@place(edge.0), @place(edge.1)) }

// Where an edge crosses a level line. A corner that's on the line counts as being below it.
pub fn x_at(y: F64, edge: Edge) -> F64? {
  (from, to) = edge
  if (from.y > y) == (to.y > y) { return none }
  from.mix(to, (y - from.y) / (to.y - from.y)).x
}

// The last edge returns to the first corner.
pub fn edges_around(corners: [Point]) -> List<Edge> {
  List.filled_by(corners.size, index => (corners[index], corners[(index + 1) % corners.size]))
}

pub fn path_length(path: [Point]) -> F64 {
  claim identical(result, length_along(path))

  var length = 0.0
  for index in 1..path.size { length += distance(path[index - 1], path[index]) }

  length
}

// Claims measure with these two, so that a slip in `distance` or `path_length` can't change both.
pub spec fn length_between(from: Point, to: Point) -> F64 {
  (across, up) = (to.x - from.x, to.y - from.y)
  (across * across + up * up).sqrt()
}

pub spec fn length_along(path: [Point]) -> F64 {
  if path.size < 2 { return 0.0 }
  length_along(path[..path.size - 1]) + length_between(path[path.size - 2], path[path.size - 1])
}

// The same point, whatever the sign of a zero in it.
pub spec fn is_same(a: Point, b: Point) -> Bool { a == b or identical(a, b) }
