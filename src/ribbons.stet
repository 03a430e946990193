// Covers everything that's within a margin of a ring, with ribbons that overlap.
//
// A ribbon runs along both sides of some edges. It goes around the outside of each corner in
// straight steps, and has a miter on the inside. Where the edges are too short for that miter, the
// ribbon ends and another begins. Each has pointed ends that reach well into the next, so that
// rounding can't open a crack between them.
//
// A hole only needs its outer side, which is its rim. That stays in one piece however small the
// hole is, where the ribbons would be one for each edge, all on top of each other.

import math { pi }
import ./boundary { Ring }
import ./geometry { Edge, Point, distance, edges_around, point }
import ./regions { region_inside }
import ./untangle { meets_itself }

// Each step touches the true arc, and at this angle its ends are 0.98% farther out.
const widest_step = 16.0 * pi / 180.0

// A ribbon costs about as much as this many meetings in a rim. That only affects the speed.
const meetings_per_ribbon = 32

// A corner, and how the ring turns there.
data Joint {
  corner: Point,
  // These have length 1, and point to the right of the edges that arrive and leave.
  before: Point,
  after: Point,
  // In radians, to the left.
  turn: F64,
  shorter_edge: F64,
}

// The points along each side so far.
type Ribbon { margin: F64, left: List<Point>, right: List<Point> }

// Each ribbon is a loop that runs counterclockwise. It may overlap itself.
pub fn ribbons_along(ring: Ring, margin: F64, tolerance: F64) -> List<List<Point>> {
  corners = distinct_corners(ring, tolerance)
  first = joint_at(corners, 0)
  var ribbons = List<List<Point>>(), ribbon = Ribbon(first, margin)
  for index in 1..corners.size {
    joint = joint_at(corners, index)
    if joint.has_room_for_miter(margin) {
      ribbon.bend(joint)
    } else {
      ribbons.push(replace(edit ribbon, Ribbon(joint, margin)).finish(joint))
    }
  }

  ribbons.push(ribbon.finish(first))
  ribbons
}

// Returns loops whose winding number is positive in a hole and its margin, and 0 elsewhere. There
// are none if the hole has no one outer side, or if ribbons would be faster.
pub fn rim_around(hole: Ring, margin: F64, tolerance: F64) -> List<Edge>? {
  var corners = distinct_corners(hole, tolerance)
  if corners.size < 3 or meets_itself(edges_around(corners), tolerance) { return none }

  // The ring has to run counterclockwise, and so turn left at its leftmost corner.
  leftmost = corners.find_min_by(corner => (corner.x, corner.y)) else never
  if joint_at(corners, leftmost).turn < 0.0 { corners.reverse() }

  var rim = List<Point>(), dents = 0
  for index in 0..corners.size {
    joint = joint_at(corners, index)
    if joint.turn > 0.0 {
      rim.append(joint.steps(margin))
    } else if joint.has_room_for_miter(margin) {
      rim.push(joint.corner + miter(joint.before, joint.after) * margin)
    } else {
      // This doubles back, but opens no gap. The winding number at a place is still at least the
      // number of pieces of the hole that are within the margin of it.
      rim.extend([joint.corner + joint.before * margin, joint.corner + joint.after * margin])
      dents += 1
    }
  }

  edges = edges_around(rim)
  if dents == 0 { return edges }
  if meets_itself(edges, tolerance, more_than: meetings_per_ribbon * dents) { return none }

  // Dropping the hidden edges now saves holding those of every hole at once.
  region_inside(edges, :positive, tolerance)
}

// An edge that's no longer than rounding has no real direction, so it's left out.
fn distinct_corners(ring: Ring, tolerance: F64) -> List<Point> {
  claim result.size >= 2

  first = ring.corners[0]
  var corners: List<Point> = [first]
  for corner in ring.corners {
    if distance(corners[corners.size - 1], corner) > tolerance { corners.push(corner) }
  }

  while corners.size > 1 and distance(corners[corners.size - 1], first) <= tolerance {
    _ = corners.pop()
  }

  // A speck still has a margin.
  if corners.size == 1 { corners.push(first + point(tolerance, 0.0)) }
  corners
}

fn joint_at(corners: [Point], index: Size) -> Joint {
  proved require index < corners.size

  corner = corners[index]
  arriving = corner - corners[(index + corners.size - 1) % corners.size]
  leaving = corners[(index + 1) % corners.size] - corner
  (before, after) = (right_of(arriving), right_of(leaving))
  turn = before.cross(after).atan2(before.dot(after))
  Joint { corner, before, after, turn, shorter_edge: min(arriving.length(), leaving.length()) }
}

fn right_of(step: Point) -> Point { (-step.perpendicular()).map(part => part / step.length()) }

// A miter may use up half of each edge, which leaves the other half for the next. At a sharp turn,
// it would magnify the rounding.
fn Joint.has_room_for_miter(self, margin: F64) -> Bool {
  @turn.abs() <= pi / 2.0 and margin * (@turn.abs() / 2.0).tan() <= @shorter_edge / 2.0
}

// The ends of the steps around the outside of the corner.
fn Joint.steps(self, margin: F64) -> List<Point> {
  // No turn is over half a circle, which takes 12.
  count = (@turn.abs() / widest_step).ceil().to_int_clamped(1, 12)
  reach = if @turn > 0.0 { margin } else { -margin }
  List.filled_by(count, step => {
    from = turned(@before, @turn * F64(step) / F64(count))
    to = if step + 1 == count {
      @after
    } else {
      turned(@before, @turn * F64(step + 1) / F64(count))
    }

    @corner + miter(from, to) * reach
  })
}

fn turned(direction: Point, radians: F64) -> Point {
  direction.rotate(point(radians.cos(), radians.sin()))
}

// Where the lines that touch a unit circle at these two points meet. If one of those lines is level
// or upright, this is exactly on it.
fn miter(a: Point, b: Point) -> Point { (a + b).map(part => part / (1.0 + a.dot(b))) }

fn Ribbon.new(start: Joint, margin: F64) -> Ribbon {
  aside = start.after * margin
  tip = start.corner - aside.perpendicular()
  Ribbon { margin, left: [start.corner - aside], right: [tip, start.corner + aside] }
}

fn Ribbon.bend(edit self, joint: Joint) {
  inside = miter(joint.before, joint.after) * @margin
  if joint.turn > 0.0 {
    @right.append(joint.steps(@margin))
    @left.push(joint.corner - inside)
  } else {
    @left.append(joint.steps(@margin))
    @right.push(joint.corner + inside)
  }
}

// The outside goes on around the corner, to where the next ribbon's begins.
fn Ribbon.finish(take self, joint: Joint) -> List<Point> {
  (before, after) = (joint.before * @margin, joint.after * @margin)
  if joint.turn > 0.0 {
    @right.append(joint.steps(@margin) + [joint.corner + after])
    @left.push(joint.corner - before)
  } else {
    @left.append(joint.steps(@margin) + [joint.corner - after])
    @right.push(joint.corner + before)
  }

  tip = joint.corner + turned(before.perpendicular(), joint.turn / 2.0)
  @right + [tip] + @left.reversed()
}
