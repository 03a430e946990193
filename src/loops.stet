// Joins a region's edges into loops.

import ./boundary { Ring }
import ./geometry { Edge, Point, distance_to_edge, is_before }

// Loops that touch at a point may come out as one.
pub fn loops_of(region: [Edge], tolerance: F64) -> List<Ring> {
  var next = successors(region).map(edge => some(edge)), loops = List<Ring>()
  for first in 0..region.size {
    var corners = List<Point>(), edge = first
    for step in 0..region.size {
      invariant next.count(each => each is not none) <= region.size - step

      following = next[edge].take() else break
      corners.push(region[edge].0)
      edge = following
    }

    // The limit on steps never cuts a loop short.
    prove next[edge] is none

    if Ring.of(without_straight_corners(corners, tolerance)) is some(ring) { loops.push(ring) }
  }

  loops
}

// Returns the edge that follows each one. As many edges leave each corner as arrive at it, so
// sorting them by either end gives the same list of corners.
fn successors(region: [Edge]) -> List<Size> {
  claim result.size == region.size and every edge in result { edge < region.size }

  leaving = region.sorted_indexes((a, b) => is_before(a.0, b.0))
  arriving = region.sorted_indexes((a, b) => is_before(a.1, b.1))
  var next = List<Size>.filled(region.size, 0)
  for index, edge in arriving { next[edge] = leaving[index] }

  next
}

// Leaves out the places where an edge was cut, but goes straight on.
fn without_straight_corners(corners: [Point], tolerance: F64) -> List<Point> {
  first_bend = first_bend_in(corners, tolerance) else return copy corners
  path = corners[first_bend..] + corners[..first_bend + 1]

  var kept = List<Point>(), start = 0
  for end in 1..path.size {
    if end + 1 < path.size and is_straight(path[end - 1..end + 2], tolerance) { continue }

    // A fine curve looks straight at each of its corners, but not as a whole.
    kept.extend(
      path[start..if is_straight(path[start..end + 1], tolerance) { start + 1 } else { end }]
    )
    start = end
  }

  kept
}

fn first_bend_in(corners: [Point], tolerance: F64) -> Size? {
  for index, corner in corners {
    before = corners[(index + corners.size - 1) % corners.size]
    after = corners[(index + 1) % corners.size]
    if not is_straight([before, corner, after], tolerance) { return index }
  }

  none
}

fn is_straight(path: [Point], tolerance: F64) -> Bool {
  proved require path.size > 0

  path.all(corner => distance_to_edge(corner, (path[0], path[path.size - 1])) <= tolerance)
}
