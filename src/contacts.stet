// Finds the contacts: the places where one ring of a polygon meets another, or parts from it.
//
// A link follows one ring, so it can only get into a hole or out of the outline by way of such a
// place. A tidy polygon has none, but a flower bed that was traced across the lawn's edge does.
// Where two rings run along each other, a link is on the edge of both, so only the ends count.

import ./boundary { Boundary, EdgeStretch, Ring }
import ./box_tree { Bounds, BoxTree }
import ./geometry { Edge, Frame, Point, distance }
import ./tolerances { contact_end_in_tolerances, long_contact_in_tolerances, reach_in_tolerances }

pub fn find_contacts(boundary: Boundary) -> List<EdgeStretch> {
  rings = boundary.rings
  reach = reach_in_tolerances * boundary.tolerance
  boxes = rings.map(ring => Bounds.around(ring.corners).grown(reach))
  tree = BoxTree(boxes)

  // Each pair of rings is compared once, by indexing the edges of the one that has more.
  var contacts = List<EdgeStretch>()
  for index, ring in rings {
    smaller = tree.overlapping(boxes[index])
      .filter(other => (rings[other].corners.size, other) < (ring.corners.size, index))

    if not smaller.is_empty() {
      contacts.append(contacts_with(rings, index, smaller, boundary.tolerance))
    }
  }

  contacts
}

// Returns both sides of each contact between one ring and some others.
fn contacts_with(rings: [Ring], index: Size, others: [Size], tolerance: F64) -> List<EdgeStretch> {
  proved require index < rings.size, every other in others { other < rings.size }

  ring = rings[index]
  reach = reach_in_tolerances * tolerance
  tree = BoxTree(
    List.filled_by(ring.corners.size, edge => Bounds.around_edge(ring.edge(edge)).grown(reach))
  )

  var contacts = List<EdgeStretch>()
  for other in others {
    for other_edge in 0..rings[other].corners.size {
      theirs = rings[other].edge(other_edge)
      for edge in tree.overlapping(Bounds.around_edge(theirs).grown(reach)) {
        ours = ring.edge(edge)
        on_ours = stretch_near(ours, theirs, reach)
        on_theirs = stretch_near(theirs, ours, reach)
        if on_ours is none and on_theirs is none { continue }

        // Rings that have the same corners don't part at them.
        if has_nearby(ring, edge, theirs, tolerance)
            and has_nearby(rings[other], other_edge, ours, tolerance) {
          continue
        }

        if on_ours is some((from, to)) {
          contact = EdgeStretch { ring: index, edge, from, to }
          contacts.append(just_the_ends(contact, ours, tolerance))
        }

        if on_theirs is some((from, to)) {
          contact = EdgeStretch { ring: other, edge: other_edge, from, to }
          contacts.append(just_the_ends(contact, theirs, tolerance))
        }
      }
    }
  }

  contacts
}

// Leaves out the middle of a long contact. What's left of each end still covers the corner that the
// rings part at, or a link could start there and go down the seam between two holes.
fn just_the_ends(contact: EdgeStretch, edge: Edge, tolerance: F64) -> List<EdgeStretch> {
  length = distance(edge.0, edge.1)
  long_share = long_contact_in_tolerances * tolerance / length
  if contact.to - contact.from <= long_share { return [contact] }

  end_share = contact_end_in_tolerances * tolerance / length
  [
    EdgeStretch { ..contact, to: contact.from + end_share },
    EdgeStretch { ..contact, from: contact.to - end_share },
  ]
}

// Whether one of a ring's edges, or one next to it, is the same as another ring's edge.
fn has_nearby(ring: Ring, edge: Size, other: Edge, tolerance: F64) -> Bool {
  proved require edge < ring.corners.size

  before = if edge == 0 { ring.corners.size - 1 } else { edge - 1 }
  is_same_edge(ring.edge(before), other, tolerance)
    or is_same_edge(ring.edge(edge), other, tolerance)
    or is_same_edge(ring.edge(ring.next_corner(edge)), other, tolerance)
}

// Their corners have to be well within reach, so that whatever parts from one is found on both.
fn is_same_edge(a: Edge, b: Edge, tolerance: F64) -> Bool {
  forward = max(distance(a.0, b.0), distance(a.1, b.1))
  backward = max(distance(a.0, b.1), distance(a.1, b.0))
  min(forward, backward) <= tolerance
}

// Returns the stretch of an edge that another comes within reach of. It clips the other to a strip
// around this one. Solving for where they meet would be unreliable when they're nearly parallel.
pub fn stretch_near(edge: Edge, other: Edge, reach: F64) -> (F64, F64)? {
  step = edge.1 - edge.0
  length = step.x.hypot(step.y)
  (a, b) = Frame.along(edge, length).edge(other)
  if min(a.y, b.y) > reach or max(a.y, b.y) < -reach { return none }
  first = x_on_entering_strip(a, b, reach)
  last = x_on_entering_strip(b, a, reach)
  from = max(min(first, last) - reach, 0.0)
  to = min(max(first, last) + reach, length)
  if from <= to { (from / length, to / length) } else { none }
}

// Where a segment that meets the strip around the x axis first does so.
fn x_on_entering_strip(from: Point, to: Point, half_width: F64) -> F64 {
  if from.y.abs() <= half_width { return from.x }
  from.mix(to, (half_width.copysign(from.y) - from.y) / (to.y - from.y)).x
}
