// Finds the links that a run may use. A link follows a ring from one stroke's end to the next end
// on that ring, so each end has at most two, and no two links share any of the ring.

import ./boundary { Boundary, Ring }
import ./contacts { Contact }
import ./crossings { Crossing }
import ./geometry { Point, path_length }
import ./strokes { End, Side, Strokes }

// Which way a link leaves its stroke: toward the line above it, or the one below.
pub type Way = up | down

// The ends that are linked to one end, going with its ring's corners and against them.
data Neighbors { forward: End? = none, backward: End? = none }

pub type Links { neighbors: List<Neighbors> }

// Leaves out each link that has a contact on it, since it might pass into a hole there.
pub fn Links.of(strokes: Strokes, contacts: [Contact]) -> Links {
  ends = in_ring_order(strokes)
  is_blocked = find_blocked(ends, strokes, contacts)

  var neighbors = List.filled(ends.size, Neighbors {}), first = 0
  for on_ring in ends.chunks_by(end => strokes.crossing(end).ring) {
    for index, end in on_ring {
      if is_blocked[first + index] { continue }
      next = on_ring[(index + 1) % on_ring.size]
      neighbors[slot(end)].forward = next
      neighbors[slot(next)].backward = end
    }

    first += on_ring.size
  }

  Links { neighbors }
}

// Returns the end that a link leads to, if there's one that way.
pub fn Links.follow(self, strokes: Strokes, end: End, way: Way) -> End? {
  neighbors = @neighbors[slot(end)]
  if (way == :up) == strokes.crossing(end).is_rising {
    neighbors.forward
  } else {
    neighbors.backward
  }
}

// Returns the points of the link between two ends, including both. If a ring has no other ends,
// they may be linked both ways around it, and this takes the shorter.
pub fn Links.path(self, boundary: Boundary, strokes: Strokes, from: End, to: End) -> List<Point> {
  neighbors = @neighbors[slot(from)]
  start = strokes.crossing(from)
  finish = strokes.crossing(to)
  ring = boundary.rings[start.ring]

  var paths = List<List<Point>>()
  if neighbors.forward == to { paths.push(along_ring(ring, start, finish)) }
  if neighbors.backward == to { paths.push(along_ring(ring, finish, start).reversed()) }
  paths.min_by(path => path_length(path)) else panic("a run only joins ends that are linked")
}

fn slot(end: End) -> Size { 2 * end.stroke + Int(end.side) }

// Returns every end, ring by ring, in the order that a walk around each ring meets them.
fn in_ring_order(strokes: Strokes) -> List<End> {
  var by_crossing = List<End?>.filled(strokes.crossings.size, none)
  for stroke in 0..strokes.count() {
    for side in Side.all {
      end = End { stroke, side }
      by_crossing[strokes.crossing_index(end)] = end
    }
  }

  by_crossing.filter_map(end => end)
}

// For each of the ends, says whether there's a contact between it and the next on its ring.
fn find_blocked(ends: [End], strokes: Strokes, contacts: [Contact]) -> List<Bool> {
  var is_blocked = List.filled(ends.size, false)
  for contact in contacts {
    first = ends.partition_point(end => strokes.crossing(end).ring < contact.ring)
    on_ring = ends[first..ends.partition_point(end => strokes.crossing(end).ring <= contact.ring)]
    if on_ring.is_empty() { continue }

    from = (contact.edge, contact.from)
    to = (contact.edge, contact.to)
    before = on_ring.partition_point(end => place_on_ring(strokes.crossing(end)) < from)
    through = on_ring.partition_point(end => place_on_ring(strokes.crossing(end)) <= to)

    // A contact that comes before the ring's first end is on the link from its last.
    for index in before - 1..through { is_blocked[first + index.floor_mod(on_ring.size)] = true }
  }

  is_blocked
}

fn place_on_ring(crossing: Crossing) -> (Size, F64) { (crossing.edge, crossing.fraction) }

// The points from one crossing to another, going with the ring's corners.
fn along_ring(ring: Ring, from: Crossing, to: Crossing) -> List<Point> {
  laps = if place_on_ring(to) < place_on_ring(from) { 1 } else { 0 }
  var path: List<Point> = [from.point]
  for corner in from.edge + 1..=to.edge + laps * ring.corners.size {
    path.push(ring.corners[corner % ring.corners.size])
  }

  path.push(to.point)

  // A crossing may be at a corner.
  path.dedup()
  path
}
