// Finds the links that a run may use. A link follows a ring from one stroke's end to the next end
// on that ring, so each end has at most two, and no two links share any of the ring.

part proofs/links

import ./boundary { Boundary, EdgeStretch, Ring }
import ./crossings { Crossing }
import ./geometry { Point, is_same, path_length }
import ./strokes { End, Side, Strokes }

// Which way a link leaves its stroke: toward the line above it, or the one below.
pub type Way = up | down

// The ends that are linked to one end, going with its ring's corners and against them.
data Neighbors { forward: End? = none, backward: End? = none }

pub type Links { neighbors: List<Neighbors> }

// Leaves out each link that has a barrier on it. A barrier is any place that the pen mustn't pass,
// such as a contact with another ring, or a seam.
pub fn Links.of(strokes: Strokes, barriers: [EdgeStretch]) -> Links {
  claim result.fits(strokes)

  // No link has a barrier on it, even at its ends.
  claim are_clear(result.neighbors, strokes, barriers)

  ends = in_ring_order(strokes)
  is_blocked = find_blocked(ends, strokes, barriers)

  // `first` is where the ends on the current ring start.
  var neighbors = List.filled(2 * strokes.count(), Neighbors {}), first = 0
  for index, end in ends {
    invariant 0 <= first <= index
    invariant every each in first..min(index + 1, ends.size) {
      ring_of(ends[each], strokes) == ring_of(ends[first], strokes)
    }

    invariant are_paired(neighbors, strokes), are_clear(neighbors, strokes, barriers)
    invariant first == 0
      or first == ends.size
      or ring_of(ends[first - 1], strokes) != ring_of(ends[first], strokes)
    invariant every each in index..ends.size {
      neighbors[slot(ends[each])].forward is none
        and (first < each == index or neighbors[slot(ends[each])].backward is none)
    }

    invariant first == ends.size or neighbors[slot(ends[first])].backward is none

    is_last =
      index + 1 == ends.size or strokes.crossing(ends[index + 1]).ring != strokes.crossing(end).ring
    next = ends[if is_last { first } else { index + 1 }]
    if not is_blocked[index] {
      neighbors[slot(end)].forward = next
      neighbors[slot(next)].backward = end
    }

    if is_last { first = index + 1 }
  }

  Links { neighbors }
}

// Returns the end that a link leads to, if there's one that way.
pub fn Links.follow(self, strokes: Strokes, end: End, way: Way) -> End? {
  proved require @fits(strokes), end.stroke < strokes.count()
  claim if result is some(other) { other.stroke < strokes.count() and @joins(end, other) }

  neighbors = @neighbors[slot(end)]
  if (way == :up) == strokes.crossing(end).is_rising {
    neighbors.forward
  } else {
    neighbors.backward
  }
}

// Returns the points of the link between two ends, including both. If a ring has no other ends,
// they may be linked both ways around it, and this takes the shorter.
pub fn Links.path(self, boundary: Boundary, strokes: Strokes, from: End, to: End) -> List<Point> {
  proved require @fits(strokes),
    strokes.is_on(boundary),
    from.stroke < strokes.count(),
    to.stroke < strokes.count(),
    @joins(from, to)

  // It goes from the one end to the other, and never leaves the edge.
  claim result.size > 0
  claim is_same(result[0], strokes.crossing(from).point)
  claim is_same(result[result.size - 1], strokes.crossing(to).point)
  claim every step in 1..result.size {
    is_along_an_edge(result[step - 1], result[step], boundary, strokes.crossings)
  }

  neighbors = @neighbors[slot(from)]
  start = strokes.crossing(from)
  finish = strokes.crossing(to)
  ring = boundary.rings[start.ring]
  if neighbors.backward != to { return along_ring(ring, start, finish) }
  backward = along_ring(ring, finish, start).reversed()
  if neighbors.forward != to { return backward }
  forward = along_ring(ring, start, finish)
  if path_length(backward) < path_length(forward) { backward } else { forward }
}

// Returns the stretches of some edges that each link goes along, for the links that have any.
// They're in order around each ring. An edge is given by its ring and its number.
pub fn Links.stretches_on(
  self,
  edges: Set<(Size, Size)>,
  boundary: Boundary,
  strokes: Strokes,
) -> List<List<EdgeStretch>> {
  proved require @fits(strokes), strokes.is_on(boundary)
  claim every link in result {
    every stretch in link { boundary.has_edge(stretch.ring, stretch.edge) }
  }

  var found = List<List<EdgeStretch>>()
  for end in in_ring_order(strokes) {
    next = @neighbors[slot(end)].forward else continue
    (start, finish) = (strokes.crossing(end), strokes.crossing(next))
    count = boundary.rings[start.ring].corners.size
    last = finish.edge + if place_on_ring(finish) < place_on_ring(start) { count } else { 0 }

    var stretches = List<EdgeStretch>()
    for passed in start.edge..last + 1 {
      if not edges.has((start.ring, passed % count)) { continue }
      from = if passed == start.edge { start.fraction } else { 0.0 }
      to = if passed == last { finish.fraction } else { 1.0 }
      stretches.push(EdgeStretch { ring: start.ring, edge: passed % count, from, to })
    }

    if not stretches.is_empty() { found.push(stretches) }
  }

  found
}

fn slot(end: End) -> Int { 2 * end.stroke + Int(end.side) }

// Returns every end, ring by ring, in the order that a walk around each ring meets them.
fn in_ring_order(strokes: Strokes) -> List<End> {
  claim every end in result { end.stroke < strokes.count() }
  claim are_in_walk_order(result, strokes)
  claim every later in 0..result.size {
    every earlier in 0..later {
      strokes.crossing_index(result[earlier]) < strokes.crossing_index(result[later])
    }
  }

  var by_crossing = List<End?>.filled(strokes.crossings.size, none)
  for stroke in 0..strokes.count() {
    invariant every index, each in by_crossing {
      if each is some(end) {
        end.stroke < strokes.count() and strokes.crossing_index(end) == index
      }
    }

    for side in Side.all {
      end = End { stroke, side }
      by_crossing[strokes.crossing_index(end)] = end
    }
  }

  by_crossing.filter_map(end => end)
}

// For each of the ends, says whether there's a barrier between it and the next on its ring.
fn find_blocked(ends: [End], strokes: Strokes, barriers: [EdgeStretch]) -> List<Bool> {
  proved require every end in ends { end.stroke < strokes.count() }
  proved require are_in_walk_order(ends, strokes)
  claim result.size == ends.size
  claim every barrier in barriers { is_marked(barrier, ends, strokes, result) }

  var is_blocked = List.filled(ends.size, false)
  for barrier in barriers { block(barrier, ends, strokes, edit is_blocked) }

  is_blocked
}

fn block(barrier: EdgeStretch, ends: [End], strokes: Strokes, edit is_blocked: [Bool]) {
  proved require every end in ends { end.stroke < strokes.count() }
  proved require are_in_walk_order(ends, strokes), is_blocked.size == ends.size
  claim is_marked(barrier, ends, strokes, is_blocked)
  claim every index in 0..ends.size { is_blocked[index] or not (old is_blocked)[index] }

  first = ends.partition_point(end => strokes.crossing(end).ring < barrier.ring)
  rest = ends[first..]
  on_ring = rest[..rest.partition_point(end => strokes.crossing(end).ring <= barrier.ring)]
  prove every index, end in ends {
    (ring_of(end, strokes) == barrier.ring) == (first <= index < first + on_ring.size)
  }

  if on_ring.is_empty() { return }

  from = (barrier.edge, barrier.from)
  to = (barrier.edge, barrier.to)
  before = on_ring.partition_point(end => place_on_ring(strokes.crossing(end)) < from)
  through = on_ring.partition_point(end => place_on_ring(strokes.crossing(end)) <= to)
  prove every index, end in on_ring {
    if starts_by(barrier, strokes.crossing(end)) { before <= index }
  }

  prove every index, end in on_ring {
    if lasts_until(barrier, strokes.crossing(end)) { index < through }
  }

  // A barrier that comes before the ring's first end is on the link from its last.
  if before == 0 { is_blocked[first + on_ring.size - 1] = true }
  for index in max(before - 1, 0)..through { is_blocked[first + index] = true }
}

fn place_on_ring(crossing: Crossing) -> (Size, F64) { (crossing.edge, crossing.fraction) }

// The points from one crossing to another, going with the ring's corners.
fn along_ring(ring: Ring, from: Crossing, to: Crossing) -> List<Point> {
  proved require from.edge < ring.corners.size, to.edge < ring.corners.size
  claim result.size > 0
    and is_same(result[0], from.point)
    and is_same(result[result.size - 1], to.point)
  claim every step in 1..result.size {
    any edge in 0..ring.corners.size {
      is_passed(result[step - 1], ring, edge, from, to)
        and is_passed(result[step], ring, edge, from, to)
    }
  }

  laps = if place_on_ring(to) < place_on_ring(from) { 1 } else { 0 }
  var path: List<Point> = [from.point], edge = from.edge
  for passed in from.edge..to.edge + laps * ring.corners.size {
    invariant edge == if passed < ring.corners.size { passed } else { passed - ring.corners.size }
    invariant path.size > 0
      and is_same(path[0], from.point)
      and is_passed(path[path.size - 1], ring, edge, from, to)
    invariant every step in 1..path.size {
      any each in 0..ring.corners.size {
        is_passed(path[step - 1], ring, each, from, to)
          and is_passed(path[step], ring, each, from, to)
      }
    }

    edge = ring.next_corner(edge)
    go_to(ring.corners[edge], edit path)
  }

  go_to(to.point, edit path)
  path
}

// A crossing may be at a corner, and the path shouldn't have that point twice.
fn go_to(next: Point, edit path: List<Point>) {
  if path.last() != next { path.push(next) }
}

// Both points are on one edge, each as one of its corners or where a line crosses it.
pub spec fn is_along_an_edge(
  a: Point,
  b: Point,
  boundary: Boundary,
  crossings: [Crossing],
) -> Bool {
  any ring in 0..boundary.rings.size {
    any edge in 0..boundary.rings[ring].corners.size {
      is_on_edge(a, ring, edge, boundary, crossings)
        and is_on_edge(b, ring, edge, boundary, crossings)
    }
  }
}

spec fn is_on_edge(
  place: Point,
  ring: Int,
  edge: Int,
  boundary: Boundary,
  crossings: [Crossing],
) -> Bool {
  boundary.has_edge(ring, edge)
    and (is_corner_of(place, boundary.rings[ring], edge) or any crossing in crossings {
      crossing.ring == ring and crossing.edge == edge and is_same(place, crossing.point)
    })
}

spec fn is_corner_of(place: Point, ring: Ring, edge: Int) -> Bool {
  0 <= edge < ring.corners.size
    and (is_same(place, ring.corners[edge])
      or is_same(place, ring.corners[if edge + 1 == ring.corners.size { 0 } else { edge + 1 }]))
}

pub spec fn Links.fits(self, strokes: Strokes) -> Bool { are_paired(@neighbors, strokes) }

pub spec fn Links.joins(self, a: End, b: End) -> Bool { @leads(a, b) and @leads(b, a) }

spec fn Links.leads(self, from: End, to: End) -> Bool {
  @neighbors.get(slot(from)) is some(neighbors)
    and (neighbors.forward == to or neighbors.backward == to)
}

// Each link is between two ends on one ring, and both of them know of it.
spec fn are_paired(neighbors: [Neighbors], strokes: Strokes) -> Bool {
  neighbors.size == 2 * strokes.count() and every end: End {
    if end.stroke < strokes.count() {
      (if neighbors[slot(end)].forward is some(next) {
        next.stroke < strokes.count()
          and ring_of(next, strokes) == ring_of(end, strokes)
          and neighbors[slot(next)].backward == end
      })
        and if neighbors[slot(end)].backward is some(last) {
          last.stroke < strokes.count()
            and ring_of(last, strokes) == ring_of(end, strokes)
            and neighbors[slot(last)].forward == end
        }
    }
  }
}

spec fn ring_of(end: End, strokes: Strokes) -> Int {
  require end.stroke < strokes.count()

  strokes.crossing(end).ring
}

spec fn are_clear(neighbors: [Neighbors], strokes: Strokes, barriers: [EdgeStretch]) -> Bool {
  every end: End {
    if end.stroke < strokes.count()
        and neighbors.get(slot(end)) is some(each)
        and each.forward is some(next)
        and next.stroke < strokes.count() {
      every barrier in barriers {
        not is_on_link(barrier, strokes.crossing(end), strokes.crossing(next))
      }
    }
  }
}

// The link goes with its ring's corners, and so passes corner 0 if it ends before it starts.
spec fn is_on_link(barrier: EdgeStretch, from: Crossing, to: Crossing) -> Bool {
  barrier.ring == from.ring
    and if from.is_no_later_than(to) {
      lasts_until(barrier, from) and starts_by(barrier, to)
    } else {
      lasts_until(barrier, from) or starts_by(barrier, to)
    }
}

spec fn starts_by(barrier: EdgeStretch, crossing: Crossing) -> Bool {
  barrier.edge < crossing.edge
    or (barrier.edge == crossing.edge and barrier.from <= crossing.fraction)
}

spec fn lasts_until(barrier: EdgeStretch, crossing: Crossing) -> Bool {
  barrier.edge > crossing.edge
    or (barrier.edge == crossing.edge and barrier.to >= crossing.fraction)
}
