// Tells whether a place is in the area, by how many times each ring is crossed on the way to it.
//
// Three stages ask that. They come by different ways, since their places and their costs differ:
// - `are_in_shape` has all its places at once, and they're well clear of the edges. So it sorts
//   them, and casts their rays in one pass over each ring, with no index of the edges.
// - The scout in seams.stet picks each place by its answer for the last, and they're right beside
//   edges that may be thousands deep. A ray would cross all of those, so it walks from one place to
//   the next.
// - `Shortcuts.stays_inside` asks about every place along a step, and knows of one nearby that's in
//   the area. So it counts from there, and only looks at the edges near the step.
//
// They round differently, so one can't stand in for another where a place is close to an edge.

import ./boundary { Ring, Shape, outline_index }
import ./box_tree { Bounds, BoxTree }
import ./geometry { Point, edges_around, in_frame, side_of, slant }

// Where a walk has got to. It's on the wrong side of the outline when it's outside, and of a hole
// when it's inside.
pub type Whereabouts { wrong_side_of: Set<Size> }

// Its place is in the frame of the rays, which run along the x axis.
data Probe { index: Size, place: Point, is_inside: Bool = false }

pub fn Whereabouts.in_the_area() -> Whereabouts { Whereabouts { wrong_side_of: Set() } }

pub fn Whereabouts.outside_every_ring() -> Whereabouts {
  Whereabouts { wrong_side_of: Set.of([outline_index]) }
}

pub fn Whereabouts.cross(edit self, ring: Size) {
  if @wrong_side_of.has(ring) {
    _ = @wrong_side_of.swap_remove(ring)
  } else {
    @wrong_side_of.add(ring)
  }
}

pub fn Whereabouts.is_in_area(self) -> Bool { @wrong_side_of.is_empty() }

// Rounding decides for a place that's much nearer to an edge than the tolerance.
pub fn are_in_shape(places: [Point], shape: Shape) -> List<Bool> {
  claim result.size == places.size

  tree = BoxTree(places.map(place => Bounds.around([place])))
  var is_in_shape = List.filled(places.size, false)
  for index, ring in shape.boundary.rings {
    // The outline comes first, so the holes overrule it.
    for item in enclosed(tree.overlapping(Bounds.around(ring.corners)), places, ring) {
      is_in_shape[item] = index == outline_index
    }
  }

  is_in_shape
}

// Returns the items whose places are inside a ring. The rays slant, since one that ran along a row
// of slits or teeth would cross them all.
fn enclosed(items: [Size], places: [Point], ring: Ring) -> List<Size> {
  proved require every item in items { item < places.size }
  claim every item in result { item < places.size }

  if items.is_empty() { return [] }
  var probes = items.map(index => Probe { index, place: in_frame(places[index], slant) })
  probes.sort_by(probe => probe.place.y)
  for (from, to) in edges_around(ring.corners.map(corner => in_frame(corner, slant))) {
    (low, high) = if from.y < to.y { (from, to) } else { (to, from) }
    for at in probes.partition_point(probe => probe.place.y < low.y)..probes.size {
      edit probe = probes[at]
      if probe.place.y >= high.y { break }
      probe.is_inside = probe.is_inside != (side_of(probe.place, (low, high)) > 0.0)
    }
  }

  probes.filter(probe => probe.is_inside).map(probe => probe.index)
}
