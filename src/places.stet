// Tells which of many places are in a shape, by counting the edges that cross a ray from each.

import ./boundary { Ring, Shape, outline_index }
import ./box_tree { Bounds, BoxTree }
import ./geometry { Point, edges_around, in_frame, side_of, slant }

// Its place is in the frame of the rays, which run along the x axis.
data Probe { index: Size, place: Point, is_inside: Bool = false }

// Rounding decides for a place that's much nearer to an edge than the tolerance.
pub fn are_in_shape(places: [Point], shape: Shape) -> List<Bool> {
  claim result.size == places.size

  tree = BoxTree(places.map(place => Bounds.around([place])))
  var is_in_shape = List.filled(places.size, false)
  for index, ring in shape.boundary.rings {
    // The outline comes first, so the holes overrule it.
    for item in enclosed(tree.overlapping(Bounds.around(ring.corners)), places, ring) {
      is_in_shape[item] = index == outline_index
    }
  }

  is_in_shape
}

// Returns the items whose places are inside a ring. The rays slant, since one that ran along a row
// of slits or teeth would cross them all.
fn enclosed(items: [Size], places: [Point], ring: Ring) -> List<Size> {
  proved require every item in items { item < places.size }
  claim every item in result { item < places.size }

  if items.is_empty() { return [] }
  var probes = items.map(index => Probe { index, place: in_frame(places[index], slant) })
  probes.sort_by(probe => probe.place.y)
  for (from, to) in edges_around(ring.corners.map(corner => in_frame(corner, slant))) {
    (low, high) = if from.y < to.y { (from, to) } else { (to, from) }
    for at in probes.partition_point(probe => probe.place.y < low.y)..probes.size {
      edit probe = probes[at]
      if probe.place.y >= high.y { break }
      probe.is_inside = probe.is_inside != (side_of(probe.place, (low, high)) > 0.0)
    }
  }

  probes.filter(probe => probe.is_inside).map(probe => probe.index)
}
