import math { tau }
import random
import ./boundary { Ring }
import ./geometry { edges_around, point }
import ./shapes { boundary_of, circle, map_site, points }
import ./walls { walls_of }

// Returns the numbers of the edges that are found.
fn overlaps_in(outline: [Point]) -> Set<Size> {
  boundary = boundary_of(outline)
  Set.of(overlapping_walls(walls_of(boundary), boundary.tolerance).map(wall => wall.index))
}

test "the walls that share a stretch are found, however the ring is turned" (seed: u32) {
  var rng = random.new(seed)
  ring = Ring.of(points(List.filled_by(20, _ => (rng.below(4), rng.below(4))))) else return
  edges = edges_around(ring.corners)
  expected = List<Size>
    .filled_by(edges.size, index => index)
    .filter(index => edges.count(other => share_a_stretch(edges[index], other)) > 1)

  angle = F64(rng.below(2)) * tau * rng.float()
  turned = ring.corners.map(corner => corner.rotate(point(angle.cos(), angle.sin())) + map_site)
  found = overlaps_in(turned)
  expect expected.all(index => found.has(index))
}

test "walls that are only parallel, or carry on from each other, aren't found" {
  expect overlaps_in(points([(0, 0), (1, 0), (2, 0), (2, 1), (1, 1), (0, 1)])).is_empty()
}

// Each edge is so short that rounding could give it the direction of the next.
test "on a fine curve, only the slit is found" {
  ring = circle(0.1, 4000).map(corner => corner + map_site)
  expect overlaps_in(ring).is_empty()
  expect overlaps_in([ring[0], map_site] + ring) == Set.of([0, 1])
}

// The corners are whole numbers, so this is exact.
fn share_a_stretch(edge: Edge, other: Edge) -> Bool {
  step = edge.1 - edge.0
  (a, b) = (other.0 - edge.0, other.1 - edge.0)
  step.cross(a) == 0.0
    and step.cross(b) == 0.0
    and max(step.dot(a), step.dot(b)) > 0.0
    and min(step.dot(a), step.dot(b)) < step.dot(step)
}
