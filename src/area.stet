// Finds the edge of the area that a polygon leaves to fill, as loops that don't cross.

import ./boundary { Boundary, Ring, outline_index }
import ./box_tree { Bounds }
import ./geometry { Edge, edges_around }
import ./loops { loops_of }
import ./piles { gathered }
import ./places { are_in_shape }
import ./regions { Region, region_inside }
import ./ribbons { ribbons_along, rim_around }

// Rounding could break a narrower ribbon, so that it no longer parts the inside from the outside.
const thin_margin_in_tolerances = 1000.0

// Rounding could bend an edge out past a narrower ribbon, and leave a sliver of area beyond it.
const lost_margin_in_tolerances = 4.5

// The shape is a polygon's own, with one ring for its outline. The area is the part of the shape
// that's at least the margin from every edge. Each loop has it on its left.
pub fn loops_around(shape: Boundary, margin: F64) -> List<Ring> {
  // This also keeps the ribbons about as small as the shape, so that its tolerance suits them.
  bounds = Bounds.around(shape.rings[outline_index].corners)
  if 2.0 * margin >= min(bounds.high.x - bounds.low.x, bounds.high.y - bounds.low.y) { return [] }

  if margin > thin_margin_in_tolerances * shape.tolerance {
    between_ribbons(shape, margin)
  } else {
    inside_rings(shape, margin)
  }
}

// The ribbons and rims cover every edge, so each gap between them is wholly in the shape or wholly
// out of it. That saves finding where the rings cross, which a cloud of corners does millions of
// times.
fn between_ribbons(shape: Boundary, margin: F64) -> List<Ring> {
  tolerance = shape.tolerance
  var obstacles = ribbons_of(shape.rings[outline_index], margin, tolerance)
  for hole in shape.rings[outline_index + 1..] {
    if rim_around(hole, margin, tolerance) is some(rim) {
      obstacles.push(rim)
    } else {
      obstacles.append(ribbons_of(hole, margin, tolerance))
    }
  }

  covered = region_inside(gathered(obstacles, tolerance), :positive, tolerance)
  gaps = loops_of(turned_around(covered), tolerance)

  var loops = List<Ring>()
  for index, is_in_shape in are_in_shape(gaps.map(gap => gap.corners[0]), shape) {
    if is_in_shape { loops.push(gaps[index]) }
  }

  loops
}

fn inside_rings(shape: Boundary, margin: F64) -> List<Ring> {
  tolerance = shape.tolerance
  var obstacles = shape.rings[outline_index + 1..].map(hole => inside(hole, tolerance))
  if margin > lost_margin_in_tolerances * tolerance {
    for ring in shape.rings { obstacles.append(ribbons_of(ring, margin, tolerance)) }
  }

  // An obstacle that's turned around takes 1 from the winding number of each place that it covers.
  edges =
    inside(shape.rings[outline_index], tolerance) + turned_around(gathered(obstacles, tolerance))

  loops_of(region_inside(edges, :positive, tolerance), tolerance)
}

fn inside(ring: Ring, tolerance: F64) -> Region {
  region_inside(edges_around(ring.corners), :odd, tolerance)
}

fn ribbons_of(ring: Ring, margin: F64, tolerance: F64) -> List<List<Edge>> {
  ribbons_along(ring, margin, tolerance).map(ribbon => edges_around(ribbon))
}

fn turned_around(edges: [Edge]) -> List<Edge> { edges.map(((from, to)) => (to, from)) }
