// Finds the edge of the area that a polygon leaves to fill, as loops that don't cross.

import ./boundary { Boundary, Ring, outline_index }
import ./box_tree { Bounds }
import ./geometry { edges_around }
import ./loops { loops_of }
import ./piles { gathered }
import ./regions { Region, region_inside }
import ./ribbons { ribbons_along }

// The shape is a polygon's own, with one ring for its outline. The area is the part of the shape
// that's at least the margin from every edge. Each loop has it on its left.
pub fn loops_around(shape: Boundary, margin: F64) -> List<Ring> {
  // This also keeps the ribbons about as small as the shape, so that its tolerance suits them.
  bounds = Bounds.around(shape.rings[outline_index].corners)
  if 2.0 * margin >= min(bounds.high.x - bounds.low.x, bounds.high.y - bounds.low.y) { return [] }

  tolerance = shape.tolerance
  var obstacles = shape.rings[outline_index + 1..].map(hole => inside(hole, tolerance))
  if margin > 0.0 {
    for ring in shape.rings {
      obstacles.append(ribbons_along(ring, margin, tolerance).map(ribbon => edges_around(ribbon)))
    }
  }

  // An obstacle that's turned around takes 1 from the winding number of each place that it covers.
  edges = inside(shape.rings[outline_index], tolerance)
    + gathered(obstacles, tolerance).map(((from, to)) => (to, from))

  loops_of(region_inside(edges, :positive, tolerance), tolerance)
}

fn inside(ring: Ring, tolerance: F64) -> Region {
  region_inside(edges_around(ring.corners), :odd, tolerance)
}
