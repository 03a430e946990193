// Finds the area that a polygon leaves to fill, and its edge, as loops that don't cross.

import ./boundary { Boundary, Ring, Shape }
import ./box_tree { Bounds }
import ./geometry { Edge, edges_around }
import ./loops { loops_of }
import ./piles { gathered }
import ./places { are_in_shape }
import ./regions { Region, region_inside }
import ./ribbons { ribbons_along, rim_around }
import ./tolerances { lost_margin_in_tolerances, thin_margin_in_tolerances }

// The part of a shape that's at least the margin from every edge.
pub type Area {
  pub readonly shape: Shape,
  pub readonly margin: F64,
  // The loops that the margin leaves. With no margin, the shape's own rings will do.
  inset: Boundary?,
}

// Returns none if the margin leaves nothing to fill.
pub fn Area.of(take shape: Shape, margin: F64) -> Area? {
  if margin == 0.0 { return Area { shape, margin, inset: none } }
  inset = try shape.boundary_of_part(loops_around(shape, margin))
  Area { shape, margin, inset }
}

// The rings that strokes end on, and that links follow.
pub fn Area.boundary(self) -> read Boundary {
  if @inset is some(inset) { inset } else { @shape.boundary }
}

// Whether the boundary is made of loops, which never cross and have the area beside them all the
// way. If it isn't, it's the shape's own.
pub fn Area.is_inset(self) -> Bool { @inset is not none }

// The real edge, which an edge pass follows.
pub fn Area.loops(self) -> List<Ring> {
  if @inset is some(inset) { inset.rings } else { loops_around(@shape, @margin) }
}

// Returns the loops around the part of a shape that's at least the margin from every edge. Each has
// that part on its left.
pub fn loops_around(shape: Shape, margin: F64) -> List<Ring> {
  // This also keeps the ribbons about as small as the shape, so that its tolerance suits them.
  bounds = Bounds.around(shape.outline().corners)
  if 2.0 * margin >= min(bounds.high.x - bounds.low.x, bounds.high.y - bounds.low.y) { return [] }

  if margin > thin_margin_in_tolerances * shape.boundary.tolerance {
    between_ribbons(shape, margin)
  } else {
    inside_rings(shape, margin)
  }
}

// The ribbons and rims cover every edge, so each gap between them is wholly in the shape or wholly
// out of it. That saves finding where the rings cross, which a cloud of corners does millions of
// times.
fn between_ribbons(shape: Shape, margin: F64) -> List<Ring> {
  tolerance = shape.boundary.tolerance
  var obstacles = ribbons_of(shape.outline(), margin, tolerance)
  for hole in shape.holes() {
    if rim_around(hole, margin, tolerance) is some(rim) {
      obstacles.push(rim)
    } else {
      obstacles.append(ribbons_of(hole, margin, tolerance))
    }
  }

  covered = region_inside(gathered(obstacles, tolerance), :positive, tolerance)
  gaps = loops_of(turned_around(covered), tolerance)

  var loops = List<Ring>()
  for index, is_in_shape in are_in_shape(gaps.map(gap => gap.corners[0]), shape) {
    if is_in_shape { loops.push(gaps[index]) }
  }

  loops
}

fn inside_rings(shape: Shape, margin: F64) -> List<Ring> {
  tolerance = shape.boundary.tolerance
  var obstacles = shape.holes().map(hole => inside(hole, tolerance))
  if margin > lost_margin_in_tolerances * tolerance {
    for ring in shape.boundary.rings { obstacles.append(ribbons_of(ring, margin, tolerance)) }
  }

  // An obstacle that's turned around takes 1 from the winding number of each place that it covers.
  edges = inside(shape.outline(), tolerance) + turned_around(gathered(obstacles, tolerance))

  loops_of(region_inside(edges, :positive, tolerance), tolerance)
}

fn inside(ring: Ring, tolerance: F64) -> Region {
  region_inside(edges_around(ring.corners), :odd, tolerance)
}

fn ribbons_of(ring: Ring, margin: F64, tolerance: F64) -> List<List<Edge>> {
  ribbons_along(ring, margin, tolerance).map(ribbon => edges_around(ribbon))
}

fn turned_around(edges: [Edge]) -> List<Edge> { edges.map(((from, to)) => (to, from)) }
