// A polygon's outline and holes, tidied for the later stages.

import ./geometry { Edge, Point, tolerance_at }

// Edge i runs from corner i to the next, and the last edge returns to corner 0.
pub type Ring { pub readonly corners: List<Point> } where corners.size >= 3

// A stretch of one of a boundary's edges, in fractions of that edge's length.
pub data EdgeStretch { ring: Size, edge: Size, from: F64, to: F64 }

// The index of the outline's first ring.
pub const outline_index = 0

// This covers the rounding of numbers that are a hundred thousand spacings in size.
const slack_in_spacings = 1e-10

// The rings that strokes are cut from. They're a `Shape`'s, or the loops around a part of one.
pub type Boundary {
  pub readonly rings: List<Ring>,
  // This many of the rings make up the outline, and the rest are holes. The outline encloses what's
  // inside an odd number of its rings, so it can have several pieces, and islands.
  pub readonly outline_rings: Size,
  // How far off any corner may be, however small its coordinates are. One that's near zero is often
  // the difference of much larger numbers, and has their rounding.
  pub readonly slack: F64,
  // Places that are closer than this count as one. It includes the slack.
  pub readonly tolerance: F64,
} where 1 <= outline_rings <= rings.size

// A polygon's own rings: one outline, and its holes. They may cross, touch and lie along each
// other.
pub type Shape { pub readonly boundary: Boundary } where boundary.outline_rings == 1

// Leaves out repeated corners, and returns none if the rest are too few to enclose anything.
pub fn Ring.of(points: [Point]) -> Ring? {
  var corners = copy points
  corners.dedup()
  if corners.size > 1 and corners[0] == corners[corners.size - 1] { _ = corners.pop() }
  if corners.size >= 3 { Ring { corners } } else { none }
}

pub fn Ring.next_corner(self, corner: Size) -> Size {
  require corner < @corners.size

  if corner + 1 == @corners.size { 0 } else { corner + 1 }
}

pub fn Ring.edge(self, edge: Size) -> Edge {
  require edge < @corners.size

  (@corners[edge], @corners[@next_corner(edge)])
}

// Returns none if the outline encloses nothing. Corners are measured from the origin of the lines,
// so its rounding counts toward the tolerance.
pub fn Shape.of(outline: [Point], holes: [List<Point>], origin: Point, spacing: F64) -> Shape? {
  var rings: List<Ring> = [try Ring.of(outline)]
  rings.append(holes.filter_map(hole => Ring.of(hole)))

  var tolerance = 0.0, size = origin.max_abs_component()
  for ring in rings {
    for corner in ring.corners {
      tolerance = max(tolerance, tolerance_at(corner))
      size = max(size, corner.max_abs_component())
    }
  }

  // Shapes that share a corner need the same slack, so it comes from the spacing. The exception is
  // a shape that's within one spacing of zero, which that could swallow whole.
  slack = slack_in_spacings * min(spacing, size)
  tolerance = tolerance + tolerance_at(origin) + slack
  Shape { boundary: Boundary { rings, outline_rings: 1, slack, tolerance } }
}

pub fn Shape.outline(self) -> read Ring { @boundary.rings[outline_index] }

pub fn Shape.holes(self) -> [Ring] { @boundary.rings[outline_index + 1..] }

// Returns the boundary of a part of the shape, or none if that has no loops around it.
pub fn Shape.boundary_of_part(self, take loops: List<Ring>) -> Boundary? {
  if loops.is_empty() { return none }
  Boundary {
    outline_rings: loops.size,
    rings: loops,
    slack: @boundary.slack,
    tolerance: @boundary.tolerance,
  }
}

// To tell inside from outside, all of the outline's rings count as its first.
pub fn Boundary.counted_as(self, ring: Size) -> Size {
  if ring < @outline_rings { outline_index } else { ring }
}

pub spec fn Boundary.has_edge(self, ring: Int, edge: Int) -> Bool {
  0 <= ring < @rings.size and 0 <= edge < @rings[ring].corners.size
}
