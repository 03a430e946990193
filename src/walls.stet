// An index of a boundary's edges, for finding those that are near a step.
//
// It bundles them around axes that may slant. Upright boxes would be little use where thousands of
// long edges lie side by side, as in a star, since each place there is in most of their boxes.

import ./boundary { Boundary }
import ./box_tree { in_curve_order }
import ./geometry { Edge, Point, crossing_of, distance, distance_to_edge }

// Its ring is the one that it counts as, and its index is the edge's number in its own.
pub data Wall { ring: Size, index: Size, edge: Edge }

// Some walls that are next to each other in the list, and all within `radius` of an axis.
data Bundle { axis: Edge, radius: F64, size: Size } where size > 0

pub type Walls {
  // Neighbors in this list are neighbors in the plane.
  walls: List<Wall>,
  // The bundles that start at each wall, from the smallest up. There's one of 4 at every fourth
  // wall, one of 8 at every eighth, and so on.
  bundles: List<List<Bundle>>,
  tolerance: F64,
} where bundles.size == walls.size

const smallest_bundle = 4

pub fn walls_of(boundary: Boundary) -> List<Wall> {
  var walls = List<Wall>()
  for number, ring in boundary.rings {
    for index in 0..ring.corners.size {
      walls.push(Wall { ring: boundary.counted_as(number), index, edge: ring.edge(index) })
    }
  }

  walls
}

pub fn Walls.of(boundary: Boundary) -> Walls { Walls(walls_of(boundary), boundary.tolerance) }

pub fn Walls.new(unsorted: [Wall], tolerance: F64) -> Walls {
  order = in_curve_order(unsorted.map(wall => wall.edge.0.mix(wall.edge.1, 0.5)))
  walls = order.map(index => unsorted[index])
  Walls { bundles: bundles_of(walls), walls, tolerance }
}

// Returns the walls that come within reach of a step, which may be just a point.
pub fn Walls.near(self, step: Edge, reach: F64) -> List<Wall> {
  length = distance(step.0, step.1)
  var found = List<Wall>(), at = 0
  while at < @walls.size {
    decreases @walls.size - at

    too_far = @bundles[at].last_where(
      bundle => not @is_near(step, length, bundle.axis, bundle.radius + reach + @tolerance)
    )
    if too_far is some(bundle) {
      at += bundle.size
    } else {
      if @is_near(step, length, @walls[at].edge, reach) { found.push(@walls[at]) }
      at += 1
    }
  }

  found
}

// Most steps are short, so the distance from one end usually settles it.
inline fn Walls.is_near(self, step: Edge, length: F64, edge: Edge, reach: F64) -> Bool {
  gap = distance_to_edge(step.0, edge)
  gap < reach or (gap < reach + length + @tolerance and @gap_between(step, edge) < reach)
}

fn Walls.gap_between(self, a: Edge, b: Edge) -> F64 {
  if crossing_of(a, b, @tolerance) is not none { return 0.0 }
  from_a = min(distance_to_edge(a.0, b), distance_to_edge(a.1, b))
  from_b = min(distance_to_edge(b.0, a), distance_to_edge(b.1, a))
  min(from_a, from_b)
}

fn bundles_of(walls: [Wall]) -> List<List<Bundle>> {
  claim result.size == walls.size

  var bundles = List<List<Bundle>>.filled(walls.size, []), size = smallest_bundle
  while size <= walls.size {
    decreases walls.size - size

    for start in 0..walls.size by size {
      bundles[start].push(Bundle.around(walls[start..min(start + size, walls.size)]))
    }

    size *= 2
  }

  bundles
}

fn Bundle.around(walls: [Wall]) -> Bundle {
  proved require walls.size > 0

  start = farthest_corner(walls, walls[0].edge.0)
  axis = (start, farthest_corner(walls, start))
  var radius = 0.0
  for wall in walls {
    radius =
      max(radius, max(distance_to_edge(wall.edge.0, axis), distance_to_edge(wall.edge.1, axis)))
  }

  Bundle { axis, radius, size: walls.size }
}

fn farthest_corner(walls: [Wall], from: Point) -> Point {
  var farthest = from
  for wall in walls {
    for corner in [wall.edge.0, wall.edge.1] {
      if (corner - from).length_squared() > (farthest - from).length_squared() { farthest = corner }
    }
  }

  farthest
}
