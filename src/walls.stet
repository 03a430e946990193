// An index of a boundary's edges, for finding those that are near a step.
//
// It bundles them around axes that may slant. Upright boxes would be little use where thousands of
// long edges lie side by side, as in a star, since each place there is in most of their boxes.

import ./boundary { Boundary }
import ./box_tree { in_curve_order }
import ./geometry { Edge, Point, distance_to_edge, edges_around }
import ./untangle { crossing_of }

// Its ring is the one that it counts as.
pub data Wall { ring: Size, edge: Edge }

// Some walls that are all within `radius` of an axis. It holds them itself if they're few.
// Otherwise they're in its parts, which are the bundles that come next.
data Bundle { axis: Edge, radius: F64, walls: List<Wall>, parts: Size }

pub type Walls { bundles: List<Bundle>, tolerance: F64 }

const most_walls_held = 4

pub fn Walls.of(boundary: Boundary) -> Walls {
  var walls = List<Wall>()
  for index, ring in boundary.rings {
    counted = boundary.counted_as(index)
    walls.append(edges_around(ring.corners).map(edge => Wall { ring: counted, edge }))
  }

  order = in_curve_order(walls.map(wall => wall.edge.0.mix(wall.edge.1, 0.5)))
  var bundles = List<Bundle>()
  add_bundles(order.map(index => walls[index]), edit bundles)
  Walls { bundles, tolerance: boundary.tolerance }
}

// Returns the walls that come within reach of a step, which may be just a point.
pub fn Walls.near(self, step: Edge, reach: F64) -> List<Wall> {
  var found = List<Wall>(), at = 0
  while at < @bundles.size {
    decreases @bundles.size - at

    bundle = @bundles[at]
    at += 1
    if @gap_between(step, bundle.axis) > bundle.radius + reach + @tolerance {
      at += bundle.parts
      continue
    }

    for wall in bundle.walls {
      if @gap_between(step, wall.edge) < reach { found.push(wall) }
    }
  }

  found
}

fn Walls.gap_between(self, a: Edge, b: Edge) -> F64 {
  if crossing_of(a, b, @tolerance) is not none { return 0.0 }
  from_a = min(distance_to_edge(a.0, b), distance_to_edge(a.1, b))
  from_b = min(distance_to_edge(b.0, a), distance_to_edge(b.1, a))
  min(from_a, from_b)
}

fn add_bundles(walls: [Wall], edit bundles: List<Bundle>) {
  decreases walls.size
  claim bundles.size >= old bundles.size

  first = walls.first() else return
  start = farthest_corner(walls, first.edge.0)
  axis = (start, farthest_corner(walls, start))
  var radius = 0.0
  for wall in walls {
    radius =
      max(radius, max(distance_to_edge(wall.edge.0, axis), distance_to_edge(wall.edge.1, axis)))
  }

  if walls.size <= most_walls_held {
    bundles.push(Bundle { axis, radius, walls, parts: 0 })
    return
  }

  at = bundles.size
  bundles.push(Bundle { axis, radius, walls: [], parts: 0 })
  add_bundles(walls[..walls.size / 2], edit bundles)
  add_bundles(walls[walls.size / 2..], edit bundles)
  bundles[at].parts = bundles.size - at - 1
}

fn farthest_corner(walls: [Wall], from: Point) -> Point {
  var farthest = from
  for wall in walls {
    for corner in [wall.edge.0, wall.edge.1] {
      if (corner - from).length_squared() > (farthest - from).length_squared() { farthest = corner }
    }
  }

  farthest
}
