// Shapes for the tests to share.

import ./boundary { Boundary, Shape }
import ./geometry { Edge, Point, point }
import ./lines { Lines }

pub fn points(pairs: [(Int, Int)]) -> List<Point> { pairs.map(((x, y)) => point(F64(x), F64(y))) }

pub fn rectangle(left: F64, bottom: F64, right: F64, top: F64) -> List<Point> {
  [point(left, bottom), point(right, bottom), point(right, top), point(left, top)]
}

pub fn diamond(x: F64, y: F64, radius: F64) -> List<Point> {
  [point(x, y - radius), point(x + radius, y), point(x, y + radius), point(x - radius, y)]
}

// It has next to no slack, so that a test of a stage sees all of the rounding.
pub fn shape_of(outline: [Point], holes: [List<Point>] = []) -> Shape {
  Shape.of(outline, holes, point(0.0, 0.0), 1e-100) else panic("the outline encloses nothing")
}

pub fn boundary_of(outline: [Point], holes: [List<Point>] = []) -> Boundary {
  shape_of(outline, holes).boundary
}

// Line n is y = n.
pub fn unit_lines() -> Lines { Lines(point(0.0, 0.0), 0.0, 1.0) }

// How many times some loops go around a place counterclockwise.
pub fn winding_at(place: Point, edges: [Edge]) -> Int {
  edges.sum(((from, to)) => {
    is_on_left = (to - from).cross(place - from) > 0.0
    Int(from.y <= place.y < to.y and is_on_left) - Int(to.y <= place.y < from.y and not is_on_left)
  })
}
