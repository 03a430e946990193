// Shapes and places for the tests to share.

import math { tau }
import ./boundary { Boundary, Shape }
import ./geometry { Edge, Point, point }
import ./lines { Lines }

// A point of a grid that's small enough for generated ones to tie and coincide.
pub type Coordinate = Int where 0 <= it <= 20
pub type Place = (Coordinate, Coordinate)

// Floats can't hold these numbers exactly, or 0.7. So in a grid that's scaled by 0.7 and moved
// here, corners, edges and lines that should meet only do so to within rounding. It's still near
// enough to zero for the model in tests/.
pub const off_grid = point(100.1, -30.3)

// A place on a map, in meters, where the rounding is tens of thousands of times as coarse.
pub const map_site = point(431_200.7, 5_411_900.1)

pub fn point_at(pair: (Int, Int)) -> Point { point(F64(pair.0), F64(pair.1)) }

pub fn points(pairs: [(Int, Int)]) -> List<Point> { pairs.map(pair => point_at(pair)) }

pub fn rectangle(left: F64, bottom: F64, right: F64, top: F64) -> List<Point> {
  [point(left, bottom), point(right, bottom), point(right, top), point(left, top)]
}

pub fn diamond(x: F64, y: F64, radius: F64) -> List<Point> {
  [point(x, y - radius), point(x + radius, y), point(x, y + radius), point(x - radius, y)]
}

pub fn circle(radius: F64, corners: Int) -> List<Point> {
  List.filled_by(corners, index => {
    angle = tau * F64(index) / F64(corners)
    point(angle.cos(), angle.sin()) * radius
  })
}

// It has next to no slack, so that a test of a stage sees all of the rounding.
pub fn shape_of(outline: [Point], holes: [List<Point>] = []) -> Shape {
  Shape.of(outline, holes, point(0.0, 0.0), 1e-100) else panic("the outline encloses nothing")
}

pub fn boundary_of(outline: [Point], holes: [List<Point>] = []) -> Boundary {
  shape_of(outline, holes).boundary
}

// Line n is y = n.
pub fn unit_lines() -> Lines { Lines(point(0.0, 0.0), 0.0, 1.0) }

// How many times some loops go around a place counterclockwise.
pub fn winding_at(place: Point, edges: [Edge]) -> Int {
  edges.sum(((from, to)) => {
    is_on_left = (to - from).cross(place - from) > 0.0
    Int(from.y <= place.y < to.y and is_on_left) - Int(to.y <= place.y < from.y and not is_on_left)
  })
}
