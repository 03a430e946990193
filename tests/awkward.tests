// Shapes whose rings cross, touch and run along each other, for the tests to share.

import hatching { Point, Polygon, Settings, point }
import math { tau }
import random
import ../src/shapes { off_grid, point_at, points }

// On so small a grid, rings often cross and share edges, and lines often meet their corners.
pub type Coordinate = Int where 0 <= it <= 8
pub type Corners = List<(Coordinate, Coordinate)> where it.size <= 12
pub type Holes = List<Corners> where it.size <= 4

pub const square: List<Point> = points([(0, 0), (8, 0), (8, 8), (0, 8)])

pub fn polygon_of(outline: Corners, holes: Holes) -> Polygon {
  Polygon {
    outline: outline.map(corner => point_at(corner)),
    holes: holes.map(hole => hole.map(corner => point_at(corner))),
  }
}

pub fn transformed(polygon: Polygon, move: fn(Point) -> Point) -> Polygon {
  Polygon { outline: polygon.outline.map(move), holes: polygon.holes.map(hole => hole.map(move)) }
}

// The lines follow this step across the grid, and pass through its points.
pub fn through_grid(x: Int, y: Int) -> Settings {
  step = point(F64(x), F64(y))
  Settings { spacing: 1.0 / max(step.length(), 1.0), angle: step.y.atan2(step.x).to_degrees() }
}

// Half of these have a square outline, so that most of their holes are inside it.
pub fn random_polygon(edit rng: random.Rng, scale: F64, offset: Point) -> Polygon {
  outline = if rng.below(2) == 0 { square } else { random_ring(edit rng, 8) }
  var holes = List<List<Point>>()
  for _ in 0..rng.below(6) {
    width = 1 + rng.below(4)
    holes.push(random_ring(edit rng, width).map(corner => corner * scale + offset))
  }

  Polygon { outline: outline.map(corner => corner * scale + offset), holes }
}

// Its holes are boxes and halves of boxes, in and around a square, so they often share edges.
pub fn blocky_polygon(edit rng: random.Rng) -> Polygon {
  var rings: List<List<Point>> = [points([(1, 1), (7, 1), (7, 7), (1, 7)])]
  for _ in 0..1 + rng.below(8) {
    (left, bottom) = (rng.below(6), rng.below(6))
    (right, top) = (left + 1 + rng.below(3), bottom + 1 + rng.below(3))
    var hole = points([(left, bottom), (right, bottom), (right, top), (left, top)])
    if rng.below(2) == 0 { _ = hole.remove(rng.below(4)) }
    if rng.below(2) == 0 { hole.reverse() }
    rings.push(hole)
  }

  placed = rings.map(ring => ring.map(corner => corner * 0.7 + off_grid))
  Polygon { outline: placed[0], holes: placed[1..] }
}

// Its rings go out and come back the same way, as for a whisker, a bridge or a slit to an island.
// It's turned, so the two ways may only coincide to within rounding.
pub fn retraced_polygon(edit rng: random.Rng, degrees: F64, offset: Point) -> Polygon {
  polygon = random_polygon(edit rng, 1.0, point(0.0, 0.0))
  turn = point(degrees.to_radians().cos(), degrees.to_radians().sin()) * 0.7
  var rings: List<List<Point>> = [polygon.outline] + polygon.holes.first_items(2)
  for edit ring in rings {
    at = rng.below(ring.size)
    far = random_ring(edit rng, 1 + rng.below(4))
    halfway = ring[at].mix(far[0], 0.5)
    way_back: List<Point> = if rng.below(2) == 0 { [far[0]] } else { [far[0], halfway] }
    detour = far[..rng.below(4)] + way_back
    ring = (ring[..at + 1] + detour + ring[at..]).map(corner => corner.rotate(turn) + offset)
  }

  Polygon { outline: rings[0], holes: rings[1..] }
}

// A circle that's drawn with a shaky hand, and half of the time rounded to pixels.
pub fn traced(edit rng: random.Rng, center: Point, radius: F64, corners: Int) -> List<Point> {
  pixel = radius / 10.0
  ring = List.filled_by(corners, index => {
    angle = tau * F64(index) / F64(corners)
    center + point(angle.cos(), angle.sin()) * radius + point(rng.float(), rng.float()) * pixel
  })

  if rng.below(2) == 0 { return ring }
  ring.map(corner => corner.map(part => (part / pixel).round() * pixel))
}

fn random_ring(edit rng: random.Rng, width: Int) -> List<Point> {
  (left, bottom) = (rng.below(9 - width), rng.below(9 - width))
  var ring = List<Point>()
  for _ in 0..3 + rng.below(5) {
    ring.push(point(F64(left + rng.below(width + 1)), F64(bottom + rng.below(width + 1))))
  }

  ring
}
