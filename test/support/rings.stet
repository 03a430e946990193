// The rings that the scripts build their drawings from.

import hatching { Point, point }
import math { tau }

pub fn rectangle(left: F64, bottom: F64, right: F64, top: F64) -> List<Point> {
  [point(left, bottom), point(right, bottom), point(right, top), point(left, top)]
}

pub fn circle(radius: F64, corners: Int, center: Point = point(0.0, 0.0)) -> List<Point> {
  star(radius, radius, corners, center)
}

// Its corners are at each of the two radii in turn.
pub fn star(first: F64, second: F64, corners: Int, center: Point = point(0.0, 0.0)) -> List<Point> {
  List.filled_by(corners, index => {
    angle = tau * F64(index) / F64(corners)
    center + point(angle.cos(), angle.sin()) * if index % 2 == 0 { first } else { second }
  })
}

// Copies of a ring that's around (0, 0), in a square grid that reaches from there to `across` times
// the pitch.
pub fn grid_of(ring: [Point], across: Int, pitch: F64) -> List<List<Point>> {
  List.filled_by(across * across, index => {
    center = point(F64(index % across) + 0.5, F64(index / across) + 0.5) * pitch
    ring.map(corner => center + corner)
  })
}

// A receiver stood still at the corner (100, 0) of a lawn, and logged a cloud of points that are
// scattered this far from it.
pub fn paused_lawn(count: Int, scatter: F64) -> List<Point> {
  cloud = List.filled_by(count, index => {
    k = F64(index + 1)
    point(100.0 + scatter * (k * k).sin(), scatter * (k * k * k).cos())
  })

  [point(0.0, 0.0)] + cloud + [point(100.0, 60.0), point(0.0, 60.0)]
}
