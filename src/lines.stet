// The endless set of evenly spaced lines that the strokes are cut from. It depends only on the
// settings and never on a shape, which is why adjoining shapes line up.

import ./geometry { Point, point, tolerance_at }

// This many spacings from zero, the tolerance has grown to a few ten-thousandths of the spacing.
// Much farther out, the lines would be visibly uneven.
pub const farthest_line = 1e10

// A point and the origin may each be `farthest_line` spacings from zero along both axes, and so
// under three times that from each other.
const highest_line = 30_000_000_000
pub type LineNumber = Int where -highest_line <= it <= highest_line

// Line 0 passes through the origin, and the numbers rise to the left of `direction`. The other
// modules say "up" and "above" for that side, and "left" and "right" for the two ends of a stroke,
// as if the direction were the x axis.
pub type Lines { origin: Point, pub readonly direction: Point, pub readonly spacing: F64 }

// An angle and its opposite give the same lines, with the same numbers.
pub fn Lines.new(origin: Point, degrees: F64, spacing: F64) -> Lines {
  angle = degrees.floor_mod(180.0)

  // The cosine of a right angle isn't exactly zero in radians.
  direction = if angle == 90.0 {
    point(0.0, 1.0)
  } else {
    point(angle.to_radians().cos(), angle.to_radians().sin())
  }

  Lines { origin, direction, spacing }
}

// Whether floats are fine enough at this point to space the lines evenly.
pub fn Lines.can_reach(self, place: Point) -> Bool {
  max(place.max_abs_component(), @origin.max_abs_component()) <= farthest_line * @spacing
}

// This allows for rounding, so that 0.1 and 180.1 degrees are parallel.
pub fn Lines.is_parallel_to(self, other: Lines) -> Bool {
  @direction.cross(other.direction).abs() <= tolerance_at(@direction)
}

// How far along its line a point is.
pub fn Lines.position(self, place: Point) -> F64 { place.dot(@direction) }

// The number of the line that a point is on, with a fraction if it's between two. A point that
// misses a line only by rounding, as y = 0.3 misses the third line at a spacing of 0.1, is on it.
pub fn Lines.level(self, place: Point, slack: F64) -> F64 {
  level = @direction.cross(place - @origin) / @spacing
  nearest = level.round()
  tolerance = tolerance_at(place) + tolerance_at(@origin) + slack
  if (level - nearest).abs() * @spacing <= tolerance { nearest } else { level }
}

// The lowest line that's at or above a level. So a corner that's exactly on a line counts as being
// below it, for both of its edges and for every shape that shares it.
pub fn line_above(level: F64) -> LineNumber {
  level.ceil().to_int(-highest_line, highest_line)
    else panic("a point's distance is checked before its level is used")
}
