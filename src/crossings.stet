// Finds where the lines cross a boundary.
//
// Each corner is put on one side of each line, once, and an edge crosses the lines that its two
// corners disagree about. So whatever the rounding, a ring that crosses a line also crosses back.

import ./boundary { Boundary, Ring, outline_index }
import ./geometry { Point }
import ./lines { LineNumber, Lines, line_above }

pub data Crossing {
  line: LineNumber,
  point: Point,
  ring: Size,
  edge: Size,
  // How far along the edge it is, from 0 to 1.
  fraction: F64,
  // Whether the ring is heading for higher lines here.
  is_rising: Bool,
}

// The lines from `first` up to, but not including, `end`.
pub data LineRange { first: Int, end: Int }

type Corner { point: Point, level: F64, line_above: LineNumber }
  claim -1e11 < @level < 1e11 and @level.ceil() == F64(@line_above)

// Returns the crossings ring by ring, in the order that a walk around each ring meets them.
pub fn find_crossings(boundary: Boundary, lines: Lines) -> List<Crossing> {
  claim every crossing in result { boundary.has_edge(crossing.ring, crossing.edge) }
  claim is_in_walk_order(result)

  // An edge crosses a line once if it has just one corner above it, and otherwise never. That
  // leaves out the lines that miss the outline.
  claim every ring: Size {
    every edge: Size {
      every line: Int {
        times_on_edge(result, ring, edge, line)
          == Int(should_cross(boundary, lines, ring, edge, line))
      }
    }
  }

  // A line that goes into a ring always comes out again, wherever it meets the corners.
  claim every ring: Size {
    every line: Int { times_crossed(result, ring, line) % 2 == 0 }
  }

  claim every ring: Size {
    every line: Int { times_counted(result, ring, line, boundary) % 2 == 0 }
  }

  var crossings = List<Crossing>()

  // A hole that strays far outside the outline would otherwise cost time and memory for nothing.
  range = lines_through_outline(boundary, lines)
  for index, ring in boundary.rings {
    invariant is_in_walk_order(crossings), every crossing in crossings { crossing.ring < index }
    invariant every each: Size {
      every edge: Size {
        every line: Int {
          times_on_edge(crossings, each, edge, line)
            == Int(each < index and should_cross(boundary, lines, each, edge, line))
        }
      }
    }

    corners = ring.corners.map(point => place_corner(point, lines, boundary.slack))
    crossings.append(ring_crossings(index, corners, range))
  }

  crossings
}

fn lines_through_outline(boundary: Boundary, lines: Lines) -> LineRange {
  claim every line: Int {
    (result.first <= line < result.end) == meets(line, boundary, lines)
  }

  var range = LineRange { first: Int.max_value(), end: Int.min_value() }
  outline = boundary.rings[..boundary.outline_rings]
  for done, ring in outline {
    invariant every line: Int {
      (line < range.end)
          == (any index in 0..done { rises_above(line, outline[index], lines, boundary.slack) })
        and (line == Int.max_value()
          or (range.first <= line)
            == any index in 0..done { comes_down_to(line, outline[index], lines, boundary.slack) })
    }

    own = lines_through(ring, lines, boundary.slack)
    range = LineRange { first: min(range.first, own.first), end: max(range.end, own.end) }
  }

  range
}

fn lines_through(ring: Ring, lines: Lines, slack: F64) -> LineRange {
  claim every line: Int {
    (line < result.end) == rises_above(line, ring, lines, slack)
      and (result.first <= line) == comes_down_to(line, ring, lines, slack)
  }

  var range = LineRange { first: Int.max_value(), end: Int.min_value() }
  for done, corner in ring.corners {
    // Each end of the range is found by itself, from the corners so far.
    invariant every line: Int {
      (line < range.end)
          == (any index in 0..done { is_above(ring.corners[index], line, lines, slack) })
        and (line == Int.max_value()
          or (range.first <= line)
            == any index in 0..done { not is_above(ring.corners[index], line, lines, slack) })
    }

    line = line_above(lines.level(corner, slack))
    range = LineRange { first: min(range.first, line), end: max(range.end, line) }
  }

  range
}

fn place_corner(point: Point, lines: Lines, slack: F64) -> Corner {
  level = lines.level(point, slack)
  Corner { point, level, line_above: line_above(level) }
}

fn ring_crossings(ring: Size, corners: [Corner], range: LineRange) -> List<Crossing> {
  require corners.size > 0

  claim every crossing in result { crossing.ring == ring and crossing.edge < corners.size }
  claim is_in_walk_order(result)
  claim every line: Int { times_crossed(result, ring, line) % 2 == 0 }
  claim every edge: Size {
    every line: Int {
      times_on_edge(result, ring, edge, line) == Int(
        edge < corners.size
          and separates(line, corners[edge], corners[following(edge, corners.size)], range)
      )
    }
  }

  var crossings = List<Crossing>()
  for edge, from in corners {
    invariant is_in_walk_order(crossings),
      every crossing in crossings { crossing.ring == ring and crossing.edge < edge }
    invariant every line: Int {
      reached = corners[if edge == corners.size { 0 } else { edge }]
      times_crossed(crossings, ring, line) % 2 == Int(separates(line, corners[0], reached, range))
    }

    invariant every each: Size {
      every line: Int {
        times_on_edge(crossings, ring, each, line) == Int(
          each < edge
            and separates(line, corners[each], corners[following(each, corners.size)], range)
        )
      }
    }

    to = corners[if edge + 1 == corners.size { 0 } else { edge + 1 }]
    crossings.append(edge_crossings(ring, edge, from, to, range))
  }

  crossings
}

fn edge_crossings(
  ring: Size,
  edge: Size,
  from: Corner,
  to: Corner,
  range: LineRange,
) -> List<Crossing> {
  claim every crossing in result { crossing.ring == ring and crossing.edge == edge }
  claim is_in_walk_order(result)
  claim every line: Int {
    times_crossed(result, ring, line) == Int(separates(line, from, to, range))
  }

  // The work starts from the lower corner whichever way the ring runs, so that two shapes which
  // share an edge get the same points, to the last bit.
  is_rising = from.line_above < to.line_above
  (low, high) = if is_rising { (from, to) } else { (to, from) }
  height = high.level - low.level

  var crossings = List<Crossing>()
  first = max(low.line_above, range.first)
  for line in first..min(high.line_above, range.end) {
    invariant every each: Int {
      times_crossed(crossings, ring, each) == Int(first <= each < line)
    }

    invariant crossings.size == line - first
    invariant every index, crossing in crossings {
      identical(crossing.fraction, fraction_at(first + index, low, high, is_rising))
    }

    rise = F64(line) - low.level

    // Dividing last keeps round numbers round.
    point = low.point + ((high.point - low.point) * rise).map(part => part / height)
    fraction = if is_rising { rise / height } else { 1.0 - rise / height }
    crossings.push(Crossing { line, point, ring, edge, fraction, is_rising })
  }

  prove every later in 0..crossings.size {
    every earlier in 0..later + 1 {
      if is_rising {
        crossings[earlier].fraction <= crossings[later].fraction
      } else {
        crossings[later].fraction <= crossings[earlier].fraction
      }
    }
  } by {
    fractions_keep_order(first + earlier, first + later, low, high)
  }

  if not is_rising { crossings.reverse() }
  crossings
}

pub spec fn times_crossed(crossings: [Crossing], ring: Int, line: Int) -> Int {
  crossings.count(crossing => crossing.ring == ring and crossing.line == line)
}

// The same, with the outline's rings taken together.
pub spec fn times_counted(crossings: [Crossing], ring: Int, line: Int, boundary: Boundary) -> Int {
  crossings.count(crossing => counts_as(crossing, ring, boundary) and crossing.line == line)
}

pub spec fn counts_as(crossing: Crossing, ring: Int, boundary: Boundary) -> Bool {
  ring == if crossing.ring < boundary.outline_rings { outline_index } else { crossing.ring }
}

spec fn times_on_edge(crossings: [Crossing], ring: Int, edge: Int, line: Int) -> Int {
  crossings.count(
    crossing => crossing.ring == ring and crossing.edge == edge and crossing.line == line
  )
}

spec fn should_cross(boundary: Boundary, lines: Lines, ring: Int, edge: Int, line: Int) -> Bool {
  if not boundary.has_edge(ring, edge) { return false }
  corners = boundary.rings[ring].corners
  meets(line, boundary, lines)
    and is_above(corners[edge], line, lines, boundary.slack)
      != is_above(corners[following(edge, corners.size)], line, lines, boundary.slack)
}

// The outline has a corner above the line, and one that isn't.
spec fn meets(line: Int, boundary: Boundary, lines: Lines) -> Bool {
  outline = boundary.rings[..boundary.outline_rings]
  (any ring in outline { rises_above(line, ring, lines, boundary.slack) })
    and any ring in outline { comes_down_to(line, ring, lines, boundary.slack) }
}

spec fn rises_above(line: Int, ring: Ring, lines: Lines, slack: F64) -> Bool {
  any corner in ring.corners { is_above(corner, line, lines, slack) }
}

spec fn comes_down_to(line: Int, ring: Ring, lines: Lines, slack: F64) -> Bool {
  any corner in ring.corners { not is_above(corner, line, lines, slack) }
}

// This depends on nothing but the corner, the lines and the slack, so shapes that share a corner
// agree on it.
spec fn is_above(corner: Point, line: Int, lines: Lines, slack: F64) -> Bool {
  lines.level(corner, slack).ceil().to_int() is some(next) and next > line
}

spec fn following(corner: Int, count: Int) -> Int {
  if corner + 1 == count { 0 } else { corner + 1 }
}

// Whether a line is in the range, and has one corner above it but not the other.
spec fn separates(line: Int, a: Corner, b: Corner, range: LineRange) -> Bool {
  range.first <= line < range.end and (a.line_above > line) != (b.line_above > line)
}

// Ring by ring, then edge by edge, and then along each edge.
pub spec fn is_in_walk_order(crossings: [Crossing]) -> Bool {
  every later in 0..crossings.size {
    every earlier in 0..later + 1 { crossings[earlier].is_no_later_than(crossings[later]) }
  }
}

pub spec fn Crossing.is_no_later_than(self, other: Crossing) -> Bool {
  @ring < other.ring
    or (@ring == other.ring
      and (@edge < other.edge or (@edge == other.edge and @fraction <= other.fraction)))
}

spec fn fraction_at(line: Int, low: Corner, high: Corner, is_rising: Bool) -> F64 {
  if not low.line_above <= line < high.line_above { return 0.0 }
  share = (F64(line) - low.level) / (high.level - low.level)
  if is_rising { share } else { 1.0 - share }
}

// Rounding may make two fractions equal, but never swaps them.
proof fn fractions_keep_order(lower: Int, upper: Int, low: Corner, high: Corner) {
  require low.line_above <= lower <= upper < high.line_above
  claim fraction_at(lower, low, high, true) <= fraction_at(upper, low, high, true)
  claim fraction_at(upper, low, high, false) <= fraction_at(lower, low, high, false)

  prove low.level.ceil() < high.level.ceil()
  prove low.level < high.level
  prove high.level - low.level > 0.0

  if lower < upper { prove F64(lower) < F64(upper) }
  prove F64(lower) - low.level <= F64(upper) - low.level
}
