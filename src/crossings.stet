// Finds where the lines cross a boundary.
//
// Each corner is put on one side of each line, once, and an edge crosses the lines that its two
// corners disagree about. So whatever the rounding, a ring that crosses a line also crosses back.

import ./boundary { Boundary, Ring, outline_index }
import ./geometry { Point }
import ./lines { Lines, line_above }

pub data Crossing {
  line: Int,
  point: Point,
  ring: Size,
  edge: Size,
  // How far along the edge it is, from 0 to 1.
  fraction: F64,
  // Whether the ring is heading for higher lines here.
  is_rising: Bool,
}

// The lines from `first` up to, but not including, `end`.
pub data LineRange { first: Int, end: Int }

data Corner { point: Point, level: F64, line_above: Int }

// Returns the crossings ring by ring, in the order that a walk around each ring meets them.
pub fn find_crossings(boundary: Boundary, lines: Lines) -> List<Crossing> {
  claim every crossing in result { boundary.has_edge(crossing.ring, crossing.edge) }

  // A line that goes into a ring always comes out again, wherever it meets the corners.
  claim every ring: Size {
    every line: Int { times_crossed(result, ring, line) % 2 == 0 }
  }

  var crossings = List<Crossing>()

  // A hole that strays far outside the outline would otherwise cost time and memory for nothing.
  range = lines_through(boundary.rings[outline_index], lines)
  for index, ring in boundary.rings {
    corners = ring.corners.map(point => place_corner(point, lines))
    crossings.append(ring_crossings(index, corners, range))
  }

  crossings
}

fn lines_through(ring: Ring, lines: Lines) -> LineRange {
  var range = LineRange { first: Int.max_value(), end: Int.min_value() }
  for corner in ring.corners {
    line = line_above(lines.level(corner))
    range = LineRange { first: min(range.first, line), end: max(range.end, line) }
  }

  range
}

fn place_corner(point: Point, lines: Lines) -> Corner {
  level = lines.level(point)
  Corner { point, level, line_above: line_above(level) }
}

fn ring_crossings(ring: Size, corners: [Corner], range: LineRange) -> List<Crossing> {
  require corners.size > 0

  claim every crossing in result { crossing.ring == ring and crossing.edge < corners.size }
  claim every line: Int { times_crossed(result, ring, line) % 2 == 0 }

  var crossings = List<Crossing>()
  for edge, from in corners {
    invariant every line: Int {
      reached = corners[if edge == corners.size { 0 } else { edge }]
      times_crossed(crossings, ring, line) % 2 == Int(separates(line, corners[0], reached, range))
    }

    to = corners[if edge + 1 == corners.size { 0 } else { edge + 1 }]
    crossings.append(edge_crossings(ring, edge, from, to, range))
  }

  crossings
}

fn edge_crossings(
  ring: Size,
  edge: Size,
  from: Corner,
  to: Corner,
  range: LineRange,
) -> List<Crossing> {
  claim every crossing in result { crossing.ring == ring and crossing.edge == edge }
  claim every line: Int {
    times_crossed(result, ring, line) == Int(separates(line, from, to, range))
  }

  // The work starts from the lower corner whichever way the ring runs, so that two shapes which
  // share an edge get the same points, to the last bit.
  is_rising = from.line_above < to.line_above
  (low, high) = if is_rising { (from, to) } else { (to, from) }
  height = high.level - low.level

  var crossings = List<Crossing>()
  for line in max(low.line_above, range.first)..min(high.line_above, range.end) {
    rise = F64(line) - low.level

    // Dividing last keeps round numbers round.
    point = low.point + ((high.point - low.point) * rise).map(part => part / height)
    fraction = if is_rising { rise / height } else { 1.0 - rise / height }
    crossings.push(Crossing { line, point, ring, edge, fraction, is_rising })
  }

  if not is_rising { crossings.reverse() }
  crossings
}

pub spec fn times_crossed(crossings: [Crossing], ring: Int, line: Int) -> Int {
  crossings.count(crossing => crossing.ring == ring and crossing.line == line)
}

// Whether a line is in the range, and has one corner above it but not the other.
spec fn separates(line: Int, a: Corner, b: Corner, range: LineRange) -> Bool {
  range.first <= line < range.end and (a.line_above > line) != (b.line_above > line)
}
