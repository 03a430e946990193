// Finds the real edge of what some loops enclose, however they cross and overlap.

import ./geometry { Edge, Point, is_before, side_of }
import ./untangle { untangled }

// The edges around a part of the plane, in any order, each with that part on its left.
pub type Region = List<Edge>

// Which places are inside, by their winding number. That's how many times the loops go around a
// place counterclockwise, less the times that they go clockwise.
pub type Rule = odd | positive

// One end of an edge. The sweep meets corners in order of x, and then of y, so an upright edge
// counts as leading up and to the right.
data Event { corner: Point, other_end: Point, is_start: Bool }

// An edge that the sweep has reached but not passed.
data Open { left: Point, right: Point, winding_above: Int }

// The open edges are kept in blocks of about this many at most, so that a change to a long column
// of them only moves a few.
const largest_block = 128

// The edges have to make up closed loops, in any order.
pub fn region_inside(
  edges: [Edge],
  rule: Rule,
  tolerance: F64,
  block_size: Size = largest_block,
) -> Region {
  events = events_of(untangled(edges, tolerance))

  // No edges cross, so the open ones keep their order, which is from the bottom up.
  var blocks: List<List<Open>> = [[]], region = Region()
  corners = events.chunks_by(event => event.corner)
  for done, at_corner in corners {
    invariant blocks.size > 0 and are_within(events_in(corners[..done]), blocks)

    corner = at_corner[0].corner
    block = block_for(corner, edit blocks)
    edit open = blocks[block]
    first = open.partition_point(edge => edge.is_below(corner))
    var end = first
    while end < open.size and open[end].right == corner { end += 1 }

    var winding = if first == 0 { 0 } else { open[first - 1].winding_above }
    var opened = List<Open>()
    edges_here = at_corner.chunks_by(event => event.other_end)
    for seen, copies in edges_here {
      invariant winding.abs() <= events_in(corners[..done]) + events_in(edges_here[..seen])
      invariant every edge in opened { edge.winding_above.abs() <= events_in(corners[..done + 1]) }

      right = copies[0].other_end
      if not is_before(corner, right) { continue }

      was_inside = rule.includes(winding)
      winding += copies.count(each => each.is_start) - copies.count(each => not each.is_start)
      if rule.includes(winding) != was_inside {
        region.push(if was_inside { (right, corner) } else { (corner, right) })
      }

      opened.push(Open { left: corner, right, winding_above: winding })
    }

    open.replace_range(first, end, opened)
    if open.size > block_size {
      upper = open.split_off(open.size / 2)
      blocks.insert(block + 1, upper)
    }
  }

  region
}

// Returns a block that has all the edges which end at a corner, and the one below them if there is
// one. To make that so, it may join some blocks. Only the lowest block can ever be left empty.
fn block_for(corner: Point, edit blocks: List<List<Open>>) -> Size {
  proved require blocks.size > 0
  claim result < blocks.size
  claim every most: Int {
    if are_within(most, old blocks) { are_within(most, blocks) }
  }

  block = blocks[1..].partition_point(each => each.first() is some(edge) and edge.is_below(corner))
  while block + 1 < blocks.size and blocks[block + 1].first()?.right == corner {
    decreases blocks.size

    next = blocks.remove(block + 1)
    blocks[block].append(next)
  }

  block
}

// The edges at each corner are in order of slope, so copies of one edge are side by side.
fn events_of(edges: [Edge]) -> List<Event> {
  var events = List<Event>()
  for (from, to) in edges {
    events.push(Event { corner: from, other_end: to, is_start: true })
    events.push(Event { corner: to, other_end: from, is_start: false })
  }

  events.sort_with((a, b) => if a.corner == b.corner {
    a.slope() < b.slope()
  } else {
    is_before(a.corner, b.corner)
  })

  events
}

// An edge that the sweep is leaving has no slope that matters, and goes first.
fn Event.slope(self) -> (Bool, F64) {
  step = @other_end - @corner
  if is_before(@corner, @other_end) { (true, step.y / step.x.abs()) } else { (false, 0.0) }
}

fn Open.is_below(self, corner: Point) -> Bool {
  @right != corner and side_of(corner, (@left, @right)) > 0.0
}

fn Rule.includes(self, winding: Int) -> Bool {
  match self {
    :odd => winding % 2 != 0
    :positive => winding > 0
  }
}

// Each event changes a winding number by at most 1, so this keeps those in range.
spec fn events_in(groups: [[Event]]) -> Int { groups.sum(group => group.size) }

spec fn are_within(most: Int, blocks: [List<Open>]) -> Bool {
  every block in blocks {
    every edge in block { edge.winding_above.abs() <= most }
  }
}
