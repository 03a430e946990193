// Finds the walls that lie along others, without comparing them in pairs.
//
// Two such walls have the same direction, are on the same line, and share some of it. So this
// groups the walls by each of those in turn, and drops any that's left on its own.

import ./geometry { Edge, Point, distance, slant }
import ./tolerances { reach_in_tolerances, shortest_seam_in_tolerances }
import ./walls { Wall }

// What rounding allows one of a wall's measures to be.
data Range { low: F64, high: F64 }

// Returns each wall that runs within the tolerance of another for long enough to be a seam, and
// perhaps a few more. Some may be listed twice.
pub fn overlapping_walls(take walls: List<Wall>, tolerance: F64) -> List<Wall> {
  walls.retain(wall => distance(wall.edge.0, wall.edge.1) > shortest_seam_in_tolerances * tolerance)

  reach = reach_in_tolerances * tolerance
  var found = List<Wall>()
  each_group(
    walls,
    edge => heading_of(edge, reach),
    parallel => {
      along = direction_of(parallel[0].edge)
      each_group(
        parallel,
        edge => extent_of(edge, along.perpendicular(), reach),
        in_line => {
          each_group(in_line, edge => extent_of(edge, along, reach), group => found.extend(group))
        },
      )
    },
  )

  found
}

// Visits groups of two or more walls. Any two whose ranges overlap are together in one of them.
fn each_group(walls: [Wall], range_of: fn(Edge) -> Range, visit: fn([Wall])) {
  var ranges = List.filled_by(walls.size, index => (range_of(walls[index].edge), index))
  ranges.sort_by(((range, _)) => range.low)

  var group = List<(Range, Size)>(), reached = -F64.infinity(), next_review = 0
  for (range, index) in ranges {
    invariant every member in group { member.1 < walls.size }

    // On a fine curve each range overlaps the next, and a group would never end by itself. So it
    // also ends once most of its ranges have, and the rest carry over.
    if range.low > reached or group.size == next_review {
      if 4 * group.count(((each, _)) => each.high >= range.low) <= group.size {
        if group.size > 1 { visit(group.map(((_, member)) => walls[member])) }
        group.retain(((each, _)) => each.high >= range.low)
      }

      next_review = 2 * group.size + 2
    }

    group.push((range, index))
    reached = max(reached, range.high)
  }

  if group.size > 1 { visit(group.map(((_, member)) => walls[member])) }
}

fn direction_of(edge: Edge) -> Point { (edge.1 - edge.0) * (1.0 / distance(edge.0, edge.1)) }

// A measure of an edge's direction that's the same whichever way it runs.
fn heading_of(edge: Edge, reach: F64) -> Range {
  heading = direction_of(edge).dot(slant).abs()
  doubt = reach / distance(edge.0, edge.1)
  Range { low: heading - doubt, high: heading + doubt }
}

// This trims the edge's ends, so that it doesn't overlap one that only carries on from it.
fn extent_of(edge: Edge, axis: Point, reach: F64) -> Range {
  trim = direction_of(edge) * (2.0 * reach)
  (a, b) = (axis.dot(edge.0 + trim), axis.dot(edge.1 - trim))
  Range { low: min(a, b) - reach, high: max(a, b) + reach }
}
