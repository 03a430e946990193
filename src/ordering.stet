// Puts the runs in an order that keeps the travel between them short.

import ./box_tree { Bounds, BoxTree }
import ./geometry { Point }

pub data Visit { run: Size, is_reversed: Bool }

// Takes each run's start and finish. It begins with the first run, and always goes on to the
// nearest end of any that's left.
pub fn order_by_travel(ends: [(Point, Point)]) -> List<Visit> {
  // Item 2n is the start of run n, and item 2n + 1 is its finish.
  var tree =
    BoxTree(ends.flat_map(((start, finish)) => [Bounds.around([start]), Bounds.around([finish])]))
  var visits = List<Visit>(), next: Size? = if ends.is_empty() { none } else { 0 }
  while next is some(item) {
    visit = Visit { run: item / 2, is_reversed: item % 2 == 1 }
    visits.push(visit)
    tree.remove(2 * visit.run)
    tree.remove(2 * visit.run + 1)
    (start, finish) = ends[visit.run]
    next = tree.nearest(if visit.is_reversed { start } else { finish })
  }

  visits
}
