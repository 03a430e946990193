// Puts the runs in an order that keeps the travel between them short.

import ./box_tree { Bounds, BoxTree }
import ./geometry { Point }

pub data Visit { run: Size, is_reversed: Bool }

// Takes each run's start and finish. It begins with the first run, and always goes on to the
// nearest end of any that's left.
pub fn order_by_travel(ends: [(Point, Point)]) -> List<Visit> {
  // No run is lost or repeated.
  claim every visit in result { visit.run < ends.size }
  claim every run in 0..ends.size { times_visited(run, result) == 1 }

  // Item 2n is the start of run n, and item 2n + 1 is its finish.
  var tree = BoxTree(List.filled_by(2 * ends.size, item => {
    (start, finish) = ends[item / 2]
    Bounds.around([if item % 2 == 0 { start } else { finish }])
  }))

  var visits = List<Visit>(), next: Size? = if ends.is_empty() { none } else { 0 }
  while next is some(item) {
    invariant tree.size() == 2 * ends.size and every visit in visits { visit.run < ends.size }
    invariant every run in 0..ends.size {
      times_visited(run, visits) == Int(not tree.has(2 * run))
        and tree.has(2 * run + 1) == tree.has(2 * run)
    }

    invariant if next is some(each) {
      tree.has(each)
    } else {
      every each in 0..tree.size() { not tree.has(each) }
    }

    decreases tree.items_left()

    visit = Visit { run: item / 2, is_reversed: item % 2 == 1 }
    visits.push(visit)
    tree.remove(2 * visit.run)
    tree.remove(2 * visit.run + 1)
    (start, finish) = ends[visit.run]
    next = tree.nearest(if visit.is_reversed { start } else { finish })
  }

  prove every run in 0..ends.size { not tree.has(2 * run) }
  visits
}

pub spec fn times_visited(run: Int, visits: [Visit]) -> Int {
  visits.count(visit => visit.run == run)
}
