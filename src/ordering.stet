// Puts the runs in an order that keeps the travel between them short.

import ./boundary { Ring }
import ./box_tree { Bounds, BoxTree }
import ./geometry { Point }

pub data Visit { run: Size, is_reversed: Bool }

// The corner that a pass around a ring starts and ends at.
pub data Start { ring: Size, corner: Size }

// Takes each run's start and finish. It begins with the first run, and always goes on to the
// nearest end of any that's left.
pub fn order_by_travel(ends: [(Point, Point)]) -> List<Visit> {
  // No run is lost or repeated.
  claim every visit in result { visit.run < ends.size }
  claim every run in 0..ends.size { times_visited(run, result) == 1 }

  // Item 2n is the start of run n, and item 2n + 1 is its finish.
  var tree = BoxTree(List.filled_by(2 * ends.size, item => {
    (start, finish) = ends[item / 2]
    Bounds.around([if item % 2 == 0 { start } else { finish }])
  }))

  var visits = List<Visit>(), pen: Point? = none
  for done in 0..ends.size {
    // So the nearest item is always an end of a new run.
    invariant has_the_unvisited(tree, visits, ends.size)
    invariant tree.items_left() == 2 * (ends.size - done)
    invariant pen is not none or every item in 0..tree.size() { tree.has(item) }

    item: Size = if pen is some(place) { tree.nearest(place) else never } else { 0 }
    visit = Visit { run: item / 2, is_reversed: item % 2 == 1 }
    take_run(visit, edit tree, edit visits)
    (start, finish) = ends[visit.run]
    pen = if visit.is_reversed { start } else { finish }
  }

  visits
}

fn take_run(visit: Visit, edit tree: BoxTree, edit visits: List<Visit>) {
  spec runs = (old tree).size() / 2

  proved require tree.size() == 2 * runs and has_the_unvisited(tree, visits, runs)
  proved require visit.run < runs and tree.has(2 * visit.run + Int(visit.is_reversed))
  claim visits == old visits + [visit] and has_the_unvisited(tree, visits, runs)
  claim tree.size() == 2 * runs and tree.items_left() == (old tree).items_left() - 2

  visits.push(visit)
  tree.remove(2 * visit.run)
  tree.remove(2 * visit.run + 1)
}

// Always goes on to the nearest corner of any ring that's left. If the pen is none, it begins with
// the first ring.
pub fn order_loops(rings: [Ring], pen: Point?) -> List<Start> {
  // Each corner is an item, and a ring's items begin at its entry in `firsts`.
  var items = List<Start>(), firsts = List<Size>()
  for index, ring in rings {
    firsts.push(items.size)
    items.append(List.filled_by(ring.corners.size, corner => Start { ring: index, corner }))
  }

  var tree = BoxTree(items.map(item => Bounds.around([rings[item.ring].corners[item.corner]])))
  var starts = List<Start>(), place = pen
  for _ in 0..rings.size {
    start = items[if place is some(from) { tree.nearest(from) else never } else { 0 }]
    corners = rings[start.ring].corners
    for corner in 0..corners.size { tree.remove(firsts[start.ring] + corner) }

    starts.push(start)
    place = corners[start.corner]
  }

  starts
}

// The tree has both ends of each run that hasn't been visited, and nothing else.
spec fn has_the_unvisited(tree: BoxTree, visits: [Visit], runs: Int) -> Bool {
  every run in 0..runs {
    times_visited(run, visits) == Int(not tree.has(2 * run))
      and tree.has(2 * run + 1) == tree.has(2 * run)
  }
}

pub spec fn times_visited(run: Int, visits: [Visit]) -> Int {
  visits.count(visit => visit.run == run)
}
