// Puts the runs in an order that keeps the travel between them short.

import ./boundary { Ring }
import ./box_tree { Bounds, BoxTree }
import ./geometry { Point }

pub data Visit { run: Size, is_reversed: Bool }

// The corner that a pass around a ring starts and ends at.
pub data Start { ring: Size, corner: Size }

// Takes each run's start and finish. It begins with the first run, and always goes on to the
// nearest end of any that's left.
pub fn order_by_travel(ends: [(Point, Point)]) -> List<Visit> {
  // No run is lost or repeated.
  claim every visit in result { visit.run < ends.size }
  claim every run in 0..ends.size { times_visited(run, result) == 1 }

  // Item 2n is the start of run n, and item 2n + 1 is its finish.
  var tree = BoxTree(List.filled_by(2 * ends.size, item => {
    (start, finish) = ends[item / 2]
    Bounds.around([if item % 2 == 0 { start } else { finish }])
  }))

  var visits = List<Visit>(), pen: Point? = none
  for done in 0..ends.size {
    // So the nearest item is always an end of a new run.
    invariant has_the_unvisited(tree, visits, ends.size)
    invariant tree.items_left() == 2 * (ends.size - done)
    invariant pen is not none or every item in 0..tree.size() { tree.has(item) }

    item: Size = if pen is some(place) { tree.nearest(place) else never } else { 0 }
    visit = Visit { run: item / 2, is_reversed: item % 2 == 1 }
    take_run(visit, edit tree, edit visits)
    (start, finish) = ends[visit.run]
    pen = if visit.is_reversed { start } else { finish }
  }

  visits
}

fn take_run(visit: Visit, edit tree: BoxTree, edit visits: List<Visit>) {
  spec runs = (old tree).size() / 2

  proved require tree.size() == 2 * runs and has_the_unvisited(tree, visits, runs)
  proved require visit.run < runs and tree.has(2 * visit.run + Int(visit.is_reversed))
  claim visits == old visits + [visit] and has_the_unvisited(tree, visits, runs)
  claim tree.size() == 2 * runs and tree.items_left() == (old tree).items_left() - 2

  visits.push(visit)
  tree.remove(2 * visit.run)
  tree.remove(2 * visit.run + 1)
}

// Always goes on to the nearest corner of any ring that's left. If the pen is none, it begins at
// the first ring's first corner.
pub fn order_loops(rings: [Ring], pen: Point?) -> List<Start> {
  // No ring is lost or repeated.
  claim every start in result { start.is_on(rings) }
  claim result.size == rings.size
    and every ring in 0..rings.size { times_started(ring, result) == 1 }

  if rings.is_empty() { return [] }
  items = corners_of(rings)
  var tree = BoxTree(items.map(item => Bounds.around([rings[item.ring].corners[item.corner]])))
  var starts = List<Start>(), place = pen else rings[0].corners[0]
  spec var is_left = List.filled(rings.size, true)
  for done in 0..rings.size {
    invariant starts.size == done
      and done + is_left.count(each => each) == is_left.size == rings.size
    invariant every ring in 0..rings.size { times_started(ring, starts) == Int(not is_left[ring]) }
    invariant every index, item in items { tree.has(index) == is_left[item.ring] }

    start = items[tree.nearest(place) else never]
    remove_ring(start.ring, items, edit tree)
    spec is_left = is_left.with_item_at(start.ring, false)
    starts.push(start)
    place = rings[start.ring].corners[start.corner]
  }

  // Each pass took a new ring, so none is left.
  prove every each in is_left { not each }
  starts
}

// Returns every corner, ring by ring.
fn corners_of(rings: [Ring]) -> List<Start> {
  claim are_in_ring_order(result) and every item in result { item.is_on(rings) }
  claim every ring in 0..rings.size {
    any item in result { item.ring == ring }
  }

  var items = List<Start>()
  for index, ring in rings {
    invariant every each in 0..index {
      any item in items { item.ring == each }
    }

    items.append(List.filled_by(ring.corners.size, corner => Start { ring: index, corner }))
  }

  items
}

fn remove_ring(ring: Size, items: [Start], edit tree: BoxTree) {
  proved require tree.size() == items.size, are_in_ring_order(items)
  claim tree.size() == items.size
  claim every index, item in items {
    tree.has(index) == (item.ring != ring and (old tree).has(index))
  }

  first = items.partition_point(item => item.ring < ring)
  for index in first..items.partition_point(item => item.ring <= ring) {
    invariant tree.size() == items.size and every each in 0..items.size {
      tree.has(each) == (not (first <= each < index) and (old tree).has(each))
    }

    tree.remove(index)
  }
}

// The tree has both ends of each run that hasn't been visited, and nothing else.
spec fn has_the_unvisited(tree: BoxTree, visits: [Visit], runs: Int) -> Bool {
  every run in 0..runs {
    times_visited(run, visits) == Int(not tree.has(2 * run))
      and tree.has(2 * run + 1) == tree.has(2 * run)
  }
}

pub spec fn times_visited(run: Int, visits: [Visit]) -> Int {
  visits.count(visit => visit.run == run)
}

pub spec fn times_started(ring: Int, starts: [Start]) -> Int {
  starts.count(start => start.ring == ring)
}

pub spec fn Start.is_on(self, rings: [Ring]) -> Bool {
  @ring < rings.size and @corner < rings[@ring].corners.size
}

spec fn are_in_ring_order(items: [Start]) -> Bool {
  every later in 0..items.size {
    every earlier in 0..later { items[earlier].ring <= items[later].ring }
  }
}
