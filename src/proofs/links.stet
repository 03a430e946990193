// The terms that only the links' own proofs use.

part of links

spec fn is_passed(place: Point, ring: Ring, edge: Int, from: Crossing, to: Crossing) -> Bool {
  is_corner_of(place, ring, edge)
    or (edge == from.edge and is_same(place, from.point))
    or (edge == to.edge and is_same(place, to.point))
}

spec fn are_in_walk_order(ends: [End], strokes: Strokes) -> Bool {
  every later in 0..ends.size {
    every earlier in 0..later + 1 {
      ends[earlier].stroke < strokes.count()
        and ends[later].stroke < strokes.count()
        and strokes.crossing(ends[earlier]).is_no_later_than(strokes.crossing(ends[later]))
    }
  }
}

// Each end is marked if the barrier is on the link to the next on its ring.
spec fn is_marked(barrier: EdgeStretch, ends: [End], strokes: Strokes, is_blocked: [Bool]) -> Bool {
  every index, end in ends {
    every next in 0..ends.size {
      if end.stroke < strokes.count()
          and ends[next].stroke < strokes.count()
          and is_next(next, index, ends, strokes)
          and is_on_link(barrier, strokes.crossing(end), strokes.crossing(ends[next])) {
        is_blocked.get(index) == true
      }
    }
  }
}

spec fn is_next(next: Int, index: Int, ends: [End], strokes: Strokes) -> Bool {
  ring = ring_at(index, ends, strokes)
  ring_at(next, ends, strokes) == ring
    and (next == index + 1
      or (ring_at(index + 1, ends, strokes) != ring and ring_at(next - 1, ends, strokes) != ring))
}

spec fn ring_at(index: Int, ends: [End], strokes: Strokes) -> Int {
  if ends.get(index) is some(end) and end.stroke < strokes.count() {
    ring_of(end, strokes)
  } else {
    -1
  }
}
