import random
import ./geometry { edges_around, point }
import ./shapes { points, rectangle, winding_at }

test "squares that overlap have one edge" {
  edges = edges_around(rectangle(0.0, 0.0, 2.0, 2.0)) + edges_around(rectangle(1.0, 1.0, 3.0, 3.0))
  found = region_inside(edges, :positive, 1e-9)
  expected = edges_around(points([(0, 0), (2, 0), (2, 1), (3, 1), (3, 3), (1, 3), (1, 2), (0, 2)]))
  expect found.size == expected.size and expected.all(edge => found.has(edge))
}

test "a ring that runs clockwise is turned around by one rule, and left out by the other" {
  square = rectangle(0.0, 0.0, 2.0, 2.0)
  found = region_inside(edges_around(square.reversed()), :odd, 1e-9)
  expect found.size == 4 and edges_around(square).all(edge => found.has(edge))
  expect region_inside(edges_around(square.reversed()), :positive, 1e-9).is_empty()
}

test "a region goes once around each place that its rule includes" (seed: u32, rule: Rule) {
  var rng = random.new(seed)
  ring = List.filled_by(3 + rng.below(20), _ => point(F64(rng.below(9)), F64(rng.below(9))) * 0.7)
  edges = edges_around(ring)
  found = region_inside(edges, rule, 1e-12)
  for _ in 0..200 {
    place = point(rng.float(), rng.float()) * 6.0
    winding = winding_at(place, edges)
    expect winding_at(place, found)
      == Int(if rule == :odd { winding % 2 != 0 } else { winding > 0 })
  }

  expect region_inside(edges, rule, 1e-12, block_size: 1 + rng.below(4)) == found
  expect found.all(((from, to)) => not found.has((to, from)))
}
