import random
import ./geometry { edges_around, point }
import ./shapes { points, rectangle }

test "edges that cross are both cut there" {
  found = untangled(edges_around(points([(0, 0), (4, 2), (4, 0), (0, 2)])), 1e-9)
  expect found == edges_around(points([(0, 0), (2, 1), (4, 2), (4, 0), (2, 1), (0, 2)]))
}

test "edges that coincide apart from rounding come out the same" {
  wall = edges_around(rectangle(0.0, 0.0, 0.3, 3.0))
  shed = edges_around(rectangle(0.1 + 0.2, 1.0, 1.0, 2.0))
  found = untangled(wall + shed, 1e-12)
  expect found.size == 10 and found.count(((from, to)) => found.has((to, from))) == 2
}

test "a ring that's smaller than the tolerance has no edges left" {
  expect untangled(edges_around(rectangle(-1e-10, -1e-10, 1e-10, 1e-10)), 1e-9).is_empty()
}

// The widest tolerance is near the size of the grid, so that cuts often call for others.
test "the pieces are closed loops that only meet at their ends" (seed: u32) {
  var rng = random.new(seed)
  for tolerance in [1e-12, 0.01, 0.3] {
    ring = List.filled_by(3 + rng.below(12), _ => point(F64(rng.below(9)), F64(rng.below(9))) * 0.7)
    found = untangled(edges_around(ring), tolerance)
    expect_untangled(found, tolerance)
    expect found.all(
      edge => edges_around(ring).any(each => distance_to_edge(edge.0, each) <= 5.0 * tolerance)
    )
  }
}

// No input is known that needs more rounds than the default, so this allows fewer.
test "cuts that don't settle in time are tried again with a wider tolerance" {
  edges = edges_around(rectangle(0.0, 0.0, 90.0, 90.0))
    + edges_around(points([(20, 20), (24, 22), (24, 20), (20, 22)]))
  expect settled(edges, 0.1, 1) is none
  found = untangled(edges, 0.1, 1)
  expect_untangled(found, 0.1)
  expect found[..4] == edges[..4]
}

fn expect_untangled(edges: [Edge], tolerance: F64) {
  for edge in edges {
    expect edge.0 != edge.1
    expect edges.count(each => each.0 == edge.0) == edges.count(each => each.1 == edge.0)
    for other in edges {
      expect other.0 == edge.0 or other.0 == edge.1 or distance_to_edge(other.0, edge) > tolerance
      expect not (is_across(edge, other) and is_across(other, edge))
    }
  }
}

fn is_across(edge: Edge, other: Edge) -> Bool {
  sides = [edge.0, edge.1].map(end => (other.1 - other.0).cross(end - other.0))
  sides.any(side => side > 1e-13) and sides.any(side => side < -1e-13)
}
