import random
import ./geometry { edges_around, point }
import ./shapes { circle, points, rectangle }

test "edges are joined into their loops, whatever their order" (seed: u32) {
  var rng = random.new(seed)
  rings = [rectangle(0.0, 0.0, 9.0, 9.0), points([(2, 2), (3, 5), (4, 2)])]
  var edges = edges_around(rings[0]) + edges_around(rings[1])
  rng.shuffle(edit edges)

  found = loops_of(edges, 1e-9)
  expect found.map(ring => ring.corners.size).sorted() == [3, 4]
  expect found.all(ring => edges_around(ring.corners).all(edge => edges.has(edge)))
}

test "a place where the edge goes straight on isn't a corner" {
  ring = points([(1, 0), (2, 0), (4, 0), (4, 4), (2, 2), (0, 0)])
  found = loops_of(edges_around(ring), 1e-9)
  expect found.map(each => each.corners) == [points([(4, 0), (4, 4), (0, 0)])]
}

test "a fine curve keeps its corners, though each is nearly straight" {
  ring = circle(1.0, 1000)[..each(500, 1000)]
  expect loops_of(edges_around(ring), 1e-3).map(found => found.corners.size) == [ring.size]
}
