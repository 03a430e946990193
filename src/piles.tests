import random
import ./geometry { edges_around, point }
import ./shapes { diamond, rectangle, winding_at }

test "obstacles that are piled up lose their hidden edges" {
  obstacles =
    List.filled_by(256, index => edges_around(diamond(0.0, 0.0, 10.0 + F64(index) / 256.0)))
  expect gathered(obstacles, 1e-9).size <= 16
}

test "obstacles that lie apart are left as they are" {
  obstacles =
    List.filled_by(9, at => edges_around(rectangle(F64(2 * at), 0.0, F64(2 * at + 1), 1.0)))
  found = gathered(obstacles + [[]], 1e-9)
  expect found.size == 36 and obstacles.all(edges => edges.all(edge => found.has(edge)))
}

test "the result covers just what some obstacle does" (seed: u32) {
  var rng = random.new(seed)
  obstacles = List.filled_by(rng.below(60), _ => {
    edges_around(
      diamond(F64(rng.below(9)), F64(rng.below(9)), F64(1 + rng.below(4))).map(each => each * 0.7)
    )
  })

  found = gathered(obstacles, 1e-12)
  for _ in 0..100 {
    place = point(rng.float(), rng.float()) * 9.0
    expect winding_at(place, found).sign()
      == Int(obstacles.any(edges => winding_at(place, edges) > 0))
  }
}
