import ./shapes { Place, point_at }

test "each run is visited once, and no run that's left is nearer" (runs: List<(Place, Place)>) {
  ends = runs.map(((start, finish)) => (point_at(start), point_at(finish)))
  visits = order_by_travel(ends)
  expect visits.map(visit => Int(visit.run)).sorted() == List.filled_by(runs.size, run => run)

  drawn = visits.map(visit => {
    (start, finish) = ends[visit.run]
    if visit.is_reversed { (finish, start) } else { (start, finish) }
  })

  for index in 1..drawn.size {
    pen = drawn[index - 1].1
    travel = (drawn[index].0 - pen).length()
    expect drawn[index..].all(((a, b)) => min((a - pen).length(), (b - pen).length()) >= travel)
  }
}
