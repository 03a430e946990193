import ./shapes { Place, point_at }

test "the tree finds the boxes that a plain search does" (
  boxes: List<(Place, Place)>,
  query: (Place, Place),
) {
  all = boxes.map(((a, b)) => Bounds.around([point_at(a), point_at(b)]))
  wanted = Bounds.around([point_at(query.0), point_at(query.1)])
  var expected = List<Size>()
  for item, bounds in all {
    gap = bounds.low.max(wanted.low) - bounds.high.min(wanted.high)
    if gap.x <= 0.0 and gap.y <= 0.0 { expected.push(item) }
  }

  expect BoxTree(all).overlapping(wanted).sorted() == expected
}

test "the nearest item is the nearest of those that are left" (places: List<Place>, from: Place) {
  var tree = BoxTree(places.map(place => Bounds.around([point_at(place)])))
  var found = List<Int>()
  while tree.nearest(point_at(from)) is some(item) {
    found.push(item)
    tree.remove(item)
  }

  expect found.sorted() == List.filled_by(places.size, item => item)
  expect found.map(item => (point_at(places[item]) - point_at(from)).length_squared()).is_sorted()
}

test "the curve steps from each cell of a grid to one beside it" {
  cells = List.filled_by(64, index => point(F64(index % 8), F64(index / 8)))
  order = in_curve_order(cells)
  for step in 1..64 {
    expect (cells[order[step]] - cells[order[step - 1]]).length() == 1.0
  }
}
