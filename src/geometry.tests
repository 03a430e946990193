test "the distance to an edge is to its nearest point, which may be an end" {
  edge = (point(0.0, 0.0), point(10.0, 0.0))
  expect distance_to_edge(point(4.0, -2.0), edge) == 2.0
  expect distance_to_edge(point(-3.0, 4.0), edge) == 5.0
  expect distance_to_edge(point(13.0, 4.0), edge) == 5.0
}
