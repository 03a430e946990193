import random
import ./geometry { point }
import ./shapes { map_site, points, rectangle, shape_of, winding_at }

test "a place is in the shape if it's inside the outline and outside every hole" (seed: u32) {
  var rng = random.new(seed)
  rings = List.filled_by(1 + rng.below(4), _ => {
    List.filled_by(3 + rng.below(9), _ => point(F64(rng.below(9)), F64(rng.below(9))))
  })

  if Ring.of(rings[0]) is none { return }
  places = List.filled_by(rng.below(200), _ => point(rng.float(), rng.float()) * 9.0)
  expect are_in_shape(places, shape_of(rings[0], rings[1..])) == places.map(place => {
    is_inside = rings.map(ring => winding_at(place, edges_around(ring)) % 2 != 0)
    is_inside[0] and not is_inside[1..].has(true)
  })
}

test "one tolerance from an edge is far enough to tell its sides apart" {
  site = each(point(0.0, 0.0), map_site)
  shape = shape_of(rectangle(0.0, 0.0, 9.0, 9.0).map(corner => corner + site))
  places =
    points([(-1, 0), (1, 0)]).map(way => site + point(0.0, 4.0) + way * shape.boundary.tolerance)
  expect are_in_shape(places, shape) == [false, true]
}

test "a walk is in the area once it has entered the outline, and left each hole that it entered" {
  var whereabouts = Whereabouts.outside_every_ring()
  for (ring, is_in_area) in [
    (1, false),
    (0, false),
    (2, false),
    (1, false),
    (2, true),
    (0, false),
  ] {
    whereabouts.cross(ring)
    expect whereabouts.is_in_area() == is_in_area
  }
}
