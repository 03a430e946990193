import random
import ./geometry { edges_around }
import ./shapes { boundary_of, points, rectangle, winding_at }

// Lists the middle of the first seam on each edge, as "ring.edge: fraction".
fn seams_in(outline: [Point], holes: [List<Point>] = []) -> List<Text> {
  boundary = boundary_of(outline, holes)
  var scout = Scout(boundary, Bounds.around(boundary.rings.flat_map(ring => ring.corners)))
  var seams = List<Text>()
  for wall in walls_of(boundary) {
    share = scout.seam_on(wall.edge) else continue
    seams.push("{wall.ring}.{wall.index}: {share.round_to(6)}")
  }

  seams
}

// The ring goes from (8, 4) to the tip, and back.
fn square_with(tip: Point) -> List<Point> {
  points([(8, 4)]) + [tip] + points([(8, 4), (8, 8), (0, 8), (0, 0), (8, 0)])
}

test "a whisker is a seam both ways, and a slit into the area isn't" {
  expect seams_in(square_with(point(12.0, 4.0))) == ["0.0: 0.5", "0.1: 0.5"]
  expect seams_in(square_with(point(4.0, 4.0))) == []
}

test "a slit is a seam only where it's in a hole, or has come out of the outline" {
  expect seams_in(square_with(point(-2.0, 4.0))) == ["0.0: 0.9", "0.1: 0.1"]
  expect seams_in(square_with(point(4.0, 4.0)), [rectangle(5.0, 3.0, 6.0, 5.0)])
    == ["0.0: 0.625", "0.1: 0.375"]
}

test "a hole that crosses itself on the outline's edge makes a seam of the part that's inside" {
  hole = points([(8, 1), (8, 5), (7, 4), (9, 2)])
  expect seams_in(rectangle(0.0, 0.0, 8.0, 8.0), [hole]) == ["0.1: 0.5", "1.0: 0.75"]
}

test "a spike is only a seam if it's as thin as rounding" {
  (width, count) = each((0.5, 2), (1.5, 0))
  spike = width * boundary_of(square_with(point(12.0, 4.0))).tolerance
  var outline = square_with(point(12.0, 4.0))
  outline[2].y += spike
  outline.insert(2, point(12.0, 4.0 + spike))
  expect seams_in(outline).size == count
}

test "the pinch where an edge crosses a doubled one at a shallow angle isn't a seam" {
  rise = each(1e-1, 1e-3, 1e-5)
  bow: List<Point> = [point(0.0, 0.0), point(8.0, 0.0), point(8.0, rise), point(0.0, -rise)]
  expect seams_in(bow + bow + bow) == []
}

test "the tip of a very sharp corner isn't a seam, even if other edges leave it too" {
  tip = points([(0, 0), (250, 0), (0, 0), (250, 0)]) + [point(250.0, 0.6)]
  whisker = [point(0.0, 0.0), point(250.0, -0.9)]
  var ring = tip + whisker
  if each(false, true) { ring.reverse() }

  // Those are the two ways along the whisker.
  expect seams_in(ring).size == 2
}

test "a scout never loses count, even after places that are on an edge or a corner" (seed: u32) {
  var rng = random.new(seed)
  rings = List.filled_by(3, _ => {
    List.filled_by(8, _ => point(F64(rng.below(5)), F64(rng.below(5))) * 0.7)
  })

  boundary = boundary_of(rings[0], rings[1..])
  var scout = Scout(boundary, Bounds.around([point(0.0, 0.0), point(2.8, 2.8)]))
  for _ in 0..100 {
    // The way between two of these often goes along edges and through corners.
    place = point(F64(rng.below(9)), F64(rng.below(9))) * 0.35
    is_in_area = scout.finds_area_at(place)
    if walls_of(boundary).any(wall => distance_to_edge(place, wall.edge) < 1e-9) { continue }
    is_inside = rings.map(ring => winding_at(place, edges_around(ring)) % 2 != 0)
    expect is_in_area == (is_inside == [true, false, false])
  }
}
