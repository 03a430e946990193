import random
import ./geometry { distance_to_edge, edges_around }
import ./shapes { points, rectangle, winding_at }

fn ribbons_of(corners: [Point], margin: F64) -> List<List<Point>> {
  ribbons_along(Ring.of(corners) else panic("too few corners"), margin, 1e-9)
}

fn rim_of(corners: [Point], margin: F64) -> List<Edge>? {
  rim_around(Ring.of(corners) else panic("too few corners"), margin, 1e-9)
}

test "a ribbon goes on for as long as the edges have room for its miters" {
  expect ribbons_of(rectangle(0.0, 0.0, 4.0, 4.0), 1.0).size == 1
  expect ribbons_of(rectangle(0.0, 0.0, 4.0, 4.0), 3.0).size == 4
}

test "a corner that repeats another apart from rounding adds no steps" {
  square = rectangle(0.0, 0.0, 4.0, 4.0)
  expect ribbons_of(square + [point(1e-16, -2e-16)], 1.0) == ribbons_of(square, 1.0)
}

test "a speck has a margin" {
  edges = ribbons_of(rectangle(0.0, 0.0, 1e-300, 1e-300), 1.0).flat_map(each => edges_around(each))
  expect points([(1, 0), (0, 1), (-1, 0), (0, -1)]).all(way => winding_at(way * 0.999, edges) > 0)
}

test "the ribbons cover all that's within the margin, and nothing 1% beyond it" (seed: u32) {
  var rng = random.new(seed)
  corners = List.filled_by(3 + rng.below(8), _ => point(F64(rng.below(9)), F64(rng.below(9))))
  if Ring.of(corners) is none { return }

  margin = 0.1 + 3.0 * rng.float()
  ribbons = ribbons_of(corners, margin).map(each => edges_around(each))
  edges = edges_around(corners)
  for _ in 0..500 {
    // Most places are near the rim of a corner's margin.
    reach = margin * if rng.below(2) == 0 { 0.98 + 0.04 * rng.float() } else { 2.0 * rng.float() }
    base = corners[rng.below(corners.size)].mix(corners[0], F64(rng.below(2)) * rng.float())
    place = base + turned(point(reach, 0.0), 7.0 * rng.float())

    windings = ribbons.map(ribbon => winding_at(place, ribbon))
    expect windings.all(winding => winding >= 0)
    if edges.any(edge => distance_to_edge(place, edge) < margin) { expect windings.sum() > 0 }
    if edges.all(edge => distance_to_edge(place, edge) > 1.01 * margin) {
      expect windings.sum() == 0
    }
  }
}

test "a hole has a rim, unless it touches itself" {
  (corners, has_rim) = each(
    ([(0, 0), (4, 0), (2, 1), (2, 4), (0, 4)], true),
    ([(0, 0), (4, 4), (4, 0), (0, 4), (0, 2)], false),
    ([(0, 0), (4, 0), (6, 0), (4, 0), (0, 4)], false),
    ([(0, 0), (4, 0), (4, 4), (2, 0), (0, 4)], false),
  )

  expect (rim_of(points(corners), 1.0) is not none) == has_rim
}

// Every edge of the rim would pass through the curve's center.
test "a hole has no rim if that would cross itself everywhere" {
  curve = List.filled_by(201, step => turned(point(0.0, -1.0), -pi / 2.0 * F64(step) / 200.0))
  hole = curve + points([(-2, -2)])
  expect rim_of(hole, 1.0) is none and rim_of(hole, 0.5) is not none
}

test "a rim covers its hole and all that's within the margin, and nothing 1% beyond" (seed: u32) {
  var rng = random.new(seed), corners = points([(0, 0), (8, 0), (0, 8)])

  // This grows inlets and hooks, which a plain random ring seldom has without crossing itself.
  for _ in 0..rng.below(100) {
    var longer = copy corners
    longer.insert(rng.below(corners.size), point(F64(rng.below(17)), F64(rng.below(17))) * 0.5)
    if not meets_itself(edges_around(longer), 1e-9) { corners = longer }
  }

  if rng.below(2) == 0 { corners.reverse() }
  margin = 0.1 * 200.0.pow(rng.float())
  rim = rim_of(corners, margin) else return
  edges = edges_around(corners)
  for _ in 0..300 {
    place = corners[rng.below(corners.size)]
      + turned(point(1.5 * margin * rng.float(), 0.0), 7.0 * rng.float())
    gap = edges.map(edge => distance_to_edge(place, edge)).min() else panic("no edges")
    if gap < margin or winding_at(place, edges) != 0 {
      expect winding_at(place, rim) > 0
    } else if gap > 1.01 * margin {
      expect winding_at(place, rim) == 0
    }
  }
}
