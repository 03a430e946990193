import ./boundary { Ring }
import ./geometry { Point, point }
import ./shapes { boundary_of, diamond, points, rectangle, shape_of, unit_lines }

// Lists the strokes on the lines y = n, as "y: from..to".
fn strokes_in(outline: [Point], holes: [List<Point>] = []) -> List<Text> {
  strokes_inside(boundary_of(outline, holes))
}

fn strokes_inside(boundary: Boundary) -> List<Text> {
  strokes = Strokes.of(boundary, unit_lines())
  List.filled_by(strokes.count(), stroke => {
    left = strokes.crossing(End { stroke, side: :left })
    right = strokes.crossing(End { stroke, side: :right })
    "{left.line}: {left.point.x}..{right.point.x}"
  })
}

test "a hole splits the lines that pass through it" {
  found = strokes_in(rectangle(0.0, 0.5, 9.0, 3.5), [rectangle(3.0, 1.5, 5.0, 2.5)])
  expect found == ["1: 0..9", "2: 0..3", "2: 5..9", "3: 0..9"]
}

test "an outline of several rings may have pieces, and an island inside a gap" {
  loops = [
    rectangle(3.0, 0.7, 4.0, 1.3),
    rectangle(0.0, 0.5, 9.0, 1.5),
    rectangle(2.0, 0.6, 5.0, 1.4),
    rectangle(1.0, 2.5, 2.0, 3.5),
  ]

  rings = loops.filter_map(each => Ring.of(each))
  part = shape_of(rectangle(0.0, 0.0, 9.0, 9.0)).boundary_of_part(rings)
  expect part is some(found)
    and strokes_inside(found) == ["1: 0..2", "1: 3..4", "1: 5..9", "3: 1..2"]
}

test "grazing a corner of the outline makes no stroke" {
  expect strokes_in(diamond(0.0, 2.0, 2.0)) == ["1: -1..1", "2: -2..2", "3: -1..1"]
}

test "grazing a corner of a hole or a notch doesn't break a stroke" {
  found = strokes_in(rectangle(0.0, 0.5, 9.0, 3.5), [diamond(4.0, 2.0, 1.0)])
  expect found == ["1: 0..9", "2: 0..3", "2: 5..9", "3: 0..9"]

  notched = points([(0, 0), (8, 0), (8, 2), (4, 1), (0, 2)])
  expect strokes_in(notched) == ["0: 0..8", "1: 0..8"]
}

test "a line along an edge is drawn only if the shape is above it" {
  found = strokes_in(rectangle(0.0, 0.0, 9.0, 3.0), [rectangle(3.0, 1.0, 5.0, 2.0)])
  expect found == ["0: 0..9", "1: 0..3", "1: 5..9", "2: 0..9"]
}

test "holes may overlap, adjoin, hold each other and poke out of the outline" {
  outline = rectangle(0.0, 0.5, 9.0, 1.5)
  first = rectangle(2.0, 0.7, 5.0, 1.3)
  expect strokes_in(outline, [first, rectangle(4.0, 0.8, 7.0, 1.2)]) == ["1: 0..2", "1: 7..9"]
  expect strokes_in(outline, [first, rectangle(5.0, 0.8, 7.0, 1.2)]) == ["1: 0..2", "1: 7..9"]
  expect strokes_in(outline, [first, rectangle(3.0, 0.8, 4.0, 1.2)]) == ["1: 0..2", "1: 5..9"]
  expect strokes_in(outline, [rectangle(7.0, 0.8, 12.0, 1.2)]) == ["1: 0..7"]
}

test "an outline that reaches its hole by a slit is hatched straight across the slit" {
  keyhole = points([
    (0, 0),
    (4, 0),
    (4, 2),
    (3, 2),
    (3, 3),
    (5, 3),
    (5, 2),
    (4, 2),
    (4, 0),
    (9, 0),
    (9, 4),
    (0, 4),
  ])

  expect strokes_in(keyhole) == ["0: 0..9", "1: 0..9", "2: 0..3", "2: 5..9", "3: 0..9"]
}

test "a shape that lies between two lines has no strokes" {
  expect strokes_in(rectangle(0.0, 0.2, 9.0, 0.8)) == []
}

test "two crossings make a sliver only if each is on the other's edge" {
  // The hole's corner touches the outline's left edge, and its first edge leads away from it.
  boundary = boundary_of(rectangle(0.0, 0.0, 9.0, 4.0), [points([(0, 1), (3, 2), (3, 3)])])
  on_outline = crossing_at(point(0.0, 1.0), 0, 3)
  expect is_sliver(on_outline, crossing_at(point(0.0, 1.0), 1, 0), boundary)
  expect not is_sliver(on_outline, crossing_at(point(3.0, 2.0), 1, 0), boundary)
  expect not is_sliver(crossing_at(point(3.0, 2.0), 1, 0), on_outline, boundary)
}

fn crossing_at(place: Point, ring: Size, edge: Size) -> Crossing {
  Crossing { line: 0, point: place, ring, edge, fraction: 0.0, is_rising: true }
}

test "a hole that's flush with a slanting outline leaves no specks along it" {
  for step in 0..400 {
    degrees = F64(step) * 21.2
    turn = point(degrees.to_radians().cos(), degrees.to_radians().sin())
    outline = rectangle(0.0, 0.0, 100.0, 2.0).map(corner => corner.rotate(turn))
    shed = rectangle(10.0, 0.0, 90.0, 1.0).map(corner => corner.rotate(turn))
    lines = Lines(point(0.0, 0.0), degrees + F64(step % 40 - 20) * 0.02, 0.01)
    strokes = Strokes.of(boundary_of(outline, [shed]), lines)
    for stroke in 0..strokes.count() {
      left = strokes.crossing(End { stroke, side: :left })
      right = strokes.crossing(End { stroke, side: :right })
      expect (right.point - left.point).length() > 1e-8
    }
  }
}
