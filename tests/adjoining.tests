// Shapes that share an edge have to look like one, in one call or in separate ones.

import hatching { Layer, Point, Polygon, Settings, Stroke, hatch, point }
import random
import ../src/shapes { map_site, point_at, points }
import ./model { direction_of }

type Coordinate = Int where 0 <= it <= 6
type Place = (Coordinate, Coordinate)

table Angle | degrees: F64 {
  flat      | 0.0
  upright   | 90.0
  diagonal  | 45.0
  backward  | 315.0
  odd       | 17.3
}

type Site = drawing | field

test "two triangles that share an edge make the strokes of their union" (
  places: [Place; 4],
  angle: Angle,
  site: Site,
) {
  [a, b, c, d] = places.map(place => point_at(place)) else return
  if (b - a).cross(c - a) * (b - a).cross(d - a) >= 0.0 { return }

  origin = site.origin()
  settings = Settings { spacing: 0.1, angle: angle.degrees, origin }
  first = strokes_of([a, b, c].map(corner => corner * 0.3 + origin), settings)
  second = strokes_of([b, a, d].map(corner => corner * 0.3 + origin), settings)
  union = strokes_of([a, d, b, c].map(corner => corner * 0.3 + origin), settings)
  expect joined(first + second, settings) == joined(union, settings)
}

test "an island makes up the strokes that its hole leaves out, in both layers" (
  seed: u32,
  angle: Angle,
  site: Site,
) {
  var rng = random.new(seed)
  whole = Polygon { outline: site.ring([(0, 0), (12, 0), (12, 12), (0, 12)]) }
  hole = site.ring(around(edit rng, 6, 6))

  // The island's ring may start at any corner, and run either way.
  start = rng.below(hole.size)
  var shore = hole[start..] + hole[..start]
  if rng.below(2) == 0 { shore.reverse() }
  parts = [Polygon { ..whole, holes: [hole] }, Polygon { outline: shore }]
  expect_parts_make_whole(parts, whole, site.crossed(angle))
}

test "shapes with holes line up, in both layers" (seed: u32, angle: Angle, site: Site) {
  var rng = random.new(seed)
  low = (12 + rng.below(3), 0)
  high = (12 + rng.below(3), 12)
  holes = [site.ring(around(edit rng, 6, 6)), site.ring(around(edit rng, 20, 6))]
  west = Polygon { outline: site.ring([(0, 0), low, high, (0, 12)]), holes: [holes[0]] }
  east = Polygon { outline: site.ring([low, (26, 0), (26, 12), high]), holes: [holes[1]] }
  outline = site.ring([(0, 0), low, (26, 0), (26, 12), high, (0, 12)])
  expect_parts_make_whole([west, east], Polygon { outline, holes }, site.crossed(angle))
}

test "a shared edge that lies along a line is drawn once" {
  lower = [point(0.0, 0.0), point(1.0, 0.0), point(1.0, 0.3), point(0.0, 0.3)]
  upper = [point(0.0, 0.1 + 0.2), point(1.0, 0.1 + 0.2), point(1.0, 0.6), point(0.0, 0.6)]
  settings = Settings { spacing: 0.1 }
  expect strokes_of(lower, settings).map(stroke => stroke.line) == [0, 1, 2]
  expect strokes_of(upper, settings).map(stroke => stroke.line) == [3, 4, 5]
}

test "a shared edge is drawn once where it passes through zero" {
  almost_zero = 0.1 + 0.2 - 0.3
  (top, bottom) = each((0.0, almost_zero), (almost_zero, 0.0))
  lower = [point(0.0, -0.3), point(1.0, -0.3), point(1.0, top), point(0.0, top)]
  upper = [point(0.0, bottom), point(1.0, bottom), point(1.0, 0.3), point(0.0, 0.3)]
  settings = Settings { spacing: 0.1 }
  expect strokes_of(lower, settings).map(stroke => stroke.line) == [-3, -2, -1]
  expect strokes_of(upper, settings).map(stroke => stroke.line) == [0, 1, 2]
}

// The tiles are a few of a large floor's, and each works out its own corners from the floor's, so
// neighbors disagree by rounding. The spacing divides a tile, so lines lie along their edges.
test "tiles cover each line once, wherever they are and however their corners round" (seed: u32) {
  var rng = random.new(seed)
  lines_per_tile = 1 + rng.below(3)
  width = F64(1 + rng.below(99)) / 100.0
  angle = F64(15 * rng.below(12))
  turn = direction_of(angle)
  skipped = rng.below(each(10, 10_000))
  start = -F64(skipped) * width
  (first_column, first_row) = each((-2, -2), (0, -2), (-2, 50), (50, -2))

  var tiles = List<Polygon>()
  for row in first_row..first_row + 4 {
    for column in first_column..first_column + 4 {
      (left, bottom) = (start + F64(skipped + column) * width, start + F64(skipped + row) * width)
      (right, top) = (left + width, bottom + width)
      corners = [point(left, bottom), point(right, bottom), point(right, top), point(left, top)]
      tiles.push(Polygon { outline: corners.map(corner => corner.rotate(turn)) })
    }
  }

  strokes = strokes_in(:main, tiles, Settings { spacing: width / F64(lines_per_tile), angle })
  expect strokes.size == 16 * lines_per_tile
  for line in first_row * lines_per_tile..(first_row + 4) * lines_per_tile {
    on_line = strokes.filter(stroke => stroke.line == line)
    expect on_line.sum(stroke => (stroke.to - stroke.from).length()).is_near(4.0 * width, 1e-9)
  }
}

fn Site.origin(self) -> Point {
  if self == :field { map_site } else { point(0.0, 0.0) }
}

fn Site.ring(self, corners: [(Int, Int)]) -> List<Point> {
  points(corners).map(corner => corner * 0.3 + @origin())
}

fn Site.crossed(self, angle: Angle) -> Settings {
  origin = @origin()
  Settings { spacing: 0.1, angle: angle.degrees, origin, cross_angle: angle.degrees + 90.0 }
}

// Has a corner 1 to 5 steps from the center in each of eight directions, so it's seldom convex.
fn around(edit rng: random.Rng, x: Int, y: Int) -> List<(Int, Int)> {
  var corners = List<(Int, Int)>()
  for (right, up) in [(1, 0), (1, 1), (0, 1), (-1, 1), (-1, 0), (-1, -1), (0, -1), (1, -1)] {
    steps = 1 + rng.below(5)
    corners.push((x + steps * right, y + steps * up))
  }

  corners
}

// The parts' strokes meet to the last bit, and make those of the whole.
fn expect_parts_make_whole(parts: [Polygon], whole: Polygon, settings: Settings) {
  cross_angle = settings.cross_angle else panic("both layers are compared")
  for (layer, angle) in [(Layer.main, settings.angle), (Layer.cross, cross_angle)] {
    along = Settings { ..settings, angle }
    expected = joined(strokes_in(layer, [whole], settings), along)
    expect not expected.is_empty()
    expect joined(strokes_in(layer, parts, settings), along) == expected
    expect joined(parts.flat_map(part => strokes_in(layer, [part], settings)), along) == expected
  }
}

fn strokes_in(layer: Layer, polygons: [Polygon], settings: Settings) -> List<Stroke> {
  hatch(polygons, settings).runs.filter(run => run.layer == layer).flat_map(run => run.strokes)
}

fn strokes_of(outline: [Point], settings: Settings) -> List<Stroke> {
  strokes_in(:main, [Polygon { outline }], settings)
}

// Points the strokes one way, and joins those that meet exactly.
fn joined(strokes: [Stroke], settings: Settings) -> List<(Int, Point, Point)> {
  direction = direction_of(settings.angle)
  forward = strokes.map(stroke => {
    is_forward = direction.dot(stroke.to - stroke.from) > 0.0
    if is_forward {
      (stroke.line, stroke.from, stroke.to)
    } else {
      (stroke.line, stroke.to, stroke.from)
    }
  })

  var lines = List<(Int, Point, Point)>()
  for (line, from, to) in forward.sorted_by(((line, from, _)) => (line, direction.dot(from))) {
    if edit lines.last() is some(last) and last.0 == line and last.2 == from {
      last.2 = to
    } else {
      lines.push((line, from, to))
    }
  }

  lines
}
