// Shapes that share an edge are hatched by separate calls, and have to look like one.

import hatching { Point, Polygon, Settings, Stroke, hatch, point }
import ./model { direction_of }

type Coordinate = Int where 0 <= it <= 6
type Place = (Coordinate, Coordinate)

table Angle | degrees: F64 {
  flat      | 0.0
  upright   | 90.0
  diagonal  | 45.0
  backward  | 315.0
  odd       | 17.3
}

// The second is a place on a map, in meters.
table Site | x: F64    | y: F64 {
  drawing  | 0.0       | 0.0
  field    | 431_200.7 | 5_411_900.1
}

test "two triangles that share an edge make the strokes of their union" (
  places: [Place; 4],
  angle: Angle,
  site: Site,
) {
  [a, b, c, d] = places.map(((x, y)) => point(F64(x), F64(y))) else return
  if (b - a).cross(c - a) * (b - a).cross(d - a) >= 0.0 { return }

  origin = point(site.x, site.y)
  settings = Settings { spacing: 0.1, angle: angle.degrees, origin }
  first = strokes_of([a, b, c].map(corner => corner * 0.3 + origin), settings)
  second = strokes_of([b, a, d].map(corner => corner * 0.3 + origin), settings)
  union = strokes_of([a, d, b, c].map(corner => corner * 0.3 + origin), settings)
  expect joined(first + second, settings) == joined(union, settings)
}

test "a shared edge that lies along a line is drawn once" {
  lower = [point(0.0, 0.0), point(1.0, 0.0), point(1.0, 0.3), point(0.0, 0.3)]
  upper = [point(0.0, 0.1 + 0.2), point(1.0, 0.1 + 0.2), point(1.0, 0.6), point(0.0, 0.6)]
  settings = Settings { spacing: 0.1 }
  expect strokes_of(lower, settings).map(stroke => stroke.line) == [0, 1, 2]
  expect strokes_of(upper, settings).map(stroke => stroke.line) == [3, 4, 5]
}

fn strokes_of(outline: [Point], settings: Settings) -> List<Stroke> {
  hatch([Polygon { outline }], settings).runs.flat_map(run => run.strokes)
}

// Points the strokes one way, and joins those that meet exactly.
fn joined(strokes: [Stroke], settings: Settings) -> List<(Int, Point, Point)> {
  direction = direction_of(settings.angle)
  forward = strokes.map(stroke => {
    is_forward = direction.dot(stroke.to - stroke.from) > 0.0
    if is_forward {
      (stroke.line, stroke.from, stroke.to)
    } else {
      (stroke.line, stroke.to, stroke.from)
    }
  })

  var lines = List<(Int, Point, Point)>()
  for (line, from, to) in forward.sorted_by(((line, from, _)) => (line, direction.dot(from))) {
    if edit lines.last() is some(last) and last.0 == line and last.2 == from {
      last.2 = to
    } else {
      lines.push((line, from, to))
    }
  }

  lines
}
