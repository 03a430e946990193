// Hatches drawings that are large in different ways, with and without straight links, and prints
// how long each took. It fails if the strokes don't add up to a drawing's area.

import hatching { Point, Polygon, Run, Settings, point }
import ./support/rings { circle, grid_of, rectangle, star }
import ./support/timing { Report }

fn main() -> u8 {
  var report = Report(time_limit: none)
  square = rectangle(0.0, 0.0, 1000.0, 1000.0)
  check_cover("1,000,000 lines", [Polygon { outline: square }], 0.0014, edit report)

  center = point(500.0, 500.0)
  washer = Polygon {
    outline: circle(500.0, 500_000, center),
    holes: [circle(400.0, 500_000, center)],
  }

  check_cover("1,000,000 corners", [washer], 0.1, edit report)

  dots = grid_of(circle(1.0, 8), across: 316, pitch: 1000.0 / 316.0)
  check_cover("100,000 holes", [Polygon { outline: square, holes: dots }], 0.3, edit report)
  check_cover("100,000 polygons", dots.map(outline => Polygon { outline }), 0.3, edit report)

  burst = Polygon {
    outline: star(500.0, 100.0, 100_000, center),
    holes: [circle(50.0, 1000, center)],
  }

  check_cover("50,000 long spikes", [burst], 10.0, edit report)

  slots = List.filled_by(2000, index => slanting_slot(10.0 + F64(index) * 0.2))
  check_cover("2,000 slanting slots", [Polygon { outline: square, holes: slots }], 2.0, edit report)
  report.exit_code()
}

fn check_cover(name: Str, polygons: [Polygon], spacing: F64, edit report: Report) {
  expected = polygons.sum(polygon => area(polygon.outline) - polygon.holes.sum(hole => area(hole)))
  for straight_links in [false, true] {
    title = if straight_links { "  with straight links" } else { name }
    settings = Settings { spacing, angle: 33.0, straight_links }
    report.measure(title, polygons, settings, runs => covers(expected, runs, spacing))
  }
}

fn covers(expected: F64, runs: [Run], spacing: F64) -> Bool {
  length = runs.sum(run => run.strokes.sum(stroke => (stroke.to - stroke.from).length()))
  is_right = (length * spacing).is_near(expected, expected / 500.0)
  if not is_right {
    Log.line("the strokes cover {length * spacing}, and not {expected}")
  }

  is_right
}

fn slanting_slot(left: F64) -> List<Point> {
  [
    point(left, 10.0),
    point(left + 0.1, 10.0),
    point(left + 500.1, 990.0),
    point(left + 500.0, 990.0),
  ]
}

fn area(ring: [Point]) -> F64 {
  var twice = 0.0
  for index, corner in ring { twice += corner.cross(ring[(index + 1) % ring.size]) }
  twice.abs() / 2.0
}
