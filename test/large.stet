// Hatches drawings that are large in different ways, with and without straight links, and prints
// how long each took. It fails if the strokes don't add up to a drawing's area.

import hatching { Point, Polygon, Settings, hatch, point }
import math { tau }

data Drawing { name: Text, polygons: List<Polygon>, spacing: F64 }

fn main() -> u8 {
  var is_right = true
  for index in 0..6 {
    next = drawing(index)
    for straight_links in [false, true] { is_right = measure(next, straight_links) and is_right }
  }

  if is_right { 0 } else { 1 }
}

// They're made one at a time, to save memory.
fn drawing(index: Int) -> Drawing {
  square = [point(0.0, 0.0), point(1000.0, 0.0), point(1000.0, 1000.0), point(0.0, 1000.0)]
  center = point(500.0, 500.0)
  match index {
    0 => Drawing {
      name: "1,000,000 lines",
      polygons: [Polygon { outline: square }],
      spacing: 0.0014,
    }
    1 => {
      ring = Polygon {
        outline: star(center, 500.0, 500.0, 500_000),
        holes: [star(center, 400.0, 400.0, 500_000)],
      }

      Drawing { name: "1,000,000 corners", polygons: [ring], spacing: 0.1 }
    }
    2 => {
      plate = Polygon { outline: square, holes: dots(316, 1.0) }
      Drawing { name: "100,000 holes", polygons: [plate], spacing: 0.3 }
    }
    3 => {
      polygons = dots(316, 1.0).map(outline => Polygon { outline })
      Drawing { name: "100,000 polygons", polygons, spacing: 0.3 }
    }
    4 => {
      burst = Polygon {
        outline: star(center, 500.0, 100.0, 100_000),
        holes: [star(center, 50.0, 50.0, 1000)],
      }

      Drawing { name: "50,000 long spikes", polygons: [burst], spacing: 10.0 }
    }
    else => {
      slots = List<List<Point>>.filled_by(2000, slot => {
        left = 10.0 + F64(slot) * 0.2
        [
          point(left, 10.0),
          point(left + 0.1, 10.0),
          point(left + 500.1, 990.0),
          point(left + 500.0, 990.0),
        ]
      })

      Drawing {
        name: "2,000 slanting slots",
        polygons: [Polygon { outline: square, holes: slots }],
        spacing: 2.0,
      }
    }
  }
}

fn measure(drawing: Drawing, straight_links: Bool) -> Bool {
  start = Clock.monotonic()
  result =
    hatch(drawing.polygons, Settings { spacing: drawing.spacing, angle: 33.0, straight_links })
  time = Clock.monotonic() - start

  strokes = result.runs.sum(run => run.strokes.size)
  name = if straight_links { "  with straight links" } else { drawing.name }
  Console.print("{name}: {strokes} strokes in {result.runs.size} runs, {time.ms()} ms")

  length = result.runs.sum(run => run.strokes.sum(stroke => (stroke.to - stroke.from).length()))
  expected =
    drawing.polygons.sum(polygon => area(polygon.outline) - polygon.holes.sum(hole => area(hole)))
  is_right = (length * drawing.spacing).is_near(expected, expected / 500.0)
  if not is_right {
    Log.line("the strokes cover {length * drawing.spacing}, and not {expected}")
  }

  is_right
}

// A grid of octagons that fills the square.
fn dots(across: Int, radius: F64) -> List<List<Point>> {
  List.filled_by(across * across, index => {
    center = point(F64(index % across) + 0.5, F64(index / across) + 0.5) * (1000.0 / F64(across))
    star(center, radius, radius, 8)
  })
}

fn star(center: Point, outer: F64, inner: F64, corners: Int) -> List<Point> {
  List.filled_by(corners, index => {
    angle = tau * F64(index) / F64(corners)
    center + point(angle.cos(), angle.sin()) * if index % 2 == 0 { outer } else { inner }
  })
}

fn area(ring: [Point]) -> F64 {
  var twice = 0.0
  for index, corner in ring { twice += corner.cross(ring[(index + 1) % ring.size]) }
  twice.abs() / 2.0
}
