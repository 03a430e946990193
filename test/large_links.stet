// Hatches large drawings with straight links, and prints how long each took. It fails if one has
// the wrong runs, or takes over ten seconds.

import hatching { Point, Polygon, Run, Settings, hatch, point }
import math { tau }

fn main() -> u8 {
  round = Polygon { outline: circle(100.0, 20_000) }
  washer = Polygon { ..round, holes: [circle(50.0, 20_000)] }
  fine = Settings { spacing: 0.0002, origin: point(0.0, 0.0001), straight_links: true }
  inset = Settings { ..fine, margin: 5.0 }

  var star = Polygon { outline: circle(500.0, 100_000) }
  for index in 0..star.outline.size by 2 { star.outline[index] = star.outline[index] * 0.01 }
  coarse = Settings { spacing: 90.0, angle: 33.0, straight_links: true }
  plain = hatch([star], Settings { ..coarse, straight_links: false }).runs

  outcomes = [
    measure("a million strokes", round, fine, runs => {
      runs is [run] and run.strokes.size == 1_000_000 and run.points.size == 2_000_000
    }),
    measure("with a margin", round, inset, runs => {
      runs is [run] and run.strokes.size == 950_000 and run.points.size == 1_900_000
    }),
    measure("with a hole", washer, fine, runs => has_corners_only_within(51.0, runs)),
    measure("with both", washer, inset, runs => has_corners_only_within(56.0, runs)),
    measure("50,000 long spikes", star, coarse, runs => {
      runs.map(run => run.strokes) == plain.map(run => run.strokes)
    }),
  ]

  if outcomes.all(is_right => is_right) { 0 } else { 1 }
}

fn measure(name: Str, polygon: Polygon, settings: Settings, check: fn([Run]) -> Bool) -> Bool {
  start = Clock.monotonic()
  runs = hatch([polygon], settings).runs
  time = Clock.monotonic() - start

  (strokes, points) = (runs.sum(run => run.strokes.size), runs.sum(run => run.points.size))
  Console.print("{name}: {strokes} strokes and {points} points, {time.ms()} ms")
  is_right = check(runs)
  if not is_right { Log.line("those are the wrong runs") }
  if time >= 10s { Log.line("that's too slow") }
  is_right and time < 10s
}

// The links around the hole keep their corners, and those along the outline have none.
fn has_corners_only_within(radius: F64, runs: [Run]) -> Bool {
  ends = runs.flat_map(run => run.strokes.flat_map(stroke => [stroke.from, stroke.to]))
  points = runs.flat_map(run => run.points)
  points.size > ends.size
    and points.count(each => each.length() > radius) == ends.count(each => each.length() > radius)
}

fn circle(radius: F64, corners: Int) -> List<Point> {
  List.filled_by(corners, index => {
    angle = tau * F64(index) / F64(corners)
    point(angle.cos(), angle.sin()) * radius
  })
}
