// Hatches large drawings with a margin and the edge pass, and prints how long each took. It fails
// if one has the wrong passes, or takes over ten seconds.

import hatching { Point, Polygon, Run, Settings, hatch, point }
import math { tau }
import random

const center = point(0.0, 0.0)

fn main() -> u8 {
  square = [point(0.0, 0.0), point(1000.0, 0.0), point(1000.0, 1000.0), point(0.0, 1000.0)]
  holes = List.filled_by(10_000, index => {
    circle(point(F64(index % 100), F64(index / 100)) * 10.0 + point(5.0, 5.0), 3.0, 16)
  })

  round = circle(center, 100.0, 20_000)
  var rng = random.new(1)
  shaky = circle(center, 100.0, 10_000)
    .map(each => each + point(rng.float() - 0.5, rng.float() - 0.5) * 0.1)
  post = circle(center, 1.0, 5000)

  var outcomes: List<Bool> = [
    measure(
      "10,000 holes",
      Polygon { outline: square, holes },
      0.5,
      (_, passes) => passes.size == 10_001,
    ),
    measure("20,000 corners", Polygon { outline: round }, 5.0, (others, passes) => {
      others.size == 1 and passes is [pass] and pass.drawn_length.to_fixed(1) == "596.9"
    }),
    // No corner is over 0.08 from the circle, and the steps may add 0.05.
    measure("10,000 shaky corners", Polygon { outline: shaky }, 5.0, (_, passes) => {
      passes is [pass] and pass.points.all(each => 94.87 <= each.length() <= 95.08)
    }),
    measure(
      "a thin post of 5,000 corners",
      Polygon { outline: round, holes: [post] },
      5.0,
      (_, passes) => {
        passes.map(pass => pass.drawn_length.to_fixed(1)).sorted() == ["37.7", "596.9"]
      },
    ),
    measure(
      "a pause of 6,000 points",
      Polygon { outline: paused_lawn(0.05) },
      0.25,
      (others, _) => {
        others is [run]
          and run.strokes.map(stroke => stroke.line) == List.filled_by(119, index => index + 1)
      },
    ),
  ]

  // A pause is cheap in any ring, whether it's scattered less widely than the margin or more.
  field = square.map(corner => corner * 0.2 - point(50.0, 50.0))
  for scatter in [0.001, 0.2, 1.0] {
    lawn = paused_lawn(scatter)
    for polygon in [Polygon { outline: lawn }, Polygon { outline: copy field, holes: [lawn] }] {
      rings = 1 + polygon.holes.size
      name = "a pause in ring {rings}, scattered by {scatter}"
      outcomes.push(measure(name, polygon, 0.25, (_, passes) => passes.size == rings))
    }
  }

  if outcomes.all(is_right => is_right) { 0 } else { 1 }
}

// The check is given the runs of strokes, and the edge passes.
fn measure(name: Str, polygon: Polygon, margin: F64, check: fn([Run], [Run]) -> Bool) -> Bool {
  start = Clock.monotonic()
  runs = hatch([polygon], Settings { spacing: 0.5, margin, edge_pass: true }).runs
  time = Clock.monotonic() - start

  others = runs.count(run => run.layer != :edge)
  Console.print("{name}: {others} runs and {runs.size - others} edge passes, {time.ms()} ms")
  is_right = check(runs[..others], runs[others..])
  if not is_right { Log.line("those are the wrong runs") }
  if time >= 10s { Log.line("that's too slow") }
  is_right and time < 10s
}

// A receiver stood still at one corner, and logged points that are scattered this far from it.
fn paused_lawn(scatter: F64) -> List<Point> {
  cloud = List.filled_by(6000, index => {
    k = F64(index + 1)
    point(100.0 + scatter * (k * k).sin(), scatter * (k * k * k).cos())
  })

  [point(0.0, 0.0)] + cloud + [point(100.0, 60.0), point(0.0, 60.0)]
}

fn circle(around: Point, radius: F64, corners: Int) -> List<Point> {
  List.filled_by(corners, index => {
    angle = tau * F64(index) / F64(corners)
    around + point(angle.cos(), angle.sin()) * radius
  })
}
