// Hatches large drawings that make seams hard to look for, and prints how long each took. It fails
// if one has the wrong runs, or takes over two seconds.

import hatching { Point, Polygon, Run, Settings, hatch, point }
import math { tau }

fn main() -> u8 {
  coarse = Settings { spacing: 90.0 }
  fine = Settings { spacing: 1.0, origin: point(0.0, 0.5) }
  round = star(100.0, 100.0, 1_000_000)
  outcomes = [
    measure("20,000 spikes", star(500.0, 5.0, 40_000), coarse, runs => runs.size == 7657),
    measure("a million corners", round, fine, runs => runs.size == 1),
    measure(
      "on map coordinates",
      round.map(corner => corner + point(431_000.0, 5_411_900.0)),
      fine,
      runs => runs.size == 1,
    ),
    measure("with a whisker", round[..1] + [point(200.0, 0.0)] + round, fine, runs => {
      runs.size <= 2 and runs.all(run => run.points.all(each => each.x <= 100.0))
    }),
    measure("20,000 rooms on bridges", rooms(20_000), fine, runs => {
      runs.sum(run => run.strokes.size) == 80_000
        and runs.all(run => run.points.all(each => (each.x - run.points[0].x).abs() <= 4.0))
    }),
    measure("a pause, rounded to centimeters", paused_lawn(), fine, runs => runs.size <= 2),
  ]

  if outcomes.all(is_right => is_right) { 0 } else { 1 }
}

fn measure(name: Str, outline: [Point], settings: Settings, check: fn([Run]) -> Bool) -> Bool {
  start = Clock.monotonic()
  runs = hatch([Polygon { outline }], settings).runs
  time = Clock.monotonic() - start

  Console.print("{name}: {runs.size} runs, {time.ms()} ms")
  is_right = check(runs)
  if not is_right { Log.line("those are the wrong runs") }
  if time >= 2s { Log.line("that's too slow") }
  is_right and time < 2s
}

// A row of diamonds, whose tips are joined by bridges with no width.
fn rooms(count: Int) -> List<Point> {
  lower = List
    .filled_by(count, room => F64(6 * room))
    .flat_map(x => [point(x, 0.0), point(x + 2.0, -2.0), point(x + 4.0, 0.0)])

  lower + lower.reversed().map(corner => point(corner.x, -corner.y))
}

// Its corners make a cloud at (100, 0), where thousands of edges cross and lie along each other.
fn paused_lawn() -> List<Point> {
  cloud = List.filled_by(20_000, index => {
    k = F64(index)
    point(100.0 + 0.05 * (k * k).sin(), 0.05 * (k * k * k).cos()).map(part => part.round_to(2))
  })

  [point(0.0, 0.0)] + cloud + [point(100.0, 60.0), point(0.0, 60.0)]
}

fn star(outer: F64, inner: F64, corners: Int) -> List<Point> {
  List.filled_by(corners, index => {
    angle = tau * F64(index) / F64(corners)
    point(angle.cos(), angle.sin()) * if index % 2 == 0 { outer } else { inner }
  })
}
