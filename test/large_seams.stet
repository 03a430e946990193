// Hatches large drawings that make seams hard to look for, and prints how long each took. It fails
// if one has the wrong runs, or takes over two seconds.

import hatching { Point, Polygon, Settings, point }
import ./support/rings { circle, paused_lawn, star }
import ./support/timing { Report }

fn main() -> u8 {
  var report = Report(time_limit: 2s)
  burst = Polygon { outline: star(500.0, 5.0, 40_000) }
  report.measure("20,000 spikes", [burst], Settings { spacing: 90.0 }, runs => runs.size == 7657)

  fine = Settings { spacing: 1.0, origin: point(0.0, 0.5) }
  round = circle(100.0, 1_000_000)
  report.measure("a million corners", [Polygon { outline: round }], fine, runs => runs.size == 1)

  on_a_map = Polygon { outline: circle(100.0, 1_000_000, center: point(431_000.0, 5_411_900.0)) }
  report.measure("on map coordinates", [on_a_map], fine, runs => runs.size == 1)

  whiskered = Polygon { outline: round[..1] + [point(200.0, 0.0)] + round }
  report.measure("with a whisker", [whiskered], fine, runs => {
    runs.size <= 2 and runs.all(run => run.points.all(each => each.x <= 100.0))
  })

  report.measure("20,000 rooms on bridges", [Polygon { outline: rooms(20_000) }], fine, runs => {
    runs.sum(run => run.strokes.size) == 80_000
      and runs.all(run => run.points.all(each => (each.x - run.points[0].x).abs() <= 4.0))
  })

  // Rounding the cloud makes thousands of its edges lie along each other.
  lawn = Polygon {
    outline: paused_lawn(20_000, 0.05).map(each => each.map(part => part.round_to(2))),
  }

  report.measure("a pause, rounded to centimeters", [lawn], fine, runs => runs.size <= 2)
  report.exit_code()
}

// A row of diamonds, whose tips are joined by bridges with no width.
fn rooms(count: Int) -> List<Point> {
  lower = List
    .filled_by(count, room => F64(6 * room))
    .flat_map(x => [point(x, 0.0), point(x + 2.0, -2.0), point(x + 4.0, 0.0)])

  lower + lower.reversed().map(corner => point(corner.x, -corner.y))
}
