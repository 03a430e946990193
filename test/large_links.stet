// Hatches large drawings with straight links, and prints how long each took. It fails if one has
// the wrong runs, or takes over ten seconds.

import hatching { Polygon, Run, Settings, hatch, point }
import ./support/rings { circle, star }
import ./support/timing { Report }

fn main() -> u8 {
  var report = Report(time_limit: 10s)
  fine = Settings { spacing: 0.0002, origin: point(0.0, 0.0001), straight_links: true }
  inset = Settings { ..fine, margin: 5.0 }

  round = Polygon { outline: circle(100.0, 20_000) }
  report.measure("a million strokes", [round], fine, runs => {
    runs is [run] and run.strokes.size == 1_000_000 and run.points.size == 2_000_000
  })

  report.measure("with a margin", [round], inset, runs => {
    runs is [run] and run.strokes.size == 950_000 and run.points.size == 1_900_000
  })

  washer = Polygon { ..round, holes: [circle(50.0, 20_000)] }
  report.measure("with a hole", [washer], fine, runs => has_corners_only_within(51.0, runs))
  report.measure("with both", [washer], inset, runs => has_corners_only_within(56.0, runs))

  burst = Polygon { outline: star(5.0, 500.0, 100_000) }
  coarse = Settings { spacing: 90.0, angle: 33.0, straight_links: true }
  plain = hatch([burst], Settings { ..coarse, straight_links: false }).runs
  report.measure("50,000 long spikes", [burst], coarse, runs => {
    runs.map(run => run.strokes) == plain.map(run => run.strokes)
  })

  report.exit_code()
}

// The links around the hole keep their corners, and those along the outline have none.
fn has_corners_only_within(radius: F64, runs: [Run]) -> Bool {
  ends = runs.flat_map(run => run.strokes.flat_map(stroke => [stroke.from, stroke.to]))
  points = runs.flat_map(run => run.points)
  points.size > ends.size
    and points.count(each => each.length() > radius) == ends.count(each => each.length() > radius)
}
