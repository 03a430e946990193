// Hatches large drawings with a margin and the edge pass, and prints how long each took. It fails
// if one has the wrong passes, or takes over ten seconds.

import hatching { Polygon, Run, Settings, point }
import random
import ./support/rings { circle, grid_of, paused_lawn, rectangle }
import ./support/timing { Report }

fn main() -> u8 {
  var report = Report(time_limit: 10s)
  check_many_holes(edit report)
  check_many_corners(edit report)
  check_pauses(edit report)
  report.exit_code()
}

fn check_many_holes(edit report: Report) {
  holes = grid_of(circle(3.0, 16), across: 100, pitch: 10.0)
  plate = Polygon { outline: rectangle(0.0, 0.0, 1000.0, 1000.0), holes }
  report.measure("10,000 holes", [plate], with_margin(0.5), runs => passes_in(runs).size == 10_001)
}

fn check_many_corners(edit report: Report) {
  settings = with_margin(5.0)
  round = Polygon { outline: circle(100.0, 20_000) }
  report.measure("20,000 corners", [round], settings, runs => {
    runs.size == 2 and passes_in(runs) is [pass] and pass.drawn_length.to_fixed(1) == "596.9"
  })

  // No corner is over 0.08 from the circle, and the steps may add 0.05.
  var rng = random.new(1)
  shaky =
    circle(100.0, 10_000).map(each => each + point(rng.float() - 0.5, rng.float() - 0.5) * 0.1)
  report.measure("10,000 shaky corners", [Polygon { outline: shaky }], settings, runs => {
    passes_in(runs) is [pass] and pass.points.all(each => 94.87 <= each.length() <= 95.08)
  })

  with_post = Polygon { ..round, holes: [circle(1.0, 5000)] }
  report.measure("a thin post of 5,000 corners", [with_post], settings, runs => {
    passes_in(runs).map(pass => pass.drawn_length.to_fixed(1)).sorted() == ["37.7", "596.9"]
  })
}

fn check_pauses(edit report: Report) {
  settings = with_margin(0.25)
  lawn = Polygon { outline: paused_lawn(6000, 0.05) }
  report.measure("a pause of 6,000 points", [lawn], settings, runs => {
    runs.size == 1 + passes_in(runs).size
      and runs[0].strokes.map(stroke => stroke.line) == List.filled_by(119, index => index + 1)
  })

  // A pause is cheap in any ring, whether it's scattered less widely than the margin or more.
  field = rectangle(-50.0, -50.0, 150.0, 150.0)
  for scatter in [0.001, 0.2, 1.0] {
    ring = paused_lawn(6000, scatter)
    for polygon in [Polygon { outline: ring }, Polygon { outline: copy field, holes: [ring] }] {
      count = 1 + polygon.holes.size
      name = "a pause in ring {count}, scattered by {scatter}"
      report.measure(name, [polygon], settings, runs => passes_in(runs).size == count)
    }
  }
}

fn with_margin(margin: F64) -> Settings { Settings { spacing: 0.5, margin, edge_pass: true } }

// The edge passes come after all other runs.
fn passes_in(runs: [Run]) -> [Run] { runs[runs.count(run => run.layer != :edge)..] }
