// Times pairs of drawings that should cost about the same with a margin. It fails if the first of a
// pair takes much longer than the second, or if one has the wrong runs.

import hatching { Point, Polygon, Run, Settings, point }
import random
import ./support/rings { circle, grid_of, rectangle }
import ./support/timing { Report, timed }

data Drawing { polygon: Polygon, settings: Settings }

fn main() -> u8 {
  var report = Report(time_limit: none)
  for (name, trunk) in trunks() { compare_sizes(name, trunk, edit report) }

  row = strip(60_000)
  compare("a strip upright and on its side", [row.swapped(), row], 1.5, edit report, runs => {
    runs.size == 30_001
  })

  compare_layouts("along y", edit report, along => point(0.0, along))
  compare_layouts("straggling along y", edit report, along => point((along * along).sin(), along))
  compare_layouts("along both x and y", edit report, along => {
    point(max(along, 0.0), max(-along, 0.0))
  })

  report.exit_code()
}

// The trunk is about 1 in radius. Both sizes leave nearly the same area.
fn compare_sizes(name: Str, trunk: [Point], edit report: Report) {
  pair = [orchard(trunk, 0.3, 0.5), orchard(trunk, 0.55, 0.25)]
  compare("small and large {name}", pair, 2.0, edit report, runs => {
    runs.count(run => run.layer == :edge) == 2501
  })
}

// The edge pass finds the area as a margin does, and has less other work to hide the cost. Holes
// that aren't in line take a little more sorting and searching, whichever way they run.
fn compare_layouts(name: Str, edit report: Report, layout: fn(F64) -> Point) {
  pair = [row_of_holes(layout), row_of_holes(along => point(along, 0.0))]
  compare("holes {name}, and along x", pair, 2.5, edit report, runs => {
    runs.count(run => run.layer == :edge) == 100_001
  })
}

// A pair that seems too slow is timed again, so that other work on the machine doesn't decide it.
fn compare(
  name: Str,
  pair: [Drawing; 2],
  most: F64,
  edit report: Report,
  check: fn([Run]) -> Bool,
) {
  var best = [F64.infinity(), F64.infinity()], is_right = true
  for _ in 0..5 {
    for index, drawing in pair {
      (runs, time) = timed([drawing.polygon], drawing.settings)
      best[index] = min(best[index], time.float_seconds())
      is_right = is_right and check(runs)
    }

    if best[0] <= most * best[1] { break }
  }

  Console.print("{name}: {best[0].to_fixed(2)} and {best[1].to_fixed(2)} seconds")
  report.record(is_right, is_slow: best[0] > most * best[1])
}

fn orchard(trunk: [Point], radius: F64, margin: F64) -> Drawing {
  holes = grid_of(trunk.map(corner => corner * radius), across: 50, pitch: 10.0)
  Drawing {
    polygon: Polygon { outline: rectangle(0.0, 0.0, 500.0, 500.0), holes },
    settings: Settings { spacing: 0.5, margin, edge_pass: true },
  }
}

// A row of holes along the x axis.
fn strip(count: Int) -> Drawing {
  holes = List.filled_by(count, index => circle(3.0, 16, point(5.0 + 10.0 * F64(index), 5.0)))
  outline = rectangle(0.0, 0.0, 10.0 * F64(count), 10.0)
  Drawing { polygon: Polygon { outline, holes }, settings: Settings { spacing: 0.5, margin: 0.5 } }
}

// The layout says where a hole is, given how far it is from the middle of the row.
fn row_of_holes(layout: fn(F64) -> Point) -> Drawing {
  holes = List.filled_by(100_000, index => circle(3.0, 4, layout(10.0 * F64(index - 50_000))))
  Drawing {
    polygon: Polygon { outline: circle(1e6, 4), holes },
    settings: Settings { spacing: 1e5, origin: point(0.0, 5.0), edge_pass: true },
  }
}

// The same drawing and lines, with x and y swapped.
fn Drawing.swapped(self) -> Drawing {
  rings = ([@polygon.outline] + @polygon.holes).map(ring => ring.map(each => point(each.y, each.x)))
  Drawing {
    polygon: Polygon { outline: rings[0], holes: rings[1..] },
    settings: Settings { ..@settings, angle: 90.0 - @settings.angle },
  }
}

fn trunks() -> List<(Text, List<Point>)> {
  var rng = random.new(1)
  round = circle(1.0, 24)
  [
    ("round holes of 16 corners", circle(1.0, 16)),
    ("round holes of 64 corners", circle(1.0, 64)),
    ("clockwise holes", round.reversed()),
    ("oval holes", round.map(corner => point(corner.x, 0.5 * corner.y))),
    ("holes with a dent", round.map(corner => corner * (1.0 - 0.7 * max(corner.x, 0.0).powi(4)))),
    ("holes with a notch", round[2..] + [point(0.0, 0.0)]),
    ("rough holes", round.map(corner => corner * (1.0 - 0.1 * rng.float()))),
  ]
}
