// Scaling by a power of two is exact, so it has to scale the answer exactly too.

import hatching { Polygon, Settings, hatch, point }
import random
import ./awkward { random_polygon, transformed }

test "the unit makes no difference, from tiny to huge" (seed: u32) {
  var rng = random.new(seed)
  polygon = random_polygon(edit rng, 1.0, point(0.0, 0.0))
  expect_scales_exactly(polygon, Settings { spacing: 0.5, angle: F64(15 * rng.below(12)) })

  edged = Settings { spacing: 0.5, angle: 30.0, margin: 0.25, edge_pass: true }
  expect_scales_exactly(polygon, edged)

  straight = Settings { spacing: 1.5, angle: 30.0, straight_links: true }
  expect_scales_exactly(polygon, Settings { ..straight, margin: 0.25 * F64(rng.below(2)) })
}

fn expect_scales_exactly(polygon: Polygon, settings: Settings) {
  expected = hatch([polygon], settings).runs.map(run => run.points)
  for exponent in [-300, 300] {
    scale = 1.0.ldexp(exponent)
    scaled = transformed(polygon, corner => corner * scale)
    (spacing, margin) = (settings.spacing * scale, settings.margin * scale)
    runs = hatch([scaled], Settings { ..settings, spacing, margin }).runs
    expect runs.map(run => run.points.map(each => each * (1.0 / scale))) == expected
  }
}
