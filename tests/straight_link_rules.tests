// Checks the rules for straight links against the model, on shapes that are made to be awkward.

import hatching { Point, Polygon, Run, Settings, Stroke, hatch, point }
import random
import ../src/shapes { map_site, off_grid, points }
import ./awkward {
  Corners, Holes, blocky_polygon, polygon_of, random_polygon, retraced_polygon, through_grid,
  traced,
}
import ./checks { expect_lengths }
import ./model

type Quarters = Int where 0 <= it <= 4

// Steps often touch corners, lie along edges and pass at exactly the margin.
test "the rules hold for any rings on a small grid" (
  outline: Corners,
  holes: Holes,
  margin: Quarters,
) {
  polygon = polygon_of(outline, holes)
  expect_straightened([polygon], Settings { spacing: 1.0, cross_angle: 90.0 })
  expect_straightened([polygon], Settings {
    spacing: 3.0,
    cross_angle: 90.0,
    margin: F64(margin) / 4.0,
  })
}

test "the rules hold when a link goes over the whole of the next stroke" {
  outline = points([(0, 1), (1, 3), (0, 3), (1, 3), (0, 4)])
  expect_straightened([Polygon { outline }], Settings { spacing: 1.0, cross_angle: 90.0 })
}

test "the rules hold when steps meet corners and seams only to within rounding" (seed: u32) {
  var rng = random.new(seed)
  origin = off_grid
  for _ in 0..10 {
    polygons = [
      blocky_polygon(edit rng),
      random_polygon(edit rng, 0.7, origin),
      retraced_polygon(edit rng, 0.0, origin),
    ]

    grid = through_grid(rng.below(7) - 3, rng.below(3))
    spacing = 0.7 * grid.spacing * F64(1 + rng.below(5))
    expect_straightened(polygons, Settings { ..grid, spacing, origin })
  }
}

test "the rules hold for a margin of any size, down to far below rounding" (seed: u32) {
  var rng = random.new(seed)
  polygon = random_polygon(edit rng, 0.7, off_grid)
  for margin in [0.5 * rng.float(), 10.0.pow(-14.0 * rng.float()), 2e-9 * rng.float(), 1e-300] {
    settings = Settings { spacing: 0.2 + rng.float(), angle: 180.0 * rng.float(), margin }
    expect_straightened([polygon], Settings { ..settings, edge_pass: true })
  }
}

test "the rules hold for traced rings, with specks between the lines" (seed: u32) {
  var rng = random.new(seed)
  outline = traced(edit rng, point(0.0, 0.0), 4.0, 50)
  holes = List.filled_by(4, _ => {
    traced(edit rng, outline[rng.below(50)] * (0.8 + 0.2 * rng.float()), 0.3 * rng.float(), 8)
  })

  settings = Settings { spacing: 0.5 + 2.0 * rng.float(), angle: 180.0 * rng.float() }
  expect_straightened([Polygon { outline, holes }], settings)
  expect_straightened([Polygon { outline, holes }], Settings {
    ..settings,
    margin: 0.3 * rng.float(),
  })
}

test "the rules hold on map coordinates, or when the origin is far away" (seed: u32) {
  var rng = random.new(seed)
  (near, far) = (point(0.0, 0.0), map_site)
  for (offset, origin) in [(far, near), (far, far), (near, far)] {
    polygon = random_polygon(edit rng, 0.7, offset)
    expect_straightened([polygon], Settings {
      spacing: 1.1,
      angle: F64(15 * rng.below(12)),
      origin,
    })
  }
}

test "every link in a convex field is one step, however nearly its edges follow the lines" (
  seed: u32,
) {
  var rng = random.new(seed)
  for site in [point(0.0, 0.0), point(431_000.0, 5_411_900.0)] {
    (below, above) = (slight_tilt(edit rng), slight_tilt(edit rng))
    height = 0.5 * F64(1 + rng.below(4))
    corners = [
      point(0.0, -below),
      point(1000.0, below),
      point(1000.3, 0.25),
      point(1000.0, height + above),
      point(0.0, height - above),
      point(-0.3, 0.25),
    ]

    angle = F64(rng.below(2) * rng.below(360))
    turn = point(angle.to_radians().cos(), angle.to_radians().sin())
    field = Polygon { outline: corners.map(corner => corner.rotate(turn) + site) }
    settings = Settings { spacing: 0.5, angle, origin: site, straight_links: true }
    runs = hatch([field], settings).runs

    // Rounding may put both lines just outside a field that's one spacing high.
    expect runs.size == 1 or (runs.is_empty() and height == 0.5)
    expect runs.all(run => run.points == run.strokes.flat_map(stroke => [stroke.from, stroke.to]))
  }
}

// From plain to see, down to below rounding.
fn slight_tilt(edit rng: random.Rng) -> F64 {
  10.0.pow(-1.0 - 10.0 * rng.float()) * if rng.below(2) == 0 { 1.0 } else { -1.0 }
}

// Turning straight links on straightens each link that it safely can, and changes nothing else.
fn expect_straightened(polygons: [Polygon], settings: Settings) {
  plain = hatch(polygons, settings)
  result = hatch(polygons, Settings { ..settings, straight_links: true })
  expect result.runs.size == plain.runs.size and result.travel_length == plain.travel_length
  expect_lengths(result)
  for index, run in result.runs {
    was = plain.runs[index]
    expect Run { ..run, points: was.points, drawn_length: was.drawn_length } == was
    expect run.points.size <= was.points.size and run.drawn_length <= was.drawn_length + 1e-9
    if run.layer == :edge {
      expect run == was
    } else {
      polygon = model.tidied(polygons[run.polygon])
      expect is_right_path(run.points, was.points, run.strokes, polygon, settings.margin)
    }
  }
}

// Both paths are the strokes in order, with links between. A link may go over a whole stroke, so
// this tries each place where the next one might start.
fn is_right_path(
  path: [Point],
  was: [Point],
  strokes: [Stroke],
  polygon: Polygon,
  margin: F64,
) -> Bool {
  ends = [strokes[0].from, strokes[0].to]
  if path.first_items(2) != ends or was.first_items(2) != ends { return false }
  next = strokes.get(1) else return path.size == 2 and was.size == 2
  for start in 1..path.size {
    if path[start] != next.from { continue }
    for old_start in 1..was.size {
      if was[old_start] == next.from
          and is_right_link(path[1..start + 1], was[1..old_start + 1], polygon, margin)
          and is_right_path(path[start..], was[old_start..], strokes[1..], polygon, margin) {
        return true
      }
    }
  }

  false
}

// A link is straight if that's clearly safe, and is as it was if that's clearly not.
fn is_right_link(link: [Point], was: [Point], polygon: Polygon, margin: F64) -> Bool {
  (from, to) = (was[0], was[was.size - 1])
  if link == was {
    return was.size <= 2 or not model.is_surely_safe(from, to, polygon, margin)
  }

  if from == to { return link == [from] }
  link == [from, to]
    and not model.strays(from, to, polygon)
    and model.clearance(from, to, polygon) >= margin - 1e-9
    and model.borders_the_shape(from, to, polygon)
}
