// Checks on a hatching, and ways to read one, for the tests to share.

import hatching { Hatching, Point, Polygon, Run, Settings, Stroke, hatch }
import ./model { Stretch, slack }

pub fn steps_of(runs: [Run]) -> List<(Point, Point)> {
  runs.flat_map(
    run => List.filled_by(run.points.size - 1, at => (run.points[at], run.points[at + 1]))
  )
}

// Returns the strokes in order, once it has checked that each is on its line.
pub fn stretches_of(strokes: [Stroke], settings: Settings) -> List<Stretch> {
  direction = model.direction_of(settings.angle)
  var found = List<Stretch>()
  for stroke in strokes {
    (from, to) = (stroke.from - settings.origin, stroke.to - settings.origin)
    expect direction.cross(from).is_near(F64(stroke.line) * settings.spacing, slack)
    expect direction.cross(to).is_near(F64(stroke.line) * settings.spacing, slack)
    (a, b) = (direction.dot(from), direction.dot(to))
    found.push(Stretch { line: stroke.line, from: min(a, b), to: max(a, b) })
  }

  found.sorted_by(stretch => (stretch.line, stretch.from))
}

// Returns the edge passes, once it has checked their form and their order, and that they leave the
// other runs alone.
pub fn checked_passes(polygons: [Polygon], settings: Settings) -> List<Run> {
  others = hatch(polygons, settings).runs
  result = hatch(polygons, Settings { ..settings, edge_pass: true })
  expect result.runs[..others.size] == others and others.all(run => run.layer != :edge)
  expect_lengths(result)

  passes = copy result.runs[others.size..]
  var pen = others.last()?.points.last()
  for index, run in passes {
    expect run.layer == :edge and run.strokes.is_empty() and run.polygon < polygons.size
    expect run.points.size > 3 and run.points.first() == run.points.last()
    if pen is some(place) {
      corners = passes[index..].flat_map(each => each.points)
      expect corners.all(corner => (corner - place).length() >= run.travel_length - slack)
    }

    pen = run.points.last()
  }

  passes
}

// Each cell is drawn in one go, a line at a time, turning around after each.
pub fn expect_whole_cells(runs: [Run], settings: Settings) {
  direction = model.direction_of(settings.angle)
  var seen = Set<Int>()
  for run in runs {
    for cell in run.strokes.chunks_by(stroke => stroke.cell) {
      expect not seen.has(cell[0].cell)
      seen.add(cell[0].cell)
      expect (cell[cell.size - 1].line - cell[0].line).abs() == cell.size - 1
      for index in 1..cell.size {
        (a, b) = (cell[index - 1], cell[index])
        expect (b.line - a.line).abs() == 1
        expect (direction.dot(a.to - a.from) > 0.0) != (direction.dot(b.to - b.from) > 0.0)
      }
    }
  }

  // They're numbered from 0, with no gaps.
  expect seen.all(cell => cell < seen.size)
}

// The first run has the lowest line of the first polygon and layer with any. After that, no run
// that's left has an end that's nearer than the start of the next.
pub fn expect_drawing_order(runs: [Run]) {
  first = runs.first() else return
  places =
    runs.map(run => (run.polygon, Int(run.layer), run.strokes.map(each => each.line).min() else 0))
  expect places.min() == places[0]

  var pen = first.points[first.points.size - 1]
  for index in 1..runs.size {
    ends = runs[index..].flat_map(run => [run.points[0], run.points[run.points.size - 1]])
    expect ends.all(end => (end - pen).length() >= (ends[0] - pen).length() - slack)
    pen = ends[1]
  }
}

pub fn expect_lengths(result: Hatching) {
  var pen: Point? = none, drawn = 0.0, travel = 0.0
  for run in result.runs {
    gap = (run.points[0] - (pen else run.points[0])).length()
    var length = 0.0
    for index in 1..run.points.size {
      length += (run.points[index] - run.points[index - 1]).length()
    }

    expect run.travel_length.is_near(gap, slack) and run.drawn_length.is_near(length, slack)
    (pen, drawn, travel) = (run.points.last(), drawn + length, travel + gap)
  }

  expect result.drawn_length.is_near(drawn, slack) and result.travel_length.is_near(travel, slack)
}
