import ./src/shapes { points, rectangle }

test "a rectangle is one run, back and forth" {
  result = hatch([Polygon { outline: rectangle(0.0, 0.0, 10.0, 6.0) }], Settings { spacing: 2.0 })
  expect result.runs.map(run => run.points)
    == [points([(0, 0), (10, 0), (10, 2), (0, 2), (0, 4), (10, 4)])]

  expect result.runs[0].strokes[1]
    == Stroke { from: point(10.0, 2.0), to: point(0.0, 2.0), line: 1, cell: 0 }

  expect result.drawn_length == 34.0 and result.travel_length == 0.0
}

test "the angle turns the lines, and the origin shifts them" {
  settings = Settings { spacing: 4.0, angle: 90.0, origin: point(101.0, 0.0) }
  result = hatch([Polygon { outline: rectangle(0.0, 0.0, 8.0, 6.0) }], settings)
  expect result.runs.map(run => run.points) == [points([(5, 0), (5, 6), (1, 6), (1, 0)])]
}

test "a cross angle adds a second layer of strokes" {
  square = Polygon { outline: rectangle(0.0, 0.0, 4.0, 4.0) }
  result = hatch([square], Settings { spacing: 2.0, origin: point(1.0, 1.0), cross_angle: 90.0 })
  expect result.runs.map(run => run.layer) == [:main, :cross]
  expect result.runs[0].points == points([(0, 1), (4, 1), (4, 3), (0, 3)])
  expect result.runs[1].points.map(each => each.x).sorted() == [1.0, 1.0, 3.0, 3.0]
  expect result.drawn_length == 20.0
}

test "a cross angle has to cross" {
  cross_angle = each(0.1, 180.1, -179.9)
  expect hatch([], Settings { spacing: 1.0, angle: 0.1, cross_angle }) fails :same_angle
}

test "the travel is from the end of one run to the start of the next" {
  shapes = [rectangle(0.0, 0.0, 2.0, 1.0), rectangle(5.0, 4.0, 6.0, 5.0)]
  result = hatch(shapes.map(outline => Polygon { outline }), Settings { spacing: 1.0 })
  expect result.runs.map(run => (run.polygon, run.drawn_length, run.travel_length))
    == [(0, 2.0, 0.0), (1, 1.0, 5.0)]

  expect result.drawn_length == 3.0 and result.travel_length == 5.0
}

test "the pen goes on to the nearest run, and draws it from its nearer end" {
  shapes = [
    rectangle(0.0, 0.0, 9.0, 1.0),
    rectangle(0.0, 50.0, 9.0, 51.0),
    rectangle(0.0, 2.0, 9.0, 3.0),
  ]
  result = hatch(shapes.map(outline => Polygon { outline }), Settings { spacing: 1.0 })
  expect result.runs.map(run => run.polygon) == [0, 2, 1]
  expect result.runs[1].points == points([(9, 2), (0, 2)])
  expect result.runs[1].strokes.map(stroke => stroke.from) == points([(9, 2)])
  expect result.travel_length == 50.0
}

test "a polygon that's given twice is filled twice" {
  polygon = Polygon { outline: rectangle(0.0, 0.0, 4.0, 2.0) }
  result = hatch([polygon, polygon], Settings { spacing: 1.0 })
  expect result.runs.map(run => (run.polygon, run.drawn_length)) == [(0, 9.0), (1, 9.0)]
  expect result.travel_length == 0.0
}

test "shapes with no area have no runs" {
  nothing = Hatching { runs: [], drawn_length: 0.0, travel_length: 0.0 }
  square = rectangle(0.0, 0.0, 5.0, 5.0)
  polygon = each(
    Polygon { outline: [] },
    Polygon { outline: points([(0, 0), (3, 9), (1, 3)]) },
    Polygon { outline: square, holes: [square] },
  )

  expect hatch([polygon], Settings { spacing: 0.5, angle: each(0.0, 30.0) }) == nothing
  expect hatch([], Settings { spacing: 1.0 }) == nothing
}

test "a spacing has to be positive and in range" {
  spacing = each(0.0, -1.0, 1e101, F64.infinity(), F64.nan())
  expect hatch([], Settings { spacing }) fails :bad_spacing
}

test "a margin can't be negative, or out of range" {
  margin = each(-1.0, F64.infinity(), 1e101, F64.nan())
  expect hatch([], Settings { spacing: 1.0, margin }) fails :bad_margin
}

test "a tiny unit is hatched or refused, and never left blank" {
  tiny = Polygon { outline: rectangle(0.0, 0.0, 1e-99, 1e-99) }
  expect hatch([tiny], Settings { spacing: 1e-100 }).runs.map(run => run.strokes.size) == [10]

  tinier = Polygon { outline: rectangle(0.0, 0.0, 1e-118, 1e-118) }
  expect hatch([tinier], Settings { spacing: 1e-119 }) fails :bad_spacing
}

test "a spacing that dwarfs a shape still draws the line through the origin" {
  plate = Polygon {
    outline: rectangle(-2.0, -2.0, 2.0, 2.0),
    holes: [rectangle(0.0, -1.0, 1.0, 1.0)],
  }

  strokes = hatch([plate], Settings { spacing: each(1e9, 1e100) }).runs.flat_map(run => run.strokes)
  expect strokes.map(stroke => (stroke.to - stroke.from).length()).sorted() == [1.0, 2.0]
}

test "angles and points have to be numbers" {
  bad = each(F64.infinity(), -F64.infinity(), F64.nan())
  expect hatch([], Settings { spacing: 1.0, angle: bad }) fails :bad_angle
  expect hatch([], Settings { spacing: 1.0, cross_angle: bad }) fails :bad_angle
  expect hatch([], Settings { spacing: 1.0, origin: point(0.0, bad) }) fails :bad_origin

  good = Polygon { outline: rectangle(0.0, 0.0, 5.0, 5.0) }
  settings = Settings { spacing: 1.0 }
  expect hatch([good, Polygon { outline: [point(bad, 0.0)] }], settings) fails :bad_point(1)
  expect hatch([Polygon { ..good, holes: [[point(0.0, bad)]] }], settings) fails :bad_point(0)
}

test "a spacing that floats can't resolve is refused" {
  square = Polygon { outline: rectangle(0.0, 0.0, 5.0, 5.0) }
  expect hatch([square], Settings { spacing: 1e-12 }) fails :too_fine(0)
  expect hatch([square], Settings { spacing: 1.0, origin: point(1e15, 0.0) }) fails :too_fine(0)

  far_hole = Polygon { ..square, holes: [rectangle(1.0, 1.0, 2.0, 1e11)] }
  expect hatch([square, far_hole], Settings { spacing: 1.0 }) fails :too_fine(1)
}

test "coordinates and the spacing may be up to 1e100, and no more" {
  largest = Polygon { outline: rectangle(-1e100, -1e100, 1e100, 1e100) }
  settings = Settings { spacing: 1e100 }
  expect hatch([largest], settings).drawn_length == 5e100

  beyond = each(point(2e100, 0.0), point(0.0, -2e100))
  expect hatch([Polygon { outline: largest.outline + [beyond] }], settings) fails :bad_point(0)
  expect hatch([largest], Settings { ..settings, origin: beyond }) fails :bad_origin
}

// Nothing proves that the check on a point's distance keeps its line's number in range.
test "a shape is hatched at the very limit of its distance from the origin" (degrees: u8) {
  spacing = each(1e-100, 1.0, 1e90)
  far = point(each(-1e10, 1e10), each(-1e10, 1e10)) * spacing
  near = far * (1.0 - 1e-9)
  polygon = Polygon { outline: rectangle(near.x, near.y, far.x, far.y) }
  settings = Settings { spacing, angle: F64(degrees), origin: -far, cross_angle: 135.5 }
  expect hatch([polygon], settings).runs.size == 2
}

test "a problem says what's wrong" {
  expect "{Problem.too_fine(2)}"
    == "the spacing is too fine: polygon 2 or the origin is over 10000000000 spacings from 0"
  expect "{Problem.bad_margin}" == "the margin has to be from 0 to {1e100}"
}

test "problems are reported in order: spacing, origin, angles, margin and then polygons" {
  polygons = [2.0, 2e100].map(top => Polygon { outline: rectangle(0.0, 0.0, 4.0, top) })
  (spacing, origin_x, cross_angle, margin, start) = each(
    (0.0, 2e100, 180.0, -1.0, "the spacing has to"),
    (1.0, 2e100, 180.0, -1.0, "the origin's"),
    (1.0, 0.0, 180.0, -1.0, "the cross angle gives"),
    (1.0, 0.0, 90.0, -1.0, "the margin has to"),
    (1.0, 0.0, 90.0, 0.0, "polygon 1 has a coordinate"),
  )

  settings = Settings { spacing, origin: point(origin_x, 0.0), cross_angle, margin }
  var message = ""
  _ = hatch(polygons, settings) catch problem { message = "{problem}" }
  expect message.starts_with(start)
}
