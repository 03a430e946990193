import ./cells { find_cells }
import ./contacts { find_contacts }
import ./geometry { Point }
import ./shapes { boundary_of, points, rectangle, unit_lines }

// Writes each route as its strokes' numbers, with the way that the pen moves along each.
fn routes_in(outline: [Point], holes: [List<Point>] = []) -> List<Text> {
  boundary = boundary_of(outline, holes)
  strokes = Strokes.of(boundary, unit_lines())
  links = Links.of(strokes, find_contacts(boundary))
  plan_routes(strokes, links, find_cells(strokes, links)).map(route => {
    route.map(entry => "{entry.stroke}{if entry.side == :left { ">" } else { "<" }}").join(" ")
  })
}

test "a cell is drawn back and forth" {
  expect routes_in(rectangle(0.0, 0.0, 9.0, 4.0)) == ["0> 1< 2> 3<"]
}

test "the pen carries on into the next cell when a link leads there" {
  found = routes_in(rectangle(0.0, 0.0, 9.0, 6.0), [rectangle(3.0, 1.5, 5.0, 3.5)])
  expect found == ["0> 1< 2> 4< 6> 7<", "3> 5<"]
}

test "the pen goes over a hole and down its other side" {
  found = routes_in(rectangle(0.0, 0.0, 9.0, 3.9), [rectangle(3.0, 0.5, 5.0, 3.5)])
  expect found == ["0> 2< 4> 6< 5< 3> 1<"]
}

test "a cell is entered from the side that leads on" {
  // Only the left edge is clear between the second and third lines.
  outline = rectangle(0.0, 0.0, 9.0, 4.0)
  expect routes_in(outline, [rectangle(8.0, 1.25, 10.0, 1.75)]) == ["0> 1< 2> 3<"]
  expect routes_in(outline, [rectangle(-1.0, 1.25, 1.0, 1.75)]) == ["0< 1> 2< 3>"]
}

test "a route also grows backward from where it began" {
  u = points([(0, 0), (6, 0), (6, 3), (4, 3), (4, 1), (2, 1), (2, 3), (0, 3)])
  expect routes_in(u) == ["3> 1< 0> 2< 4>"]
}
