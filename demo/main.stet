// Prints an SVG picture of a lawn, the same with a margin and an edge pass, a machine part and a
// row of tiles. Each run of strokes has a color of its own, edge passes are black, and travel is
// dashed.

import hatching { Hatching, Point, Polygon, Settings, hatch, point }
import markup
import math { tau }

const colors: List<Text> = ["#1b7f5c", "#d1495b", "#2a6fbb", "#e08e0b", "#7b4fb3", "#0f9bb0"]

data Figure { title: Text, polygons: List<Polygon>, settings: Settings }

fn main() {
  var panels = List<Html>()
  for index, figure in [lawn(), edged_lawn(), flange(), tiles()] {
    result = hatch(figure.polygons, figure.settings)
    panels.push("<g transform='translate({20 + 320 * index} 20)'>{draw(figure, result)}</g>")
  }

  picture: Html = """
    <svg xmlns="http://www.w3.org/2000/svg" viewBox="0 0 1300 380" font-family="sans-serif" font-size="12">
    <rect width="1300" height="380" fill="white"/>{panels}</svg>
    """

  Console.print(picture.xml())
}

fn lawn() -> Figure {
  outline = [
    point(0.0, 20.0),
    point(190.0, 0.0),
    point(300.0, 70.0),
    point(285.0, 300.0),
    point(130.0, 290.0),
    point(135.0, 215.0),
    point(10.0, 225.0),
  ]

  pond = circle(point(205.0, 150.0), 48.0)
  bed = [point(45.0, 70.0), point(115.0, 60.0), point(105.0, 150.0), point(55.0, 165.0)]
  polygons: List<Polygon> = [Polygon { outline, holes: [pond, bed] }]
  Figure { title: "A lawn", polygons, settings: Settings { spacing: 9.0, angle: 20.0 } }
}

fn edged_lawn() -> Figure {
  plain = lawn()
  settings = Settings { ..plain.settings, margin: 10.0, edge_pass: true }
  Figure { ..plain, title: "With a margin and an edge pass", settings }
}

fn flange() -> Figure {
  center = point(150.0, 150.0)
  bolts = List.filled_by(5, index => circle(center + toward(F64(index) / 5.0) * 104.0, 19.0))
  polygon = Polygon { outline: circle(center, 148.0), holes: bolts + [circle(center, 58.0)] }
  settings = Settings { spacing: 12.0, angle: 45.0, cross_angle: 135.0 }
  Figure { title: "A flange, crossed", polygons: [polygon], settings }
}

// These are separate polygons, and their strokes line up.
fn tiles() -> Figure {
  center = point(150.0, 150.0)
  polygons = List.filled_by(6, index => {
    rim = [F64(index), F64(index + 1)].map(corner => center + toward(corner / 6.0) * 150.0)
    Polygon { outline: [center] + rim }
  })

  Figure { title: "Six tiles", polygons, settings: Settings { spacing: 9.0, angle: 75.0 } }
}

fn circle(center: Point, radius: F64) -> List<Point> {
  List.filled_by(60, index => center + toward(F64(index) / 60.0) * radius)
}

fn toward(turns: F64) -> Point { point((turns * tau).cos(), (turns * tau).sin()) }

fn draw(figure: Figure, result: Hatching) -> Html {
  var parts = List<Html>()
  for ring in figure.polygons.flat_map(polygon => [polygon.outline] + polygon.holes) {
    parts.push("<polygon points='{listed(ring)}' stroke='#ddd' stroke-width='4'/>")
  }

  var pen: Point? = none
  for index, run in result.runs {
    if pen is some(from) {
      travel = listed([from, run.points[0]])
      parts.push("<polyline points='{travel}' stroke='#444' stroke-dasharray='2 3'/>")
    }

    color = if run.layer == :edge { "black" } else { colors[index % colors.size] }
    parts.push("<polyline points='{listed(run.points)}' stroke='{color}' stroke-width='1.5'/>")
    pen = run.points.last()
  }

  lengths = "{result.drawn_length.to_fixed(0)} drawn, {result.travel_length.to_fixed(0)} of travel"
  """
    <g fill="none" stroke-linejoin="round">{parts}</g>
    <text y="324" font-weight="bold">{figure.title}</text>
    <text y="342">{result.runs.size.with_noun("run", "runs")}, {lengths}</text>
    """
}

fn listed(points: [Point]) -> Text {
  points.map(each => "{each.x.to_fixed(2)},{each.y.to_fixed(2)}").join(" ")
}
