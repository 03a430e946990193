// Pairs the crossings on each line into strokes.

import ./boundary { Boundary, outline_index }
import ./crossings { Crossing, find_crossings }
import ./geometry { distance_to_edge }
import ./lines { Lines }

pub type Side = left | right

// One end of a stroke. Strokes are numbered from the lowest line up, and from left to right.
pub data End { stroke: Size, side: Side }

// A stroke, as the indexes of the crossings at its ends.
data Span { left: Size, right: Size }

pub type Strokes { pub readonly crossings: List<Crossing>, spans: List<Span> }

// What's needed to sort a crossing into its place.
data Stop { line: Int, position: F64, ring: Size, crossing: Size }

// Which rings a walk along a line is inside. Each ring is tracked by itself, so that the overlap of
// two holes is still a hole, and so is the part of one that pokes out of the outline.
type Surroundings { is_inside: List<Bool>, holes: Size = 0 }

pub fn End.opposite(self) -> End {
  End { stroke: @stroke, side: if @side == :left { :right } else { :left } }
}

pub fn Strokes.of(boundary: Boundary, lines: Lines) -> Strokes {
  crossings = find_crossings(boundary, lines)
  var stops = List.filled_by(crossings.size, index => {
    crossing = crossings[index]
    position = lines.position(crossing.point)
    Stop { line: crossing.line, position, ring: crossing.ring, crossing: index }
  })

  stops.sort_by_int(stop => stop.line)

  // Each ring crosses a line an even number of times, so every line starts outside them all.
  var surroundings = Surroundings { is_inside: List.filled(boundary.rings.size, false) }
  var spans = List<Span>()
  for on_line in stops.chunks_by(stop => stop.line) {
    in_order = on_line.sorted_by(stop => stop.position)
    for (left, right) in stretches_inside(in_order, boundary.tolerance, edit surroundings) {
      if is_sliver(crossings[left.crossing], crossings[right.crossing], boundary) { continue }
      spans.push(Span { left: left.crossing, right: right.crossing })
    }
  }

  Strokes { crossings, spans }
}

pub fn Strokes.count(self) -> Size { @spans.size }

pub fn Strokes.crossing_index(self, end: End) -> Size {
  span = @spans[end.stroke]
  if end.side == :left { span.left } else { span.right }
}

pub fn Strokes.crossing(self, end: End) -> Crossing { @crossings[@crossing_index(end)] }

// Returns the first and last stop of each stretch of one line that's inside the shape. Where the
// line grazes a corner, it either leaves and comes straight back, which doesn't break the stretch,
// or enters and goes straight out, which doesn't make one.
fn stretches_inside(
  stops: [Stop],
  tolerance: F64,
  edit surroundings: Surroundings,
) -> List<(Stop, Stop)> {
  var stretches = List<(Stop, Stop)>(), start: Stop? = none
  for stop in stops {
    surroundings.cross(stop.ring)
    if surroundings.is_in_shape() {
      start = stop
      if stretches.last() is some((left, right)) and stop.position - right.position <= tolerance {
        start = left
        _ = stretches.pop()
      }
    } else if start.take() is some(left) and stop.position - left.position > tolerance {
      stretches.push((left, stop))
    }
  }

  stretches
}

// Whether two crossings are on edges that coincide, as where a hole is flush with the outline. A
// line that meets them at a shallow angle stretches the rounding between them far past the
// tolerance.
fn is_sliver(a: Crossing, b: Crossing, boundary: Boundary) -> Bool {
  distance_to_edge(a.point, boundary.rings[b.ring].edge(b.edge)) <= boundary.tolerance
    and distance_to_edge(b.point, boundary.rings[a.ring].edge(a.edge)) <= boundary.tolerance
}

fn Surroundings.cross(edit self, ring: Size) {
  @is_inside[ring] = not @is_inside[ring]
  if ring != outline_index {
    @holes += if @is_inside[ring] { 1 } else { -1 }
  }
}

fn Surroundings.is_in_shape(self) -> Bool { @is_inside[outline_index] and @holes == 0 }
