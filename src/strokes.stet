// Pairs the crossings on each line into strokes.

part proofs/strokes

import ./boundary { Boundary, outline_index }
import ./crossings { Crossing, counts_as, find_crossings, is_in_walk_order, times_counted }
import ./geometry { distance_to_edge }
import ./lines { Lines }

pub type Side = left | right

// One end of a stroke. Strokes are numbered from the lowest line up, and from left to right.
pub data End { stroke: Size, side: Side }

// A stroke, as the indexes of the crossings at its ends.
data Span { left: Size, right: Size }

pub type Strokes { pub readonly crossings: List<Crossing>, spans: List<Span> }
  claim every span in @spans { is_on_one_line(span, @crossings) }
  claim is_in_line_order(@spans, @crossings) and is_in_walk_order(@crossings)

// What's needed to sort a crossing into its place. Its ring is the one that it counts as.
data Stop { line: Int, position: F64, ring: Size, crossing: Size }

// Which rings a walk along a line is inside. Each ring is tracked by itself, so that the overlap of
// two holes is still a hole, and so is the part of one that pokes out of the outline.
type Surroundings { is_inside: List<Bool>, holes: Size = 0 }
  claim @is_inside.size > 0
  claim @holes == @is_inside.count(is_in => is_in) - Int(@is_inside[outline_index])

pub fn End.opposite(self) -> End {
  End { stroke: @stroke, side: if @side == :left { :right } else { :left } }
}

pub fn Strokes.of(boundary: Boundary, lines: Lines) -> Strokes {
  claim identical(result.crossings, find_crossings(boundary, lines)), result.is_on(boundary)

  // No stroke is in a hole or outside the outline, no two overlap, and the whole shape is covered.
  // This takes the crossings as they were found, and only leaves out places that rounding decides.
  claim every place: Place {
    is_hatched_right(place, result.spans, result.crossings, boundary, lines)
  }

  crossings = find_crossings(boundary, lines)
  stops = stops_by_line(crossings, boundary, lines)
  chunks = stops.chunks_by(stop => stop.line)
  proof chunks_are_lines(stops)
  prove every crossing in crossings {
    any chunk in chunks { chunk[0].line == crossing.line }
  }

  var surroundings = Surroundings { is_inside: List.filled(boundary.rings.size, false) }
  var spans = List<Span>()
  for done, on_line in chunks {
    // Each ring crosses a line an even number of times, so every line starts outside them all.
    invariant surroundings.is_outside_all(boundary.rings.size)
    invariant every span in spans {
      is_on_one_line(span, crossings)
        and (done == chunks.size or crossings[span.left].line < chunks[done][0].line)
    }

    invariant every place: Place {
      if any index in 0..done { chunks[index][0].line == place.line } {
        is_hatched_right(place, spans, crossings, boundary, lines)
      } else {
        times_covered(place, spans, crossings, lines) == 0
      }
    }

    proof chunk_is_whole_line(stops, done)
    proof line_has_its_stops(stops, on_line[0].line, crossings, boundary, lines)

    spans.append(spans_on_line(on_line, crossings, boundary, lines, edit surroundings))
  }

  prove every place: Place {
    if times_covered(place, spans, crossings, lines) == 0
        and (every crossing in crossings { crossing.line != place.line }) {
      is_hatched_right(place, spans, crossings, boundary, lines)
    }
  } by {
    missed_line_is_empty(place, crossings, boundary, lines)
  }

  Strokes { crossings, spans }
}

// The claims on this and `crossing` tie what `hatch` claims to what's claimed of the spans.
pub fn Strokes.count(self) -> Size {
  claim result == @spans.size

  @spans.size
}

pub fn Strokes.crossing_index(self, end: End) -> Size {
  require end.stroke < @count()

  span = @spans[end.stroke]
  if end.side == :left { span.left } else { span.right }
}

pub fn Strokes.crossing(self, end: End) -> Crossing {
  require end.stroke < @count()
  claim if end.side == :left { identical(result, @crossings[@spans[end.stroke].left]) }
  claim if end.side == :right { identical(result, @crossings[@spans[end.stroke].right]) }

  @crossings[@crossing_index(end)]
}

fn stops_by_line(crossings: [Crossing], boundary: Boundary, lines: Lines) -> List<Stop> {
  claim result.sorted((a, b) => a.line < b.line)
  claim is_permutation(result, stops_at(crossings, boundary, lines))

  var stops = List.filled_by(crossings.size, index => {
    crossing = crossings[index]
    position = lines.position(crossing.point)
    Stop {
      line: crossing.line,
      position,
      ring: boundary.counted_as(crossing.ring),
      crossing: index,
    }
  })

  stops.sort_by_int(stop => stop.line)
  stops
}

fn spans_on_line(
  stops: [Stop],
  crossings: [Crossing],
  boundary: Boundary,
  lines: Lines,
  edit surroundings: Surroundings,
) -> List<Span> {
  proved require stops.size > 0, are_stops_of(stops, stops[0].line, crossings, boundary, lines)
  proved require every crossing in crossings { boundary.has_edge(crossing.ring, crossing.edge) }
  proved require every ring: Size {
    times_counted(crossings, ring, stops[0].line, boundary) % 2 == 0
  }

  proved require surroundings.is_outside_all(boundary.rings.size)
  claim surroundings.is_outside_all(boundary.rings.size)
  claim every span in result {
    is_on_one_line(span, crossings) and crossings[span.left].line == stops[0].line
  }

  claim every place: Place {
    if place.line == stops[0].line {
      is_hatched_right(place, result, crossings, boundary, lines)
    } else {
      times_covered(place, result, crossings, lines) == 0
    }
  }

  in_order = stops.sorted_by(stop => stop.position)
  spec line = stops[0].line
  prove are_stops_of(in_order, line, crossings, boundary, lines)

  stretches = stretches_inside(in_order, boundary.tolerance, edit surroundings)
  prove every stretch in stretches {
    stretch.0.line == line
      and stretch.1.line == line
      and is_stop_of(stretch.0, crossings, boundary, lines)
      and is_stop_of(stretch.1, crossings, boundary, lines)
  }

  prove every place: Place {
    if place.line == line and not is_too_close_to_call(place, crossings, boundary, lines) {
      times_stretched(place.position, stretches)
        == Int(is_filled(place, crossings, boundary, lines))
    }
  } by {
    stops_stand_for_crossings(in_order, place, crossings, boundary, lines)
  }

  var spans = List<Span>()
  for done, (left, right) in stretches {
    invariant every place: Place {
      times = times_covered(place, spans, crossings, lines)
      most = if place.line == line { times_stretched(place.position, stretches[..done]) } else { 0 }
      is_too_close_to_call(place, crossings, boundary, lines)
        or times == most
        or (times < most and is_in_sliver(place, crossings, boundary, lines))
    }

    if is_sliver(crossings[left.crossing], crossings[right.crossing], boundary) { continue }
    spans.push(Span {
      left: preferred_stop(left, right, in_order, boundary.tolerance).crossing,
      right: preferred_stop(right, left, in_order, boundary.tolerance).crossing,
    })
  }

  spans
}

// Where edges run along each other, rounding decides which of them a stretch ends on, but a link
// needs both its ends on the same one. So of the stops that are in the same place as an end, this
// picks the one that was found first. It keeps clear of the other end, so that a stroke is left.
fn preferred_stop(end: Stop, other_end: Stop, stops: [Stop], tolerance: F64) -> Stop {
  claim identical(result, end) or (is_among(result, stops) and result.is_near(end, tolerance))

  var best = end
  for stop in stops[stops.partition_point(each => end.position - each.position > tolerance)..] {
    if not stop.is_near(end, tolerance) { break }
    if stop.crossing < best.crossing and not stop.is_near(other_end, tolerance) { best = stop }
  }

  best
}

fn Stop.is_near(self, other: Stop, tolerance: F64) -> Bool {
  @position - other.position <= tolerance and other.position - @position <= tolerance
}

// Returns the first and last stop of each stretch of one line that's inside the shape. Where the
// line grazes a corner, it either leaves and comes straight back, which doesn't break the stretch,
// or enters and goes straight out, which doesn't make one.
fn stretches_inside(
  stops: [Stop],
  tolerance: F64,
  edit surroundings: Surroundings,
) -> List<(Stop, Stop)> {
  spec rings = old surroundings.is_inside.size

  proved require surroundings.is_outside_all(rings), every stop in stops { stop.ring < rings }
  proved require is_in_position_order(stops)
  claim surroundings.is_after(stops, rings)
  claim every stretch in result { is_among(stretch.0, stops) and is_among(stretch.1, stops) }
  claim every position: F64 {
    if not is_between_close_stops(position, stops, tolerance) {
      is_inside_after(stops, rings)
        or times_stretched(position, result) == Int(is_inside_at(position, stops, rings))
    }
  }

  var stretches = List<(Stop, Stop)>(), start: Stop? = none
  for done, stop in stops {
    invariant surroundings.is_after(stops[..done], rings)
    invariant (start is not none) == is_inside_after(stops[..done], rings)
    invariant if start is some(left) { is_among(left, stops[..done]) }
    invariant every stretch in stretches {
      is_among(stretch.0, stops[..done]) and is_among(stretch.1, stops[..done])
    }

    invariant every position: F64 {
      if not is_between_close_stops(position, stops, tolerance) {
        times_stretched(position, stretches) + Int(start is some(left) and left.position < position)
          == Int(is_inside_at(position, stops[..done], rings))
      }
    }

    proof one_more_stop(stops, done, rings)
    surroundings.cross(stop.ring)
    if surroundings.is_in_shape() {
      start = stop
      if stretches.last() is some((left, right)) and stop.position - right.position <= tolerance {
        start = left
        _ = stretches.pop()
      }
    } else if start.take() is some(left) and stop.position - left.position > tolerance {
      stretches.push((left, stop))
    }
  }

  stretches
}

// Whether two crossings are on edges that coincide, as where a hole is flush with the outline. A
// line that meets them at a shallow angle stretches the rounding between them far past the
// tolerance.
fn is_sliver(a: Crossing, b: Crossing, boundary: Boundary) -> Bool {
  proved require boundary.has_edge(a.ring, a.edge), boundary.has_edge(b.ring, b.edge)

  distance_to_edge(a.point, boundary.rings[b.ring].edge(b.edge)) <= boundary.tolerance
    and distance_to_edge(b.point, boundary.rings[a.ring].edge(a.edge)) <= boundary.tolerance
}

fn Surroundings.cross(edit self, ring: Size) {
  require ring < @is_inside.size
  claim @is_inside == (old @is_inside).with_item_at(ring, not (old @is_inside)[ring])

  @is_inside[ring] = not @is_inside[ring]
  if ring != outline_index {
    @holes += if @is_inside[ring] { 1 } else { -1 }
  }
}

fn Surroundings.is_in_shape(self) -> Bool {
  claim result == every ring, is_in in @is_inside { is_in == (ring == outline_index) }

  @is_inside[outline_index] and @holes == 0
}

// A place on one of the lines, by how far along it is.
spec data Place { line: Int, position: F64 }

pub spec fn Strokes.is_on(self, boundary: Boundary) -> Bool {
  every crossing in @crossings { boundary.has_edge(crossing.ring, crossing.edge) }
}

spec fn is_hatched_right(
  place: Place,
  spans: [Span],
  crossings: [Crossing],
  boundary: Boundary,
  lines: Lines,
) -> Bool {
  if is_too_close_to_call(place, crossings, boundary, lines) { return true }
  times = times_covered(place, spans, crossings, lines)
  if not is_filled(place, crossings, boundary, lines) { return times == 0 }
  times == 1 or (times == 0 and is_in_sliver(place, crossings, boundary, lines))
}

// Inside the outline, and outside every hole.
spec fn is_filled(place: Place, crossings: [Crossing], boundary: Boundary, lines: Lines) -> Bool {
  opaque

  every ring in 0..boundary.rings.size {
    (times_passed(place, ring, crossings, boundary, lines) % 2 == 1) == (ring == outline_index)
  }
}

// How often a ring crosses the place's line before it.
spec fn times_passed(
  place: Place,
  ring: Int,
  crossings: [Crossing],
  boundary: Boundary,
  lines: Lines,
) -> Int {
  crossings.count(
    each => counts_as(each, ring, boundary)
      and each.line == place.line
      and lines.position(each.point) < place.position
  )
}

spec fn times_covered(place: Place, spans: [Span], crossings: [Crossing], lines: Lines) -> Int {
  spans.count(span => {
    crossings.get(span.left) is some(left)
      and crossings.get(span.right) is some(right)
      and is_between(place, left, right, lines)
  })
}

// It's between two crossings that are within the tolerance of each other.
spec fn is_too_close_to_call(
  place: Place,
  crossings: [Crossing],
  boundary: Boundary,
  lines: Lines,
) -> Bool {
  opaque

  any a in crossings {
    any b in crossings {
      is_between(place, a, b, lines)
        and not (lines.position(b.point) - lines.position(a.point) > boundary.tolerance)
    }
  }
}

spec fn is_in_sliver(
  place: Place,
  crossings: [Crossing],
  boundary: Boundary,
  lines: Lines,
) -> Bool {
  opaque

  any a in crossings {
    any b in crossings {
      is_between(place, a, b, lines)
        and boundary.has_edge(a.ring, a.edge)
        and boundary.has_edge(b.ring, b.edge)
        and is_sliver(a, b, boundary)
    }
  }
}

spec fn is_between(place: Place, left: Crossing, right: Crossing, lines: Lines) -> Bool {
  left.line == place.line
    and right.line == place.line
    and lines.position(left.point) < place.position
    and not (lines.position(right.point) < place.position)
}

spec fn is_on_one_line(span: Span, crossings: [Crossing]) -> Bool {
  span.left < crossings.size
    and span.right < crossings.size
    and crossings[span.left].line == crossings[span.right].line
}

spec fn is_in_line_order(spans: [Span], crossings: [Crossing]) -> Bool {
  every later in 0..spans.size {
    every earlier in 0..later {
      spans[earlier].left < crossings.size
        and spans[later].left < crossings.size
        and crossings[spans[earlier].left].line <= crossings[spans[later].left].line
    }
  }
}
