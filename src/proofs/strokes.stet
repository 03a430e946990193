// The terms and lemmas that tie a walk along a line's stops to the claims about strokes.

part of strokes

spec fn stops_at(crossings: [Crossing], boundary: Boundary, lines: Lines) -> List<Stop> {
  range_list(0, crossings.size).map(index => {
    crossing = crossings[index]
    Stop {
      line: crossing.line,
      position: lines.position(crossing.point),
      ring: boundary.counted_as(crossing.ring),
      crossing: index,
    }
  })
}

spec fn is_stop_of(stop: Stop, crossings: [Crossing], boundary: Boundary, lines: Lines) -> Bool {
  crossings.get(stop.crossing) is some(crossing)
    and stop.line == crossing.line
    and counts_as(crossing, stop.ring, boundary)
    and identical(stop.position, lines.position(crossing.point))
}

// There's a stop for each crossing of the line, and there are no others.
spec fn are_stops_of(
  stops: [Stop],
  line: Int,
  crossings: [Crossing],
  boundary: Boundary,
  lines: Lines,
) -> Bool {
  (every stop in stops {
    stop.line == line and is_stop_of(stop, crossings, boundary, lines)
  })
    and (every ring: Size {
      stops_on(ring, stops) == times_counted(crossings, ring, line, boundary)
    })
    and every ring: Size {
      every position: F64 {
        stops_before(position, ring, stops)
          == times_passed(Place { line, position }, ring, crossings, boundary, lines)
      }
    }
}

spec fn stops_on(ring: Int, stops: [Stop]) -> Int { stops.count(stop => stop.ring == ring) }

spec fn stops_before(position: F64, ring: Int, stops: [Stop]) -> Int {
  stops.count(stop => stop.ring == ring and stop.position < position)
}

spec fn is_among(stop: Stop, stops: [Stop]) -> Bool {
  any each in stops { identical(each, stop) }
}

// A sort puts a NaN last.
spec fn is_in_position_order(stops: [Stop]) -> Bool {
  every later in 0..stops.size {
    every earlier in 0..later {
      stops[later].position.is_nan() or stops[earlier].position <= stops[later].position
    }
  }
}

spec fn is_inside_after(stops: [Stop], rings: Int) -> Bool {
  every ring in 0..rings { (stops_on(ring, stops) % 2 == 1) == (ring == outline_index) }
}

spec fn is_inside_at(position: F64, stops: [Stop], rings: Int) -> Bool {
  every ring in 0..rings {
    (stops_before(position, ring, stops) % 2 == 1) == (ring == outline_index)
  }
}

spec fn is_spanned(position: F64, left: Stop, right: Stop) -> Bool {
  left.position < position and not (right.position < position)
}

spec fn times_stretched(position: F64, stretches: [(Stop, Stop)]) -> Int {
  stretches.count(stretch => is_spanned(position, stretch.0, stretch.1))
}

spec fn is_between_close_stops(position: F64, stops: [Stop], tolerance: F64) -> Bool {
  any a in stops {
    any b in stops {
      is_spanned(position, a, b) and not (b.position - a.position > tolerance)
    }
  }
}

spec fn Surroundings.is_outside_all(self, rings: Int) -> Bool {
  @is_inside.size == rings and every is_in in @is_inside { not is_in }
}

spec fn Surroundings.is_after(self, stops: [Stop], rings: Int) -> Bool {
  @is_inside.size == rings
    and every ring, is_in in @is_inside { is_in == (stops_on(ring, stops) % 2 == 1) }
}

proof fn chunks_are_lines(stops: [Stop]) {
  spec chunks = stops.chunks_by(stop => stop.line)

  require stops.sorted((a, b) => a.line < b.line)

  claim every later in 0..chunks.size {
    every earlier in 0..later { chunks[earlier][0].line < chunks[later][0].line }
  }

  claim every stop in stops {
    any chunk in chunks { chunk[0].line == stop.line }
  }
}

proof fn chunk_is_whole_line(stops: [Stop], index: Int) {
  spec chunks = stops.chunks_by(stop => stop.line)

  require stops.sorted((a, b) => a.line < b.line), 0 <= index < chunks.size
  decreases stops.size

  claim is_among(chunks[index][0], stops)
  claim identical(chunks[index], stops_along(chunks[index][0].line, stops))

  line = chunks[index][0].line
  first = stops[..chunks[0].size]
  rest = stops[chunks[0].size..]
  prove identical(chunks, [first] + rest.chunks_by(stop => stop.line))
  prove every stop in first { stop.line == stops[0].line }
  prove every stop in rest { stop.line > stops[0].line }

  // The line's stops are those in the first chunk and those in the rest.
  prove identical(stops_along(line, stops), stops_along(line, first) + stops_along(line, rest))
  if index == 0 {
    // They're all in the first, since the rest are on higher lines.
    prove stops_along(line, rest).size == 0
  } else {
    chunk_is_whole_line(rest, index - 1)
    prove stops_along(line, first).size == 0
  }
}

spec fn stops_along(line: Int, stops: [Stop]) -> List<Stop> {
  stops.filter(stop => stop.line == line)
}

proof fn line_has_its_stops(
  stops: [Stop],
  line: Int,
  crossings: [Crossing],
  boundary: Boundary,
  lines: Lines,
) {
  require is_permutation(stops, stops_at(crossings, boundary, lines))
  claim are_stops_of(stops_along(line, stops), line, crossings, boundary, lines)

  all = stops_at(crossings, boundary, lines)
  prove every stop in stops { is_stop_of(stop, crossings, boundary, lines) }
  prove every ring: Size {
    stops_on(ring, stops_along(line, all)) == times_counted(crossings, ring, line, boundary)
  }

  prove every ring: Size {
    every position: F64 {
      stops_before(position, ring, stops_along(line, all))
        == times_passed(Place { line, position }, ring, crossings, boundary, lines)
    }
  } by {
    counts_agree(position, ring, line, crossings, boundary, lines)
  }
}

proof fn counts_agree(
  position: F64,
  ring: Int,
  line: Int,
  crossings: [Crossing],
  boundary: Boundary,
  lines: Lines,
) {
  spec stops = stops_along(line, stops_at(crossings, boundary, lines))

  decreases crossings.size

  claim stops_on(ring, stops) == times_counted(crossings, ring, line, boundary)
  claim stops_before(position, ring, stops)
    == times_passed(Place { line, position }, ring, crossings, boundary, lines)

  if crossings.size > 0 {
    last = crossings.size - 1
    counts_agree(position, ring, line, crossings[..last], boundary, lines)
    prove identical(
      stops_at(crossings, boundary, lines),
      stops_at(crossings[..last], boundary, lines) + [stops_at(crossings, boundary, lines)[last]],
    )
  }
}

// What's true of a line's stops is true of the crossings that they stand for.
proof fn stops_stand_for_crossings(
  stops: [Stop],
  place: Place,
  crossings: [Crossing],
  boundary: Boundary,
  lines: Lines,
) {
  require are_stops_of(stops, place.line, crossings, boundary, lines)
  claim is_inside_at(place.position, stops, boundary.rings.size)
    == is_filled(place, crossings, boundary, lines)
  claim if is_between_close_stops(place.position, stops, boundary.tolerance) {
    is_too_close_to_call(place, crossings, boundary, lines)
  }
}

// A position is either past this stop and all the earlier ones, or isn't affected by it.
proof fn one_more_stop(stops: [Stop], done: Int, rings: Int) {
  require 0 <= done < stops.size, is_in_position_order(stops)
  claim every position: F64 {
    if stops[done].position < position {
      (every stop in stops[..done] { stop.position < position })
        and is_inside_at(position, stops[..done], rings) == is_inside_after(stops[..done], rings)
        and is_inside_at(position, stops[..done + 1], rings)
          == is_inside_after(stops[..done + 1], rings)
    } else {
      is_inside_at(position, stops[..done + 1], rings)
        == is_inside_at(position, stops[..done], rings)
    }
  }
}

proof fn missed_line_is_empty(
  place: Place,
  crossings: [Crossing],
  boundary: Boundary,
  lines: Lines,
) {
  claim if every crossing in crossings { crossing.line != place.line } {
    not is_filled(place, crossings, boundary, lines)
  }
}
