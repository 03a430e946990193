// Decides which strokes are drawn without lifting the pen, and in what order.
//
// A route goes back and forth through a cell, and then on into another for as long as a link leads
// to one that hasn't been drawn. Finding the fewest routes is a path cover problem, so this is a
// greedy search.

import ./links { Links, Way }
import ./strokes { End, Strokes }

// A route lists the end at which the pen enters each stroke. It leaves by the opposite end, which
// is linked to the next entry.
pub type Route = List<End>

type Planner { strokes: read Strokes, links: read Links, cells: [Size] }
  claim @links.fits(@strokes) and @cells.size == @strokes.count()

pub fn plan_routes(strokes: Strokes, links: Links, cells: [Size]) -> List<Route> {
  proved require links.fits(strokes), cells.size == strokes.count()

  // Every stroke is in exactly one route, and only once.
  claim every stroke in 0..strokes.count() { result.sum(route => times_in(route, stroke)) == 1 }

  // The pen only goes from one stroke to the next by a link.
  claim every route in result { route.size > 0 and is_linked(route, strokes, links) }

  Planner { strokes, links, cells }.routes()
}

// Whether these links include all that a route needs.
pub fn can_follow(route: Route, strokes: Strokes, links: Links) -> Bool {
  proved require links.fits(strokes), every entry in route { entry.stroke < strokes.count() }
  claim if result { is_linked(route, strokes, links) }

  for index in 1..route.size {
    exit = route[index - 1].opposite()
    if not Way.all.any(way => links.follow(strokes, exit, way) == route[index]) { return false }
  }

  true
}

fn Planner.routes(self) -> List<Route> {
  claim every stroke in 0..@strokes.count() { result.sum(route => times_in(route, stroke)) == 1 }
  claim every route in result { route.size > 0 and is_linked(route, @strokes, @links) }

  var routes = List<Route>(), is_drawn = List.filled(@strokes.count(), false)

  // Cells are drawn whole, so the first stroke that's left is always at the bottom of one.
  for stroke in 0..@strokes.count() {
    invariant every each in 0..is_drawn.size {
      routes.sum(route => times_in(route, each)) == Int(is_drawn[each])
    }

    if not is_drawn[stroke] { routes.push(@best_route(stroke, edit is_drawn)) }
  }

  routes
}

// The end that a cell is entered by decides which of its corners lead on to others, so both are
// tried. Keeping the longer route also means that the trials cost at most twice what's kept.
fn Planner.best_route(self, stroke: Size, edit is_drawn: [Bool]) -> Route {
  proved require stroke < is_drawn.size == @strokes.count(), not is_drawn[stroke]
  claim result.size > 0 and is_linked(result, @strokes, @links)
  claim is_drawn[stroke] and marks(result, old is_drawn, is_drawn)

  left = End { stroke, side: :left }
  right = left.opposite()
  is_left_better = @trial_size(left, edit is_drawn) >= @trial_size(right, edit is_drawn)
  @route_through(if is_left_better { left } else { right }, edit is_drawn)
}

fn Planner.trial_size(self, entry: End, edit is_drawn: [Bool]) -> Size {
  proved require entry.stroke < is_drawn.size == @strokes.count(), not is_drawn[entry.stroke]
  claim is_drawn == old is_drawn

  route = @route_through(entry, edit is_drawn)
  for index, end in route {
    invariant marks(route[index..], old is_drawn, is_drawn)

    is_drawn[end.stroke] = false
  }

  route.size
}

// Goes as far as it can after this entry, and then as far as it can before it.
fn Planner.route_through(self, entry: End, edit is_drawn: [Bool]) -> Route {
  proved require entry.stroke < is_drawn.size == @strokes.count(), not is_drawn[entry.stroke]
  claim result.size > 0 and is_linked(result, @strokes, @links)
  claim is_drawn[entry.stroke] and marks(result, old is_drawn, is_drawn)

  is_drawn[entry.stroke] = true
  after = @walk_from(entry.opposite(), edit is_drawn)
  before = @walk_from(entry, edit is_drawn)
  before.reversed().map(end => end.opposite()) + [entry] + after
}

// Returns the entries of the strokes that follow when the pen leaves by this end.
fn Planner.walk_from(self, exit: End, edit is_drawn: [Bool]) -> Route {
  proved require exit.stroke < is_drawn.size == @strokes.count()
  claim marks(result, old is_drawn, is_drawn)
  claim is_linked(result, @strokes, @links)
  claim if result.first() is some(first) { @links.joins(exit, first) }

  var route = Route(), pen = exit

  for step in 0..is_drawn.size {
    invariant is_drawn.count(is_done => not is_done) <= is_drawn.size - step
    invariant pen == if route.last() is some(last) { last.opposite() } else { exit }

    entry = @next_entry(pen, is_drawn) else break
    is_drawn[entry.stroke] = true
    route.push(entry)
    pen = entry.opposite()
  }

  // The limit on passes never cuts a route short.
  prove @next_entry(pen, is_drawn) is none
  route
}

// The pen leaves a cell only when it has finished it, so it goes up if more of the cell is above.
fn Planner.next_entry(self, exit: End, is_drawn: [Bool]) -> End? {
  proved require exit.stroke < is_drawn.size == @strokes.count()

  down = @open_link(exit, :down, is_drawn)
  up = @open_link(exit, :up, is_drawn)
  is_more_above =
    up is some(entry) and entry.stroke > exit.stroke and @cells[entry.stroke] == @cells[exit.stroke]

  if is_more_above { up } else { down else up }
}

fn Planner.open_link(self, exit: End, way: Way, is_drawn: [Bool]) -> End? {
  proved require exit.stroke < is_drawn.size == @strokes.count()

  entry = try @links.follow(@strokes, exit, way)
  if is_drawn[entry.stroke] { none } else { entry }
}

pub spec fn is_linked(route: [End], strokes: Strokes, links: Links) -> Bool {
  (every entry in route { entry.stroke < strokes.count() })
    and every index in 1..route.size { links.joins(route[index - 1].opposite(), route[index]) }
}

pub spec fn times_in(route: [End], stroke: Int) -> Int {
  route.count(entry => entry.stroke == stroke)
}

// The route has each stroke that was newly marked as drawn, once, and has no others.
spec fn marks(route: [End], before: [Bool], after: [Bool]) -> Bool {
  after.size == before.size and every stroke in 0..after.size {
    Int(after[stroke]) == Int(before[stroke]) + times_in(route, stroke)
  }
}
