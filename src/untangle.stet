// Cuts edges wherever they cross or touch, so that they only meet at their ends.
//
// Edges that coincide apart from rounding come out exactly the same, and all others come out more
// than a tolerance apart. So the stages that follow can trust floats to say which side of an edge a
// corner is on.

import ./box_tree { Bounds, BoxTree }
import ./geometry { Edge, Point, crossing_of, distance, distance_to_edge, is_before }
import ./tolerances { corner_gap_in_tolerances }

// A cut bends its edge a little, which may call for more cuts. Two or three rounds usually do.
const most_rounds = 12

// After this many, the tolerance is wider than the shape that it's for, and no edge is left.
const most_doublings = 64

// The corners so far, in a grid whose cells are `gap` wide. Each cell that has been used stands for
// one corner, which is in it or beside it.
type Corners { gap: F64, by_cell: Map<(u64, u64), Point> = Map() }

// Some edges that make up closed loops, with an index for finding where they meet. One meets
// another by starting on it, or by crossing it. Every corner is the start of some edge, so the
// other ends needn't be tried.
type Tangle { edges: [Edge], tree: BoxTree, tolerance: F64 }
  claim @tree.size() == @edges.size

// The edges have to make up closed loops, in any order, and so does the result.
pub fn untangled(edges: [Edge], tolerance: F64, rounds: Size = most_rounds) -> List<Edge> {
  // Where many corners are crowded within a few tolerances, the cuts may never settle. A wider
  // tolerance merges those corners.
  for doublings in 0..most_doublings {
    if settled(edges, tolerance.ldexp(doublings), rounds) is some(pieces) { return pieces }
  }

  []
}

// Whether a loop's edges cross or touch, other than end to end. A crossing counts for both of its
// edges. This stops counting once it knows, so a loop that crosses itself everywhere is quick.
pub fn meets_itself(edges: [Edge], tolerance: F64, more_than: Int = 0) -> Bool {
  tangle = Tangle(edges, tolerance)
  var allowed = more_than
  for index, edge in edges {
    meetings = tangle.near(edge).count(item => {
      is_own_corner = item == index or item == (index + 1) % edges.size
      (not is_own_corner and tangle.starts_on(item, edge))
        or tangle.crossing(item, edge) is not none
    })

    if meetings > allowed { return true }
    allowed -= meetings
  }

  false
}

fn settled(edges: [Edge], tolerance: F64, rounds: Size) -> List<Edge>? {
  var corners = Corners { gap: corner_gap_in_tolerances * tolerance }
  var pieces = edges.map(((from, to)) => (corners.snap(from), corners.snap(to)))
  pieces.retain(((from, to)) => from != to)

  for _ in 0..rounds {
    shorter = cut_once(pieces, tolerance, edit corners)
    if shorter.size == pieces.size { return shorter }
    pieces = shorter
  }

  none
}

fn cut_once(edges: [Edge], tolerance: F64, edit corners: Corners) -> List<Edge> {
  tangle = Tangle(edges, tolerance)
  var pieces = List<Edge>()
  for edge in edges {
    var cuts = List<Point>()
    for item in tangle.near(edge) {
      if tangle.starts_on(item, edge) { cuts.push(edges[item].0) }
      if tangle.crossing(item, edge) is some(place) { cuts.push(corners.snap(place)) }
    }

    add_pieces(edge, cuts, edit pieces)
  }

  pieces
}

fn Tangle.new(edges: [Edge], tolerance: F64) -> Tangle {
  Tangle { edges, tree: BoxTree(edges.map(edge => Bounds.around_edge(edge))), tolerance }
}

// Returns the numbers of the edges that may meet this one.
fn Tangle.near(self, edge: Edge) -> List<Size> {
  claim every item in result { item < @edges.size }

  @tree.overlapping(Bounds.around_edge(edge).grown(@tolerance))
}

fn Tangle.starts_on(self, item: Size, edge: Edge) -> Bool {
  proved require item < @edges.size

  distance_to_edge(@edges[item].0, edge) <= @tolerance
}

fn Tangle.crossing(self, item: Size, edge: Edge) -> Point? {
  proved require item < @edges.size

  crossing_of(edge, @edges[item], @tolerance)
}

fn add_pieces(edge: Edge, take cuts: List<Point>, edit pieces: List<Edge>) {
  (from, to) = edge
  cuts.retain(cut => cut != from and cut != to)
  cuts.sort_by(cut => ((cut - from).dot(to - from), cut.x, cut.y))
  cuts.dedup()

  var start = from
  for cut in cuts {
    pieces.push((start, cut))
    start = cut
  }

  pieces.push((start, to))
}

// Returns the corner that stands for a place, which is always the same one.
fn Corners.snap(edit self, place: Point) -> Point {
  cell = place.map(part => (part / @gap).floor())
  if @by_cell.get(key_of(cell)) is some(corner) { return corner }

  corner = @corner_beside(cell, place) else place
  @by_cell[key_of(cell)] = corner
  corner
}

fn Corners.corner_beside(self, cell: Point, place: Point) -> Point? {
  for x in [-1.0, 0.0, 1.0] {
    for y in [-1.0, 0.0, 1.0] {
      corner = @by_cell.get(key_of(cell + Point { x, y })) else continue
      if (corner - place).max_abs_component() <= @gap { return corner }
    }
  }

  none
}

// Adding zero turns -0 into 0.
fn key_of(cell: Point) -> (u64, u64) { ((cell.x + 0.0).bits(), (cell.y + 0.0).bits()) }
