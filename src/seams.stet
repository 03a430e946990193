// Finds the seams: the stretches of edge that have area on neither side, such as a whisker, or the
// slit that joins a pond to its island.
//
// Contacts keep a link from going into a hole or out of the outline. So it only loses the area
// beside it where another edge lies along its own, and only those edges are looked at.

import ./boundary { Boundary, EdgeStretch, Shape }
import ./box_tree { Bounds }
import ./contacts { stretch_near }
import ./geometry { Edge, Frame, Point, distance, distance_to_edge, point, x_at }
import ./links { Links }
import ./overlaps { overlapping_walls }
import ./places { Whereabouts }
import ./strokes { Strokes }
import ./tolerances { reach_in_tolerances, shortest_seam_in_tolerances }
import ./walls { Walls, walls_of }

// Goes from place to place, and knows which side of each ring it's on by the walls that it crosses.
// Those are few while each place is near the last. places.stet says why it doesn't cast rays.
type Scout {
  walls: Walls,
  tolerance: F64,
  // This is always clear of the walls, so that rounding can't make it lose count.
  place: Point,
  whereabouts: Whereabouts,
}

// Where edges meet at a shallow angle, the area narrows to nothing at one end of a piece or in its
// middle. So a piece is tried near both ends.
const probe_shares = [0.1, 0.9]

// Returns the ring and number of each edge that may have a seam on it.
pub fn find_suspects(shape: Shape) -> Set<(Size, Size)> {
  walls = overlapping_walls(walls_of(shape.boundary), shape.boundary.tolerance)
  Set.of(walls.map(wall => (wall.ring, wall.index)))
}

// Returns one place on each link that goes along a seam. Stopping at the first matters in a cloud
// of corners, where one link may have millions.
pub fn seams_under(
  links: Links,
  strokes: Strokes,
  suspects: Set<(Size, Size)>,
  boundary: Boundary,
) -> List<EdgeStretch> {
  proved require links.fits(strokes), strokes.is_on(boundary)

  if suspects.is_empty() { return [] }
  passed = links.stretches_on(suspects, boundary, strokes)
  if passed.is_empty() { return [] }

  var bounds = Bounds.around([])
  for link in passed {
    for stretch in link {
      bounds = bounds.union(Bounds.around_edge(ends_of(stretch, boundary)))
    }
  }

  var scout = Scout(boundary, bounds), seams = List<EdgeStretch>()
  for link in passed {
    for stretch in link {
      share = scout.seam_on(ends_of(stretch, boundary)) else continue
      fraction = stretch.from + (stretch.to - stretch.from) * share
      seams.push(EdgeStretch { ..stretch, from: fraction, to: fraction })
      break
    }
  }

  seams
}

fn ends_of(stretch: EdgeStretch, boundary: Boundary) -> Edge {
  proved require boundary.has_edge(stretch.ring, stretch.edge)

  (start, end) = boundary.rings[stretch.ring].edge(stretch.edge)
  (start.mix(end, stretch.from), start.mix(end, stretch.to))
}

// It starts outside every ring, and only knows the walls on its way to the bounds and within them.
fn Scout.new(boundary: Boundary, bounds: Bounds) -> Scout {
  reach = reach_in_tolerances * boundary.tolerance
  var left = F64.infinity()
  for ring in boundary.rings { left = min(left, Bounds.around(ring.corners).low.x) }

  place = point(left - reach, bounds.low.y)
  range = bounds.union(Bounds.around([place])).grown(2.0 * reach)
  walls = walls_of(boundary).filter(wall => Bounds.around_edge(wall.edge).overlaps(range))
  Scout {
    walls: Walls(walls, boundary.tolerance),
    tolerance: boundary.tolerance,
    place,
    whereabouts: Whereabouts.outside_every_ring(),
  }
}

// Returns how far along a stretch of edge there's a seam. What's beside it only changes where
// another edge comes within reach, so this cuts it into pieces there, and tries each.
fn Scout.seam_on(edit self, stretch: Edge) -> F64? {
  (start, end) = stretch
  (length, reach) = (distance(start, end), reach_in_tolerances * @tolerance)
  shortest = shortest_seam_in_tolerances * @tolerance
  if length <= shortest { return none }

  near = @walls.near(stretch, reach).filter_map(wall => stretch_near(stretch, wall.edge, reach))
  (comes, leaves) = (near.map(each => each.0).sorted(), near.map(each => each.1).sorted())
  cuts = (comes + leaves).sorted()
  aside = (end - start).perpendicular() * (@tolerance / length)
  for at in 1..cuts.size {
    // Around a crossing, rounding would decide what's beside it.
    (from, to) = (cuts[at - 1], cuts[at])
    if (to - from) * length <= shortest { continue }

    // One of the edges that are within reach is its own.
    edges = comes.partition_point(cut => cut <= from) - leaves.partition_point(cut => cut <= from)
    if edges < 2 { continue }

    has_area = probe_shares.any(share => {
      place = start.mix(end, from + (to - from) * share)
      @finds_area_at(place + aside) or @finds_area_at(place - aside)
    })

    if not has_area { return (from + to) / 2.0 }
  }

  none
}

fn Scout.finds_area_at(edit self, place: Point) -> Bool {
  if place == @place { return @whereabouts.is_in_area() }
  step = (@place, place)
  length = distance(@place, place)
  frame = Frame.along(step, length)
  walls = @walls.near(step, @tolerance)

  var whereabouts = copy @whereabouts
  for wall in walls {
    if x_at(0.0, frame.edge(wall.edge)) is some(along) and 0.0 <= along < length {
      whereabouts.cross(wall.ring)
    }
  }

  // It's sent to places one tolerance from an edge, so half of that has to count as clear.
  is_in_area = whereabouts.is_in_area()
  if walls.all(wall => distance_to_edge(place, wall.edge) > @tolerance / 2.0) {
    (@place, @whereabouts) = (place, whereabouts)
  }

  is_in_area
}
