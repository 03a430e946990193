// Decides whether a link can be cut short, to one straight step.
//
// A step across a bulge in the area is safe, but one across a dent or the side of a hole isn't. Nor
// is one that meets a hole which lies between two lines, and which the link goes around.

import ./area { Area }
import ./crossings { Crossing }
import ./geometry { Edge, Frame, Point, distance, distance_to_edge, is_same, point, x_at }
import ./lines { Lines }
import ./places { Whereabouts }
import ./tolerances {
  anchor_offset_in_tolerances, anchor_search_in_tolerances, margin_shortfall_in_tolerances,
  shortest_seam_in_tolerances, unmeasurable_margin_in_tolerances,
}
import ./walls { Wall, Walls }

pub type Shortcuts {
  walls: Walls,
  // How far a step has to keep from the walls. It's none if they're the area's own edge.
  clearance: F64?,
  slack: F64,
  tolerance: F64,
}

// Where a wall crosses one of two tracks, which run along the left and the right of a step.
data Hit { along: F64, is_left: Bool, ring: Size }

// Where a wall is from a place on a stroke.
type Bearing = above | below | across

// Any share of a stroke would do, but a round one would often lead to a corner of a regular shape.
const anchor_share = 0.381966011250105

// The area stops a little short around corners, so a step is measured from the shape itself, unless
// the margin is too thin to tell from rounding.
pub fn Shortcuts.of(area: Area) -> Shortcuts {
  boundary = area.boundary()
  is_measurable = area.margin > unmeasurable_margin_in_tolerances * boundary.tolerance
  shortfall = margin_shortfall_in_tolerances * boundary.tolerance
  clearance: F64? = if is_measurable { area.margin - shortfall } else { none }
  walls = Walls.of(if clearance is none { boundary } else { area.shape.boundary })
  Shortcuts { walls, clearance, slack: boundary.slack, tolerance: boundary.tolerance }
}

// Leaves out a link's corners, if that's safe. The link starts at the end of the stroke that was
// drawn from `entry`.
pub fn Shortcuts.straighten(self, edit link: List<Point>, entry: Crossing, lines: Lines) {
  // It keeps its ends, and either all of its corners or none. So it never gains a point.
  claim identical(link, old link) or (link.size < old link.size and is_one_step(link, old link))

  if link.size <= 2 or not @can_replace(link, entry, lines) { return }
  (from, to) = (link[0], link[link.size - 1])
  link = if from == to { [from] } else { [from, to] }
}

fn Shortcuts.can_replace(self, link: [Point], entry: Crossing, lines: Lines) -> Bool {
  proved require link.size > 0

  step = (link[0], link[link.size - 1])
  if step.0 == step.1 or link.all(corner => distance_to_edge(corner, step) <= @tolerance) {
    return true
  }

  clearance = @clearance else return @stays_inside(step, entry, lines)

  // The step starts in the shape, and can't leave it without coming near a wall.
  @walls.near(step, clearance).is_empty()
}

// A step often touches the edge or lies along it, where rounding decides which side it's on. So
// this looks along a track on each side of it, and one of those has to be in the area.
// places.stet says how that differs from the other ways of telling.
fn Shortcuts.stays_inside(self, step: Edge, entry: Crossing, lines: Lines) -> Bool {
  anchor = @anchor_near(step.0, entry, lines) else return false
  length = distance(step.0, step.1)
  frame = Frame.along(step, length)

  // Each track is one tolerance from the step.
  track_gap = 2.0 * @tolerance
  near = @walls.near(step, distance(step.0, anchor) + track_gap)
  walls = near.map(wall => Wall { ..wall, edge: frame.edge(wall.edge) })
  hits = hits_beside(walls, frame.place(anchor), @tolerance)

  // Both tracks may leave the area in the tip of a sharp corner, but only briefly, and by a wall.
  pinches = stretches_outside(hits, length)
  pinches.sum(((from, to)) => to - from) <= shortest_seam_in_tolerances * @tolerance
    and pinches.all(((from, to)) => {
      middle = point((from + to) / 2.0, 0.0)
      walls.any(wall => distance_to_edge(middle, wall.edge) <= track_gap)
    })
}

// Returns a place that's surely in the area, near the end of a stroke. The stroke may lie along an
// edge, or all but do so, so this is just off it on the side that's clear. There's none if neither
// is.
fn Shortcuts.anchor_near(self, exit: Point, entry: Crossing, lines: Lines) -> Point? {
  place =
    exit.mix(entry.point, anchor_share * min(lines.spacing / distance(exit, entry.point), 1.0))
  radius = anchor_search_in_tolerances * @tolerance

  // The levels are those that the stroke was found by, so rounding can't put a wall on the other
  // side of it.
  bearings = @walls.near((place, place), radius).map(wall => {
    ends = [wall.edge.0, wall.edge.1].map(end => {
      point(lines.position(end - place), lines.level(end, @slack) - F64(entry.line))
    })

    bearing_from_origin((ends[0], ends[1]), radius)
  })

  up = lines.direction.perpendicular() * (anchor_offset_in_tolerances * @tolerance)
  if bearings.all(bearing => bearing == :below) { return place + up }
  if bearings.all(bearing => bearing == :above) { place - up } else { none }
}

// An edge that lies along the x axis counts as being below it.
fn bearing_from_origin(edge: Edge, radius: F64) -> Bearing {
  high = if edge.0.y > edge.1.y { edge.0 } else { edge.1 }
  x = x_at(0.0, edge) else return if high.y > 0.0 { :above } else { :below }
  if x.abs() <= radius { return :across }
  if (high.x < x) == (0.0 < x) { :above } else { :below }
}

// Returns, in order, the hits on the tracks at y = offset and y = -offset. A place on a track is
// on the same side of a ring as the anchor if that ring has an even number of hits before it.
//
// That's the usual count of the edges that cross a ray, for two rays that point toward lower x: one
// from the place, and one from the anchor. It needs only the walls that are near those two. The
// rest of a ring adds an odd number just if an odd number of the walls' ends are between the rays.
fn hits_beside(walls: [Wall], anchor: Point, offset: F64) -> List<Hit> {
  var hits = List<Hit>()
  for is_left in [true, false] {
    track = if is_left { offset } else { -offset }
    for wall in walls {
      if x_at(track, wall.edge) is some(along) {
        hits.push(Hit { along, is_left, ring: wall.ring })
      }

      crosses_ray = x_at(anchor.y, wall.edge) is some(x) and x <= anchor.x
      has_one_end_between =
        is_between_rays(wall.edge.0, anchor, track) != is_between_rays(wall.edge.1, anchor, track)
      if crosses_ray != has_one_end_between {
        hits.push(Hit { along: -F64.infinity(), is_left, ring: wall.ring })
      }
    }
  }

  hits.sort_by(hit => hit.along)
  hits
}

fn is_between_rays(corner: Point, anchor: Point, track: F64) -> Bool {
  corner.x <= anchor.x and (corner.y > anchor.y) != (corner.y > track)
}

// Returns the stretches from 0 to `length` where neither track is in the area.
fn stretches_outside(hits: [Hit], length: F64) -> List<(F64, F64)> {
  var left = Whereabouts.in_the_area(), right = Whereabouts.in_the_area()
  var stretches = List<(F64, F64)>(), reached = 0.0
  for hit in hits {
    if hit.along >= length { break }
    if hit.along > reached {
      if not (left.is_in_area() or right.is_in_area()) { stretches.push((reached, hit.along)) }
      reached = hit.along
    }

    if hit.is_left { left.cross(hit.ring) } else { right.cross(hit.ring) }
  }

  if not (left.is_in_area() or right.is_in_area()) { stretches.push((reached, length)) }
  stretches
}

// If the link ends where it starts, the step is just that point.
spec fn is_one_step(step: [Point], link: [Point]) -> Bool {
  1 <= step.size <= 2
    and link.size > 0
    and identical(step[0], link[0])
    and is_same(step[step.size - 1], link[link.size - 1])
}
