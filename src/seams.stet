// Finds the seams: the stretches of edge that have area on neither side, such as a whisker, or the
// slit that joins a pond to its island.
//
// Contacts keep a link from going into a hole or out of the outline. So it only loses the area
// beside it where another edge lies along its own, and only those edges are looked at.

import ./boundary { Boundary }
import ./contacts { Contact, reach_in_tolerances, stretch_near }
import ./geometry { Edge, Point, distance }
import ./links { Links }
import ./overlaps { overlapping_walls, shortest_overlap_in_reaches }
import ./places { are_in_shape }
import ./strokes { Strokes }
import ./walls { Wall, Walls, walls_of }

// A place on an edge, and a point just off each side of it.
data Probe { place: Contact, left: Point, right: Point }

// Where two edges meet at a shallow angle, the area narrows to nothing at an end of the stretch
// where they're within reach, or at its middle. This far along, it's wider than the tolerance.
const probe_share = 0.7

// Returns the edges that may have a seam on them. The shape is a polygon's own.
pub fn find_suspects(shape: Boundary) -> List<Wall> {
  overlapping_walls(walls_of(shape), reach_in_tolerances * shape.tolerance)
}

// Returns the seams that some link may go along. Where holes adjoin, no link passes most suspects.
pub fn seams_under(
  links: Links,
  strokes: Strokes,
  suspects: [Wall],
  shape: Boundary,
) -> List<Contact> {
  proved require links.fits(strokes), strokes.is_on(shape)

  if suspects.is_empty() { return [] }
  passed = links.edges_passed(shape, strokes)
  seams_on(suspects.filter(wall => passed.has((wall.ring, wall.index))), shape)
}

// Returns a place on each seam, which any link along it has to pass. A seam's ends aren't returned,
// since other links may end there.
fn seams_on(suspects: [Wall], shape: Boundary) -> List<Contact> {
  reach = reach_in_tolerances * shape.tolerance
  var probes = List<Probe>()
  for _, (wall, cuts) in cuts_in(Walls(suspects, shape.tolerance), shape, reach) {
    probes.append(probes_of(wall, cuts.sorted(), reach, shape.tolerance))
  }

  on_left = are_in_shape(probes.map(probe => probe.left), shape)
  on_right = are_in_shape(probes.map(probe => probe.right), shape)
  var seams = List<Contact>()
  for index, probe in probes {
    if not on_left[index] and not on_right[index] { seams.push(probe.place) }
  }

  seams
}

// Returns each suspect, with the fractions of its length at which an edge comes within reach of it
// or leaves. A wall is within reach of itself, so those include 0 and 1.
fn cuts_in(suspects: Walls, shape: Boundary, reach: F64) -> Map<(Size, Size), (Wall, List<F64>)> {
  var cuts = Map<(Size, Size), (Wall, List<F64>)>()
  for other in walls_of(shape) {
    for wall in suspects.near(other.edge, reach) {
      (from, to) = stretch_near(wall.edge, other.edge, reach) else continue
      cuts.get_or_insert((wall.ring, wall.index), (wall, [])).1.extend([from, to])
    }
  }

  cuts
}

// Returns one for each stretch between two cuts, but not for the short one around a crossing, where
// rounding would decide what's beside it.
fn probes_of(wall: Wall, cuts: [F64], reach: F64, tolerance: F64) -> List<Probe> {
  (start, end) = wall.edge
  length = distance(start, end)
  aside = (end - start).perpendicular() * (tolerance / length)

  var probes = List<Probe>()
  for at in 1..cuts.size {
    (from, to) = (cuts[at - 1], cuts[at])
    if (to - from) * length <= shortest_overlap_in_reaches * reach { continue }

    fraction = from + (to - from) * probe_share
    on_wall = start.mix(end, fraction)
    place = Contact { ring: wall.ring, edge: wall.index, from: fraction, to: fraction }
    probes.push(Probe { place, left: on_wall + aside, right: on_wall - aside })
  }

  probes
}
