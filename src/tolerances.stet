// The distances that the stages allow for rounding, as multiples of a boundary's tolerance.

// How near two edges have to come to be in contact, or to lie along each other. The strokes are
// found as if each corner had moved by up to the tolerance, so two rings may seem to swap sides
// anywhere within twice that. This leaves as much again for rounding.
pub const reach_in_tolerances = 4.0

// How much of each end of a long contact blocks links. A contact goes one reach past the corner
// where its rings part, so this covers that corner with a reach on either side.
pub const contact_end_in_tolerances = 2.0 * reach_in_tolerances

// A longer contact has its middle left out. Two ends' worth would keep the ends apart, and with
// four, the middle is at least as long as both.
pub const long_contact_in_tolerances = 4.0 * contact_end_in_tolerances

// A shorter stretch with no area beside it is just the tip of a sharp corner. Edges that meet at a
// quarter of a degree stay within reach for about this long. Links along the edge and straight ones
// both go by it, and so does the search for edges that lie along each other.
pub const shortest_seam_in_tolerances = 1000.0

// Untangling merges corners that are this close along both axes. With corners over the square root
// of 2 tolerances apart, bending an edge to a corner that's within one tolerance always makes two
// shorter edges. So such cuts can't undo each other.
pub const corner_gap_in_tolerances = 1.5

// A margin is handled in four ways, by its size in tolerances:
//
//     Up to   The area is                   A straight link is checked against
//     4.5     the whole shape               the area's edge
//     8       the shape, less the ribbons   the area's edge
//     1,000   the shape, less the ribbons   its distance from the shape's edges
//     any     the gaps between the ribbons  its distance from the shape's edges

// Merging corners can move an edge and its ribbon by the diagonal of the corner gap each, which is
// 4.24 in all. So the edge could poke out of a narrower ribbon, and leave a sliver of area.
pub const lost_margin_in_tolerances = 4.5

// The area's edge may be about this much nearer than the margin, and so may the ends of a step.
pub const margin_shortfall_in_tolerances = 4.0

// A step has to keep the margin less the shortfall. Unless that's more than the shortfall again,
// keeping it doesn't show that the step stays in the shape.
pub const unmeasurable_margin_in_tolerances = 2.0 * margin_shortfall_in_tolerances

// Rounding could break a narrow ribbon, so that it no longer parts the inside from the outside.
// This only has to be far wider than a lost margin, and isn't related to the shortest seam.
pub const thin_margin_in_tolerances = 1000.0

// How far off its stroke a straight link's anchor is. The stroke, and a wall that counts as being
// on its other side, may each be a tolerance off their line. This clears both, with one to spare.
pub const anchor_offset_in_tolerances = 3.0

// The walls this near the stroke are checked, so any other is at least the offset from the anchor.
pub const anchor_search_in_tolerances = 2.0 * anchor_offset_in_tolerances
