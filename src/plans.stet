// Decides how the pen gets through one layer of a polygon's strokes: which links it may use, the
// cells that those make, and its routes.

import ./area { Area }
import ./boundary { EdgeStretch, Shape }
import ./cells { find_cells }
import ./contacts { find_contacts }
import ./links { Links }
import ./routes { Route, can_follow, is_linked, plan_routes, times_in }
import ./seams { find_suspects, seams_under }
import ./strokes { Strokes }

pub data Plan { links: Links, cells: List<Size>, routes: List<Route> }

// What could lead a link out of the area, as it follows a polygon's own rings. It's the same for
// every layer.
pub type Hazards {
  shape: read Shape,
  contacts: List<EdgeStretch>,
  // The edges that may have seams. Finding the seams costs more, so that's only done under links.
  suspects: Set<(Size, Size)>,
}

// Returns none if every link is safe, as it is along the loops that a margin leaves.
pub fn Hazards.of(area: Area) -> Hazards? {
  if area.is_inset() { return none }
  shape = area.shape
  Hazards { shape, contacts: find_contacts(shape.boundary), suspects: find_suspects(shape) }
}

pub fn Plan.of(strokes: Strokes, hazards: Hazards?) -> Plan {
  proved require if hazards is some(found) { found.are_for(strokes) }
  claim result.covers(strokes)

  found = hazards else return Plan.avoiding([], strokes)
  draft = Plan.avoiding(found.contacts, strokes)
  seams = seams_under(draft.links, strokes, found.suspects, found.shape.boundary)
  if seams.is_empty() { return draft }

  links = Links.of(strokes, seams + found.contacts)
  cells = find_cells(strokes, links)

  // Losing a link can mislead the search for routes, even if it wouldn't have used that link. So
  // the draft's routes are kept if they need no seam.
  routes = if draft.routes.all(route => can_follow(route, strokes, links)) {
    draft.routes
  } else {
    plan_routes(strokes, links, cells)
  }

  Plan { links, cells, routes }
}

fn Plan.avoiding(barriers: [EdgeStretch], strokes: Strokes) -> Plan {
  claim result.covers(strokes)

  links = Links.of(strokes, barriers)
  cells = find_cells(strokes, links)
  routes = plan_routes(strokes, links, cells)
  Plan { links, cells, routes }
}

pub spec fn Hazards.are_for(self, strokes: Strokes) -> Bool { strokes.is_on(@shape.boundary) }

// Every stroke has a cell and is in exactly one route, and the routes only use the plan's links.
pub spec fn Plan.covers(self, strokes: Strokes) -> Bool {
  @links.fits(strokes)
    and @cells.size == strokes.count()
    and (every stroke in 0..strokes.count() { @routes.sum(route => times_in(route, stroke)) == 1 })
    and every route in @routes { route.size > 0 and is_linked(route, strokes, @links) }
}
