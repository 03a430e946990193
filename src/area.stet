// Finds the edge of the area that a polygon leaves to fill, as loops that don't cross.

import ./boundary { Boundary, Ring, outline_index }
import ./geometry { edges_around }
import ./loops { loops_of }
import ./regions { Region, region_inside }

// Each loop has the area on its left.
pub fn loops_around(shape: Boundary) -> List<Ring> {
  tolerance = shape.tolerance
  var edges = Region()
  for index, ring in shape.rings {
    region = region_inside(edges_around(ring.corners), :odd, tolerance)
    edges.append(
      if index == outline_index { region } else { region.map(((from, to)) => (to, from)) }
    )
  }

  loops_of(region_inside(edges, :positive, tolerance), tolerance)
}
