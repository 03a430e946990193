// Gathers obstacles into one list of edges, and merges them on the way where they're piled up.
//
// A thousand obstacles in one place cross each other a million times, though their union is no more
// intricate than they are. Merging neighbors first leaves out most of the edges before they meet.

import ./box_tree { Bounds, in_curve_order }
import ./geometry { Edge }
import ./regions { region_inside }

// A pile is merged once the boxes of its obstacles would cover its own box this many times. That
// only affects the speed.
const deepest_pile = 4.0

data Pile { edges: List<Edge>, bounds: Bounds, covered: F64 }

// Each obstacle is some loops whose winding number is positive inside it, and 0 elsewhere. So is
// the result, for their union.
pub fn gathered(take obstacles: List<List<Edge>>, tolerance: F64) -> List<Edge> {
  boxes = obstacles.map(edges => Bounds.around(edges.map(edge => edge.0)))
  var piles = List<Pile>()
  for index in in_curve_order(boxes.map(bounds => bounds.center())) {
    if obstacles[index].is_empty() { continue }
    piles.push(Pile {
      edges: obstacles[index].take(),
      bounds: boxes[index],
      covered: boxes[index].area(),
    })
  }

  while piles.size > 1 {
    decreases piles.size

    piles = in_pairs(piles, tolerance)
  }

  piles.flat_map(pile => pile.edges)
}

fn in_pairs(take piles: List<Pile>, tolerance: F64) -> List<Pile> {
  claim result.size == ((old piles).size + 1) / 2

  var paired = List<Pile>()
  for index, pile in take piles {
    if index % 2 == 0 { paired.push(pile) } else { paired[index / 2].add(pile, tolerance) }
  }

  paired
}

fn Pile.add(edit self, take other: Pile, tolerance: F64) {
  @bounds = @bounds.union(other.bounds)
  @covered += other.covered
  @edges.append(other.edges)
  if @covered > deepest_pile * @bounds.area() {
    @edges = region_inside(@edges, :positive, tolerance)
    @covered = @bounds.area()
  }
}
