// An index of boxes, for finding those that are near a place without looking at them all.

import ./geometry { Point, point }

pub data Bounds { low: Point, high: Point }

// The boxes are lined up along a Hilbert curve, so that neighbors in the list are neighbors in the
// plane, and make up level 0. Box i of each higher level holds boxes 2i and 2i + 1 of the one
// below, and the top level has just one. An item is a box's index in the list that the tree was
// made from.
pub type BoxTree {
  levels: List<List<Bounds>>,
  // The item that each box of level 0 is for, and the other way around.
  items: List<Size>,
  leaves: List<Size>,
}

data Node { level: Size, index: Size }

// The curve passes through a square of this many cells on a side.
const curve_width = 1 << 30

// If there are no points, this is a box that overlaps nothing.
pub fn Bounds.around(points: [Point]) -> Bounds {
  far = point(F64.infinity(), F64.infinity())
  var bounds = Bounds { low: far, high: -far }
  for each in points { bounds = bounds.union(Bounds { low: each, high: each }) }
  bounds
}

pub fn Bounds.grown(self, margin: F64) -> Bounds {
  Bounds { low: @low - point(margin, margin), high: @high + point(margin, margin) }
}

fn Bounds.union(self, other: Bounds) -> Bounds {
  Bounds { low: @low.min(other.low), high: @high.max(other.high) }
}

fn Bounds.center(self) -> Point { (@low + @high) * 0.5 }

fn Bounds.overlaps(self, other: Bounds) -> Bool {
  @low.x <= other.high.x
    and other.low.x <= @high.x
    and @low.y <= other.high.y
    and other.low.y <= @high.y
}

// This is infinite for a box around no points.
fn Bounds.squared_distance(self, place: Point) -> F64 {
  (@low - place).max(place - @high).max(point(0.0, 0.0)).length_squared()
}

pub fn BoxTree.new(boxes: [Bounds]) -> BoxTree {
  items = in_curve_order(boxes.map(bounds => bounds.center()))
  var levels = List<List<Bounds>>(), level = items.map(item => boxes[item])
  while level.size > 1 {
    parents = List.filled_by(level.size.ceil_div(2), index => around_children(level, index))
    levels.push(replace(edit level, parents))
  }

  levels.push(level)

  var leaves = List<Size>.filled(items.size, 0)
  for leaf, item in items { leaves[item] = leaf }
  BoxTree { levels, items, leaves }
}

// Returns the items whose boxes overlap or touch this one, in no particular order.
pub fn BoxTree.overlapping(self, bounds: Bounds) -> List<Size> {
  var found = List<Size>(), waiting = @root()
  while waiting.pop() is some(node) {
    if not @bounds(node).overlaps(bounds) { continue }
    if node.level == 0 {
      found.push(@items[node.index])
    } else {
      @push_children(node, edit waiting)
    }
  }

  found
}

// Returns the item whose box is nearest to a place, or none if they've all been removed.
pub fn BoxTree.nearest(self, place: Point) -> Size? {
  var best: Size? = none, best_distance = F64.infinity(), waiting = @root()
  while waiting.pop() is some(node) {
    distance = @bounds(node).squared_distance(place)
    if distance >= best_distance { continue }
    if node.level == 0 {
      (best, best_distance) = (@items[node.index], distance)
    } else {
      // Looking in the nearer child first often rules out the other.
      first = waiting.size
      @push_children(node, edit waiting)
      waiting[first..].sort_by(child => -@bounds(child).squared_distance(place))
    }
  }

  best
}

// The boxes above the item shrink, so that later searches don't look where it was.
pub fn BoxTree.remove(edit self, item: Size) {
  var index = @leaves[item]
  @levels[0][index] = Bounds.around([])
  for level in 1..@levels.size {
    index /= 2
    @levels[level][index] = around_children(@levels[level - 1], index)
  }
}

fn BoxTree.bounds(self, node: Node) -> Bounds { @levels[node.level][node.index] }

// The list is empty if the tree is.
fn BoxTree.root(self) -> List<Node> {
  if @items.is_empty() { [] } else { [Node { level: @levels.size - 1, index: 0 }] }
}

fn BoxTree.push_children(self, parent: Node, edit nodes: List<Node>) {
  level = parent.level - 1
  for index in 2 * parent.index..min(2 * parent.index + 2, @levels[level].size) {
    nodes.push(Node { level, index })
  }
}

fn around_children(level: [Bounds], parent: Size) -> Bounds {
  first = level[2 * parent]
  if level.get(2 * parent + 1) is some(second) { first.union(second) } else { first }
}

// Returns the indexes of the points, in the order that a Hilbert curve passes them.
fn in_curve_order(points: [Point]) -> List<Size> {
  extent = Bounds.around(points)
  width = max((extent.high - extent.low).max_abs_component(), F64.smallest_normal())
  keys = points.map(each => {
    cell = (each - extent.low).map(offset => offset / width * F64(curve_width))
    place_on_curve(
      cell.x.to_int_clamped(0, curve_width - 1),
      cell.y.to_int_clamped(0, curve_width - 1),
    )
  })

  var order = List<Size>.filled_by(points.size, index => index)
  order.sort_by_int(index => keys[index])
  order
}

// Each pass picks one of four quadrants, and turns it to face the way that the whole square did.
fn place_on_curve(column: Int, row: Int) -> Int {
  var x = column, y = row, half = curve_width / 2, place = 0
  while half > 0 {
    is_right = (x & half) != 0
    is_upper = (y & half) != 0
    place = 4 * place + ((3 * Int(is_right)) ^ Int(is_upper))
    if not is_upper {
      (x, y) = if is_right { (~y, ~x) } else { (y, x) }
    }

    half /= 2
  }

  place
}
