// An index of boxes, for finding those that are near a place without looking at them all.

part proofs/box_tree

import ./geometry { Edge, Point, point }

pub data Bounds { low: Point, high: Point }

// The boxes are lined up along a Hilbert curve, so that neighbors in the list are neighbors in the
// plane, and make up level 0. Box i of each higher level holds boxes 2i and 2i + 1 of the one
// below, and the top level has just one. An item is a box's index in the list that the tree was
// made from.
pub type BoxTree {
  // A box is none once all the items under it have been removed.
  levels: List<List<Bounds?>>,
  // The item that each box of level 0 is for, and the other way around.
  items: List<Size>,
  leaves: List<Size>,
}
  claim @levels.size > 0 and @levels[0].size == @items.size and @levels[@levels.size - 1].size <= 1
  claim every level in 1..@levels.size { is_level_over(@levels[level], @levels[level - 1]) }
  claim @leaves.size == @items.size and undoes(@leaves, @items) and undoes(@items, @leaves)

data Node { level: Size, index: Size }

// The curve passes through a square of this many cells on a side.
const curve_width = 1 << 30

// If there are no points, this is a box that overlaps nothing.
pub fn Bounds.around(points: [Point]) -> Bounds {
  far = point(F64.infinity(), F64.infinity())
  var bounds = Bounds { low: far, high: -far }
  for each in points { bounds = bounds.union(Bounds { low: each, high: each }) }
  bounds
}

pub fn Bounds.around_edge(edge: Edge) -> Bounds {
  Bounds { low: edge.0.min(edge.1), high: edge.0.max(edge.1) }
}

pub fn Bounds.grown(self, padding: F64) -> Bounds {
  Bounds { low: @low - point(padding, padding), high: @high + point(padding, padding) }
}

pub fn Bounds.union(self, other: Bounds) -> Bounds {
  Bounds { low: @low.min(other.low), high: @high.max(other.high) }
}

pub fn Bounds.center(self) -> Point { (@low + @high) * 0.5 }

pub fn Bounds.area(self) -> F64 { (@high.x - @low.x) * (@high.y - @low.y) }

pub fn Bounds.overlaps(self, other: Bounds) -> Bool {
  @low.x <= other.high.x
    and other.low.x <= @high.x
    and @low.y <= other.high.y
    and other.low.y <= @high.y
}

fn Bounds.squared_distance(self, place: Point) -> F64 {
  (@low - place).max(place - @high).max(point(0.0, 0.0)).length_squared()
}

pub fn BoxTree.new(boxes: [Bounds]) -> BoxTree {
  claim result.items_left() == boxes.size
  claim result.size() == boxes.size and every item in 0..boxes.size { result.has(item) }

  items = in_curve_order(boxes.map(bounds => bounds.center()))
  var levels = List<List<Bounds?>>()
  var level = List<Bounds?>.filled_by(items.size, leaf => boxes[items[leaf]])
  spec bottom = level
  while level.size > 1 {
    invariant if levels.is_empty() {
      identical(level, bottom)
    } else {
      identical(levels[0], bottom) and is_level_over(level, levels[levels.size - 1])
    }

    invariant every each in 1..levels.size { is_level_over(levels[each], levels[each - 1]) }

    parents = List.filled_by(level.size.ceil_div(2), index => around_children(level, index))
    levels.push(replace(edit level, parents))
  }

  levels.push(level)

  var leaves = List<Size>.filled(items.size, 0)
  for leaf, item in items {
    invariant leaves.size == items.size and every done in 0..leaf { leaves[items[done]] == done }

    leaves[item] = leaf
  }

  BoxTree { levels, items, leaves }
}

// Returns the items whose boxes overlap or touch this one, in no particular order.
pub fn BoxTree.overlapping(self, bounds: Bounds) -> List<Size> {
  claim every item in result { item < @size() }

  var found = List<Size>(), waiting = @root()
  for step in 0..@longest_search() {
    invariant every each in waiting { @has_node(each) }
    invariant most_nodes_under(waiting) <= @longest_search() - step

    node = waiting.pop() else break
    held = @bounds(node) else continue
    if not held.overlaps(bounds) { continue }
    if node.level == 0 {
      found.push(@items[node.index])
    } else {
      @push_children(node, edit waiting)
    }
  }

  // The limit on steps never cuts a search short.
  prove waiting.is_empty()
  found
}

// Returns the item whose box is nearest to a place, or none if they've all been removed.
pub fn BoxTree.nearest(self, place: Point) -> Size? {
  claim if result is some(item) { @has(item) } else { @items_left() == 0 }

  var best: Size? = none, best_distance = F64.infinity(), waiting = @root()
  proof items_are_under_each_level(self, @levels.size - 1)
  for step in 0..@longest_search() {
    invariant every each in waiting { @has_node(each) }
    invariant if best is some(item) {
      @has(item)
    } else {
      @items_left() == 0 or waiting.count(each => @is_in_use(each)) > 0
    }

    invariant most_nodes_under(waiting) <= @longest_search() - step

    node = waiting.pop() else break
    if @bounds(node) is none { continue }
    distance = @squared_distance(node, place)
    if best is not none and distance >= best_distance { continue }
    if node.level == 0 {
      (best, best_distance) = (@items[node.index], distance)
    } else {
      // Looking in the nearer child first often rules out the other.
      first = waiting.size
      @push_children(node, edit waiting)
      if waiting.size == first + 2
          and @squared_distance(waiting[first], place)
            < @squared_distance(waiting[first + 1], place) {
        waiting.swap(first, first + 1)
      }
    }
  }

  // The limit on steps never cuts a search short.
  prove waiting.is_empty()
  best
}

// The boxes above the item shrink, so that later searches don't look where it was.
pub fn BoxTree.remove(edit self, item: Size) {
  proved require item < @size()
  claim @size() == (old self).size()
  claim @items_left() == (old self).items_left() - Int((old self).has(item))
  claim every each in 0..@size() { @has(each) == (each != item and (old self).has(each)) }

  var index = @leaves[item]
  @levels[0][index] = none
  for level in 1..@levels.size {
    invariant every each in 1..@levels.size {
      every parent in 0..@levels[each].size {
        (each == level and parent == index / 2)
          or (@levels[each][parent] is not none) == has_children(@levels[each - 1], parent)
      }
    }

    index /= 2
    @levels[level][index] = around_children(@levels[level - 1], index)
  }
}

fn BoxTree.bounds(self, node: Node) -> Bounds? {
  proved require @has_node(node)

  @levels[node.level][node.index]
}

fn BoxTree.squared_distance(self, node: Node, place: Point) -> F64 {
  proved require @has_node(node)

  if @bounds(node) is some(bounds) { bounds.squared_distance(place) } else { F64.infinity() }
}

// A search looks at each box at most once, and the tree has fewer boxes than this.
fn BoxTree.longest_search(self) -> Int {
  claim @items.is_empty() or most_nodes_from(@levels.size - 1) <= result

  proof if @levels.size > 1 { levels_halve(self, 0) }
  4 * @items.size
}

// The list is empty if the tree is.
fn BoxTree.root(self) -> List<Node> {
  top = @levels.size - 1
  if @levels[top].is_empty() { [] } else { [Node { level: top, index: 0 }] }
}

fn BoxTree.push_children(self, parent: Node, edit nodes: List<Node>) {
  proved require @has_node(parent), parent.level > 0

  level = parent.level - 1
  nodes.push(Node { level, index: 2 * parent.index })
  if 2 * parent.index + 1 < @levels[level].size {
    nodes.push(Node { level, index: 2 * parent.index + 1 })
  }
}

fn around_children(level: [Bounds?], parent: Size) -> Bounds? {
  proved require 2 * parent < level.size
  claim (result is not none) == has_children(level, parent)

  first = level[2 * parent]
  second = level.get(2 * parent + 1) else return first
  if first is some(a) and second is some(b) { a.union(b) } else { first else second }
}

// Returns the indexes of the points, in the order that a Hilbert curve passes them.
pub fn in_curve_order(points: [Point]) -> List<Size> {
  claim result.size == points.size and every index in result { index < points.size }
  claim every later in 0..result.size {
    every earlier in 0..later { result[earlier] != result[later] }
  }

  claim every index in 0..points.size {
    any each in result { each == index }
  }

  extent = Bounds.around(points)
  width = max((extent.high - extent.low).max_abs_component(), F64.smallest_normal())
  keys = points.map(each => {
    cell = (each - extent.low).map(offset => offset / width * F64(curve_width))
    place_on_curve(
      cell.x.to_int_clamped(0, curve_width - 1),
      cell.y.to_int_clamped(0, curve_width - 1),
    )
  })

  var order = List<Size>.filled_by(points.size, index => index)
  order.sort_by_int(index => keys[index])
  order
}

// Each pass picks one of four quadrants, and turns it to face the way that the whole square did.
fn place_on_curve(column: Int, row: Int) -> Int {
  var x = column, y = row, half = curve_width / 2, place = 0
  while half > 0 {
    is_right = (x & half) != 0
    is_upper = (y & half) != 0
    place = 4 * place + ((3 * Int(is_right)) ^ Int(is_upper))
    if not is_upper {
      (x, y) = if is_right { (~y, ~x) } else { (y, x) }
    }

    half /= 2
  }

  place
}

// The number of items, including those that have been removed.
pub spec fn BoxTree.size(self) -> Int { @items.size }

pub spec fn BoxTree.items_left(self) -> Int {
  claim if result == 0 {
    every item in 0..@size() { not @has(item) }
  }

  @levels[0].count(bounds => bounds is not none)
}

pub spec fn BoxTree.has(self, item: Int) -> Bool {
  opaque

  claim if result { 0 <= item < @size() }

  0 <= item < @size() and @levels[0][@leaves[item]] is not none
}
