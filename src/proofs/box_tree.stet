// The terms and lemmas about a tree's shape, which its searches rely on.

part of box_tree

spec fn BoxTree.has_node(self, node: Node) -> Bool {
  node.level < @levels.size and node.index < @levels[node.level].size
}

spec fn BoxTree.is_in_use(self, node: Node) -> Bool {
  @has_node(node) and @levels[node.level][node.index] is not none
}

spec fn is_level_over(parents: [Bounds?], children: [Bounds?]) -> Bool {
  children.size > 1
    and parents.size == (children.size + 1) / 2
    and every parent in 0..parents.size {
      (parents[parent] is not none) == has_children(children, parent)
    }
}

spec fn has_children(level: [Bounds?], parent: Int) -> Bool {
  level.get(2 * parent) is some(some(_)) or level.get(2 * parent + 1) is some(some(_))
}

spec fn undoes(back: [Size], forth: [Size]) -> Bool {
  every index, each in forth { each < back.size and back[each] == index }
}

// The most boxes that a search can look at, from one on this level down.
spec fn most_nodes_from(level: Int) -> Int {
  claim result > 0

  if level <= 0 { 1 } else { 1 + 2 * most_nodes_from(level - 1) }
}

spec fn most_nodes_under(nodes: [Node]) -> Int { nodes.sum(node => most_nodes_from(node.level)) }

proof fn levels_halve(tree: BoxTree, level: Int) {
  spec top = tree.levels.size - 1

  require 0 <= level < top
  decreases top - level

  claim most_nodes_from(top - level) + 5 <= 4 * tree.levels[level].size

  if level + 1 < top { levels_halve(tree, level + 1) }
}

proof fn items_are_under_each_level(tree: BoxTree, level: Int) {
  require 0 <= level < tree.levels.size
  claim tree.items_left() == 0 or any bounds in tree.levels[level] { bounds is not none }

  if level > 0 { items_are_under_each_level(tree, level - 1) }
}
