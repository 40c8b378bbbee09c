// The tree's claims say that each split is clean. These lemmas go from there to all of the leaves.

part of tree

// A point of the root is in exactly one leaf, and a point outside the root is in no box at all.
internal proof fn leaves_cover_the_root(tree: Tree, point: List<F64>) {
  claim if tree.nodes[0].region.contains(point) {
    any node in tree.nodes { node.is_leaf() and node.region.contains(point) }
  } else {
    every node in tree.nodes { not node.region.contains(point) }
  }

  claim every i, first in tree.nodes {
    every j, second in tree.nodes {
      if first.is_leaf()
          and first.region.contains(point)
          and second.is_leaf()
          and second.region.contains(point) {
        i == j
      }
    }
  }

  descent_finds_a_leaf(tree, 0, point)
  prove every at, node in tree.nodes {
    if node.region.contains(point) {
      tree.nodes[0].region.contains(point) and descend(tree, at, point) == descend(tree, 0, point)
    }
  } by {
    descents_agree(tree, at, point)
  }
}

// Goes down from a box to a leaf, by the half that has the point.
spec fn descend(tree: Tree, at: Int, point: List<F64>) -> Int {
  decreases tree.nodes.size - at

  node = tree.nodes.get(at) else return at
  (lower, upper) = node.children else return at
  descend(tree, if tree.nodes[lower].region.contains(point) { lower } else { upper }, point)
}

proof fn descent_finds_a_leaf(tree: Tree, at: Int, point: List<F64>) {
  require 0 <= at < tree.nodes.size
  decreases tree.nodes.size - at
  claim tree.nodes.get(descend(tree, at, point)) is some(leaf)
    and leaf.is_leaf()
    and leaf.region.contains(point) == tree.nodes[at].region.contains(point)

  if tree.nodes[at].children is some((lower, upper)) {
    descent_finds_a_leaf(tree, lower, point)
    descent_finds_a_leaf(tree, upper, point)
  }
}

// Every box that has the point is on the way down from the root.
proof fn descents_agree(tree: Tree, at: Int, point: List<F64>) {
  require 0 <= at < tree.nodes.size and tree.nodes[at].region.contains(point)
  decreases at
  claim tree.nodes[0].region.contains(point)
  claim descend(tree, at, point) == descend(tree, 0, point)

  if tree.nodes[at].parent is some(parent) { descents_agree(tree, parent, point) }
}
