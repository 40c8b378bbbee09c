// Each box's counts include its children's. These lemmas go from there to the whole tree.

part of tree

// So a limit on the root's trials is a limit on every count.
internal proof fn the_root_has_the_most_trials(tree: Tree) {
  claim every node in tree.nodes {
    node.own.trials <= node.total.trials <= tree.nodes[0].total.trials
  }

  prove every at, node in tree.nodes {
    node.own.trials <= node.total.trials <= tree.nodes[0].total.trials
  } by {
    is_counted_in_the_root(tree, at)
  }
}

proof fn is_counted_in_the_root(tree: Tree, at: Int) {
  require 0 <= at < tree.nodes.size
  decreases at
  claim tree.nodes[at].own.trials <= tree.nodes[at].total.trials <= tree.nodes[0].total.trials

  if tree.nodes[at].parent is some(parent) { is_counted_in_the_root(tree, parent) }
}
