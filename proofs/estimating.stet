// Why the remembered ceilings give each box its optimistic estimate.

part of optimism

// Only a split box that holds the changed one may be out of date.
spec fn Estimates.are_current_except_around(self, tree: Tree, changed: Int) -> Bool {
  @fits(tree) and every at, node in tree.nodes {
    @is_current(tree, at) or (not node.is_leaf() and is_inside(tree.nodes, changed, at))
  }
}

proof fn estimate_is_optimistic(estimates: Estimates, tree: Tree, at: Size) {
  require estimates.are_current(tree) and 0 < at < tree.nodes.size
  decreases tree.nodes.size - at
  claim identical(estimates.estimate(tree, at), optimistic(tree, at, estimates.age))

  if tree.nodes[at].children is some((lower, upper)) {
    estimate_is_optimistic(estimates, tree, lower)
    estimate_is_optimistic(estimates, tree, upper)
  }
}

// A ceiling only depends on its own box and that box's children.
proof fn only_outer_boxes_go_stale(
  stale: Estimates,
  before: Tree,
  grown: Estimates,
  after: Tree,
  changed: Size,
) {
  require stale.are_current(before) and changed < before.nodes.size
  require differs_only_around(before.nodes, after.nodes, changed)
    and identical(before.options, after.options)
  require every at, node in before.nodes { node.is_leaf() or not after.nodes[at].is_leaf() }
  require grown.age == stale.age and grown.fits(after)
  require every at, ceiling in grown.ceilings {
    identical(ceiling, stale.ceilings.get(at) else F64.infinity())
  }

  claim grown.are_current_except_around(after, changed)

  prove every at, node in after.nodes {
    grown.is_current(after, at) or (not node.is_leaf() and is_inside(after.nodes, changed, at))
  } by {
    if at < before.nodes.size {
      prove stale.is_current(before, at)
      growth_keeps_boxes_inside(before, after, changed, at)
      if before.nodes[at].children is some((lower, upper))
          and not is_inside(before.nodes, changed, at) {
        a_parent_holds_its_childs_boxes(before, changed, lower, at)
        a_parent_holds_its_childs_boxes(before, changed, upper, at)
        prove identical(score(before, lower, stale.age), score(after, lower, stale.age))
        prove identical(score(before, upper, stale.age), score(after, upper, stale.age))
      }
    }
  }
}

proof fn growth_keeps_boxes_inside(before: Tree, after: Tree, inner: Size, outer: Int) {
  require inner < before.nodes.size <= after.nodes.size
  require every at, node in before.nodes { node.parent == after.nodes[at].parent }
  decreases inner
  claim is_inside(after.nodes, inner, outer) == is_inside(before.nodes, inner, outer)

  if before.nodes[inner].parent is some(parent) {
    growth_keeps_boxes_inside(before, after, parent, outer)
  }
}

proof fn a_parent_holds_its_childs_boxes(tree: Tree, inner: Size, child: Size, parent: Int) {
  require inner < tree.nodes.size and child < tree.nodes.size and tree.nodes[child].parent == parent
  decreases inner
  claim if is_inside(tree.nodes, inner, child) { is_inside(tree.nodes, inner, parent) }

  if tree.nodes[inner].parent is some(outer) {
    a_parent_holds_its_childs_boxes(tree, outer, child, parent)
  }
}
