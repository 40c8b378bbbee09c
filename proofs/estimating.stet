// Why the remembered estimates are the boxes' optimistic ones.

part of optimism

// Only a box that holds the changed one may be out of date.
spec fn Estimates.are_current_except_around(self, tree: Tree, changed: Int) -> Bool {
  @fits(tree) and every at in 0..tree.nodes.size {
    @is_current(tree, at) or is_inside(tree.nodes, changed, at)
  }
}

proof fn estimate_is_optimistic(estimates: Estimates, tree: Tree, at: Size) {
  require estimates.are_current(tree) and at < tree.nodes.size
  decreases tree.nodes.size - at
  claim identical(
    estimates.of_boxes[at].value(average_around(tree, at)),
    optimistic(tree, at, estimates.age),
  )

  if tree.nodes[at].children is some((lower, upper)) {
    estimate_is_optimistic(estimates, tree, lower)
    estimate_is_optimistic(estimates, tree, upper)
  }
}

// An estimate only depends on its own box and that box's children.
proof fn only_outer_boxes_go_stale(
  stale: Estimates,
  before: Tree,
  grown: Estimates,
  after: Tree,
  changed: Size,
) {
  require stale.are_current(before) and changed < before.nodes.size
  require differs_only_around(before.nodes, after.nodes, changed)
    and identical(before.options, after.options)
  require grown.age == stale.age and grown.fits(after)
  require every at, estimate in grown.of_boxes {
    identical(estimate, stale.of_boxes.get(at) else Estimate.untried)
  }

  claim grown.are_current_except_around(after, changed)

  prove every at in 0..after.nodes.size {
    grown.is_current(after, at) or is_inside(after.nodes, changed, at)
  } by {
    if at < before.nodes.size {
      prove stale.is_current(before, at)
      growth_keeps_boxes_inside(before, after, changed, at)
    }
  }
}

proof fn growth_keeps_boxes_inside(before: Tree, after: Tree, inner: Size, outer: Int) {
  require inner < before.nodes.size <= after.nodes.size
  require every at, node in before.nodes { node.parent == after.nodes[at].parent }
  decreases inner
  claim is_inside(after.nodes, inner, outer) == is_inside(before.nodes, inner, outer)

  if before.nodes[inner].parent is some(parent) {
    growth_keeps_boxes_inside(before, after, parent, outer)
  }
}
