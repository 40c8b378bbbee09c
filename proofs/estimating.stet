// Why the remembered estimates are the boxes' optimistic ones.

part of optimism

// Only a box that holds the changed one may be out of date.
spec fn Estimates.are_current_except_around(self, tree: Tree, changed: Int) -> Bool {
  @fits(tree) and every at in 0..tree.nodes.size {
    @is_current(tree, at) or is_inside(tree.nodes, changed, at)
  }
}

proof fn estimate_is_optimistic(estimates: Estimates, tree: Tree, at: Size) {
  require estimates.are_current(tree) and at < tree.nodes.size
  decreases tree.nodes.size - at
  claim identical(
    estimates.of_boxes[at].value(average_around(tree, at)),
    optimistic(tree, at, estimates.age),
  )

  claim if tree.nodes[at].total.trials > 0 and tree.nodes[at].total.results == 0 {
    estimates.of_boxes[at] is :borrowing(allowances)
      and identical(allowances, limiting_allowances(tree, at, estimates.age))
  }

  prove estimates.is_current(tree, at)

  if tree.nodes[at].children is some((lower, upper)) {
    prove estimates.is_current(tree, lower) and estimates.is_current(tree, upper)
    prove tree.nodes[at].total.results
      >= tree.nodes[lower].total.results + tree.nodes[upper].total.results
    estimate_is_optimistic(estimates, tree, lower)
    estimate_is_optimistic(estimates, tree, upper)
  }
}

// An estimate only depends on its own box and that box's children.
proof fn only_outer_boxes_go_stale(
  stale: Estimates,
  before: Tree,
  grown: Estimates,
  after: Tree,
  changed: Size,
) {
  require stale.are_current(before) and changed < before.nodes.size
  require differs_only_around(before.nodes, after.nodes, changed)
    and after.has_set_own(before, changed, after.nodes[changed].own)
  require grown.age == stale.age and grown.fits(after)
  require every at, estimate in grown.of_boxes {
    identical(estimate, stale.of_boxes.get(at) else Estimate.untried)
  }

  claim grown.are_current_except_around(after, changed)

  prove every at in 0..after.nodes.size {
    grown.is_current(after, at) or is_inside(after.nodes, changed, at)
  } by {
    if at < before.nodes.size {
      prove stale.is_current(before, at)

      // A split gives no box another parent, so the same boxes hold the changed one.
      growth_keeps_boxes_inside(before, after, changed, at)
    }
  }
}

proof fn growth_keeps_boxes_inside(before: Tree, after: Tree, inner: Size, outer: Int) {
  require inner < before.nodes.size <= after.nodes.size
  require every at, node in before.nodes { node.parent == after.nodes[at].parent }
  decreases inner
  claim is_inside(after.nodes, inner, outer) == is_inside(before.nodes, inner, outer)

  if before.nodes[inner].parent is some(parent) {
    growth_keeps_boxes_inside(before, after, parent, outer)
  }
}

// Comparing allowances, and not whole scores, could round differently. That only comes up with
// `look_ahead`, since otherwise a box with no results has no halves.
internal proof fn estimates_follow_the_rule(tree: Tree, at: Size, age: Int) {
  require at < tree.nodes.size and tree.nodes[at].total.trials > 0
  require not tree.options.look_ahead or tree.nodes[at].total.results > 0

  spec node = tree.nodes[at]
  spec average = node.total.average else average_around(tree, at)
  spec score = allowances_of(tree, at, age).added_to(average)
  claim identical(optimistic(tree, at, age), match node.halves_if_full() {
    some((lower, upper)) =>
      min(score, max(optimistic(tree, lower, age), optimistic(tree, upper, age)))
    none => score
  })
}
