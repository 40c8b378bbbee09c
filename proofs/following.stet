// Why the real boxes keep up with the plan, and what's left over is exactly what's held.

part of real

internal proof fn a_change_leaves_one_box_behind(
  real: RealBoxes,
  before: Tree,
  after: Tree,
  changed: Size,
) {
  require real.follows(before) and changed < after.nodes.size
  require after.has_set_own(before, changed, after.nodes[changed].own)
  require after.nodes[changed].own.results >= before.nodes[changed].own.results
  require before.nodes[0].total.trials <= last_id and after.nodes[0].total.trials <= last_id
  claim real.lags_only_at(after, changed)

  has_no_more_than_the_plan(real, before, 0)
}

// A real box's parent is real too, and has been split.
proof fn has_a_real_parent(real: RealBoxes, plan: Tree, there: Size) {
  require real.is_part_of(plan) and there < real.positions.size
  claim if real.positions[there] is some(at) and plan.nodes[there].parent is some(outer) {
    real.tree.nodes[at].parent is some(parent)
      and real.in_plan[parent] == outer
      and not real.tree.nodes[parent].is_leaf()
  }
}

proof fn halves_of_a_leaf_are_planned(real: RealBoxes, plan: Tree, at: Size) {
  require real.is_part_of(plan)
    and real.positions.size == plan.nodes.size
    and at < real.in_plan.size
  claim if real.tree.nodes[at].is_leaf()
      and plan.nodes[real.in_plan[at]].children is some((lower, upper)) {
    real.positions[lower] is none and real.positions[upper] is none
  }

  if plan.nodes[real.in_plan[at]].children is some((lower, upper)) {
    has_a_real_parent(real, plan, lower)
    has_a_real_parent(real, plan, upper)
  }
}

proof fn has_no_more_than_the_plan(real: RealBoxes, plan: Tree, at: Size) {
  require real.is_part_of(plan) and at < real.in_plan.size
  require every other in 0..real.in_plan.size {
    real.is_current(plan, other) or real.is_empty(other)
  }

  decreases real.in_plan.size - at
  claim real.tree.nodes[at].total.trials <= plan.nodes[real.in_plan[at]].total.trials

  prove tree.adds_up(real.tree.nodes, at) and tree.adds_up(plan.nodes, real.in_plan[at])

  if real.tree.nodes[at].children is some((lower, upper)) {
    has_no_more_than_the_plan(real, plan, lower)
    has_no_more_than_the_plan(real, plan, upper)
  }
}

// Each trial in a box of the plan is either in its real box or held.
internal proof fn the_rest_is_held(real: RealBoxes, plan: Tree, there: Size) {
  require real.follows(plan) and there < plan.nodes.size == real.positions.size
  decreases plan.nodes.size - there

  spec all = plan.nodes[there].total
  spec held = real.held_inside(plan, there)
  claim 0 <= held.results <= held.trials
  claim if real.positions[there] is some(at) {
    all.trials == real.tree.nodes[at].total.trials + held.trials
      and all.results == real.tree.nodes[at].total.results + held.results
  } else {
    all.trials == held.trials and all.results == held.results
  }

  prove tree.adds_up(plan.nodes, there) and real.is_part_of(plan)
  if real.positions[there] is some(at) {
    prove tree.adds_up(real.tree.nodes, at) and real.is_current(plan, at)
  }

  if plan.nodes[there].children is some((lower, upper)) {
    has_a_real_parent(real, plan, lower)
    has_a_real_parent(real, plan, upper)
    the_rest_is_held(real, plan, lower)
    the_rest_is_held(real, plan, upper)
  }
}
