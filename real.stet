// The real boxes of a search that looks ahead.
//
// Such a search keeps every trial in its plan, which has both the real and the planned boxes. The
// real ones are also kept here, in a tree of their own that's only split by results. What this tree
// doesn't have yet is held.

part proofs/following

import ./region { Region }
import ./scoring { Options }
import ./tally { last_id }
import ./tree { Tree }

internal type RealBoxes {
  pub readonly tree: Tree,
  // Where each box of the tree is in the plan.
  pub readonly in_plan: List<Size>,
  // Where each box of the plan is in the tree, or none while it's only planned.
  pub readonly positions: List<Size?>,
}
  claim not @tree.options.look_ahead
  claim @in_plan.size == @tree.nodes.size and @in_plan[0] == 0
  claim every at, there in @in_plan { there < @positions.size and @positions[there] == at }
  claim every there, position in @positions {
    if position is some(at) { at < @in_plan.size and @in_plan[at] == there }
  }

internal fn RealBoxes.new(take whole: Region, options: Options) -> RealBoxes {
  proved require options.min_results >= 1 and 0.0 <= options.noise < F64.infinity()
  proved require whole.is_halved_at_most(0)

  RealBoxes {
    tree: Tree.new(whole, Options { ..options, look_ahead: false }),
    in_plan: [0],
    positions: [0],
  }
}

// Catches up with a change to one box's own tally in the plan. If that splits a real box, its
// halves bring their tallies with them, and may be split in turn.
internal fn RealBoxes.catch_up(edit self, plan: Tree, changed: Size) {
  proved require changed < plan.nodes.size and @lags_only_at(plan, changed)
  claim @follows(plan) and @keeps_the_boxes_of(old self)
  claim terminates

  @positions.grow_to(plan.nodes.size, none)
  first = @positions[changed] else return
  var behind: List<Size> = [first]
  while behind.pop() is some(at) {
    decreases @planned_boxes() + behind.size
    invariant @positions.size == plan.nodes.size and @keeps_the_boxes_of(old self)
    invariant @is_part_of(plan) and @has_bounded_counts(plan)
    invariant every other in behind { other < @in_plan.size }
    invariant every other in 0..@in_plan.size {
      @is_current(plan, other) or behind.last() == other or (behind.has(other) and @is_empty(other))
    }

    (lower, upper) = @copy_tally(plan, at) else continue

    // All of the lower half is done before the upper.
    behind.push(upper)
    behind.push(lower)
  }
}

// Gives a real box the tally that it has in the plan. Returns its halves if that splits it.
fn RealBoxes.copy_tally(edit self, plan: Tree, at: Size) -> (Size, Size)? {
  proved require at < @in_plan.size and @positions.size == plan.nodes.size
  proved require @is_part_of(plan) and @has_bounded_counts(plan)
  proved require every other in 0..@in_plan.size {
    other == at or @is_current(plan, other) or @is_empty(other)
  }

  claim @positions.size == plan.nodes.size and @keeps_the_boxes_of(old self)
  claim @is_part_of(plan) and @has_bounded_counts(plan) and @is_current(plan, at)
  claim every other, node in (old @tree).nodes {
    other == at or identical(@tree.nodes[other].own, node.own)
  }

  spec size = old @in_plan.size
  spec planned_boxes = (old self).planned_boxes()
  claim if result is some((lower, upper)) {
    lower == size
      and upper == size + 1
      and @in_plan.size == size + 2
      and @planned_boxes() == planned_boxes - 2
      and @is_empty(lower)
      and @is_empty(upper)
  } else {
    @in_plan.size == size and @planned_boxes() == planned_boxes
  }

  proof tree.the_root_has_the_most_trials(plan)
  proof halves_of_a_leaf_are_planned(self, plan, at)
  planned = plan.nodes[@in_plan[at]]
  prove planned.required_results == @tree.nodes[at].required_results
  was_leaf = @tree.nodes[at].is_leaf()
  @tree.set_own(at, planned.own)
  halves = if was_leaf { @tree.nodes[at].children } else { none }
  if halves is some((lower, upper)) {
    prove planned.own.results >= planned.required_results
    prove planned.region.can_be_halved()
    (planned_lower, planned_upper) = planned.children else panic("a box is full before it's split")
    @in_plan.push(planned_lower)
    @in_plan.push(planned_upper)
    @positions[planned_lower] = lower
    @positions[planned_upper] = upper
  }

  prove @is_part_of(plan)
  proof has_no_more_than_the_plan(self, plan, 0)
  halves
}

// Numbers each box of the plan. A real one has its position, and the planned ones follow in order.
internal fn RealBoxes.numbers(self) -> List<Size> {
  claim result.size == @positions.size
  claim never panics

  var numbers = List<Size>(), next = @tree.nodes.size
  for there, position in @positions {
    invariant numbers.size == there and next <= @tree.nodes.size + there

    numbers.push(position else next)
    if position is none { next += 1 }
  }

  numbers
}

// Each real box is one of the plan's, with the same region and the same tally of its own.
internal spec fn RealBoxes.follows(self, plan: Tree) -> Bool {
  opaque

  @positions.size == plan.nodes.size
    and @is_part_of(plan)
    and every at in 0..@in_plan.size { @is_current(plan, at) }
}

// The same, but that one box's tally in the plan has moved on.
internal spec fn RealBoxes.lags_only_at(self, plan: Tree, changed: Size) -> Bool {
  opaque

  @is_part_of(plan)
    and @has_bounded_counts(plan)
    and every at, there in @in_plan { there == changed or @is_current(plan, at) }
}

// The real boxes are the top of the plan, and have no results that it doesn't.
spec fn RealBoxes.is_part_of(self, plan: Tree) -> Bool {
  @positions.size <= plan.nodes.size
    and identical(plan.options, Options { ..@tree.options, look_ahead: true })
    and every at, node in @tree.nodes {
      planned = plan.nodes[@in_plan[at]]
      identical(node.region, planned.region)
        and node.own.results <= planned.own.results
        and if node.children is some((lower, upper)) {
          planned.children is some((first, second))
            and first == @in_plan[lower]
            and second == @in_plan[upper]
        }
    }
}

spec fn RealBoxes.is_current(self, plan: Tree, at: Int) -> Bool {
  @in_plan.get(at) is some(there)
    and plan.nodes.get(there) is some(planned)
    and identical(@tree.nodes[at].own, planned.own)
}

spec fn RealBoxes.planned_boxes(self) -> Int { @positions.count(position => position is none) }

spec fn RealBoxes.is_empty(self, at: Int) -> Bool { @tree.nodes.get(at)?.own.trials == 0 }

// Neither tree has more trials than there are ids, so two counts can be added up.
spec fn RealBoxes.has_bounded_counts(self, plan: Tree) -> Bool {
  @tree.nodes[0].total.trials <= last_id and plan.nodes[0].total.trials <= last_id
}

// A real box stays real, and keeps its position.
internal spec fn RealBoxes.keeps_the_boxes_of(self, before: RealBoxes) -> Bool {
  before.in_plan.size <= @in_plan.size
    and every at, there in before.in_plan { @in_plan[at] == there }
}

// Counts what's held in a box of the plan and in those inside it, as trials and as results.
internal spec fn RealBoxes.held_inside(self, plan: Tree, there: Size) -> Counts {
  require there < plan.nodes.size == @positions.size
  decreases plan.nodes.size - there

  node = plan.nodes[there]
  own = if @positions[there] is none {
    Counts { trials: node.own.trials, results: node.own.results }
  } else {
    Counts { trials: 0, results: 0 }
  }

  (lower, upper) = node.children else return own
  first = @held_inside(plan, lower)
  second = @held_inside(plan, upper)
  Counts {
    trials: own.trials + first.trials + second.trials,
    results: own.results + first.results + second.results,
  }
}

internal spec data Counts { trials: Int, results: Int }
