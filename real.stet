// The real boxes of a search that looks ahead.
//
// Such a search keeps every trial in its plan, which has both the real and the planned boxes. The
// real ones are also kept here, in a tree of their own that's only split by results. What this tree
// doesn't have yet is held.

import ./region { Region }
import ./scoring { Options }
import ./tree { Tree }

internal type RealBoxes {
  pub readonly tree: Tree,
  // Where each box of the tree is in the plan.
  pub readonly in_plan: List<Size>,
  // Where each box of the plan is in the tree, or none while it's only planned.
  pub readonly positions: List<Size?>,
}

internal fn RealBoxes.new(take whole: Region, options: Options) -> RealBoxes {
  RealBoxes {
    tree: Tree.new(whole, Options { ..options, look_ahead: false }),
    in_plan: [0],
    positions: [0],
  }
}

// Catches up with a change to one box's own tally in the plan. If that splits a real box, its
// halves bring their tallies with them, and may be split in turn.
internal fn RealBoxes.catch_up(edit self, plan: Tree, changed: Size) {
  @positions.grow_to(plan.nodes.size, none)
  first = @positions[changed] else return
  var behind: List<Size> = [first]
  while behind.pop() is some(at) {
    (lower, upper) = @copy_tally(plan, at) else continue

    // All of the lower half is done before the upper.
    behind.push(upper)
    behind.push(lower)
  }
}

// Gives a real box the tally that it has in the plan. Returns its halves if that splits it.
fn RealBoxes.copy_tally(edit self, plan: Tree, at: Size) -> (Size, Size)? {
  planned = plan.nodes[@in_plan[at]]
  was_leaf = @tree.nodes[at].is_leaf()
  @tree.set_own(at, planned.own)
  if not was_leaf { return none }

  (lower, upper) = try @tree.nodes[at].children
  (planned_lower, planned_upper) = planned.children else panic("a box is full before it's split")
  @in_plan.push(planned_lower)
  @in_plan.push(planned_upper)
  @positions[planned_lower] = lower
  @positions[planned_upper] = upper
  (lower, upper)
}

// Numbers each box of the plan. A real one has its position, and the planned ones follow in order.
internal fn RealBoxes.numbers(self) -> List<Size> {
  var numbers = List<Size>(), next = @tree.nodes.size
  for position in @positions {
    numbers.push(position else next)
    if position is none { next += 1 }
  }

  numbers
}
