// Finds the leaf to try next.
//
// A box's score is its average plus its allowances for size and uncertainty. Its optimistic
// estimate is that score, or the higher of its children's estimates if that's less, since the best
// point of a box has to be in one of its halves.

part proofs/estimating

import ./tally { Tally }
import ./tree { Tree, adds_up, differs_only_around, is_inside }

// Remembers the higher of each box's children's estimates, so that choosing a leaf only takes one
// walk down the tree. A leaf's ceiling is infinite.
internal type Estimates { pub readonly age: Int, ceilings: List<F64> }

internal fn Estimates.new(tree: Tree, age: Int) -> Estimates {
  claim result.age == age and result.are_current(tree)

  var estimates = Estimates { age, ceilings: List.filled(tree.nodes.size, F64.infinity()) }
  for at in reverse 0..tree.nodes.size {
    invariant every other, node in tree.nodes {
      if other >= at or node.is_leaf() { estimates.is_current(tree, other) }
    }

    estimates.update_ceiling(tree, at)
  }

  estimates
}

// Replaces a box's own tally in the tree, which may split it, and catches up with the change.
internal fn Estimates.set_own(edit self, edit tree: Tree, at: Size, own: Tally) {
  proved require @are_current(tree)
    and at < tree.nodes.size
    and own.results >= tree.nodes[at].own.results
  proved require tree.nodes[0].total.trials - tree.nodes[at].own.trials + own.trials
    <= Int.max_value()
  claim @age == old @age and @are_current(tree)
  claim tree.has_set_own(old tree, at, own)

  spec before = tree
  tree.set_own(at, own)
  spec stale = self
  @ceilings.grow_to(tree.nodes.size, F64.infinity())
  proof only_outer_boxes_go_stale(stale, before, self, tree, at)
  @update(tree, at)
}

// Works out the ceilings again, from a box that has changed up to the root.
fn Estimates.update(edit self, tree: Tree, changed: Size) {
  proved require changed < tree.nodes.size and @are_current_except_around(tree, changed)
  claim @age == old @age and @are_current(tree)
  claim terminates

  var at = changed
  loop {
    decreases at
    invariant at < tree.nodes.size and @are_current_except_around(tree, at)

    @update_ceiling(tree, at)
    at = tree.nodes[at].parent else break
  }
}

// Walks down by the child with the higher estimate. A tie goes to the one with fewer trials, and
// then to the lower half.
internal fn Estimates.most_promising_leaf(self, tree: Tree) -> Size {
  proved require @are_current(tree)
  claim is_most_promising(tree, result, @age)
  claim result < tree.nodes.size and tree.nodes[result].is_leaf()
  claim terminates

  var at: Size = 0
  while tree.nodes[at].children is some((lower, upper)) {
    decreases tree.nodes.size - at

    // Each step down has taken a half that's at least as promising as the other.
    invariant at < tree.nodes.size and is_most_promising(tree, at, @age)

    // The remembered estimates of both halves are the true ones.
    proof {
      estimate_is_optimistic(self, tree, lower)
      estimate_is_optimistic(self, tree, upper)
    }

    at = if @rank(tree, upper) > @rank(tree, lower) { upper } else { lower }
  }

  at
}

fn Estimates.rank(self, tree: Tree, at: Size) -> (F64, Int) {
  proved require @fits(tree) and 0 < at < tree.nodes.size

  (@estimate(tree, at), -tree.nodes[at].total.trials)
}

fn Estimates.update_ceiling(edit self, tree: Tree, at: Size) {
  proved require @fits(tree) and at < tree.nodes.size
  claim @age == old @age and @fits(tree)
  claim if not tree.nodes[at].is_leaf() { @is_current(tree, at) }
  claim every other in 0..tree.nodes.size {
    if (old self).is_current(tree, other) and tree.nodes[at].parent != other {
      @is_current(tree, other)
    }
  }

  (lower, upper) = tree.nodes[at].children else return
  @ceilings[at] = max(@estimate(tree, lower), @estimate(tree, upper))
}

fn Estimates.estimate(self, tree: Tree, at: Size) -> F64 {
  proved require @fits(tree) and 0 < at < tree.nodes.size

  min(score(tree, at, @age), @ceilings[at])
}

// A trial that's still out lowers the uncertainty as a result does, and a box with no results
// borrows its parent's average, so that a batch is spread out. Both mislead the search if trials
// are left waiting while others are reported, so it's for the user to report or cancel them all.
fn score(tree: Tree, at: Size, age: Int) -> F64 {
  proved require 0 < at < tree.nodes.size

  node = tree.nodes[at]
  if node.total.trials == 0 { return F64.infinity() }
  average = node.total.average else parents_average(tree, at)

  average
    + tree.options.size_allowance(node.region.size())
    + tree.options.uncertainty_allowance(node.total.trials, age)
}

fn parents_average(tree: Tree, at: Size) -> F64 {
  proved require 0 < at < tree.nodes.size

  parent = tree.nodes[at].parent else panic("the root is never scored")

  // The parent needed results of its own to be split, and its total includes them.
  prove tree.nodes[parent].own.results > 0 and adds_up(tree.nodes, parent)
  tree.nodes[parent].total.average else panic("a box that has been split has results")
}

// A box's optimistic estimate, worked out from the tree with nothing remembered.
spec fn optimistic(tree: Tree, at: Size, age: Int) -> F64 {
  require 0 < at < tree.nodes.size
  decreases tree.nodes.size - at

  ceiling = match tree.nodes[at].children {
    some((lower, upper)) => max(optimistic(tree, lower, age), optimistic(tree, upper, age))
    none => F64.infinity()
  }

  min(score(tree, at, age), ceiling)
}

// At no split on the way down to this box does the other half have a higher optimistic estimate.
internal spec fn is_most_promising(tree: Tree, at: Size, age: Int) -> Bool {
  decreases at

  node = tree.nodes.get(at) else return false
  parent = node.parent else return true
  (lower, upper) = tree.nodes[parent].children else return false
  other_half = if at == lower { upper } else { lower }
  not (optimistic(tree, other_half, age) > optimistic(tree, at, age))
    and is_most_promising(tree, parent, age)
}

// No remembered ceiling is out of date.
internal spec fn Estimates.are_current(self, tree: Tree) -> Bool {
  opaque

  @fits(tree) and every at in 0..tree.nodes.size { @is_current(tree, at) }
}

spec fn Estimates.fits(self, tree: Tree) -> Bool { @ceilings.size == tree.nodes.size }

spec fn Estimates.is_current(self, tree: Tree, at: Int) -> Bool {
  @fits(tree)
    and 0 <= at < tree.nodes.size
    and identical(@ceilings[at], match tree.nodes[at].children {
      some((lower, upper)) => max(@estimate(tree, lower), @estimate(tree, upper))
      none => F64.infinity()
    })
}
