// Finds the leaf to try next.
//
// A box's score is its average plus its allowances for size and uncertainty. Its optimistic
// estimate is that score, or the higher of its children's estimates if that's less, since the best
// point of a box has to be in one of its halves.

import ./tree { Tree, adds_up }

// Remembers the higher of each box's children's estimates, so that choosing a leaf only takes one
// walk down the tree. A leaf's ceiling is infinite.
internal type Estimates { pub readonly age: Int, ceilings: List<F64> }

internal spec fn Estimates.fits(self, tree: Tree) -> Bool { @ceilings.size == tree.nodes.size }

internal fn Estimates.new(tree: Tree, age: Int) -> Estimates {
  claim result.fits(tree)

  var estimates = Estimates { age, ceilings: List.filled(tree.nodes.size, F64.infinity()) }
  for at in reverse 0..tree.nodes.size { estimates.update_ceiling(tree, at) }
  estimates
}

// Catches up with a change to one box's own tally, which may have split it.
internal fn Estimates.update(edit self, tree: Tree, changed: Size) {
  proved require changed < tree.nodes.size and @ceilings.size <= tree.nodes.size
  claim @fits(tree)
  claim terminates

  @ceilings.grow_to(tree.nodes.size, F64.infinity())
  var at = changed
  loop {
    decreases at

    @update_ceiling(tree, at)
    at = tree.nodes[at].parent else break
  }
}

// Walks down by the child with the higher estimate. A tie goes to the one with fewer trials, and
// then to the lower half.
internal fn Estimates.most_promising_leaf(self, tree: Tree) -> Size {
  proved require @fits(tree)
  claim result < tree.nodes.size and tree.nodes[result].is_leaf()
  claim terminates

  var at: Size = 0
  while tree.nodes[at].children is some((lower, upper)) {
    decreases tree.nodes.size - at

    at = if @rank(tree, upper) > @rank(tree, lower) { upper } else { lower }
  }

  at
}

fn Estimates.rank(self, tree: Tree, at: Size) -> (F64, Int) {
  proved require @fits(tree) and 0 < at < tree.nodes.size

  (@estimate(tree, at), -tree.nodes[at].total.trials)
}

fn Estimates.update_ceiling(edit self, tree: Tree, at: Size) {
  proved require @fits(tree) and at < tree.nodes.size

  (lower, upper) = tree.nodes[at].children else return
  @ceilings[at] = max(@estimate(tree, lower), @estimate(tree, upper))
}

fn Estimates.estimate(self, tree: Tree, at: Size) -> F64 {
  proved require @fits(tree) and 0 < at < tree.nodes.size

  min(score(tree, at, @age), @ceilings[at])
}

// A trial that's still out lowers the uncertainty as a result does, and a box with no results
// borrows its parent's average. Otherwise a box whose rewards are slow would draw every trial.
fn score(tree: Tree, at: Size, age: Int) -> F64 {
  proved require 0 < at < tree.nodes.size

  node = tree.nodes[at]
  if node.total.trials == 0 { return F64.infinity() }
  average = node.total.average else parents_average(tree, at)

  average
    + tree.options.size_allowance(node.region.size())
    + tree.options.uncertainty_allowance(node.total.trials, age)
}

fn parents_average(tree: Tree, at: Size) -> F64 {
  proved require 0 < at < tree.nodes.size

  parent = tree.nodes[at].parent else panic("the root is never scored")
  prove tree.nodes[parent].own.results > 0 and adds_up(tree.nodes, parent)
  tree.nodes[parent].total.average else panic("a box that has been split has results")
}
