// Finds the box to try next.
//
// A box's score is its average plus its allowances for size and uncertainty. Its optimistic
// estimate is that score, or for a full box, the higher of its children's estimates if that's less,
// since the best point of a box has to be in one of its halves.

part proofs/estimating

import ./tree { Node, Tree, differs_only_around, is_inside }

// What a box's score adds to its average.
data Allowances { size: F64, uncertainty: F64 }

fn Allowances.added_to(self, average: F64) -> F64 { average + @size + @uncertainty }

// Of two scores that share an average, this says which is higher, whatever that average is.
fn Allowances.exceeds(self, other: Allowances) -> Bool {
  @size + @uncertainty > other.size + other.uncertainty
}

// The allowances that set the estimate of a full box with no results: its own, or those of its
// more promising half if they're less.
fn Allowances.limited_by(self, lower: Allowances, upper: Allowances) -> Allowances {
  higher = if upper.exceeds(lower) { upper } else { lower }
  if @exceeds(higher) { higher } else { self }
}

// A box with no results borrows an average, which moves with every report nearby. Its estimate is
// kept without that average, so that it only changes when the box or one inside it does.
type Estimate = untried | borrowing(Allowances) | known(F64)

fn Estimate.value(self, borrowed: F64) -> F64 {
  match self {
    :untried => F64.infinity()
    :borrowing(allowances) => allowances.added_to(borrowed)
    :known(estimate) => estimate
  }
}

// Remembers each box's estimate, so that choosing a box only takes one walk down the tree.
internal type Estimates { pub readonly age: Int, of_boxes: List<Estimate> }

internal fn Estimates.new(tree: Tree, age: Int) -> Estimates {
  claim result.age == age and result.are_current(tree)

  var estimates = Estimates { age, of_boxes: List.filled(tree.nodes.size, Estimate.untried) }
  for at in reverse 0..tree.nodes.size {
    // A box's halves come after it, so they're done first.
    invariant every other in at..tree.nodes.size { estimates.is_current(tree, other) }

    estimates.update_one(tree, at)
  }

  estimates
}

// Catches up with a change to one box's own tally, which may have split it.
internal fn Estimates.catch_up(edit self, tree: Tree, changed: Size, before: ProofOnly<Tree>) {
  proved require @are_current(before) and changed < before.nodes.size
  proved require differs_only_around(before.nodes, tree.nodes, changed)
    and tree.has_set_own(before, changed, tree.nodes[changed].own)
  claim @age == old @age and @are_current(tree)

  spec stale = self
  @of_boxes.grow_to(tree.nodes.size, :untried)
  proof only_outer_boxes_go_stale(stale, before, self, tree, changed)
  @update(tree, changed)
}

// Works out the estimates again, from a box that has changed up to the root.
fn Estimates.update(edit self, tree: Tree, changed: Size) {
  proved require changed < tree.nodes.size and @are_current_except_around(tree, changed)
  claim @age == old @age and @are_current(tree)
  claim terminates

  var at = changed
  loop {
    decreases at
    invariant at < tree.nodes.size and @are_current_except_around(tree, at)

    @update_one(tree, at)
    at = tree.nodes[at].parent else break
  }
}

// Walks down through the full boxes, by the child with the higher estimate. A tie goes to the one
// with fewer trials, and then to the lower half.
internal fn Estimates.most_promising_box(self, tree: Tree) -> Size {
  proved require @are_current(tree)
  claim is_most_promising(tree, result, @age)
  claim result < tree.nodes.size and tree.nodes[result].halves_if_full() is none
  claim terminates

  var at: Size = 0, borrowed = 0.0
  while tree.nodes[at].halves_if_full() is some((lower, upper)) {
    decreases tree.nodes.size - at

    // Each step down has taken a half that's at least as promising as the other.
    invariant at < tree.nodes.size and is_most_promising(tree, at, @age)
    invariant identical(borrowed, average_around(tree, at))

    // The remembered estimates of both halves are the true ones.
    proof {
      estimate_is_optimistic(self, tree, lower)
      estimate_is_optimistic(self, tree, upper)
    }

    borrowed = tree.nodes[at].total.average else borrowed
    at = if @rank(tree, upper, borrowed) > @rank(tree, lower, borrowed) { upper } else { lower }
  }

  at
}

fn Estimates.rank(self, tree: Tree, at: Size, borrowed: F64) -> (F64, Int) {
  proved require @fits(tree) and at < tree.nodes.size

  (@of_boxes[at].value(borrowed), -tree.nodes[at].total.trials)
}

fn Estimates.update_one(edit self, tree: Tree, at: Size) {
  proved require @fits(tree) and at < tree.nodes.size
  claim @age == old @age and @is_current(tree, at)
  claim every other in 0..tree.nodes.size {
    if (old self).is_current(tree, other) and tree.nodes[at].parent != other {
      @is_current(tree, other)
    }
  }

  @of_boxes[at] = @work_out(tree, at)
}

// A box's estimate, from those that are remembered for its halves.
//
// A trial that's still out lowers the uncertainty as a result does, and a box with no results
// borrows an average, so that a batch is spread out. Both mislead the search if trials are left
// waiting while others are reported, so it's for the user to report or cancel them all.
fn Estimates.work_out(self, tree: Tree, at: Size) -> Estimate {
  proved require @fits(tree) and at < tree.nodes.size

  node = tree.nodes[at]
  if node.total.trials == 0 { return :untried }
  allowances = allowances_of(tree, at, @age)
  average = node.total.average else return :borrowing(@limit(node, allowances))
  score = allowances.added_to(average)
  (lower, upper) = node.halves_if_full() else return :known(score)
  :known(min(score, max(@of_boxes[lower].value(average), @of_boxes[upper].value(average))))
}

// The halves of a box with no results have none either. One that's untried sets no limit.
fn Estimates.limit(self, node: Node, own: Allowances) -> Allowances {
  proved require if node.children is some((lower, upper)) { lower < upper < @of_boxes.size }

  (lower, upper) = node.halves_if_full() else return own
  (:borrowing(first), :borrowing(second)) = (@of_boxes[lower], @of_boxes[upper]) else return own
  own.limited_by(first, second)
}

fn allowances_of(tree: Tree, at: Size, age: Int) -> Allowances {
  proved require at < tree.nodes.size and tree.nodes[at].total.trials > 0

  node = tree.nodes[at]
  Allowances {
    size: tree.options.size_allowance(node.region.size()),
    uncertainty: tree.options.uncertainty_allowance(node.total.trials, age),
  }
}

// The average of the nearest box around this one that has any results, or else 0.
spec fn average_around(tree: Tree, at: Size) -> F64 {
  require at < tree.nodes.size
  decreases at

  parent = tree.nodes[at].parent else return 0.0
  tree.nodes[parent].total.average else average_around(tree, parent)
}

// A box's optimistic estimate, worked out from the tree with nothing remembered.
spec fn optimistic(tree: Tree, at: Size, age: Int) -> F64 {
  require at < tree.nodes.size
  decreases tree.nodes.size - at

  node = tree.nodes[at]
  if node.total.trials == 0 { return F64.infinity() }
  average = node.total.average
    else return limiting_allowances(tree, at, age).added_to(average_around(tree, at))

  score = allowances_of(tree, at, age).added_to(average)
  (lower, upper) = node.halves_if_full() else return score
  min(score, max(optimistic(tree, lower, age), optimistic(tree, upper, age)))
}

// The same for a box with trials but no results, less the average that every score in it borrows.
spec fn limiting_allowances(tree: Tree, at: Size, age: Int) -> Allowances {
  require at < tree.nodes.size and tree.nodes[at].total.trials > 0
  decreases tree.nodes.size - at

  own = allowances_of(tree, at, age)
  (lower, upper) = tree.nodes[at].halves_if_full() else return own
  if tree.nodes[lower].total.trials == 0 or tree.nodes[upper].total.trials == 0 { return own }
  own.limited_by(limiting_allowances(tree, lower, age), limiting_allowances(tree, upper, age))
}

// Each box on the way down to this one is full, and its other half has no higher optimistic
// estimate.
internal spec fn is_most_promising(tree: Tree, at: Size, age: Int) -> Bool {
  decreases at

  node = tree.nodes.get(at) else return false
  parent = node.parent else return true
  (lower, upper) = tree.nodes[parent].halves_if_full() else return false
  other_half = if at == lower { upper } else { lower }
  not (optimistic(tree, other_half, age) > optimistic(tree, at, age))
    and is_most_promising(tree, parent, age)
}

// No remembered estimate is out of date.
internal spec fn Estimates.are_current(self, tree: Tree) -> Bool {
  opaque

  @fits(tree) and every at in 0..tree.nodes.size { @is_current(tree, at) }
}

spec fn Estimates.fits(self, tree: Tree) -> Bool { @of_boxes.size == tree.nodes.size }

spec fn Estimates.is_current(self, tree: Tree, at: Int) -> Bool {
  @fits(tree) and 0 <= at < tree.nodes.size and identical(@of_boxes[at], @work_out(tree, at))
}
