import random
import ./region { Range, Region }
import ./scoring { Options }
import ./tally { Tally }

// A tree over 0 to 8 whose root has been split, with a reward of 0. Its halves are nodes 1 and 2.
fn split_tree(noise: F64) -> Tree {
  whole = Region.of_ranges([Range { low: 0.0, high: 8.0 }])
  var tree = Tree.new(whole, Options { noise, steepness: 1.0 })
  measure(edit tree, 0, 0.0)
  tree
}

fn measure(edit tree: Tree, at: Size, reward: F64) {
  tree.set_own(at, tree.nodes[at].own.with_trial().with_result(reward))
}

fn start(edit tree: Tree, at: Size) { tree.set_own(at, tree.nodes[at].own.with_trial()) }

fn choice(tree: Tree, age: Int = 1) -> Size { Estimates.new(tree, age).most_promising_box(tree) }

test "a box that hasn't been tried comes before the best of averages" {
  var tree = split_tree(0.5)
  expect choice(tree) == 1
  measure(edit tree, 1, 1e9)
  expect choice(tree) == 2
}

test "an unlucky box gets another chance as the search ages" {
  var tree = split_tree(0.5)
  measure(edit tree, 1, 0.0)
  for _ in 0..3 { measure(edit tree, 2, 0.5) }
  expect choice(tree, age: 2) == 2
  expect choice(tree, age: 8) == 1
}

test "a box is no more promising than the better of its halves" {
  var tree = split_tree(0.0)
  measure(edit tree, 1, 0.5)
  measure(edit tree, 2, 0.4)
  expect choice(tree) == 3

  // The lower half still scores 0.5 + 0.5, but neither of its own halves can beat 0.5 + 0.25.
  measure(edit tree, 3, 0.5)
  measure(edit tree, 4, 0.5)
  expect choice(tree) == 5
}

test "a batch is spread over a box with no results and its measured neighbor" {
  var tree = split_tree(0.5)
  measure(edit tree, 2, 0.0)
  for _ in 0..20 { start(edit tree, choice(tree)) }
  expect tree.nodes.map(node => node.total.trials) == [22, 11, 10]
}

fn change(edit tree: Tree, edit estimates: Estimates, at: Size, own: Tally) {
  tree.set_own(at, own)
  estimates.catch_up(tree, at, proof_only(old tree))
}

test "updated estimates are the same as new ones" (steps: List<(u8, i8?)>) {
  var tree = split_tree(0.1)
  var estimates = Estimates.new(tree, 3)
  for (pick, outcome) in steps {
    at = Int(pick) % tree.nodes.size
    started = tree.nodes[at].own.with_trial()
    own = outcome.map(reward => started.with_result(F64(reward) / 100.0)) else started
    change(edit tree, edit estimates, at, own)
    expect estimates == Estimates.new(tree, 3)
  }
}

fn new_plan(noise: F64) -> Tree {
  whole = Region.of_ranges([Range { low: 0.0, high: 8.0 }])
  Tree.new(whole, Options { noise, steepness: 1.0, look_ahead: true })
}

fn center_of_choice(tree: Tree) -> F64 { tree.nodes[choice(tree)].region.center()[0] }

test "a plan fills each level before the next, and goes back to a box that's no longer full" {
  var plan = new_plan(0.0)
  for center in [4.0, 2.0, 6.0, 1.0, 5.0, 3.0, 7.0, 0.5] {
    expect center_of_choice(plan) == center
    start(edit plan, choice(plan))
  }

  plan.set_own(2, plan.nodes[2].own.without_trial())
  expect center_of_choice(plan) == 6.0
}

// An estimate as the rule gives it, from each box's whole score.
fn plain_estimate(tree: Tree, at: Size, borrowed: F64) -> F64 {
  node = tree.nodes[at]
  if node.total.trials == 0 { return F64.infinity() }
  average = node.total.average else borrowed
  score = average
    + tree.options.size_allowance(node.region.size())
    + tree.options.uncertainty_allowance(node.total.trials, 3)

  (lower, upper) = node.halves_if_full() else return score
  min(score, max(plain_estimate(tree, lower, average), plain_estimate(tree, upper, average)))
}

test "a plan's remembered estimates are the plain ones, whatever average is borrowed" {
  var plan = new_plan(each(0.0, 0.01, 0.1)), rng = random.new(each(0..5))
  var estimates = Estimates.new(plan, 3)
  for _ in 0..300 {
    next = estimates.most_promising_box(plan)
    change(edit plan, edit estimates, next, plan.nodes[next].own.with_trial())
    at = rng.below(plan.nodes.size)
    own = plan.nodes[at].own
    if own.waiting() == 0 or rng.chance(0.5) { continue }
    settled = if rng.chance(0.3) { own.with_result(rng.float()) } else { own.without_trial() }
    change(edit plan, edit estimates, at, settled)
  }

  expect estimates == Estimates.new(plan, 3)
  for at, estimate in estimates.of_boxes {
    borrowed = rng.normal()
    expect estimate.value(borrowed) == plain_estimate(plan, at, borrowed)
  }
}
