import ./region { Range }

// The root needs 2 results, its halves need 4, and their halves need 16.
fn tree_over_0_to_8() -> Tree {
  options = Options { noise: 0.5, steepness: 1.0, min_results: 2 }
  Tree.new(Region.of_ranges([Range { low: 0.0, high: 8.0 }]), options)
}

fn Tree.start(edit self, at: Size, count: Int) {
  for _ in 0..count { @set_own(at, @nodes[at].own.with_trial()) }
}

fn Tree.finish(edit self, at: Size, rewards: [F64]) {
  for reward in rewards { @set_own(at, @nodes[at].own.with_result(reward)) }
}

test "a box splits on its last required result, and not on trials that are still out" {
  var tree = tree_over_0_to_8()
  tree.start(0, 10)
  tree.finish(0, [1.0])
  expect tree.nodes.size == 1

  tree.finish(0, [1.0])
  expect tree.nodes.map(node => node.region.center()[0]) == [4.0, 2.0, 6.0]
  expect tree.nodes.map(node => node.required_results) == [2, 4, 4]
}

test "a late result stays with the box that was split, which isn't split again" {
  var tree = tree_over_0_to_8()
  tree.start(0, 3)
  tree.finish(0, [1.0, 1.0, 4.0])
  expect tree.nodes.map(node => node.own.results) == [3, 0, 0]
  expect tree.nodes[0].total.average == 2.0
}

test "a trial counts in every box that holds its own" {
  var tree = tree_over_0_to_8()
  tree.start(0, 2)
  tree.finish(0, [0.0, 0.0])
  tree.start(2, 4)
  tree.finish(2, [1.0, 1.0, 1.0, 1.0])
  tree.start(3, 5)
  tree.finish(3, [6.0, 6.0])
  expect tree.nodes.map(node => node.total.trials) == [11, 0, 9, 5, 0]
  expect tree.nodes.map(node => node.total.results) == [8, 0, 6, 2, 0]
  expect tree.nodes[0].total.average is some(average) and average.is_near(2.0, 1e-12)
}

test "a box that's a single point stays a leaf" {
  var tree = Tree.new(Region.of_ranges([Range { low: 3.0, high: 3.0 }]), Options {
    noise: 0.0,
    steepness: 1.0,
  })

  tree.start(0, 2)
  tree.finish(0, [1.0, 1.0])
  expect tree.nodes.size == 1
}

test "a plan halves a box on its last required trial, and keeps the halves after a cancel" {
  options = Options { noise: 0.5, steepness: 1.0, min_results: 2, look_ahead: true }
  var plan = Tree.new(Region.of_ranges([Range { low: 0.0, high: 8.0 }]), options)
  plan.start(0, 1)
  expect plan.nodes.size == 1

  plan.start(0, 1)
  expect plan.nodes[0].halves_if_full() == (1, 2) and not plan.can_take(0, 3)
  expect plan.nodes.map(node => node.required_results) == [2, 4, 4]

  plan.set_own(0, plan.nodes[0].own.without_trial())
  expect plan.nodes[0].halves_if_full() is none and plan.nodes.size == 3
}
