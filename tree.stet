// The tree of boxes. Only this module can change one, and its claims keep the tree sound.
//
// A tree that looks ahead is a plan. It halves a box as soon as enough trials have been started
// there, and keeps the halves if some of those are canceled.
//
// Three functions compare what a box has with the results that it requires, each for its own job:
// - `is_due_to_split` says when the tree grows. It counts results, or in a plan, trials.
// - `halves_if_full` says whether a suggestion goes on past the box. It always counts trials, so in
//   a plan, a cancel can make a box that has halves take suggestions again.
// - `can_take` limits the trials that a box may have. Only a plan has that limit, and only for a
//   box that can be halved.

part proofs/counting, proofs/covering

import ./region { Region }
import ./scoring { Options }
import ./tally { Tally }

// A box in the tree. Its parent and children are positions in the list of all the nodes.
pub type Node {
  pub readonly region: Region,
  pub readonly parent: Size?,
  // The lower half and then the upper one, once the box has been split.
  pub readonly children: (Size, Size)? = none,
  // The results of its own that the box needs before it's split.
  pub readonly required_results: Int,
  // The trials that were suggested at this box's own center.
  pub readonly own: Tally = Tally.empty(),
  // Those, and the trials of every box inside it.
  pub readonly total: Tally = Tally.empty(),
}

pub fn Node.is_leaf(self) -> Bool { @children is none }

// The halves that a suggestion goes on to, if this box has had all the trials that it needs.
internal fn Node.halves_if_full(self) -> (Size, Size)? {
  if @own.trials >= @required_results { @children } else { none }
}

// Whether a box has had enough to be halved, if it can be.
fn Node.is_due_to_split(self, options: Options) -> Bool {
  (if options.look_ahead { @own.trials } else { @own.results }) >= @required_results
}

fn Node.new(take region: Region, parent: Size?, options: Options) -> Node {
  Node { required_results: options.required_results(region.size()), region, parent }
}

// The root is the first node, and children come after their parent.
internal type Tree { pub readonly options: Options, pub readonly nodes: List<Node> }
  claim are_linked(@nodes)
  // So a box with no trials is never due to be halved.
  claim @options.min_results >= 1
  // So an allowance for uncertainty is never negative or NaN.
  claim 0.0 <= @options.noise < F64.infinity()
  // Each halving on the way down to a box made a box that comes before it.
  claim every at, node in @nodes { node.region.is_halved_at_most(at) }
  claim every node in @nodes { node.region.depth == @nodes[0].region.depth }
  claim every at in 0..@nodes.size { adds_up(@nodes, at) }
  claim every node in @nodes {
    if node.children is some((lower, upper)) {
      node.region.is_cut_into(@nodes[lower].region, @nodes[upper].region)
    }
  }
  // So a region has the same halves in every tree.
  claim every node in @nodes {
    if node.children is some((lower, upper)) {
      node.region.has_halves(@nodes[lower].region, @nodes[upper].region)
    }
  }
  claim every node in @nodes {
    if @options.look_ahead {
      node.own.trials <= node.required_results or not node.region.can_be_halved()
    } else {
      node.is_leaf() or node.own.results >= node.required_results
    }
  }
  claim every node in @nodes {
    if node.is_leaf() and node.region.can_be_halved() { not node.is_due_to_split(@options) }
  }
  claim every node in @nodes {
    node.required_results == @options.required_results(node.region.size())
  }

internal fn Tree.new(take whole: Region, options: Options) -> Tree {
  proved require options.min_results >= 1 and 0.0 <= options.noise < F64.infinity()
  proved require whole.is_halved_at_most(0)

  Tree { nodes: [Node.new(whole, none, options)], options }
}

// Replaces a box's own tally, and splits the box if that's now due.
internal fn Tree.set_own(edit self, at: Size, own: Tally) {
  proved require at < @nodes.size and own.results >= @nodes[at].own.results
  proved require @nodes[0].total.trials - @nodes[at].own.trials + own.trials <= Int.max_value()
  proved require @can_take(at, own.trials)
  claim @has_set_own(old self, at, own)
  claim differs_only_around(old @nodes, @nodes, at)

  proof the_root_has_the_most_trials(self)
  recount(edit @nodes, at, own)
  if @nodes[at].is_leaf() and @nodes[at].is_due_to_split(@options) {
    split(edit @nodes, at, @options)
  }
}

// Halves a leaf of a plan, as if it had been full and then had trials canceled. Returns false if
// it's too narrow.
internal fn Tree.plan_halves(edit self, at: Size) -> Bool {
  proved require @options.look_ahead and at < @nodes.size and @nodes[at].is_leaf()
  claim @has_set_own(old self, at, (old @nodes)[at].own)

  split(edit @nodes, at, @options)
  not @nodes[at].is_leaf()
}

// Whether a box may have this many trials of its own, without being overfilled.
internal fn Tree.can_take(self, at: Size, trials: Int) -> Bool {
  proved require at < @nodes.size

  node = @nodes[at]
  not @options.look_ahead or trials <= node.required_results or not node.region.can_be_halved()
}

// Whether this is the tree from before, with one box's own tally replaced and no other.
internal spec fn Tree.has_set_own(self, before: Tree, changed: Size, own: Tally) -> Bool {
  changed < before.nodes.size <= @nodes.size
    and identical(@options, before.options)
    and @has_only_split(before, changed)
    and @nodes[0].total.trials
      == before.nodes[0].total.trials + own.trials - before.nodes[changed].own.trials
    and every at, node in @nodes {
      identical(
        node.own,
        if at == changed { own } else { before.nodes.get(at)?.own else Tally.empty() },
      )
    }
}

// Every box is where it was, and the only new ones are this box's halves.
internal spec fn Tree.has_only_split(self, before: Tree, changed: Size) -> Bool {
  size = before.nodes.size
  changed < size <= @nodes.size
    and (every at, node in before.nodes {
      identical(@nodes[at].region, node.region)
        and (@nodes[at].children == node.children or (at == changed and node.is_leaf()))
    })
    and if @nodes[changed].children == before.nodes[changed].children {
      @nodes.size == size
    } else {
      @nodes.size == size + 2
        and @nodes[changed].children is some((lower, upper))
        and lower == size
        and upper == size + 1
        and @nodes[lower].is_leaf()
        and @nodes[upper].is_leaf()
    }
}

// Sets a box's own tally, and works out the totals again from there up to the root.
fn recount(edit nodes: List<Node>, from: Size, own: Tally) {
  proved require from < nodes.size and are_linked(nodes)
  proved require every at in 0..nodes.size { adds_up(nodes, at) }
  proved require every node in nodes {
    node.total.trials - nodes[from].own.trials + own.trials <= Int.max_value()
  }

  claim every at in 0..nodes.size { adds_up(nodes, at) }
  claim terminates
  claim are_the_same_boxes(old nodes, nodes)
  claim differs_only_around(old nodes, nodes, from)
  claim nodes[0].total.trials
    == (old nodes)[0].total.trials + own.trials - (old nodes)[from].own.trials
  claim every at, node in nodes {
    identical(node.own, if at == from { own } else { (old nodes)[at].own })
  }

  spec added = own.trials - nodes[from].own.trials
  nodes[from].own = own
  spec before = nodes
  var at = from
  loop {
    decreases at
    invariant every other in 0..nodes.size { other == at or adds_up(nodes, other) }
    invariant every other in 0..=at { nodes[other].total.trials == before[other].total.trials }
    invariant trials_of_parts(nodes, at) == nodes[at].total.trials + added
    invariant every other in 0..nodes.size {
      if is_inside(old nodes, at, other) { is_inside(old nodes, from, other) }
    }

    nodes[at].total = nodes[at].own.plus(children_tally(nodes, at))
    at = nodes[at].parent else break
  }
}

fn children_tally(nodes: [Node], at: Size) -> Tally {
  proved require are_linked(nodes)
    and at < nodes.size
    and trials_of_parts(nodes, at) <= Int.max_value()

  (lower, upper) = nodes[at].children else return Tally.empty()
  nodes[lower].total.plus(nodes[upper].total)
}

// A box that's too narrow to halve stays a leaf.
fn split(edit nodes: List<Node>, at: Size, options: Options) {
  proved require at < nodes.size and nodes[at].region.is_halved_at_most(at)

  (lower, upper) = nodes[at].region.halves() else return
  nodes[at].children = (nodes.size, nodes.size + 1)
  nodes.push(Node.new(lower, at, options))
  nodes.push(Node.new(upper, at, options))
}

// There's one root, and each parent and its children name each other.
spec fn are_linked(nodes: [Node]) -> Bool {
  nodes.size > 0
    and (every at, node in nodes { (node.parent is none) == (at == 0) })
    and (every at, node in nodes {
      if node.parent is some(parent) {
        parent < at
          and nodes[parent].children is some((lower, upper))
          and (at == lower or at == upper)
      }
    })
    and every at, node in nodes {
      if node.children is some((lower, upper)) {
        at < lower < upper < nodes.size and nodes[lower].parent == at and nodes[upper].parent == at
      }
    }
}

// A box's counts are its own plus those of its children.
pub spec fn adds_up(nodes: [Node], at: Int) -> Bool {
  node = nodes.get(at) else return false
  (lower, upper) = node.children
    else return node.total.trials == node.own.trials and node.total.results == node.own.results

  nodes.get(lower) is some(first)
    and nodes.get(upper) is some(second)
    and node.total.trials == node.own.trials + first.total.trials + second.total.trials
    and node.total.results == node.own.results + first.total.results + second.total.results
}

// What a box's count of trials has to be.
spec fn trials_of_parts(nodes: [Node], at: Int) -> Int {
  node = nodes.get(at) else return 0
  (lower, upper) = node.children else return node.own.trials
  node.own.trials
    + (nodes.get(lower)?.total.trials else 0)
    + (nodes.get(upper)?.total.trials else 0)
}

// Whether `inner` is `outer`, or one of the boxes that it has been cut into.
internal spec fn is_inside(nodes: [Node], inner: Int, outer: Int) -> Bool {
  decreases inner

  if inner == outer { return true }
  node = nodes.get(inner) else return false
  parent = node.parent else return false
  parent < inner and is_inside(nodes, parent, outer)
}

// Only the boxes that hold the changed one have other totals or children, and a new box is empty.
internal spec fn differs_only_around(before: [Node], after: [Node], changed: Int) -> Bool {
  before.size <= after.size and every at, node in after {
    if at < before.size {
      identical(node.region, before[at].region)
        and node.parent == before[at].parent
        and (is_inside(before, changed, at)
          or (identical(node.total, before[at].total) and node.children == before[at].children))
    } else {
      node.is_leaf() and node.total.trials == 0
    }
  }
}

// Nothing differs but the tallies.
spec fn are_the_same_boxes(before: [Node], after: [Node]) -> Bool {
  after.size == before.size and every at, node in after {
    identical(node.region, before[at].region)
      and node.parent == before[at].parent
      and node.children == before[at].children
      and node.required_results == before[at].required_results
  }
}
