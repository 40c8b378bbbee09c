// A search's boxes, which it sees in two ways. Trials go to all of them, but `boxes` and `best`
// only show the real ones. Without `look_ahead` every box is real, and one tree does for both.
//
// Only this module can change either tree, so a change can't reach one and miss the other.

import ./real { RealBoxes, a_change_leaves_one_box_behind }
import ./region { Region }
import ./scoring { Options }
import ./tally { Tally, last_id }
import ./tree { Tree, differs_only_around }

internal type Trees {
  // Every box that a trial can go to. With `look_ahead`, that includes the planned ones.
  pub readonly all: Tree,
  // With `look_ahead`, the boxes that aren't just planned.
  pub readonly real: RealBoxes?,
}
  claim @all.nodes[0].total.trials <= last_id
  claim keeps_up(@real, @all)

internal fn Trees.new(whole: Region, options: Options) -> Trees {
  proved require options.min_results >= 1 and 0.0 <= options.noise < F64.infinity()
  proved require whole.is_halved_at_most(0)

  real = if options.look_ahead { some(RealBoxes.new(whole, options)) } else { none }
  Trees { all: Tree.new(whole, options), real }
}

internal fn Trees.real_tree(self) -> read Tree {
  if @real is some(real) { real.tree } else { @all }
}

// Replaces a box's own tally, and splits the boxes that are then due.
internal fn Trees.set_own(edit self, at: Size, own: Tally) {
  proved require at < @all.nodes.size and own.results >= @all.nodes[at].own.results
  proved require @all.nodes[0].total.trials - @all.nodes[at].own.trials + own.trials <= last_id
  proved require @all.can_take(at, own.trials)
  claim @all.has_set_own(old @all, at, own) and stay_real(old @real, @real)
  claim differs_only_around((old @all).nodes, @all.nodes, at)

  @all.set_own(at, own)
  catch_up(edit @real, @all, at, proof_only(old @all))
}

// Gives a leaf planned halves, though it isn't full. Returns false if it's too narrow.
internal fn Trees.plan_halves(edit self, at: Size) -> Bool {
  proved require @all.options.look_ahead and at < @all.nodes.size and @all.nodes[at].is_leaf()
  claim @all.has_set_own(old @all, at, (old @all).nodes[at].own)

  is_halved = @all.plan_halves(at)
  catch_up(edit @real, @all, at, proof_only(old @all))
  is_halved
}

// Passes a change to one box on to the real boxes, if they're kept apart.
fn catch_up(edit real: RealBoxes?, all: Tree, changed: Size, before: ProofOnly<Tree>) {
  proved require keeps_up(real, before) and changed < all.nodes.size
  proved require all.has_set_own(before, changed, all.nodes[changed].own)
  proved require all.nodes[changed].own.results >= before.nodes[changed].own.results
  proved require before.nodes[0].total.trials <= last_id and all.nodes[0].total.trials <= last_id
  claim keeps_up(real, all) and stay_real(old real, real)

  edit follower = real else return
  proof a_change_leaves_one_box_behind(follower, before, all, changed)
  follower.catch_up(all, changed)
}

// The real boxes are only kept apart if the tree looks ahead, and then they follow it.
spec fn keeps_up(real: RealBoxes?, all: Tree) -> Bool {
  follower = real else return not all.options.look_ahead
  all.options.look_ahead and follower.positions.size == all.nodes.size and follower.follows(all)
}

// A real box stays real, and keeps its position.
internal spec fn stay_real(before: RealBoxes?, after: RealBoxes?) -> Bool {
  earlier = before else return after is none
  after is some(later) and later.keeps_the_boxes_of(earlier)
}
