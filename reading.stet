// Reading a save, which may have been edited or damaged.
//
// The tree is grown again by the usual rules, so no file can give it a gap, a wrong count or an
// early split. But a save names its boxes by number, and edited options can split other boxes, so
// that a number comes to mean another region. Each number's `Fate` is checked for that.

part of zoom

// What has become of the box that a save's number names, now that the tree has been grown again.
//
// A result or a waiting trial needs its box to be `kept`. A canceled trial counts nowhere, so its
// box may be `lost`, and then it just can't be reopened. A `never_saved` one is damage.
type Fate = kept | lost | never_saved

// The steps have to come in this order, for the reasons that they give.
fn restore(saved: Saved, depth: Depth) -> Search? {
  claim if result is some(search) { is_read_from(search, saved) }
  claim if result is some(search) { search.depth() == depth }

  fresh = Search.with_depth(saved.ranges, saved.options, depth) catch _ { return none }
  var trees = fresh.trees

  // The real boxes are first. Their results make them, so their numbers can only be checked after.
  if not add_results(edit trees, saved.measured, saved.suggested) { return none }
  if not saved.measured.all(each => saved.fate_of_real(each.box, trees) is :kept) { return none }

  // The planned boxes are numbered on from the real ones, and have to be there to take results.
  if saved.held is some(plan) {
    saved.replan(plan, edit trees)
    if not plan.measured.all(each => plan.fate_of_planned(each.box, trees) is :kept) { return none }
    prove if plan.measured.first() is some(each) { plan.fate_of_planned(each.box, trees) is :kept }
    if not add_results(edit trees, plan.measured, saved.suggested) { return none }
  }

  // A trial that waits can fill a box and plan new halves, which could pass for the save's own. So
  // every trial's number is checked before any of them waits.
  if not saved.waiting.all(each => saved.fate_of(each.box, trees) is :kept) { return none }
  canceled = try saved.reopenable(trees)

  // Working the estimates out once, here, is quicker than mending them after each result.
  estimates = Estimates.new(trees.all, age_after(saved.suggested))
  var search = Search {
    ranges: fresh.ranges,
    trees,
    estimates,
    suggested: saved.suggested,
    canceled,
  }

  for done, waiting in saved.waiting {
    invariant search.depth() == depth and has_these_waiting(search, saved.waiting[..done])

    if not search.restore_waiting(waiting) { return none }
  }

  search
}

// A search from before the limit on halvings takes it on, unless that would lose a box or a trial.
fn restore_older(saved: Saved) -> Search? {
  claim if result is some(search) { is_read_from(search, saved) }

  limited = restore(saved, :limited) else return restore(saved, :unlimited)

  // Nothing is lost if no side has reached the limit, so most saves are only grown once.
  if limited.trees.all.nodes.all(node => node.region.is_halved_at_most(most_halvings - 1)) {
    return limited
  }

  // Had the limit lost a result or a waiting trial, `limited` would have been refused. That leaves
  // empty boxes and canceled trials. The limit can only take those away, and never adds or moves
  // one, so if there are as many of each, they're the same ones.
  unlimited = try restore(saved, :unlimited)
  loses_nothing = limited.boxes().size == unlimited.boxes().size
    and limited.canceled.size == unlimited.canceled.size
  if loses_nothing { limited } else { unlimited }
}

// Gives each box its results, which splits those that were split before. Returns false if an entry
// is invalid.
fn add_results(edit trees: Trees, measured: [Measured], suggested: Size) -> Bool {
  proved require has_only_results(trees, suggested)
  claim has_only_results(trees, suggested) and has_the_same_setup(old trees, trees)

  for each in measured {
    invariant has_only_results(trees, suggested) and has_the_same_setup(old trees, trees)

    Measured { box, results, average } = each
    if box >= trees.all.nodes.size or trees.all.nodes[box].own.trials > 0 { return false }
    if results == 0 or not average.is_finite() { return false }
    if not could_have_suggested(trees.all, box, results, suggested) { return false }
    trees.set_own(box, Tally.of_results(results, average))
  }

  true
}

// Adds the planned boxes to the real ones, and stops at the first that can't be as it was. That
// loses them all, but doesn't refuse the save, since they may have had only canceled trials.
fn Saved.replan(self, plan: SavedPlan, edit trees: Trees) {
  proved require has_only_results(trees, @suggested)
  claim has_only_results(trees, @suggested) and has_the_same_setup(old trees, trees)

  if not trees.all.options.look_ahead or trees.all.nodes.size != plan.first_box { return }
  for box in plan.halved {
    if box >= trees.all.nodes.size or not trees.all.nodes[box].is_leaf() { return }
    if not plan.is_planned(box) and @fate_of_real(box, trees) is not :kept { return }
    if not trees.plan_halves(box) { return }
  }
}

// Returns the box of each canceled trial that still has one, or none if their list is invalid.
fn Saved.reopenable(self, trees: Trees) -> Map<Int, Size>? {
  claim if result is some(box_by_id) {
    trees.all.nodes[0].total.trials + box_by_id.size <= @suggested
      and (every id, at in box_by_id {
        1 <= id <= @suggested and at < trees.all.nodes.size and is_listed(id, @canceled)
      })
      and every each in @waiting { not is_listed(each.id, @canceled) }
  }

  if trees.all.nodes[0].total.trials > @suggested - @waiting.size - @canceled.size { return none }
  var box_by_id = Map<Int, Size>()
  for done, each in @canceled {
    invariant box_by_id.size == done and every id, _ in box_by_id { 1 <= id <= @suggested }
    invariant every id: Int { box_by_id.has(id) == is_listed(id, @canceled[..done]) }

    if not 1 <= each.id <= @suggested or box_by_id.has(each.id) { return none }
    if @fate_of(each.box, trees) is :never_saved { return none }
    box_by_id[each.id] = each.box
  }

  // A trial whose box is lost still mustn't be listed twice, so it's only dropped after this.
  if @waiting.any(each => box_by_id.has(each.id)) { return none }
  box_by_id.retain((_, box) => @fate_of(box, trees) is :kept)
  box_by_id
}

fn Search.restore_waiting(edit self, waiting: Waiting) -> Bool {
  claim @suggested == old @suggested and identical(@canceled, old @canceled)
  claim @depth() == (old self).depth()
  claim if result { @is_waiting_for(waiting.id) }
  claim has_the_same_other_trials(old self, self, waiting.id)

  Waiting { id, box } = waiting
  if box >= @trees.all.nodes.size or not 1 <= id <= @suggested { return false }
  if @waiting.has(id) or @canceled.has(id) { return false }
  if not could_have_suggested(@trees.all, box, 1, @suggested - @canceled.size) { return false }

  @start_waiting(id, box)
  true
}

// Whether a box could have had this many more trials. Each one was once suggested, which also keeps
// the totals from overflowing. With `look_ahead`, none was suggested from a full box.
fn could_have_suggested(all: Tree, box: Size, more_trials: Size, suggested: Size) -> Bool {
  proved require box < all.nodes.size

  proof tree.the_root_has_the_most_trials(all)

  all.nodes[0].total.trials <= suggested - more_trials
    and all.can_take(box, all.nodes[box].own.trials + more_trials)
}

// This is for a trial's box, which may be real or planned. A list of results has only one kind.
fn Saved.fate_of(self, box: Size, trees: Trees) -> Fate {
  if @held is some(plan) and plan.is_planned(box) { return plan.fate_of_planned(box, trees) }
  @fate_of_real(box, trees)
}

// A real box is kept if it's a half of the same box as when it was saved. If a box no longer has
// the results to be split, the later ones shift.
fn Saved.fate_of_real(self, box: Size, trees: Trees) -> Fate {
  if box == 0 { return :kept }

  // The first split made boxes 1 and 2, the second made 3 and 4, and so on.
  split = @measured.get((box - 1) / 2) else return :never_saved
  node = trees.all.nodes.get(box) else return :lost
  if node.parent == split.box { :kept } else { :lost }
}

// The planned boxes are kept or lost together. They're kept if there are as many real boxes as
// there were, and `replan` got to the end of its list.
fn SavedPlan.fate_of_planned(self, box: Size, trees: Trees) -> Fate {
  claim if result is :kept { trees.all.options.look_ahead }

  end = @first_box + 2 * @halved.size
  if not @is_planned(box) or box >= end { return :never_saved }
  are_back = trees.real_tree().nodes.size == @first_box and trees.all.nodes.size >= end
  if are_back { :kept } else { :lost }
}

fn SavedPlan.is_planned(self, box: Size) -> Bool { box >= @first_box }

// No trial is waiting, and there are no more results than suggestions.
spec fn has_only_results(trees: Trees, suggested: Int) -> Bool {
  trees.all.nodes[0].total.trials <= suggested
    and every node in trees.all.nodes { node.own.waiting() == 0 }
}

// They have the same options and the same first box, which gives the ranges and the depth.
spec fn has_the_same_setup(before: Trees, after: Trees) -> Bool {
  identical(after.all.options, before.all.options)
    and identical(after.all.nodes[0].region, before.all.nodes[0].region)
}
