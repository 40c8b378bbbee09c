// Searches continuous settings under noisy rewards, by growing a tree of ever smaller boxes.
//
// Make a Search with a range for each setting. Then ask it to `suggest` values, try them, and
// `report` the reward, where higher is better. Any number of trials may be out at once.

pub module

// A panic could cost the caller every result so far.
must not panic

part best, laws, saving

import ./optimism { Estimates, is_most_promising }
import ./real as real_boxes { RealBoxes }
import ./region { is_in_ranges, most_halvings }
import ./scoring { age_after }
import ./tally
import ./tree { Tree }

pub type Range = region.Range
pub type Span = region.Span
pub type Region = region.Region
pub type Depth = region.Depth
pub type Options = scoring.Options
pub type InvalidOption = scoring.InvalidOption
pub type Tally = tally.Tally
pub type Node = tree.Node

// Values to try, one for each range. Report their reward under this id.
pub data Suggestion { id: Int, values: List<F64> }

// The trials that are in planned boxes, and how many of those have a result.
pub data Held { trials: Int, results: Int }

pub type SetupError = no_ranges | invalid_range(Int) | invalid_option(InvalidOption)

SetupError is Shown {
  fn text(self) -> Text {
    match self {
      :no_ranges => "there must be at least one range"
      :invalid_range(at) => "the range at index {at} must have finite ends, with low <= high"
      :invalid_option(option) => "{option}"
    }
  }
}

pub type TrialError =
  | unknown_trial(Int)
  | already_settled(Int)
  | reward_not_finite(Int)
  | not_canceled(Int)
  | box_full(Int)

TrialError is Shown {
  fn text(self) -> Text {
    match self {
      :unknown_trial(id) => "trial {id} was never suggested"
      :already_settled(id) => "trial {id} has already been reported or canceled"
      :reward_not_finite(id) => "the reward for trial {id} isn't finite"
      :not_canceled(id) => "trial {id} isn't canceled, and is still waiting"
      :box_full(id) => "other trials have filled the box that trial {id} came from"
    }
  }
}

// The largest count that a saved search can hold.
const last_id = 1 << 56

// The search has given out its last id, and couldn't be saved after another.
pub data OutOfIds {}

OutOfIds is Shown {
  fn text(self) -> Text { "the search has no trial ids left" }
}

pub type Search {
  pub readonly ranges: List<Range>,
  // Every box that a trial can go to. With `look_ahead`, that includes the planned ones.
  tree: Tree,
  // With `look_ahead`, the boxes that aren't just planned.
  real: RealBoxes?,
  estimates: Estimates,
  // The number of suggestions so far, which is also the id of the latest.
  suggested: Int = 0,
  // The box that each waiting trial was suggested from, by the trial's id.
  waiting: Map<Int, Size> = Map(),
  // The same for each canceled trial, in case it's reopened.
  canceled: Map<Int, Size> = Map(),
}
  claim every point: List<F64> {
    @tree.nodes[0].region.contains(point) == is_in_ranges(point, @ranges)
  }
  claim every range in @ranges { range.is_valid() }
  claim @tree.nodes[0].total.trials + @canceled.size <= @suggested <= last_id
  claim @estimates.are_current(@tree)
  claim keeps_up(@real, @tree)
  claim every id, at in @waiting { 1 <= id <= @suggested and at < @tree.nodes.size }
  claim every id, at in @canceled {
    1 <= id <= @suggested and at < @tree.nodes.size and not @waiting.has(id)
  }
  claim every at, node in @tree.nodes {
    node.own.waiting() == @waiting.values().count(each => each == at)
  }
  claim every pub method {
    identical(@ranges, old @ranges)
      and identical(@options(), (old self).options())
      and @depth() == (old self).depth()
  }
  // A box is never removed, and keeps its position and its region.
  claim every pub method {
    every at, box in (old self).boxes() {
      @boxes().get(at) is some(now) and identical(now.region, box.region)
    }
  }
  // A planned box keeps its region too, and one that's real is always the same one of `boxes`.
  claim every pub method {
    every at, box in (old @tree).nodes {
      @tree.nodes.get(at) is some(now)
        and identical(now.region, box.region)
        and if position_of(old self, at) is some(position) { position_of(self, at) == position }
    }
  }
  // A trial never moves to another box, and one that has been reported never waits again.
  claim every pub method {
    @suggested >= old @suggested
      and (every id, at in @waiting { id > old @suggested or unreported_box(old self, id) == at })
      and every id, at in @canceled { unreported_box(old self, id) == at }
  }
  // So a trial keeps its values until it's reported, however often it's canceled and reopened.
  claim every pub method {
    (every id, at in @waiting {
      id > old @suggested or has_values(old self, id, @tree.nodes[at].region.center())
    }) and every id, at in @canceled { has_values(old self, id, @tree.nodes[at].region.center()) }
  }

pub fn Search.new(ranges: [Range], options: Options) -> Search fails SetupError {
  claim succeeds
    == (ranges.size > 0
      and (every range in ranges {
        range.low.is_finite() and range.high.is_finite() and range.low <= range.high
      })
      and 0.0 <= options.noise < F64.infinity()
      and 0.0 < options.steepness < F64.infinity()
      and options.min_results >= 1)
  claim if succeeds {
    result.boxes().size == 1 and trials(result) == 0 and result.suggested == 0
  }

  claim if succeeds {
    identical(result.ranges, ranges) and identical(result.options(), options)
  }

  claim if succeeds { result.depth() is :limited }
  claim if fails :no_ranges { ranges.size == 0 }
  claim if fails :invalid_range(at) { ranges.get(at) is some(range) and not range.is_valid() }

  Search.with_depth(ranges, options, :limited)
}

fn Search.with_depth(ranges: [Range], options: Options, depth: Depth) -> Search fails SetupError {
  claim if succeeds { result.depth() == depth }

  if ranges.is_empty() { fail :no_ranges }
  if ranges.find_where(range => not range.is_valid()) is some(at) { fail :invalid_range(at) }
  if options.problem() is some(option) { fail :invalid_option(option) }

  boxes = Tree.new(Region.of_ranges(ranges, depth), options)
  real = if options.look_ahead { some(RealBoxes.new(boxes.nodes[0].region, options)) } else { none }
  Search { ranges, real, estimates: Estimates.new(boxes, age_after(0)), tree: boxes }
}

pub fn Search.options(self) -> Options { @tree.options }

// Every box in the tree, starting with the one for the whole of the ranges. A box keeps its
// position as the tree grows. Planned boxes are left out, and so is what's held in them.
pub fn Search.boxes(self) -> [Node] { @real_tree().nodes }

fn Search.depth(self) -> Depth { @tree.nodes[0].region.depth }

fn Search.real_tree(self) -> read Tree {
  if @real is some(real) { real.tree } else { @tree }
}

// Counts the trials that `boxes` and `best` leave out until their boxes become real.
pub fn Search.held(self) -> Held {
  claim if @real is some(real) {
    result.trials == real.held_inside(@tree, 0).trials
      and result.results == real.held_inside(@tree, 0).results
  } else {
    result.trials == 0 and result.results == 0
  }

  claim 0 <= result.results <= result.trials
  claim result.trials + @boxes()[0].total.trials == trials(self)

  proof if @real is some(real) { real_boxes.the_rest_is_held(real, @tree, 0) }
  all = @tree.nodes[0].total
  listed = @boxes()[0].total
  Held { trials: all.trials - listed.trials, results: all.results - listed.results }
}

pub fn Search.is_waiting_for(self, id: Int) -> Bool { @waiting.has(id) }

// Every trial that can still be reported, as `suggest` gave it, lowest id first.
pub fn Search.waiting(self) -> List<Suggestion> {
  claim every id: Int {
    @is_waiting_for(id) == any trial in result { trial.id == id }
  }

  claim every i in 1..result.size { result[i - 1].id < result[i].id }
  claim every trial in result { waits_at(self, trial.id, trial.values) }

  // A box keeps its region, so its center is still what was suggested.
  var out = @waiting.map((id, at) => Suggestion { id, values: @tree.nodes[at].region.center() })
  out.sort_by_int(trial => trial.id)
  out
}

// Starts a trial at the center of the most promising box.
pub fn Search.suggest(edit self) -> Suggestion fails OutOfIds {
  claim fails == (old @suggested == last_id)
  claim if fails { identical(self, old self) }
  claim if succeeds { result.id == @suggested == old @suggested + 1 }
  claim if succeeds { is_in_ranges(result.values, @ranges) }
  claim if succeeds {
    not (old self).is_waiting_for(result.id) and @is_waiting_for(result.id)
  }

  claim if succeeds {
    @waiting.get(result.id) is some(at)
      and (old self).tree.nodes.get(at) is some(box)
      and if @options().look_ahead { not is_full(box) } else { box.is_leaf() }
      and box.region.contains(result.values)
      and is_most_promising((old self).tree, at, age_after(result.id))
  }

  claim if succeeds { waits_at(self, result.id, result.values) }
  claim if succeeds { has_the_same_other_trials(old self, self, result.id) }
  claim if succeeds { trials(self) == trials(old self) + 1 }
  claim if succeeds {
    every at, box in @tree.nodes {
      box.own.trials == own_tally(old self, at).trials + one_if(@waiting.get(result.id) == at)
    }
  }

  claim every at in 0..@tree.nodes.size { has_the_same_results(old self, self, at) }

  if @suggested == last_id { fail OutOfIds {} }
  id = @suggested + 1
  if @estimates.age != age_after(id) { @estimates = Estimates.new(@tree, age_after(id)) }

  at = @estimates.most_promising_box(@tree)
  values = @tree.nodes[at].region.center()
  proof tree.leaves_cover_the_root(@tree, values)
  proof tree.the_root_has_the_most_trials(@tree)

  @estimates.set_own(edit @tree, at, @tree.nodes[at].own.with_trial())
  proof falls_behind(@real, old @tree, @tree, at)
  catch_up(edit @real, @tree, at)
  @waiting[id] = at
  @suggested = id
  Suggestion { id, values }
}

// Gives a trial its reward. If that isn't finite, the trial goes on waiting.
pub fn Search.report(edit self, id: Int, reward: F64) fails TrialError {
  claim succeeds == ((old self).is_waiting_for(id) and reward.is_finite())
  claim if fails :unknown_trial(_) { not was_suggested(self, id) }
  claim if fails :already_settled(_) { was_suggested(self, id) and not @is_waiting_for(id) }
  claim if fails :reward_not_finite(_) { @is_waiting_for(id) }
  claim never fails :not_canceled(_)
  claim never fails :box_full(_)
  claim if succeeds { unreported_box(self, id) is none } else { identical(self, old self) }
  claim has_the_same_other_trials(old self, self, id)
  claim trials(self) == trials(old self) and @suggested == old @suggested
  claim every at, box in @tree.nodes { box.own.trials == own_tally(old self, at).trials }
  claim if succeeds and (old @waiting).get(id) is some(at) {
    own_tally(self, at).has_gained(reward, own_tally(old self, at))
  }

  claim every at in 0..@tree.nodes.size {
    (old @waiting).get(id) == at or has_the_same_results(old self, self, at)
  }

  at = @box_of_trial(id)
  if not reward.is_finite() { fail :reward_not_finite(id) }
  proof tree.the_root_has_the_most_trials(@tree)

  @estimates.set_own(edit @tree, at, @tree.nodes[at].own.with_result(reward))
  proof falls_behind(@real, old @tree, @tree, at)
  catch_up(edit @real, @tree, at)
  _ = @waiting.swap_remove(id)
}

// Gives up on a trial, which no longer counts unless it's reopened. Its values may well be
// suggested again, so if they were to blame, report about the worst that working values earn
// instead, and count the drop in `steepness`.
pub fn Search.cancel(edit self, id: Int) fails TrialError {
  claim succeeds == (old self).is_waiting_for(id)
  claim if fails :unknown_trial(_) { not was_suggested(self, id) }
  claim if fails :already_settled(_) { was_suggested(self, id) }
  claim never fails :reward_not_finite(_)
  claim never fails :not_canceled(_)
  claim never fails :box_full(_)
  claim if succeeds { not @is_waiting_for(id) } else { identical(self, old self) }
  claim if succeeds { @canceled.get(id) == (old @waiting).get(id) }
  claim has_the_same_other_trials(old self, self, id)
  claim if succeeds { trials(self) == trials(old self) - 1 }
  claim @suggested == old @suggested
  claim every at, box in @tree.nodes {
    box.own.trials == own_tally(old self, at).trials - one_if((old @waiting).get(id) == at)
  }

  claim every at in 0..@tree.nodes.size { has_the_same_results(old self, self, at) }

  at = @box_of_trial(id)
  @estimates.set_own(edit @tree, at, @tree.nodes[at].own.without_trial())
  proof falls_behind(@real, old @tree, @tree, at)
  catch_up(edit @real, @tree, at)
  _ = @waiting.swap_remove(id)
  @canceled[id] = at
}

// Takes back a cancel, so that the trial waits again in the box that it came from. With
// `look_ahead`, that's refused if other trials have filled the box since.
pub fn Search.reopen(edit self, id: Int) fails TrialError {
  claim succeeds == ((old @canceled).has(id) and not has_lost_its_place(old self, id))
  claim if fails :unknown_trial(_) { not was_suggested(self, id) }
  claim if fails :already_settled(_) {
    was_suggested(self, id) and unreported_box(self, id) is none
  }

  claim if fails :not_canceled(_) { @is_waiting_for(id) }
  claim if fails :box_full(_) { has_lost_its_place(self, id) }
  claim never fails :reward_not_finite(_)
  claim if succeeds {
    @waiting.get(id) == (old @canceled).get(id)
  } else {
    identical(self, old self)
  }

  claim has_the_same_other_trials(old self, self, id)
  claim if succeeds { trials(self) == trials(old self) + 1 }
  claim @suggested == old @suggested
  claim if succeeds {
    every at, box in @tree.nodes {
      box.own.trials == own_tally(old self, at).trials + one_if(@waiting.get(id) == at)
    }
  }

  claim every at in 0..@tree.nodes.size { has_the_same_results(old self, self, at) }

  if not 1 <= id <= @suggested { fail :unknown_trial(id) }
  if @waiting.has(id) { fail :not_canceled(id) }
  at = @canceled.get(id) else fail :already_settled(id)
  proof tree.the_root_has_the_most_trials(@tree)
  if not @tree.can_take(at, @tree.nodes[at].own.trials + 1) { fail :box_full(id) }

  @estimates.set_own(edit @tree, at, @tree.nodes[at].own.with_trial())
  proof falls_behind(@real, old @tree, @tree, at)
  catch_up(edit @real, @tree, at)
  @waiting[id] = at
  _ = @canceled.swap_remove(id)
}

// Passes a change to one box of the plan on to the real boxes, if they're kept apart from it.
fn catch_up(edit real: RealBoxes?, plan: Tree, changed: Size) {
  proved require changed < plan.nodes.size and lags_only_at(real, plan, changed)
  claim keeps_up(real, plan)
  claim if old real is some(before) {
    real is some(after) and after.keeps_the_boxes_of(before)
  } else {
    real is none
  }

  if edit real is some(boxes) { boxes.catch_up(plan, changed) }
}

fn Search.box_of_trial(self, id: Int) -> Size fails TrialError {
  if not 1 <= id <= @suggested { fail :unknown_trial(id) }
  @waiting.get(id) else fail :already_settled(id)
}

// The real boxes are only kept apart if the tree looks ahead, and then they follow it.
spec fn keeps_up(real: RealBoxes?, plan: Tree) -> Bool {
  boxes = real else return not plan.options.look_ahead
  plan.options.look_ahead and boxes.positions.size == plan.nodes.size and boxes.follows(plan)
}

spec fn lags_only_at(real: RealBoxes?, plan: Tree, changed: Size) -> Bool {
  boxes = real else return not plan.options.look_ahead
  plan.options.look_ahead and boxes.lags_only_at(plan, changed)
}

proof fn falls_behind(real: RealBoxes?, before: Tree, after: Tree, changed: Size) {
  require keeps_up(real, before) and changed < after.nodes.size
  require after.has_set_own(before, changed, after.nodes[changed].own)
  require after.nodes[changed].own.results >= before.nodes[changed].own.results
  require before.nodes[0].total.trials <= last_id and after.nodes[0].total.trials <= last_id
  claim lags_only_at(real, after, changed)

  if real is some(boxes) {
    real_boxes.a_change_leaves_one_box_behind(boxes, before, after, changed)
  }
}

// Where `boxes` lists a box of the search's tree, or none if it's only planned.
spec fn position_of(search: Search, at: Size) -> Size? {
  if search.real is some(real) { real.positions.get(at) else none } else { at }
}

spec fn was_suggested(search: Search, id: Int) -> Bool { 1 <= id <= search.suggested }

// This trial is waiting, and these values are the center of its box.
spec fn waits_at(search: Search, id: Int, values: List<F64>) -> Bool {
  search.waiting.get(id) is some(at) and identical(values, search.tree.nodes[at].region.center())
}

// The box that a trial came from, if it's waiting or canceled.
spec fn unreported_box(search: Search, id: Int) -> Size? {
  search.waiting.get(id) else search.canceled.get(id)
}

// This trial is waiting or canceled, and these values are the center of its box.
spec fn has_values(search: Search, id: Int, values: List<F64>) -> Bool {
  unreported_box(search, id) is some(at)
    and identical(values, search.tree.nodes[at].region.center())
}

// This trial is canceled, and `look_ahead` lets its box have no more.
spec fn has_lost_its_place(search: Search, id: Int) -> Bool {
  search.options().look_ahead
    and search.canceled.get(id) is some(at)
    and is_full(search.tree.nodes[at])
}

// A box that doesn't exist yet has no trials.
spec fn own_tally(search: Search, at: Int) -> Tally {
  search.tree.nodes.get(at)?.own else Tally.empty()
}

// The trials in the whole search, whether or not they're held.
spec fn trials(search: Search) -> Int { search.tree.nodes[0].total.trials }

spec fn is_full(box: Node) -> Bool {
  box.region.can_be_halved() and box.own.trials >= box.required_results
}

// Apart from this one, the same trials are waiting or canceled, and each for the same box.
spec fn has_the_same_other_trials(before: Search, after: Search, id: Int) -> Bool {
  every other: Int {
    other == id
      or (after.waiting.get(other) == before.waiting.get(other)
        and after.canceled.get(other) == before.canceled.get(other))
  }
}

// A box has as many results of its own as it had, and exactly the same average of them.
spec fn has_the_same_results(before: Search, after: Search, at: Int) -> Bool {
  own_tally(after, at).results == own_tally(before, at).results
    and identical(own_tally(after, at).average, own_tally(before, at).average)
}

spec fn one_if(condition: Bool) -> Int {
  if condition { 1 } else { 0 }
}
