// Searches continuous settings under noisy rewards, by growing a tree of ever smaller boxes.
//
// Make a Search with a range for each setting. Then ask it to `suggest` values, try them, and
// `report` the reward, where higher is better. Any number of trials may be out at once.
//
// This file has the search itself. Its calls on trials are in trials.stet, its best region is in
// best.stet, and its saves are in saving.stet.

pub module

// A panic could cost the caller every result so far.
must not panic

part best, laws, saving, trials

import ./optimism { Estimates, is_most_promising }
import ./real as real_boxes { RealBoxes }
import ./region { is_in_ranges, most_halvings }
import ./scoring { age_after }
import ./tally
import ./tree { Tree }

pub type Range = region.Range
pub type Span = region.Span
pub type Region = region.Region
pub type Depth = region.Depth
pub type Options = scoring.Options
pub type InvalidOption = scoring.InvalidOption
pub type Tally = tally.Tally
pub type Node = tree.Node

// The trials that are in planned boxes, and how many of those have a result.
pub data Held { trials: Int, results: Int }

pub type SetupError = no_ranges | invalid_range(Int) | invalid_option(InvalidOption)

SetupError is Shown {
  fn text(self) -> Text {
    match self {
      :no_ranges => "there must be at least one range"
      :invalid_range(at) => "the range at index {at} must have finite ends, with low <= high"
      :invalid_option(option) => "{option}"
    }
  }
}

// The largest count that a saved search can hold.
const last_id = 1 << 56

pub type Search {
  pub readonly ranges: List<Range>,
  // Every box that a trial can go to. With `look_ahead`, that includes the planned ones.
  tree: Tree,
  // With `look_ahead`, the boxes that aren't just planned.
  real: RealBoxes?,
  estimates: Estimates,
  // The number of suggestions so far, which is also the id of the latest.
  suggested: Int = 0,
  // The box that each waiting trial was suggested from, by the trial's id.
  waiting: Map<Int, Size> = Map(),
  // The same for each canceled trial, in case it's reopened.
  canceled: Map<Int, Size> = Map(),
}
  claim every point: List<F64> {
    @tree.nodes[0].region.contains(point) == is_in_ranges(point, @ranges)
  }
  claim every range in @ranges { range.is_valid() }
  claim @tree.nodes[0].total.trials + @canceled.size <= @suggested <= last_id
  claim @estimates.are_current(@tree)
  claim keeps_up(@real, @tree)
  claim every id, at in @waiting { 1 <= id <= @suggested and at < @tree.nodes.size }
  claim every id, at in @canceled {
    1 <= id <= @suggested and at < @tree.nodes.size and not @waiting.has(id)
  }
  claim every at, node in @tree.nodes {
    node.own.waiting() == @waiting.values().count(each => each == at)
  }
  claim every pub method {
    identical(@ranges, old @ranges)
      and identical(@options(), (old self).options())
      and @depth() == (old self).depth()
  }
  // A box is never removed, and keeps its position and its region.
  claim every pub method {
    every at, box in (old self).boxes() {
      @boxes().get(at) is some(now) and identical(now.region, box.region)
    }
  }
  // A planned box keeps its region too, and one that's real is always the same one of `boxes`.
  claim every pub method {
    every at, box in (old @tree).nodes {
      @tree.nodes.get(at) is some(now)
        and identical(now.region, box.region)
        and if position_of(old self, at) is some(position) { position_of(self, at) == position }
    }
  }
  // A trial never moves to another box, and one that has been reported never waits again.
  claim every pub method {
    @suggested >= old @suggested
      and (every id, at in @waiting { id > old @suggested or unreported_box(old self, id) == at })
      and every id, at in @canceled { unreported_box(old self, id) == at }
  }
  // So a trial keeps its values until it's reported, however often it's canceled and reopened.
  claim every pub method {
    (every id, at in @waiting {
      id > old @suggested or has_values(old self, id, @tree.nodes[at].region.center())
    }) and every id, at in @canceled { has_values(old self, id, @tree.nodes[at].region.center()) }
  }

pub fn Search.new(ranges: [Range], options: Options) -> Search fails SetupError {
  claim succeeds
    == (ranges.size > 0
      and (every range in ranges {
        range.low.is_finite() and range.high.is_finite() and range.low <= range.high
      })
      and 0.0 <= options.noise < F64.infinity()
      and 0.0 < options.steepness < F64.infinity()
      and options.min_results >= 1)
  claim if succeeds {
    result.boxes().size == 1 and trials(result) == 0 and result.suggested == 0
  }

  claim if succeeds {
    identical(result.ranges, ranges) and identical(result.options(), options)
  }

  claim if succeeds { result.depth() is :limited }
  claim if fails :no_ranges { ranges.size == 0 }
  claim if fails :invalid_range(at) { ranges.get(at) is some(range) and not range.is_valid() }

  Search.with_depth(ranges, options, :limited)
}

fn Search.with_depth(ranges: [Range], options: Options, depth: Depth) -> Search fails SetupError {
  claim if succeeds { result.depth() == depth }

  if ranges.is_empty() { fail :no_ranges }
  if ranges.find_where(range => not range.is_valid()) is some(at) { fail :invalid_range(at) }
  if options.problem() is some(option) { fail :invalid_option(option) }

  boxes = Tree.new(Region.of_ranges(ranges, depth), options)
  real = if options.look_ahead { some(RealBoxes.new(boxes.nodes[0].region, options)) } else { none }
  Search { ranges, real, estimates: Estimates.new(boxes, age_after(0)), tree: boxes }
}

pub fn Search.options(self) -> Options { @tree.options }

// Every box in the tree, starting with the one for the whole of the ranges. A box keeps its
// position as the tree grows. Planned boxes are left out, and so is what's held in them.
pub fn Search.boxes(self) -> [Node] { @real_tree().nodes }

fn Search.depth(self) -> Depth { @tree.nodes[0].region.depth }

fn Search.real_tree(self) -> read Tree {
  if @real is some(real) { real.tree } else { @tree }
}

// Counts the trials that `boxes` and `best` leave out until their boxes become real.
pub fn Search.held(self) -> Held {
  claim if @real is some(real) {
    result.trials == real.held_inside(@tree, 0).trials
      and result.results == real.held_inside(@tree, 0).results
  } else {
    result.trials == 0 and result.results == 0
  }

  claim 0 <= result.results <= result.trials
  claim result.trials + @boxes()[0].total.trials == trials(self)

  proof if @real is some(real) { real_boxes.the_rest_is_held(real, @tree, 0) }
  all = @tree.nodes[0].total
  listed = @boxes()[0].total
  Held { trials: all.trials - listed.trials, results: all.results - listed.results }
}

// Passes a change to one box of the plan on to the real boxes, if they're kept apart from it.
fn catch_up(edit real: RealBoxes?, plan: Tree, changed: Size) {
  proved require changed < plan.nodes.size and lags_only_at(real, plan, changed)
  claim keeps_up(real, plan)
  claim if old real is some(before) {
    real is some(after) and after.keeps_the_boxes_of(before)
  } else {
    real is none
  }

  if edit real is some(boxes) { boxes.catch_up(plan, changed) }
}

// The real boxes are only kept apart if the tree looks ahead, and then they follow it.
spec fn keeps_up(real: RealBoxes?, plan: Tree) -> Bool {
  boxes = real else return not plan.options.look_ahead
  plan.options.look_ahead and boxes.positions.size == plan.nodes.size and boxes.follows(plan)
}

spec fn lags_only_at(real: RealBoxes?, plan: Tree, changed: Size) -> Bool {
  boxes = real else return not plan.options.look_ahead
  plan.options.look_ahead and boxes.lags_only_at(plan, changed)
}

proof fn falls_behind(real: RealBoxes?, before: Tree, after: Tree, changed: Size) {
  require keeps_up(real, before) and changed < after.nodes.size
  require after.has_set_own(before, changed, after.nodes[changed].own)
  require after.nodes[changed].own.results >= before.nodes[changed].own.results
  require before.nodes[0].total.trials <= last_id and after.nodes[0].total.trials <= last_id
  claim lags_only_at(real, after, changed)

  if real is some(boxes) {
    real_boxes.a_change_leaves_one_box_behind(boxes, before, after, changed)
  }
}

// Where `boxes` lists a box of the search's tree, or none if it's only planned.
spec fn position_of(search: Search, at: Size) -> Size? {
  if search.real is some(real) { real.positions.get(at) else none } else { at }
}

// The box that a trial came from, if it's waiting or canceled.
spec fn unreported_box(search: Search, id: Int) -> Size? {
  search.waiting.get(id) else search.canceled.get(id)
}

// This trial is waiting or canceled, and these values are the center of its box.
spec fn has_values(search: Search, id: Int, values: List<F64>) -> Bool {
  unreported_box(search, id) is some(at)
    and identical(values, search.tree.nodes[at].region.center())
}

// The trials in the whole search, whether or not they're held.
spec fn trials(search: Search) -> Int { search.tree.nodes[0].total.trials }
