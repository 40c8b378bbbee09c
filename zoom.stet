// Searches continuous settings under noisy rewards, by growing a tree of ever smaller boxes.
//
// Make a Search with a range for each setting. Then ask it to `suggest` values, try them, and
// `report` the reward, where higher is better. Any number of trials may be out at once.
//
// This file has the search itself. Its calls on trials are in trials.stet, its best region is in
// best.stet, and its saves are in saving.stet and reading.stet.

pub module

// A panic could cost the caller every result so far.
must not panic

part best, laws, reading, saving, trials

import ./optimism { Estimates, is_most_promising }
import ./real { RealBoxes, the_rest_is_held }
import ./region { is_in_ranges, most_halvings }
import ./scoring { age_after }
import ./tally { last_id }
import ./tree { Tree }
import ./trees { Trees, stay_real }

pub type Range = region.Range
pub type Span = region.Span
pub type Region = region.Region
pub type Depth = region.Depth
pub type Options = scoring.Options
pub type InvalidOption = scoring.InvalidOption
pub type Tally = tally.Tally
pub type Node = tree.Node

// The trials that are in planned boxes, and how many of those have a result.
pub data Held { trials: Int, results: Int }

pub type SetupError = no_ranges | invalid_range(Int) | invalid_option(InvalidOption)

SetupError is Shown {
  fn text(self) -> Text {
    match self {
      :no_ranges => "there must be at least one range"
      :invalid_range(at) => "the range at index {at} must have finite ends, with low <= high"
      :invalid_option(option) => "{option}"
    }
  }
}

pub type Search {
  pub readonly ranges: List<Range>,
  trees: Trees,
  estimates: Estimates,
  // The number of suggestions so far, which is also the id of the latest.
  suggested: Int = 0,
  // The box that each waiting trial was suggested from, by the trial's id.
  waiting: Map<Int, Size> = Map(),
  // The same for each canceled trial, in case it's reopened.
  canceled: Map<Int, Size> = Map(),
}
  claim every point: List<F64> {
    @trees.all.nodes[0].region.contains(point) == is_in_ranges(point, @ranges)
  }
  claim every range in @ranges { range.is_valid() }
  claim @trees.all.nodes[0].total.trials + @canceled.size <= @suggested <= last_id
  claim @estimates.are_current(@trees.all)
  claim every id, at in @waiting { 1 <= id <= @suggested and at < @trees.all.nodes.size }
  claim every id, at in @canceled {
    1 <= id <= @suggested and at < @trees.all.nodes.size and not @waiting.has(id)
  }
  claim every at, node in @trees.all.nodes {
    node.own.waiting() == @waiting.values().count(each => each == at)
  }
  claim every pub method {
    identical(@ranges, old @ranges)
      and identical(@options(), (old self).options())
      and @depth() == (old self).depth()
  }
  // A box is never removed, and keeps its position and its region.
  claim every pub method {
    every at, box in (old self).boxes() {
      @boxes().get(at) is some(now) and identical(now.region, box.region)
    }
  }
  // A planned box keeps its region too, and one that's real is always the same one of `boxes`.
  claim every pub method {
    every at, box in (old @trees.all).nodes {
      @trees.all.nodes.get(at) is some(now)
        and identical(now.region, box.region)
        and if position_of(old self, at) is some(position) { position_of(self, at) == position }
    }
  }
  // A trial never moves to another box, and one that has been reported never waits again.
  claim every pub method {
    @suggested >= old @suggested
      and (every id, at in @waiting { id > old @suggested or unreported_box(old self, id) == at })
      and every id, at in @canceled { unreported_box(old self, id) == at }
  }
  // So a trial keeps its values until it's reported, however often it's canceled and reopened.
  claim every pub method {
    (every id, at in @waiting {
      id > old @suggested or has_values(old self, id, @trees.all.nodes[at].region.center())
    })
      and every id, at in @canceled {
        has_values(old self, id, @trees.all.nodes[at].region.center())
      }
  }

pub fn Search.new(ranges: [Range], options: Options) -> Search fails SetupError {
  claim succeeds
    == (ranges.size > 0
      and (every range in ranges {
        range.low.is_finite() and range.high.is_finite() and range.low <= range.high
      })
      and 0.0 <= options.noise < F64.infinity()
      and 0.0 < options.steepness < F64.infinity()
      and options.min_results >= 1)
  claim if succeeds {
    result.boxes().size == 1 and trials(result) == 0 and result.suggested == 0
  }

  claim if succeeds {
    identical(result.ranges, ranges) and identical(result.options(), options)
  }

  claim if succeeds { result.depth() is :limited }
  claim if fails :no_ranges { ranges.size == 0 }
  claim if fails :invalid_range(at) { ranges.get(at) is some(range) and not range.is_valid() }

  Search.with_depth(ranges, options, :limited)
}

fn Search.with_depth(ranges: [Range], options: Options, depth: Depth) -> Search fails SetupError {
  claim if succeeds { result.depth() == depth }

  if ranges.is_empty() { fail :no_ranges }
  if ranges.find_where(range => not range.is_valid()) is some(at) { fail :invalid_range(at) }
  if options.problem() is some(option) { fail :invalid_option(option) }

  trees = Trees.new(Region.of_ranges(ranges, depth), options)
  Search { ranges, estimates: Estimates.new(trees.all, age_after(0)), trees }
}

pub fn Search.options(self) -> Options { @trees.all.options }

// Every box in the tree, starting with the one for the whole of the ranges. A box keeps its
// position as the tree grows. Planned boxes are left out, and so is what's held in them.
pub fn Search.boxes(self) -> [Node] { @trees.real_tree().nodes }

fn Search.depth(self) -> Depth { @trees.all.nodes[0].region.depth }

// Counts the trials that `boxes` and `best` leave out until their boxes become real.
pub fn Search.held(self) -> Held {
  claim if @trees.real is some(real) {
    result.trials == real.held_inside(@trees.all, 0).trials
      and result.results == real.held_inside(@trees.all, 0).results
  } else {
    result.trials == 0 and result.results == 0
  }

  claim 0 <= result.results <= result.trials
  claim result.trials + @boxes()[0].total.trials == trials(self)

  proof if @trees.real is some(real) { the_rest_is_held(real, @trees.all, 0) }
  all = @trees.all.nodes[0].total
  listed = @boxes()[0].total
  Held { trials: all.trials - listed.trials, results: all.results - listed.results }
}

// Where `boxes` lists one of all the boxes, or none if it's only planned.
spec fn position_of(search: Search, at: Size) -> Size? {
  if search.trees.real is some(real) { real.positions.get(at) else none } else { at }
}

// The trials in the whole search, whether or not they're held.
spec fn trials(search: Search) -> Int { search.trees.all.nodes[0].total.trials }
