// Saving a search, so that it can go on after a restart.
//
// Only the results and the waiting trials are saved. Reading grows the tree again by the usual
// rules, so no file can give it a gap, a wrong count or an early split.

part of zoom

import bytes { Bytes }
import json { Json }

pub data Saved {
  ranges: List<Range>,
  options: Options,
  suggested: Size,
  // In an order that splits the boxes as they were split before, so that each gets its old
  // position.
  measured: List<Measured>,
  waiting: List<Waiting>,
}

// A box's own results.
pub data Measured { box: Size, results: Size, average: F64 }
pub data Waiting { id: Int, box: Size }

pub Search is Json { is_saved = true }
pub Search is Bytes

pub Search is StandIn {
  fn stand_in(self) -> Saved {
    // Every search can be saved.
    claim never panics

    proof tree.the_root_has_the_most_trials(@tree)
    nodes = @tree.nodes
    var measured = List<Measured>()
    for box, node in nodes {
      average = node.own.average else continue
      measured.push(Measured { box, results: node.own.results, average })
    }

    measured.sort_by_int(each => nodes[each.box].children?.0 else nodes.size)
    waiting = @waiting.map((id, box) => Waiting { id, box })
    Saved { ranges: @ranges, options: @options(), suggested: @suggested, measured, waiting }
  }

  rejection = "isn't a state that a search can be in"

  fn from_stand_in(take saved: Saved) -> Search? {
    var search = Search.new(saved.ranges, saved.options) catch _ { return none }
    search.suggested = saved.suggested
    for measured in saved.measured {
      if not search.restore_results(measured) { return none }
    }

    for waiting in saved.waiting {
      if not search.restore_waiting(waiting) { return none }
    }

    search.estimates = Estimates.new(search.tree, age_after(search.suggested))
    search
  }
}

// Each trial was once suggested. This also keeps the totals from overflowing.
fn Search.has_suggestions_for(self, more_trials: Size) -> Bool {
  more_trials <= @suggested - @tree.nodes[0].total.trials
}

fn Search.restore_results(edit self, measured: Measured) -> Bool {
  Measured { box, results, average } = measured
  if box >= @tree.nodes.size or @tree.nodes[box].own.trials > 0 { return false }
  if results == 0 or not average.is_finite() or not @has_suggestions_for(results) { return false }

  @tree.set_own(box, Tally.of_results(results, average))
  true
}

fn Search.restore_waiting(edit self, waiting: Waiting) -> Bool {
  Waiting { id, box } = waiting
  if box >= @tree.nodes.size or not 1 <= id <= @suggested or @waiting.has(id) { return false }
  if not @has_suggestions_for(1) { return false }

  @tree.set_own(box, @tree.nodes[box].own.with_trial())
  @waiting[id] = box
  true
}
