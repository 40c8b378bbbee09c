// Saving a search, so that it can go on after a restart.
//
// A save has no tree. It lists the results, the waiting and canceled trials, and which boxes are
// planned, and reading.stet grows the tree again from those. Beside the ranges, the options and the
// count of suggestions, it has a seal that shows if the ranges were edited, and a depth that says
// whether the limit on halvings applies.

part of zoom

import bytes { Bytes }
import json { Json }
import ./seal

pub data Saved {
  ranges: List<Range>,
  options: Options,
  suggested: Size,
  // The boxes that have been split come first, in the order of their splits, so that each box gets
  // its old position.
  measured: List<Measured>,
  // A held trial is listed here too, with the number of its planned box.
  waiting: List<Waiting>,
  // This is none unless something is held, or would be if a trial were reopened.
  held: SavedPlan? = none,
  canceled: List<Canceled> = [],
  // The ranges as they were saved. Older saves have none.
  seal: seal.Seal? = none,
  // Saves from before there was a limit have none.
  depth: Depth? = none,
}

// A search with no canceled trials has no list of them, as before they were saved.
pub Saved is Json { omits_defaults = true }

// The planned boxes. Their numbers go on from the real boxes' positions.
pub data SavedPlan {
  first_box: Size,
  // The box, real or planned, that each pair of them are the halves of.
  halved: List<Size>,
  measured: List<Measured>,
}

// A box's own results.
pub data Measured { box: Size, results: Size, average: F64 }
pub data Waiting { id: Int, box: Size }
pub data Canceled { id: Int, box: Size }

pub Search is Json { is_saved = true }
pub Search is Bytes

pub Search is StandIn {
  fn stand_in(self) -> Saved {
    // Every search can be saved.
    claim never panics
    claim result.suggested == @suggested
    claim result.seal == seal.of_ranges(@ranges) and result.depth == @depth()
    claim has_these_waiting(self, result.waiting)
    claim every id: Int { @canceled.has(id) == is_listed(id, result.canceled) }

    held_trials = @held().trials
    proof tree.the_root_has_the_most_trials(@trees.real_tree())
    nodes = @boxes()
    var measured = List<Measured>()
    for box, node in nodes {
      average = node.own.average else continue
      measured.push(Measured { box, results: node.own.results, average })
    }

    measured.sort_by_int(each => nodes[each.box].children?.0 else nodes.size)
    numbers = if @trees.real is some(real) { some(real.numbers()) } else { none }
    prove every at in @waiting.values() { has_a_number(at, numbers) }
    waiting = @waiting.map((id, at) => Waiting { id, box: number_in_save(at, numbers) })
    prove every at in @canceled.values() { has_a_number(at, numbers) }
    canceled = @canceled.map((id, at) => Canceled { id, box: number_in_save(at, numbers) })
    var held: SavedPlan? = none
    if @trees.real is some(real) and numbers is some(listed) {
      needs_plan = held_trials > 0 or canceled.any(each => each.box >= nodes.size)
      if needs_plan { held = @saved_plan(real, listed) }
    }

    Saved {
      ranges: @ranges,
      options: @options(),
      suggested: @suggested,
      measured,
      waiting,
      held,
      canceled,
      seal: seal.of_ranges(@ranges),
      depth: @depth(),
    }
  }

  rejection = "isn't a state that a search can be in"

  fn from_stand_in(take saved: Saved) -> Search? {
    claim if result is some(search) { is_read_from(search, old saved) }
    claim if result is some(search) and (old saved).seal is some(sealed) {
      sealed == seal.of_ranges(search.ranges)
    }

    claim if result is some(search) and (old saved).depth is some(depth) { search.depth() == depth }

    if saved.seal is some(sealed) and sealed != seal.of_ranges(saved.ranges) { return none }
    if saved.depth is some(depth) { restore(saved, depth) } else { restore_older(saved) }
  }
}

// Without `look_ahead` there's no list of numbers, since each box's position is its number.
fn number_in_save(at: Size, numbers: List<Size>?) -> Size {
  proved require has_a_number(at, numbers)

  if numbers is some(listed) { listed[at] } else { at }
}

spec fn has_a_number(at: Size, numbers: List<Size>?) -> Bool {
  if numbers is some(listed) { at < listed.size } else { true }
}

fn Search.saved_plan(self, real: RealBoxes, numbers: [Size]) -> SavedPlan {
  proved require real.positions.size == numbers.size == @trees.all.nodes.size
    and real.tree.nodes.size > 0

  proof tree.the_root_has_the_most_trials(@trees.all)
  var halved = List<Size>(), measured = List<Measured>()
  for at, node in @trees.all.nodes {
    if real.positions[at] is not none { continue }
    if node.parent is some(parent) and @trees.all.nodes[parent].children?.0 == at {
      halved.push(numbers[parent])
    }

    average = node.own.average else continue
    measured.push(Measured { box: numbers[at], results: node.own.results, average })
  }

  SavedPlan { first_box: real.tree.nodes.size, halved, measured }
}

// The search has the file's ranges and ids. The file has no id as both waiting and canceled, and
// holds nothing unless it looks ahead.
spec fn is_read_from(search: Search, saved: Saved) -> Bool {
  identical(search.ranges, saved.ranges)
    and search.suggested == saved.suggested
    and has_these_waiting(search, saved.waiting)
    and (every id, _ in search.canceled { is_listed(id, saved.canceled) })
    and (every each in saved.waiting { not is_listed(each.id, saved.canceled) })
    and if saved.held is some(plan) and not saved.options.look_ahead {
      plan.measured.size == 0 and every each in saved.waiting { each.box < plan.first_box }
    }
}

spec fn has_these_waiting(search: Search, listed: [Waiting]) -> Bool {
  every id: Int {
    search.is_waiting_for(id) == any each in listed { each.id == id }
  }
}

spec fn is_listed(id: Int, canceled: [Canceled]) -> Bool {
  any each in canceled { each.id == id }
}

// Whatever else is changed in a file, if it keeps its seal then it only opens with the same ranges.
pub proof fn a_save_opens_with_no_other_ranges(search: Search, file: Saved) {
  require file.seal == search.stand_in().seal
  claim if Search.from_stand_in(file) is some(opened) { opened.ranges == search.ranges }

  if Search.from_stand_in(file) is some(opened) {
    seal.fits_only_its_ranges(opened.ranges, search.ranges)
  }
}
