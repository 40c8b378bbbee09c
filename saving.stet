// Saving a search, so that it can go on after a restart.
//
// Only the results, the waiting and canceled trials, and which boxes are planned are saved. Reading
// grows the tree again by the usual rules, so no file can give it a gap, a wrong count or an early
// split.

part of zoom

import bytes { Bytes }
import json { Json }
import ./seal

pub data Saved {
  ranges: List<Range>,
  options: Options,
  suggested: Size,
  // The boxes that have been split come first, in the order of their splits, so that each box gets
  // its old position.
  measured: List<Measured>,
  // A held trial is listed here too, with the number of its planned box.
  waiting: List<Waiting>,
  // This is none unless something is held, or would be if a trial were reopened.
  held: SavedPlan? = none,
  canceled: List<Canceled> = [],
  // The ranges as they were saved. Older saves have none.
  seal: seal.Seal? = none,
  // Saves from before there was a limit have none.
  depth: Depth? = none,
}

// A search with no canceled trials has no list of them, as before they were saved.
pub Saved is Json { omits_defaults = true }

// The planned boxes. Their numbers go on from the real boxes' positions.
pub data SavedPlan {
  first_box: Size,
  // The box, real or planned, that each pair of them are the halves of.
  halved: List<Size>,
  measured: List<Measured>,
}

// A box's own results.
pub data Measured { box: Size, results: Size, average: F64 }
pub data Waiting { id: Int, box: Size }
pub data Canceled { id: Int, box: Size }

pub Search is Json { is_saved = true }
pub Search is Bytes

pub Search is StandIn {
  fn stand_in(self) -> Saved {
    // Every search can be saved.
    claim never panics
    claim result.suggested == @suggested
    claim result.seal == seal.of_ranges(@ranges) and result.depth == @depth()
    claim has_these_waiting(self, result.waiting)
    claim every id: Int { @canceled.has(id) == is_listed(id, result.canceled) }

    is_holding = @held().trials > 0
    proof tree.the_root_has_the_most_trials(@trees.real_tree())
    nodes = @boxes()
    var measured = List<Measured>()
    for box, node in nodes {
      average = node.own.average else continue
      measured.push(Measured { box, results: node.own.results, average })
    }

    measured.sort_by_int(each => nodes[each.box].children?.0 else nodes.size)
    var waiting = @waiting.map((id, box) => Waiting { id, box }), held: SavedPlan? = none
    var canceled = @canceled.map((id, box) => Canceled { id, box })
    if @trees.real is some(real) {
      numbers = real.numbers()
      prove every each in waiting { each.box < numbers.size }
      waiting = waiting.map(each => Waiting { ..each, box: numbers[each.box] })
      prove every each in canceled { each.box < numbers.size }
      canceled = canceled.map(each => Canceled { ..each, box: numbers[each.box] })
      if is_holding or canceled.any(each => each.box >= nodes.size) {
        held = @saved_plan(real, numbers)
      }
    }

    Saved {
      ranges: @ranges,
      options: @options(),
      suggested: @suggested,
      measured,
      waiting,
      held,
      canceled,
      seal: seal.of_ranges(@ranges),
      depth: @depth(),
    }
  }

  rejection = "isn't a state that a search can be in"

  fn from_stand_in(take saved: Saved) -> Search? {
    claim if result is some(search) { is_read_from(search, old saved) }
    claim if result is some(search) and (old saved).seal is some(sealed) {
      sealed == seal.of_ranges(search.ranges)
    }

    claim if result is some(search) and (old saved).depth is some(depth) { search.depth() == depth }

    if saved.seal is some(sealed) and sealed != seal.of_ranges(saved.ranges) { return none }
    if saved.depth is some(depth) { restore(saved, depth) } else { restore_older(saved) }
  }
}

// A search from before the limit on halvings takes it on, unless that would lose a box or a trial.
fn restore_older(saved: Saved) -> Search? {
  claim if result is some(search) { is_read_from(search, saved) }

  limited = restore(saved, :limited) else return restore(saved, :unlimited)

  // Nothing is lost if no side has reached the limit, so most saves are only grown once.
  if limited.trees.all.nodes.all(node => node.region.is_halved_at_most(most_halvings - 1)) {
    return limited
  }

  unlimited = try restore(saved, :unlimited)
  loses_nothing = limited.boxes().size == unlimited.boxes().size
    and limited.canceled.size == unlimited.canceled.size
  if loses_nothing { limited } else { unlimited }
}

fn restore(saved: Saved, depth: Depth) -> Search? {
  claim if result is some(search) { is_read_from(search, saved) }
  claim if result is some(search) { search.depth() == depth }

  fresh = Search.with_depth(saved.ranges, saved.options, depth) catch _ { return none }
  var trees = fresh.trees
  if not regrow(edit trees, saved.measured, saved.suggested) { return none }
  if not saved.measured.all(each => saved.is_in_place(each.box, trees.all)) { return none }
  is_replanned = saved.held is some(plan) and saved.replan(plan, edit trees)
  if saved.is_holding() and not is_replanned { return none }
  if not saved.waiting.all(each => saved.has_box(each.box, trees.all)) { return none }
  canceled = try saved.reopenable(trees.all, is_replanned)

  estimates = Estimates.new(trees.all, age_after(saved.suggested))
  var search = Search {
    ranges: fresh.ranges,
    trees,
    estimates,
    suggested: saved.suggested,
    canceled,
  }

  for done, waiting in saved.waiting {
    invariant search.depth() == depth and has_these_waiting(search, saved.waiting[..done])

    if not search.restore_waiting(waiting) { return none }
  }

  search
}

fn Search.saved_plan(self, real: RealBoxes, numbers: [Size]) -> SavedPlan {
  proved require real.positions.size == numbers.size == @trees.all.nodes.size
    and real.tree.nodes.size > 0

  proof tree.the_root_has_the_most_trials(@trees.all)
  var halved = List<Size>(), measured = List<Measured>()
  for at, node in @trees.all.nodes {
    if real.positions[at] is not none { continue }
    if node.parent is some(parent) and @trees.all.nodes[parent].children?.0 == at {
      halved.push(numbers[parent])
    }

    average = node.own.average else continue
    measured.push(Measured { box: numbers[at], results: node.own.results, average })
  }

  SavedPlan { first_box: real.tree.nodes.size, halved, measured }
}

// Whether a result or a waiting trial is in a planned box.
fn Saved.is_holding(self) -> Bool {
  plan = @held else return false
  not plan.measured.is_empty() or @waiting.any(each => each.box >= plan.first_box)
}

// Returns the box of each canceled trial, or none if their list is invalid. Edited options can take
// a box away, and since a canceled trial counts nowhere, that only means it can't be reopened.
fn Saved.reopenable(self, regrown: Tree, is_replanned: Bool) -> Map<Int, Size>? {
  claim if result is some(boxes) {
    regrown.nodes[0].total.trials + boxes.size <= @suggested
      and (every id, at in boxes {
        1 <= id <= @suggested and at < regrown.nodes.size and is_listed(id, @canceled)
      })
      and every each in @waiting { not is_listed(each.id, @canceled) }
  }

  if regrown.nodes[0].total.trials > @suggested - @waiting.size - @canceled.size { return none }
  var boxes = Map<Int, Size>()
  for done, each in @canceled {
    invariant boxes.size == done and every id, _ in boxes { 1 <= id <= @suggested }
    invariant every id: Int { boxes.has(id) == is_listed(id, @canceled[..done]) }

    if not 1 <= each.id <= @suggested or boxes.has(each.id) { return none }
    if not @could_name(each.box) { return none }
    boxes[each.id] = each.box
  }

  if @waiting.any(each => boxes.has(each.id)) { return none }
  boxes.retain(
    (_, box) => box < regrown.nodes.size
      and if @is_planned(box) { is_replanned } else { @is_in_place(box, regrown) }
  )
  boxes
}

fn Saved.is_planned(self, box: Size) -> Bool { @held is some(plan) and box >= plan.first_box }

// Whether the search could have had this box when it was saved, whatever its options were.
fn Saved.could_name(self, box: Size) -> Bool {
  if @held is some(plan) and box >= plan.first_box { return plan.has_box(box) }
  box <= 2 * @measured.size
}

// Adds the planned boxes and their results to the real ones, which have been grown again.
fn Saved.replan(self, plan: SavedPlan, edit trees: Trees) -> Bool {
  proved require has_only_results(trees.all, @suggested)
  claim has_only_results(trees.all, @suggested)
    and identical(trees.all.nodes[0].region, (old trees).all.nodes[0].region)
  claim if result { (old trees).all.options.look_ahead }

  if not trees.all.options.look_ahead or trees.all.nodes.size != plan.first_box { return false }
  for box in plan.halved {
    if box >= trees.all.nodes.size or not trees.all.nodes[box].is_leaf() { return false }
    if not (@has_box(box, trees.all) and trees.plan_halves(box)) { return false }
  }

  plan.measured.all(each => plan.has_box(each.box))
    and regrow(edit trees, plan.measured, @suggested)
}

// Gives each box its results, which splits those that were split before.
fn regrow(edit trees: Trees, measured: [Measured], suggested: Size) -> Bool {
  proved require has_only_results(trees.all, suggested)
  claim has_only_results(trees.all, suggested)
    and identical(trees.all.options, (old trees).all.options)
    and identical(trees.all.nodes[0].region, (old trees).all.nodes[0].region)

  for each in measured {
    invariant has_only_results(trees.all, suggested)
      and identical(trees.all.options, (old trees).all.options)
      and identical(trees.all.nodes[0].region, (old trees).all.nodes[0].region)

    Measured { box, results, average } = each
    if box >= trees.all.nodes.size or trees.all.nodes[box].own.trials > 0 { return false }
    if results == 0 or not average.is_finite() { return false }
    if not has_room(trees.all, box, results, suggested) { return false }
    trees.set_own(box, Tally.of_results(results, average))
  }

  true
}

// Whether a number names a planned box, or a real one that's where it was.
fn Saved.has_box(self, box: Size, regrown: Tree) -> Bool {
  if @held is some(plan) and box >= plan.first_box { return plan.has_box(box) }
  @is_in_place(box, regrown)
}

fn SavedPlan.has_box(self, box: Size) -> Bool { 0 <= box - @first_box < 2 * @halved.size }

// Whether a position in the regrown tree is a half of the same box as when it was saved. If a box
// no longer has the results to be split, later boxes shift, and would get another region's trials.
fn Saved.is_in_place(self, box: Size, regrown: Tree) -> Bool {
  if box == 0 { return true }
  node = regrown.nodes.get(box) else return false

  // The first split made boxes 1 and 2, the second made 3 and 4, and so on.
  split = @measured.get((box - 1) / 2) else return false
  node.parent == split.box
}

fn Search.restore_waiting(edit self, waiting: Waiting) -> Bool {
  claim @suggested == old @suggested and identical(@canceled, old @canceled)
  claim @depth() == (old self).depth()
  claim if result { @is_waiting_for(waiting.id) }
  claim has_the_same_other_trials(old self, self, waiting.id)

  Waiting { id, box } = waiting
  if box >= @trees.all.nodes.size or not 1 <= id <= @suggested or @waiting.has(id) { return false }
  if @canceled.has(id) or not has_room(@trees.all, box, 1, @suggested - @canceled.size) {
    return false
  }

  @start_waiting(id, box)
  true
}

// Each trial was once suggested, which also keeps the totals from overflowing. With `look_ahead`,
// none was suggested from a full box.
fn has_room(boxes: Tree, box: Size, more_trials: Size, suggested: Size) -> Bool {
  proved require box < boxes.nodes.size

  proof tree.the_root_has_the_most_trials(boxes)

  boxes.nodes[0].total.trials <= suggested - more_trials
    and boxes.can_take(box, boxes.nodes[box].own.trials + more_trials)
}

// No trial is waiting, and there are no more results than suggestions.
spec fn has_only_results(boxes: Tree, suggested: Int) -> Bool {
  boxes.nodes[0].total.trials <= suggested and every node in boxes.nodes { node.own.waiting() == 0 }
}

// The search has the file's ranges and ids. The file has no id as both waiting and canceled, and
// holds nothing unless it looks ahead.
spec fn is_read_from(search: Search, saved: Saved) -> Bool {
  identical(search.ranges, saved.ranges)
    and search.suggested == saved.suggested
    and has_these_waiting(search, saved.waiting)
    and (every id, _ in search.canceled { is_listed(id, saved.canceled) })
    and (every each in saved.waiting { not is_listed(each.id, saved.canceled) })
    and if saved.held is some(plan) and not saved.options.look_ahead {
      plan.measured.size == 0 and every each in saved.waiting { each.box < plan.first_box }
    }
}

spec fn has_these_waiting(search: Search, listed: [Waiting]) -> Bool {
  every id: Int {
    search.is_waiting_for(id) == any each in listed { each.id == id }
  }
}

spec fn is_listed(id: Int, canceled: [Canceled]) -> Bool {
  any each in canceled { each.id == id }
}

// Whatever else is changed in a file, if it keeps its seal then it only opens with the same ranges.
pub proof fn a_save_opens_with_no_other_ranges(search: Search, file: Saved) {
  require file.seal == search.stand_in().seal
  claim if Search.from_stand_in(file) is some(opened) { opened.ranges == search.ranges }

  if Search.from_stand_in(file) is some(opened) {
    seal.fits_only_its_ranges(opened.ranges, search.ranges)
  }
}
