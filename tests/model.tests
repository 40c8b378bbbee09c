// Compares the search with a slow, plain model. The model keeps a list of every trial, and works
// everything out from that list each time. It calls none of the package's code.

import random
import zoom { Held, Options, Range, Region, Search, Suggestion }
import ./helpers { Format, read_back }

// The model names a box by the halves that lead to it, as in "01" for the lower half's upper half.
data Trial { id: Int, values: List<F64>, box: Text, reward: F64? = none }

data Model {
  ranges: List<Range>,
  options: Options,
  trials: List<Trial> = [],
  canceled: List<Trial> = [],
  suggested: Int = 0,
}

// Two estimates this close are a tie, since the model rounds its averages differently.
const rounding = 1e-9

// `share` is how much of its setting's range a side has.
data Side { low: F64, high: F64, share: F64 = 1.0 }

fn Side.has_a_middle(self) -> Bool { @low.nextafter(@high) < @high }

fn Side.can_be_halved(self) -> Bool { @has_a_middle() and @share > F64.ldexp(1.0, -64) }

fn Side.middle(self) -> F64 {
  if @has_a_middle() { (@low + @high) / 2.0 } else { @low }
}

// A side that can't be halved has no width.
fn Side.width(self) -> F64 {
  if @can_be_halved() { @share } else { 0.0 }
}

fn Model.sides(self, box: Str) -> List<Side> {
  var sides = @ranges.map(range => Side { low: range.low, high: range.high })
  for half in box.bytes {
    widest = sides.find_max_by(side => side.width()) else panic("there's always a range")
    edit side = sides[widest]
    if half == '0' { side.high = side.middle() } else { side.low = side.middle() }
    side.share /= 2.0
  }

  sides
}

fn Model.center(self, box: Str) -> List<F64> { @sides(box).map(side => side.middle()) }

fn Model.size_allowance(self, box: Str) -> F64 {
  @options.steepness * (@sides(box).map(side => side.width()).max() else 0.0)
}

fn Model.uncertainty(self, samples: Int) -> F64 {
  var horizon = 1
  while horizon <= @suggested { horizon *= 2 }
  @options.noise * (2.0 * F64(horizon).ln() / F64(samples)).sqrt()
}

fn Model.own_rewards(self, box: Str) -> List<F64> {
  @trials.filter(trial => trial.box == box).filter_map(trial => trial.reward)
}

fn Model.own_trials(self, box: Str) -> Int { @trials.count(trial => trial.box == box) }

// Whether a box can be halved, and requires no more results than this.
fn Model.is_enough(self, box: Str, results: Int) -> Bool {
  results >= @options.min_results
    and @sides(box).any(side => side.can_be_halved())
    and 2.0 * @options.noise / F64(results).sqrt() <= @size_allowance(box)
}

// This is only asked of a real box.
fn Model.is_split(self, box: Str) -> Bool { @is_enough(box, @own_rewards(box).size) }

fn Model.is_passed_through(self, box: Str) -> Bool {
  if @options.look_ahead { @is_enough(box, @own_trials(box)) } else { @is_split(box) }
}

fn Model.boxes(self, top: Str = "") -> List<Text> {
  var boxes: List<Text> = [top]
  if @is_split(top) { boxes += @boxes("{top}0") + @boxes("{top}1") }
  boxes
}

// The boxes and the best region are those of a model that has only these trials.
fn Model.without_held(self) -> Model {
  real = @boxes()
  Model { ..self, trials: @trials.filter(trial => real.has(trial.box)) }
}

fn Model.trials_in(self, box: Str) -> Int { @trials.count(trial => trial.box.starts_with(box)) }

fn Model.rewards_in(self, box: Str) -> List<F64> {
  @trials.filter(trial => trial.box.starts_with(box)).filter_map(trial => trial.reward)
}

fn Model.average(self, box: Str) -> F64 {
  rewards = @rewards_in(box)
  if not rewards.is_empty() { return rewards.sum() / F64(rewards.size) }
  if box == "" { 0.0 } else { @average(box[..box.size - 1]) }
}

fn Model.optimistic(self, box: Str) -> F64 {
  if @trials_in(box) == 0 { return F64.infinity() }
  score = @average(box) + @size_allowance(box) + @uncertainty(@trials_in(box))
  if not @is_passed_through(box) { return score }

  min(score, max(@optimistic("{box}0"), @optimistic("{box}1")))
}

fn Model.pessimistic(self, box: Str) -> F64 {
  @average(box) - @size_allowance(box) - @uncertainty(@rewards_in(box).size)
}

// The bottom and the top of a qualifying box's interval.
fn Model.interval(self, box: Str) -> (F64, F64) {
  rewards = @own_rewards(box)
  average = rewards.sum() / F64(rewards.size)
  (average - @uncertainty(rewards.size), average + @uncertainty(rewards.size))
}

// The boxes that a suggestion could stop at.
fn Model.open_boxes(self, top: Str = "") -> List<Text> {
  if @is_passed_through(top) { @open_boxes("{top}0") + @open_boxes("{top}1") } else { [top] }
}

fn Model.open_box_at(self, center: [F64]) -> Text {
  @open_boxes().first_where(box => @center(box) == center)
    else panic("no box that takes trials has the center {center}")
}

// This goes by the ends, since a narrow box can have the same center as its parent.
fn Model.box_of(self, region: Region) -> Text {
  ends = region.spans.map(span => (span.low, span.high))
  @boxes().first_where(box => @sides(box).map(side => (side.low, side.high)) == ends)
    else panic("no box has the ends {ends}")
}

// A u8 picks one of the waiting or canceled trials, and an i8 is a reward in tenths.
type Step =
  | suggest
  | report(u8, i8)
  | cancel(u8)
  | reopen(u8)
  | suggest_and_report(i8)
  | restart(Format)

fn suggest(edit search: Search, edit model: Model) {
  suggestion = search.suggest()
  model.suggested += 1
  box = model.open_box_at(suggestion.values)
  expect suggestion.id == model.suggested
  for depth in 0..box.size {
    halves = ["{box[..depth]}0", "{box[..depth]}1"]
    expect halves.all(half => model.optimistic(box[..=depth]) >= model.optimistic(half) - rounding)
  }

  model.trials.push(Trial { id: suggestion.id, values: suggestion.values, box })
}

fn report(edit search: Search, edit model: Model, at: Int, tenths: i8) {
  reward = F64(tenths) / 10.0
  search.report(model.trials[at].id, reward)
  model.trials[at].reward = reward
}

fn reopen(edit search: Search, edit model: Model, at: Int) {
  trial = model.canceled[at]
  if model.options.look_ahead and model.is_enough(trial.box, model.own_trials(trial.box)) {
    expect search.reopen(trial.id) fails :box_full(_)
    return
  }

  search.reopen(trial.id)
  model.trials.push(model.canceled.remove(at))
  model.trials.sort_by_int(each => each.id)
}

fn pick_waiting(model: Model, pick: u8) -> Int? {
  var waiting = List<Int>()
  for at, trial in model.trials {
    if trial.reward is none { waiting.push(at) }
  }

  if waiting.is_empty() { none } else { waiting[Int(pick) % waiting.size] }
}

fn take_step(edit search: Search, edit model: Model, step: Step) {
  match step {
    :suggest => suggest(edit search, edit model)
    :report(pick, tenths) => if pick_waiting(model, pick) is some(at) {
      report(edit search, edit model, at, tenths)
    }
    :cancel(pick) => if pick_waiting(model, pick) is some(at) {
      search.cancel(model.trials[at].id)
      model.canceled.push(model.trials.remove(at))
    }
    :reopen(pick) => if not model.canceled.is_empty() {
      reopen(edit search, edit model, Int(pick) % model.canceled.size)
    }
    :suggest_and_report(tenths) => {
      suggest(edit search, edit model)
      report(edit search, edit model, model.trials.size - 1, tenths)
    }
    // The model doesn't restart, so it still has whatever the search loses.
    :restart(format) => search = read_back(search, format)
  }
}

fn expect_same_boxes(search: Search, model: Model) {
  boxes = search.boxes().map(node => model.box_of(node.region))
  expect boxes.sorted() == model.boxes().sorted()
  for at, node in search.boxes() {
    box = boxes[at]
    expect node.region.center() == model.center(box)
    expect node.is_leaf() != model.is_split(box)
    expect node.own.trials == model.own_trials(box)
    expect node.total.trials == model.trials_in(box)
    expect node.total.results == model.rewards_in(box).size
    if node.total.average is some(average) { expect average.is_near(model.average(box), rounding) }
  }
}

fn expect_same_waiting(search: Search, model: Model) {
  waiting = model.trials.filter(trial => trial.reward is none)
  expect search.waiting() == waiting.map(trial => Suggestion { id: trial.id, values: trial.values })
  ids = waiting.map(trial => trial.id)
  for id in 0..=model.suggested + 1 { expect search.is_waiting_for(id) == ids.has(id) }
}

fn expect_only_canceled_trials_reopen(edit search: Search, model: Model) {
  for trial in model.trials {
    if trial.reward is none {
      expect search.reopen(trial.id) fails :not_canceled(_)
    } else {
      expect search.reopen(trial.id) fails :already_settled(_)
    }
  }

  for trial in model.canceled {
    expect search.report(trial.id, 0.0) fails :already_settled(_)
  }
}

// A box whose interval only just meets another's may be passed over or not, by rounding.
fn expect_may_be_best(model: Model, best: Str) {
  qualifying = model.boxes().filter(box => model.own_rewards(box).size >= model.options.min_results)
  expect if qualifying.is_empty() { best == "" } else { qualifying.has(best) }

  bottoms = qualifying.map(box => (box, model.interval(box).0))
  for box in qualifying {
    (_, top) = model.interval(box)
    if box == best {
      expect bottoms.all(((_, bottom)) => top >= bottom - rounding)
    } else if bottoms.all(((other, bottom)) => other == box or top >= bottom + rounding) {
      expect model.pessimistic(best) >= model.pessimistic(box) - rounding
    }
  }
}

fn expect_same_best(search: Search, model: Model) {
  expect (search.best() is none) == model.rewards_in("").is_empty()
  best = search.best() else return
  box = model.box_of(best.region)
  expect best.values == model.center(box)
  expect_may_be_best(model, box)
  expect best.results == model.rewards_in(box).size
  expect best.average.is_near(model.average(box), rounding)
}

// A narrow range has this many steps from one float to the next, so it soon can't be halved.
type Gaps = Int where 1 <= it <= 6
type Setting = wide | narrow(Gaps) | fixed

fn Setting.range(self, at: Int) -> Range {
  match self {
    :wide => Range { low: -F64(at), high: 8.0 }
    :narrow(gaps) => Range { low: 1.0, high: 1.0 + F64(gaps) * F64.epsilon() }
    :fixed => Range { low: 3.0, high: 3.0 }
  }
}

fn compare(settings: [Setting], options: Options, steps: [Step]) {
  ranges = List.filled_by(settings.size, at => settings[at].range(at))
  compare_from(Search.new(ranges, options), Model { ranges, options }, steps)
}

fn compare_from(take search: Search, take model: Model, steps: [Step]) {
  for step in steps {
    take_step(edit search, edit model, step)
    expect_only_canceled_trials_reopen(edit search, model)
    expect_same_waiting(search, model)
    listed = model.without_held()
    expect_same_best(search, listed)
    expect search.held() == Held {
      trials: model.trials.size - listed.trials.size,
      results: model.rewards_in("").size - listed.rewards_in("").size,
    }
  }

  expect_same_boxes(search, model.without_held())
}

type Settings = List<Setting> where 1 <= it.size <= 3
type Noise = Int where 0 <= it <= 5
type MinResults = Int where 1 <= it <= 3

test "the search agrees with the model" (
  settings: Settings,
  noise: Noise,
  min_results: MinResults,
  steps: List<Step>,
) {
  look_ahead = each(false, true)
  compare(settings, Options { noise: F64(noise), steepness: 13.0, min_results, look_ahead }, steps)
}

// Generated lists of steps are too short for a box to need many results.
test "the search agrees with the model over a long run" {
  runs: List<(List<Setting>, F64)> = [
    ([:wide], 2.0),
    ([:wide, :wide], 3.0),
    ([:wide, :wide, :wide], 4.0),
    ([:fixed, :wide], 2.0),
    ([:narrow(3), :wide, :fixed], 2.0),
    ([:narrow(5), :narrow(2)], 2.0),
    ([:narrow(6)], 0.0),
  ]

  run = each(0..runs.size)
  (settings, noise) = runs[run]
  var rng = random.new(run + 1)
  steps = List.filled_by(330, _ => match rng.below(11) {
    0 => Step.cancel(u8(rng.below(256)))
    1..=5 => Step.suggest
    6 => Step.restart(if rng.chance(0.5) { :as_json } else { :as_bytes })
    else => Step.report(u8(rng.below(256)), i8(rng.between(-50, 50)))
  })

  compare(settings, Options { noise, steepness: 13.0, look_ahead: each(false, true) }, steps)
}

// A large batch leaves planned boxes many levels deep, most of which have to borrow an average.
test "the search agrees with the model over a few large batches" {
  var rng = random.new(each(0..2)), steps = List<Step>()
  for _ in 0..3 {
    steps += List.filled(30, Step.suggest)
    steps += List.filled_by(24, _ => match rng.below(8) {
      0 => Step.cancel(u8(rng.below(256)))
      1 => Step.restart(if rng.chance(0.5) { :as_json } else { :as_bytes })
      else => Step.report(u8(rng.below(256)), i8(rng.between(-50, 50)))
    })
  }

  settings: List<Setting> = if each(true, false) { [:wide] } else { [:narrow(5), :wide] }
  compare(settings, Options { noise: each(0.0, 1.0), steepness: 13.0, look_ahead: true }, steps)
}

// Each evening's missing trials are canceled. Some turn up before the next batch, and some after.
test "the search agrees with the model when rewards turn up late" {
  var rng = random.new(each(0..2)), steps = List<Step>()
  for _ in 0..4 {
    steps += List.filled(15, Step.suggest)
    steps += List.filled_by(8, _ => Step.cancel(u8(rng.below(256))))
    steps += List.filled_by(22, _ => match rng.below(8) {
      0..=2 => Step.reopen(u8(rng.below(256)))
      3 => Step.restart(if rng.chance(0.5) { :as_json } else { :as_bytes })
      else => Step.report(u8(rng.below(256)), i8(rng.between(-50, 50)))
    })
  }

  settings: List<Setting> = if each(true, false) { [:wide] } else { [:narrow(5)] }
  options = Options { noise: each(0.0, 2.0), steepness: 13.0, look_ahead: each(false, true) }
  compare(settings, options, steps)
}

// Comparing every step of the way down would be slow, so the model is only told of those trials.
test "the search agrees with the model where a side has been halved 64 times" {
  ranges = [Range { low: 0.0, high: F64.ldexp(1.0, 64) }]
  options = Options { noise: 0.0, steepness: 13.0, look_ahead: each(false, true) }
  var search = Search.new(ranges, options), model = Model { ranges, options }
  while not model.trials.any(trial => trial.values[0] < 2.0) {
    Suggestion { id, values } = search.suggest()
    reward = -values[0].ln()
    search.report(id, reward)
    model.suggested += 1
    model.trials.push(Trial { id, box: model.open_box_at(values), values, reward })
  }

  steps: List<Step> = [:suggest, :suggest, :suggest, :cancel(1), :restart(:as_json), :reopen(0)]
  compare_from(search, model, steps + [:report(0, 9), :report(1, 8), :restart(:as_bytes), :suggest])
}
