// Compares the search with a slow, plain model. The model keeps a list of every trial, and works
// everything out from that list each time. It calls none of the package's code.

import random
import zoom { Options, Range, Search }

// The model names a box by the halves that lead to it, as in "01" for the lower half's upper half.
data Trial { id: Int, box: Text, reward: F64? = none }
data Model { ranges: List<Range>, options: Options, trials: List<Trial> = [], suggested: Int = 0 }

// Two estimates this close are a tie, since the model rounds its averages differently.
const rounding = 1e-9

fn Model.center(self, box: Str) -> List<F64> {
  var ranges = copy @ranges
  for depth, half in box.bytes {
    edit range = ranges[depth % @ranges.size]
    middle = (range.low + range.high) / 2.0
    if half == '0' { range.high = middle } else { range.low = middle }
  }

  ranges.map(range => (range.low + range.high) / 2.0)
}

fn Model.size_allowance(self, box: Str) -> F64 {
  @options.steepness / F64.powi(2.0, box.size / @ranges.size)
}

fn Model.uncertainty(self, samples: Int) -> F64 {
  var horizon = 1
  while horizon <= @suggested { horizon *= 2 }
  @options.noise * (2.0 * F64(horizon).ln() / F64(samples)).sqrt()
}

fn Model.is_split(self, box: Str) -> Bool {
  results = @trials.count(trial => trial.box == box and trial.reward is not none)
  results >= @options.min_results
    and 2.0 * @options.noise / F64(results).sqrt() <= @size_allowance(box)
}

fn Model.boxes(self, top: Str = "") -> List<Text> {
  var boxes: List<Text> = [top]
  if @is_split(top) { boxes += @boxes("{top}0") + @boxes("{top}1") }
  boxes
}

fn Model.trials_in(self, box: Str) -> Int { @trials.count(trial => trial.box.starts_with(box)) }

fn Model.rewards_in(self, box: Str) -> List<F64> {
  @trials.filter(trial => trial.box.starts_with(box)).filter_map(trial => trial.reward)
}

fn Model.average(self, box: Str) -> F64 {
  rewards = @rewards_in(box)
  if rewards.is_empty() { @average(box[..box.size - 1]) } else { rewards.sum() / F64(rewards.size) }
}

fn Model.optimistic(self, box: Str) -> F64 {
  if @trials_in(box) == 0 { return F64.infinity() }
  score = @average(box) + @size_allowance(box) + @uncertainty(@trials_in(box))
  if not @is_split(box) { return score }

  min(score, max(@optimistic("{box}0"), @optimistic("{box}1")))
}

fn Model.pessimistic(self, box: Str) -> F64 {
  @average(box) - @size_allowance(box) - @uncertainty(@rewards_in(box).size)
}

fn Model.box_at(self, center: [F64]) -> Text {
  @boxes().first_where(box => @center(box) == center) else panic("no box has the center {center}")
}

// The numbers pick one of the waiting trials.
type Step = suggest | report(u8, i8) | cancel(u8) | suggest_and_report(i8)

fn suggest(edit search: Search, edit model: Model) {
  suggestion = search.suggest()
  model.suggested += 1
  box = model.box_at(suggestion.values)
  expect suggestion.id == model.suggested and not model.is_split(box)
  for depth in 0..box.size {
    halves = ["{box[..depth]}0", "{box[..depth]}1"]
    expect halves.all(half => model.optimistic(box[..=depth]) >= model.optimistic(half) - rounding)
  }

  model.trials.push(Trial { id: suggestion.id, box })
}

fn report(edit search: Search, edit model: Model, at: Int, tenths: i8) {
  reward = F64(tenths) / 10.0
  search.report(model.trials[at].id, reward)
  model.trials[at].reward = reward
}

fn pick_waiting(model: Model, pick: u8) -> Int? {
  var waiting = List<Int>()
  for at, trial in model.trials {
    if trial.reward is none { waiting.push(at) }
  }

  if waiting.is_empty() { none } else { waiting[Int(pick) % waiting.size] }
}

fn take_step(edit search: Search, edit model: Model, step: Step) {
  match step {
    :suggest => suggest(edit search, edit model)
    :report(pick, tenths) => if pick_waiting(model, pick) is some(at) {
      report(edit search, edit model, at, tenths)
    }
    :cancel(pick) => if pick_waiting(model, pick) is some(at) {
      search.cancel(model.trials.remove(at).id)
    }
    :suggest_and_report(tenths) => {
      suggest(edit search, edit model)
      report(edit search, edit model, model.trials.size - 1, tenths)
    }
  }
}

fn expect_same_boxes(search: Search, model: Model) {
  boxes = model.boxes()
  expect search.boxes().size == boxes.size
  for box in boxes {
    center = model.center(box)
    node = search.boxes().first_where(node => node.region.center() == center)
      else panic("the search has no box {box}")
    expect node.is_leaf() != model.is_split(box)
    expect node.own.trials == model.trials.count(trial => trial.box == box)
    expect node.total.trials == model.trials_in(box)
    expect node.total.results == model.rewards_in(box).size
    if node.total.average is some(average) { expect average.is_near(model.average(box), rounding) }
  }
}

fn expect_same_best(search: Search, model: Model) {
  measured = model.boxes().filter(box => not model.rewards_in(box).is_empty())
  expect (search.best() is none) == measured.is_empty()
  best = search.best() else return
  box = model.box_at(best.values)
  expect measured.all(other => model.pessimistic(box) >= model.pessimistic(other) - rounding)
  expect best.results == model.rewards_in(box).size
  expect best.average.is_near(model.average(box), rounding)
}

fn compare(settings: Size, options: Options, steps: [Step]) {
  ranges = List.filled_by(settings, at => Range { low: -F64(at), high: 8.0 })
  var search = Search.new(ranges, options), model = Model { ranges, options }
  for step in steps {
    take_step(edit search, edit model, step)
    expect_same_best(search, model)
  }

  expect_same_boxes(search, model)
}

type Settings = Int where 1 <= it <= 3
type Noise = Int where 0 <= it <= 5
type MinResults = Int where 1 <= it <= 3

// The model doesn't know that floats run out, which takes more than 45 halvings.
type Steps = List<Step> where it.size <= 45

test "the search agrees with the model" (
  settings: Settings,
  noise: Noise,
  min_results: MinResults,
  steps: Steps,
) {
  compare(settings, Options { noise: F64(noise), steepness: 13.0, min_results }, steps)
}

// Generated lists of steps are too short for a box to need many results.
test "the search agrees with the model over a long run" {
  (settings, noise) = each((1, 2.0), (2, 3.0), (3, 4.0))
  var rng = random.new(settings)
  steps = List.filled_by(300, _ => match rng.below(10) {
    0 => Step.cancel(u8(rng.below(256)))
    1..=5 => Step.suggest
    else => Step.report(u8(rng.below(256)), i8(rng.between(-50, 50)))
  })

  compare(settings, Options { noise, steepness: 13.0 }, steps)
}
