import json
import ./tests/helpers { exact, outline_of_best, reward_at, unit }

const usual = Options { noise: 0.5, steepness: 1.0 }

test "a search refuses ranges and options that make no sense" {
  expect Search.new([], usual) fails :no_ranges
  expect Search.new([unit, Range { low: 2.0, high: 1.0 }], usual) fails :invalid_range(1)
  expect Search.new([unit], Options { ..usual, noise: -1.0 }) fails :invalid_option(:noise)
}

test "a refusal blames the first bad range, and then the first bad option" {
  bad = Options { noise: -1.0, steepness: 0.0, min_results: 0 }
  ranges = [unit, Range { low: 2.0, high: 1.0 }, Range { low: 0.0, high: F64.infinity() }]
  expect Search.new(ranges, bad) fails :invalid_range(1)
  expect Search.new([unit], bad) fails :invalid_option(:noise)
  expect Search.new([unit], Options { ..bad, noise: 0.0 }) fails :invalid_option(:steepness)
}

test "it starts in the middle, and then tries each half" {
  var search = Search.new([Range { low: 10.0, high: 50.0 }, unit], usual)
  expect search.suggest() == Suggestion { id: 1, values: [30.0, 0.5] }
  search.report(1, 0.0)
  expect search.suggest() == Suggestion { id: 2, values: [20.0, 0.5] }
  expect search.suggest() == Suggestion { id: 3, values: [40.0, 0.5] }
}

test "trials that are still out don't split a box" {
  var search = Search.new([unit], Options { ..usual, min_results: 3 })
  for _ in 0..100 { expect search.suggest().values == [0.5] }
  for id in [70, 5, 100] {
    expect search.boxes().size == 1
    search.report(id, 1.0)
  }

  expect search.boxes().size == 3 and search.boxes()[0].own.waiting() == 97
}

test "a late reward goes to the box that it was suggested from" {
  var search = Search.new([unit], usual)
  slow = search.suggest()
  search.report(search.suggest().id, 1.0)
  search.report(search.suggest().id, 8.0)
  search.report(slow.id, 3.0)
  expect search.boxes().map(box => box.own.average) == [some(2.0), some(8.0), none]
}

test "a reward counts once, and only for a trial that was suggested" {
  var search = Search.new([unit], usual)
  search.report(search.suggest().id, 1.0)
  expect search.report(1, 5.0) fails :already_settled(1)
  id = each(0, -1, 2)
  expect search.report(id, 5.0) fails :unknown_trial(_)
  expect search.boxes()[0].total.average == 1.0
}

test "a reward that isn't finite leaves the trial waiting" {
  var search = Search.new([unit], usual)
  id = search.suggest().id
  bad = each(F64.nan(), F64.infinity(), -F64.infinity())
  expect search.report(id, bad) fails :reward_not_finite(1)
  search.report(id, 2.0)
  expect search.boxes()[0].total.average == 2.0
}

test "a report's id is judged before its reward, and no refusal changes the search" {
  var search = Search.new([unit], exact)
  search.report(search.suggest().id, reward_at(0.5))
  for _ in 0..2 { _ = search.suggest() }
  search.cancel(2)
  before = json.encode(search)
  expect search.report(1, F64.nan()) fails :already_settled(1)
  expect search.report(2, F64.nan()) fails :already_settled(2)
  expect search.report(3, F64.nan()) fails :reward_not_finite(3)
  expect search.report(4, F64.nan()) fails :unknown_trial(4)
  expect json.encode(search) == before
}

test "a canceled trial no longer counts, and can't be reported" {
  var search = Search.new([unit], usual)
  search.report(search.suggest().id, 1.0)
  lost = search.suggest()
  search.cancel(lost.id)
  expect search.boxes().map(box => box.total.trials) == [1, 0, 0]
  expect search.report(lost.id, 1.0) fails :already_settled(2)
  expect search.cancel(lost.id) fails :already_settled(2)
  expect search.cancel(3) fails :unknown_trial(3)
  expect search.suggest() == Suggestion { id: 3, values: lost.values }
}

test "there's no best region until a result arrives" {
  var search = Search.new([unit], usual)
  id = search.suggest().id
  expect search.best() is none
  search.report(id, -3.0)
  expect search.best() is some(best) and best.values == [0.5] and best.average == -3.0
}

test "neither one lucky reward nor thirty good ones are enough when min_results is forty" {
  var search = Search.new([unit], Options { ..usual, min_results: 40 })
  for _ in 0..40 { search.report(search.suggest().id, 0.0) }
  trials = List.filled_by(60, _ => search.suggest())
  for trial in trials {
    if trial.values == [0.25] { search.report(trial.id, 1.0) }
  }

  search.report(42, 2.0)
  expect search.boxes().map(box => box.own.results) == [40, 30, 1]
  expect search.best() is some(best) and best.values == [0.5] and best.results == 71
}

test "only a box with min_results results of its own can beat the whole of the ranges" {
  var search = Search.new([unit], Options { ..usual, min_results: 40 })
  expect search.best() is none
  for _ in 0..39 { search.report(search.suggest().id, 0.0) }
  expect outline_of_best(search) == (0.5, 0.0, 1.0, 0.0, 39)

  search.report(search.suggest().id, 0.0)
  for id in 41..=120 {
    expect search.suggest() == Suggestion { id, values: [if id % 2 == 1 { 0.25 } else { 0.75 }] }
  }

  search.report(42, 9.0)
  for id in 41..=117 by 2 { search.report(id, 1.0) }
  expect outline_of_best(search) is some((center, low, high, average, results))
    and (center, low, high, results) == (0.5, 0.0, 1.0, 80)
    and average.is_near(0.6, 1e-12)

  search.report(119, 1.0)
  expect outline_of_best(search) == (0.25, 0.0, 0.5, 1.0, 40)
}

// Six trials, one at a time, of a reward that peaks at 0.25 and falls away steeply.
fn search_of_a_steep_peak(noise: F64) -> Search {
  var search = Search.new([unit], Options { noise, steepness: 10.0 })
  for value in [0.5, 0.25, 0.75, 0.125, 0.375, 0.0625] {
    trial = search.suggest()
    expect trial.values == [value]
    search.report(trial.id, 1.0 - 10.0 * (value - 0.25).abs())
  }

  search
}

test "a small box isn't the best if other values have clearly earned more" {
  search = search_of_a_steep_peak(each(0.0, 0.3))
  expect outline_of_best(search) == (0.25, 0.0, 0.5, -0.09375, 4)
}

test "the more noise there is, the fewer boxes are passed over" {
  noisy = search_of_a_steep_peak(0.4)
  expect outline_of_best(noisy) == (0.375, 0.25, 0.5, -0.25, 1)
  expect outline_of_best(search_of_a_steep_peak(0.5)) == (0.0625, 0.0, 0.125, -0.875, 1)
}

test "canceled trials count in t, which widens the intervals once it doubles" {
  var search = search_of_a_steep_peak(0.25)
  expect outline_of_best(search) == (0.25, 0.0, 0.5, -0.09375, 4)
  for _ in 0..9 { search.cancel(search.suggest().id) }
  expect outline_of_best(search) == (0.25, 0.0, 0.5, -0.09375, 4)

  search.cancel(search.suggest().id)
  expect outline_of_best(search) == (0.375, 0.25, 0.5, -0.25, 1)
}

test "a refusal says what was wrong" {
  expect "{SetupError.no_ranges}" == "there must be at least one range"
  expect "{SetupError.invalid_range(2)}".starts_with("the range at index 2 must")
  option = each(scoring.InvalidOption.all)
  expect "{SetupError.invalid_option(option)}".starts_with("{option.name} must")
  expect "{OutOfIds {}}" == "the search has no trial ids left"
  expect "{TrialError.unknown_trial(7)}" == "trial 7 was never suggested"
  expect "{TrialError.already_settled(7)}" == "trial 7 has already been reported or canceled"
  expect "{TrialError.reward_not_finite(7)}" == "the reward for trial 7 isn't finite"
  expect "{TrialError.not_canceled(7)}" == "trial 7 isn't canceled, and is still waiting"
  expect "{TrialError.box_full(7)}" == "other trials have filled the box that trial 7 came from"
}

test "halves that look equally good take turns" {
  var search = Search.new([unit], Options { ..usual, noise: 0.0 })
  search.report(search.suggest().id, 0.0)
  expect List.filled_by(4, _ => search.suggest().values[0]) == [0.25, 0.75, 0.25, 0.75]
}

test "of two equally good regions, the older is the best" {
  var search = Search.new([unit], Options { ..usual, noise: 0.0 })
  for _ in 0..3 { search.report(search.suggest().id, 1.0) }
  expect search.best() is some(best) and best.values == [0.25]
}
