// Taking back a cancel.

import json
import random
import zoom { Held, Options, Range, Search, Suggestion }
import ./helpers {
  Format, NoiseLevel, exact, exact_ahead, expect_the_third_is_reopened, first_seven, nothing_held,
  outline_of_best, read_back, report_all, reward_at, suggest_values, unit, waiting_values,
  with_trials_out, with_two_canceled,
}

test "a late reward releases the results that were held below its trial" {
  var search = with_trials_out(7, exact_ahead)
  search.cancel(2)
  report_all(edit search, [1, 3, 4, 5, 6, 7])
  expect search.boxes().size == 9 and search.held() == Held { trials: 2, results: 2 }

  search.reopen(2)
  expect waiting_values(search) == [(2, 0.25)]
  expect search.boxes()[0].total.trials == 5 and search.boxes()[0].total.results == 4

  report_all(edit search, [2])
  expect search.boxes().size == 15 and search.held() == nothing_held
  expect search.best() is some(best) and best.values == [0.375]
  expect search.suggest() == Suggestion { id: 8, values: [0.3125] }
}

test "a reopened trial counts in its own box, even if that has been split" {
  var search = with_trials_out(2, exact)
  expect waiting_values(search) == [(1, 0.5), (2, 0.5)]
  search.cancel(1)
  search.report(2, 0.875)
  expect search.boxes().size == 3
  expect search.report(1, 0.375) fails :already_settled(1)

  search.reopen(1)
  search.report(1, 0.375)
  expect search.boxes()[0].own.results == 2 and search.boxes()[0].own.average == 0.625
  expect search.boxes().map(box => box.total.trials) == [2, 0, 0]
}

test "a trial from a planned box is held again, and uses no id" {
  var search = with_trials_out(7, exact_ahead)
  search.cancel(6)
  search.cancel(4)
  expect search.held().trials == 4

  search.reopen(6)
  search.reopen(4)
  expect search.held().trials == 6
  expect waiting_values(search) == List.filled_by(7, at => (at + 1, first_seven[at]))

  search.cancel(6)
  search.reopen(6)
  var uncanceled = with_trials_out(7, exact_ahead)
  next = Suggestion { id: 8, values: [0.0625] }
  expect search.suggest() == next and uncanceled.suggest() == next
}

test "only a canceled trial can be reopened" {
  var search = with_trials_out(3, exact_ahead)
  report_all(edit search, [1])
  before = json.encode(search)
  expect search.reopen(0) fails :unknown_trial(0)
  expect search.reopen(4) fails :unknown_trial(4)
  expect search.reopen(each(-1, Int.min_value(), Int.max_value())) fails :unknown_trial(_)
  expect search.reopen(1) fails :already_settled(1)
  expect search.reopen(2) fails :not_canceled(2)
  expect json.encode(search) == before

  search.cancel(2)
  search.reopen(2)
  expect search.reopen(2) fails :not_canceled(2)
  report_all(edit search, [2])
  expect search.reopen(2) fails :already_settled(2)
}

// Trial 2 has taken the place of trial 1, in a box that requires one result.
fn with_one_replaced() -> Search {
  var search = with_trials_out(1, exact_ahead)
  search.cancel(1)
  expect search.suggest() == Suggestion { id: 2, values: [0.5] }
  search
}

test "a reopen can't overfill a box of a search that looks ahead" {
  var search = with_one_replaced()
  if each(true, false) { search.report(2, 0.0) }
  before = json.encode(search)
  expect search.reopen(1) fails :box_full(1)
  expect json.encode(search) == before and search.boxes()[0].own.trials == 1
}

test "a trial that was refused can be reopened once its box has room" {
  var search = with_one_replaced()
  expect search.reopen(1) fails :box_full(1)
  search.cancel(2)
  search.reopen(1)
  expect search.reopen(2) fails :box_full(2)
  expect waiting_values(search) == [(1, 0.5)]
}

test "a box that can't be halved always has room" {
  var search = Search.new([Range { low: 2.0, high: 2.0 }], exact_ahead)
  search.cancel(search.suggest().id)
  search.report(search.suggest().id, 0.0)
  search.reopen(1)
  expect search.boxes()[0].own.trials == 2
}

test "a trial can be reopened after a save and a read" {
  expect_the_third_is_reopened(read_back(with_two_canceled(), each(Format.all)))
}

test "a trial whose box has become real since it was canceled is reopened there" {
  var search = Search.new([unit], Options { ..exact_ahead, min_results: 2 })
  values = suggest_values(edit search, 6)
  expect values == [0.5, 0.5, 0.25, 0.75, 0.25, 0.75]
  search.cancel(3)
  for id in [1, 2, 4, 5, 6] { search.report(id, reward_at(values[id - 1])) }
  expect search.boxes().size == 5
  expect search.best() is some(best) and best.values == [0.5] and best.results == 5

  search = read_back(search, each(Format.all))
  search.reopen(3)
  expect waiting_values(search) == [(3, 0.25)] and search.held() == nothing_held

  search.report(3, reward_at(0.25))
  expect search.boxes().size == 7 and outline_of_best(search) == (0.25, 0.0, 0.5, 0.875, 2)
}

test "canceling a trial and reopening it straight away changes no later answer" (
  noise: NoiseLevel,
  look_ahead: Bool,
  seed: u32,
) {
  var plain = Search.new([unit], Options { noise: F64(noise) / 10.0, steepness: 1.0, look_ahead })
  var undone = copy plain, rng = random.new(seed)
  for _ in 0..60 {
    expect undone.suggest() == plain.suggest()
    for trial in plain.waiting() {
      undone.cancel(trial.id)
      undone.reopen(trial.id)
      if rng.chance(0.1) {
        reward = rng.normal()
        plain.report(trial.id, reward)
        undone.report(trial.id, reward)
      } else if rng.chance(0.03) {
        plain.cancel(trial.id)
        undone.cancel(trial.id)
      }
    }

    expect undone.waiting() == plain.waiting() and undone.held() == plain.held()
    expect undone.boxes() == plain.boxes() and undone.best() == plain.best()
  }
}

test "a batch whose missing rewards all turn up ends as if none had been missing" {
  var on_time = Search.new([unit], Options { ..exact_ahead, noise: 0.1 })
  batch = List.filled_by(1000, _ => on_time.suggest())
  var late = copy on_time
  for trial in batch {
    reward = 1.0 - (trial.values[0] - 0.3).abs()
    on_time.report(trial.id, reward)
    if trial.id % 20 == 0 { late.cancel(trial.id) } else { late.report(trial.id, reward) }
  }

  expect late.held().results > 0
  late = read_back(late, each(Format.all))
  for trial in batch.filter(trial => trial.id % 20 == 0) {
    late.reopen(trial.id)
    late.report(trial.id, 1.0 - (trial.values[0] - 0.3).abs())
  }

  expect late.held() == nothing_held and late.boxes().size == on_time.boxes().size
  expect late.best() == on_time.best() and late.suggest() == on_time.suggest()
}
