// Taking back a cancel.

import json
import zoom { Held, Options, Range, Search, Suggestion }

const unit = Range { low: 0.0, high: 1.0 }
const exact = Options { noise: 0.0, steepness: 1.0, look_ahead: true }
const without_looking_ahead = Options { ..exact, look_ahead: false }
const nothing = Held { trials: 0, results: 0 }

// The values of trials 1 to 7, in a search that looks ahead and has had no results.
const first_seven: List<F64> = [0.5, 0.25, 0.75, 0.125, 0.625, 0.375, 0.875]

fn with_trials_out(count: Size, options: Options = exact) -> Search {
  var search = Search.new([unit], options)
  for _ in 0..count { _ = search.suggest() }
  search
}

fn report_all(edit search: Search, ids: [Int]) {
  for id in ids { search.report(id, 1.0 - (first_seven[id - 1] - 0.375).abs()) }
}

fn waiting_values(search: Search) -> List<(Int, F64)> {
  search.waiting().map(trial => (trial.id, trial.values[0]))
}

test "a late reward releases the results that were held below its trial" {
  var search = with_trials_out(7)
  search.cancel(2)
  report_all(edit search, [1, 3, 4, 5, 6, 7])
  expect search.boxes().size == 9 and search.held() == Held { trials: 2, results: 2 }

  search.reopen(2)
  expect waiting_values(search) == [(2, 0.25)]
  expect search.boxes()[0].total.trials == 5 and search.boxes()[0].total.results == 4

  report_all(edit search, [2])
  expect search.boxes().size == 15 and search.held() == nothing
  expect search.best() is some(best) and best.values == [0.375]
  expect search.suggest() == Suggestion { id: 8, values: [0.3125] }
}

test "a reopened trial counts in its own box, even if that has been split" {
  var search = with_trials_out(2, without_looking_ahead)
  expect waiting_values(search) == [(1, 0.5), (2, 0.5)]
  search.cancel(1)
  search.report(2, 0.875)
  expect search.boxes().size == 3
  expect search.report(1, 0.375) fails :already_settled(1)

  search.reopen(1)
  search.report(1, 0.375)
  expect search.boxes()[0].own.results == 2 and search.boxes()[0].own.average == 0.625
  expect search.boxes().map(box => box.total.trials) == [2, 0, 0]
}

test "a trial from a planned box is held again, and uses no id" {
  var search = with_trials_out(7)
  search.cancel(6)
  search.cancel(4)
  expect search.held().trials == 4

  search.reopen(6)
  search.reopen(4)
  expect search.held().trials == 6
  expect waiting_values(search) == List.filled_by(7, at => (at + 1, first_seven[at]))

  search.cancel(6)
  search.reopen(6)
  var uncanceled = with_trials_out(7)
  next = Suggestion { id: 8, values: [0.0625] }
  expect search.suggest() == next and uncanceled.suggest() == next
}

test "only a canceled trial can be reopened" {
  var search = with_trials_out(3)
  report_all(edit search, [1])
  before = json.encode(search)
  expect search.reopen(0) fails :unknown_trial(0)
  expect search.reopen(4) fails :unknown_trial(4)
  expect search.reopen(each(-1, Int.min_value(), Int.max_value())) fails :unknown_trial(_)
  expect search.reopen(1) fails :already_settled(1)
  expect search.reopen(2) fails :not_canceled(2)
  expect json.encode(search) == before

  search.cancel(2)
  search.reopen(2)
  expect search.reopen(2) fails :not_canceled(2)
  report_all(edit search, [2])
  expect search.reopen(2) fails :already_settled(2)
}

// Trial 2 has taken the place of trial 1, in a box that requires one result.
fn with_one_replaced() -> Search {
  var search = with_trials_out(1)
  search.cancel(1)
  expect search.suggest() == Suggestion { id: 2, values: [0.5] }
  search
}

test "a reopen can't overfill a box of a search that looks ahead" {
  var search = with_one_replaced()
  if each(true, false) { search.report(2, 0.0) }
  before = json.encode(search)
  expect search.reopen(1) fails :box_full(1)
  expect json.encode(search) == before and search.boxes()[0].own.trials == 1
}

test "a trial that was refused can be reopened once its box has room" {
  var search = with_one_replaced()
  expect search.reopen(1) fails :box_full(1)
  search.cancel(2)
  search.reopen(1)
  expect search.reopen(2) fails :box_full(2)
  expect waiting_values(search) == [(1, 0.5)]
}

test "a box that can't be halved always has room" {
  var search = Search.new([Range { low: 2.0, high: 2.0 }], exact)
  search.cancel(search.suggest().id)
  search.report(search.suggest().id, 0.0)
  search.reopen(1)
  expect search.boxes()[0].own.trials == 2
}
