// What more than one file of tests uses.

import bytes
import json
import zoom { Held, Options, Range, Saved, Search, Suggestion }

pub const unit = Range { low: 0.0, high: 1.0 }

// With no noise, each box requires one result.
pub const exact = Options { noise: 0.0, steepness: 1.0 }
pub const exact_ahead = Options { ..exact, look_ahead: true }

pub const nothing_held = Held { trials: 0, results: 0 }

// Types for generated inputs.
pub type Finite = F64 where it.is_finite()
pub type Positive = F64 where it.is_finite() and it > 0.0
pub type NoiseLevel = Int where 0 <= it <= 3
pub type Ends = List<(Finite, Finite)> where 1 <= it.size <= 3

pub fn ranges_of(ends: Ends) -> List<Range> {
  ends.map(((a, b)) => Range { low: min(a, b), high: max(a, b) })
}

pub fn reward_at(value: F64) -> F64 { 1.0 - (value - 0.375).abs() }

// The values of trials 1 to 7, in a search that looks ahead and has had no results.
pub const first_seven: List<F64> = [0.5, 0.25, 0.75, 0.125, 0.625, 0.375, 0.875]

// Reports some of those seven trials.
pub fn report_all(edit search: Search, ids: [Int]) {
  for id in ids { search.report(id, reward_at(first_seven[id - 1])) }
}

pub fn suggest_values(edit search: Search, count: Size) -> List<F64> {
  List.filled_by(count, _ => search.suggest().values[0])
}

pub fn waiting_values(search: Search) -> List<(Int, F64)> {
  search.waiting().map(trial => (trial.id, trial.values[0]))
}

// The best region's center, its ends, its average and its count of results.
pub fn outline_of_best(search: Search) -> (F64, F64, F64, F64, Int)? {
  best = try search.best()
  span = best.region.spans[0]
  (best.values[0], span.low, span.high, best.average, best.results)
}

pub fn with_trials_out(count: Size, options: Options) -> Search {
  var search = Search.new([unit], options)
  _ = suggest_values(edit search, count)
  search
}

pub fn with_seven_out() -> Search {
  var search = Search.new([unit], exact_ahead)
  for at, value in first_seven {
    expect search.suggest() == Suggestion { id: at + 1, values: [value] }
  }

  search
}

pub fn with_one_canceled() -> Search {
  var search = with_seven_out()
  search.cancel(2)
  report_all(edit search, [1, 3, 4, 5, 6, 7])
  search
}

pub fn with_two_held_results() -> Search {
  var search = Search.new([unit], exact_ahead)
  _ = suggest_values(edit search, 3)
  search.report(2, 0.0)
  search.report(3, 1.0)
  search
}

// Both are from planned boxes, in which nothing is held.
pub fn with_two_canceled() -> Search {
  var search = with_trials_out(3, exact_ahead)
  search.cancel(2)
  search.cancel(3)
  expect search.held() == nothing_held
  search
}

pub fn expect_the_third_is_reopened(take search: Search) {
  search.reopen(3)
  expect waiting_values(search) == [(1, 0.5), (3, 0.75)] and search.held().trials == 1
  expect search.suggest() == Suggestion { id: 4, values: [0.25] }
}

pub type Format = as_json | as_bytes

// Saves a search and reads it again, and expects it to show the same as it did.
pub fn read_back(search: Search, format: Format) -> Search {
  restored = match format {
    :as_json => json.decode<Search>(json.encode(search))
    :as_bytes => bytes.try_decode<Search>(bytes.encode(search)) else panic("it should be read")
  }

  expect restored.options() == search.options() and restored.boxes() == search.boxes()
  expect restored.waiting() == search.waiting() and restored.held() == search.held()
  restored
}

// A search's JSON, with only the fields that the version before seals and the limit on halvings
// wrote.
pub fn older_json(search: Search) -> Text {
  json.encode(Saved { ..search.stand_in(), seal: none, depth: none })
}

// A search that has had no trials, made to go as deep as searches did before there was a limit.
pub fn without_limit(search: Search) -> Search {
  Search.from_stand_in(Saved { ..search.stand_in(), depth: :unlimited })
    else panic("a new search should be read")
}
