// How deep a search goes. Every call and every read takes time in proportion to that.

import json
import random
import zoom { Options, Range, Search, Suggestion }
import ./helpers {
  Format, exact, exact_ahead, nothing_held, older_json, read_back, unit, without_limit,
}

fn run(edit search: Search, trials: Int, peak: [F64]) {
  for _ in 0..trials {
    trial = search.suggest()
    distances = List.filled_by(peak.size, at => (trial.values[at] - peak[at]).abs())
    search.report(trial.id, -distances.sum())
  }
}

fn most_halvings(search: Search) -> Int {
  search.boxes().flat_map(box => box.region.spans.map(span => span.halvings)).max()
    else panic("there's always a box and a range")
}

// Ends and peaks of any size, since the nearer a peak is to 0, the more numbers are around it.
type Value = F64 where -1e300 <= it <= 1e300
type Settings = List<(Value, Value, Value)> where 1 <= it.size <= 2

test "no side is halved more than 64 times, wherever the peak is" (
  settings: Settings,
  look_ahead: Bool,
  restart: Format?,
) {
  in_order = settings.map(((a, b, c)) => [a, b, c].sorted())
  ranges = in_order.map(values => Range { low: values[0], high: values[2] })
  peak = in_order.map(values => values[1])
  var search = Search.new(ranges, Options { noise: 0.0, steepness: 5e-324, look_ahead })
  for _ in 0..2 {
    run(edit search, 80 * settings.size, peak)
    if restart is some(format) { search = read_back(search, format) }
  }

  expect most_halvings(search) <= 64
}

test "a box at the limit is never full, so it takes a whole batch and a reopened trial" {
  var search = Search.new([unit], exact_ahead)
  run(edit search, 300, [0.0])
  expect search.boxes().size == 255

  lowest = F64.ldexp(1.0, -65)
  for id in 301..=305 {
    expect search.suggest() == Suggestion { id, values: [lowest] }
  }

  expect search.held() == nothing_held

  search.cancel(301)
  expect search.suggest() == Suggestion { id: 306, values: [lowest] }
  expect search.reopen(301) succeeds
}

// A search as an older version would have had it, whose only range is 0 to 1 and whose peak is 0.
fn older_search(trials: Int, look_ahead: Bool) -> Search {
  var search = without_limit(Search.new([unit], Options { ..exact, look_ahead }))
  run(edit search, trials, [0.0])
  search
}

test "an older save takes on the limit, unless it's already past it" {
  trials = each(0, 20, 124, 125, 126, 127, 128)
  var older = older_search(trials, each(false, true))
  if each(true, false) { _ = older.suggest() }
  var search = json.decode<Search>(older_json(older))
  is_past = most_halvings(older) > 64
  expect is_past == (trials == 128)
  for trial in search.waiting() { search.report(trial.id, -trial.values[0]) }
  run(edit search, 20 + 128 - trials, [0.0])
  expect (most_halvings(search) > 64) == is_past
}

// The boxes, less what the limit itself changes in the narrowest of them.
fn outlines(search: Search) -> List<(List<zoom.Span>, (Size, Size)?, zoom.Tally, zoom.Tally)> {
  search.boxes().map(box => (box.region.spans, box.children, box.own, box.total))
}

// Leaves trials waiting, held and canceled. Returns those that it canceled.
fn run_a_batch(edit search: Search, edit rng: random.Rng) -> List<Suggestion> {
  var canceled = List<Suggestion>()
  (reported, lost) = (rng.float(), 2.0 * rng.float())
  for trial in List.filled_by(rng.below(12), _ => search.suggest()) {
    if rng.float() < reported {
      search.report(trial.id, -trial.values[0])
    } else if rng.float() < lost {
      search.cancel(trial.id)
      canceled.push(trial)
    }
  }

  canceled
}

type NearTheLimit = Int where 118 <= it <= 132

test "an older save keeps every box and trial, on either side of the limit" (
  trials: NearTheLimit,
  look_ahead: Bool,
  seed: u32,
) {
  var older = older_search(trials, look_ahead), rng = random.new(seed)
  canceled = run_a_batch(edit older, edit rng)
  var search = json.decode<Search>(older_json(older))
  for trial in canceled {
    older.reopen(trial.id)
    search.reopen(trial.id)
  }

  expect outlines(search) == outlines(older) and search.best()?.values == older.best()?.values
  expect search.waiting() == older.waiting() and search.held() == older.held()
}

test "a save goes on as the original would, on either side of the limit" (
  trials: NearTheLimit,
  look_ahead: Bool,
  format: Format,
  seed: u32,
) {
  var older = older_search(trials, look_ahead), rng = random.new(seed)
  _ = run_a_batch(edit older, edit rng)
  var kept = json.decode<Search>(older_json(older))
  for _ in 0..3 {
    var restarted = read_back(kept, format), same_rng = copy rng
    expect run_a_batch(edit restarted, edit same_rng) == run_a_batch(edit kept, edit rng)
    expect restarted.boxes() == kept.boxes() and restarted.best() == kept.best()
    expect restarted.waiting() == kept.waiting() and restarted.held() == kept.held()
  }
}
