// The largest batch that the README speaks of: 100,000 trials that are all out at once, with
// `look_ahead`. Each order of reports has to take seconds at most.

import bytes
import json
import random
import zoom { Held, Options, Range, Search, Suggestion }

const trials = 100_000

// Reporting by value leaves half of the planned boxes borrowing an average that keeps moving.
// Reporting the last first holds every result until the very end.
type Order = as_suggested | last_first | by_value | by_value_from_the_top | shuffled

fn arrange(edit batch: List<Suggestion>, order: Order) {
  match order {
    :as_suggested => {}
    :last_first => batch.reverse()
    :by_value => batch.sort_by(trial => trial.values[0])
    :by_value_from_the_top => batch.sort_by(trial => -trial.values[0])
    :shuffled => {
      var rng = random.new(1)
      rng.shuffle(edit batch)
    }
  }
}

fn new_search(settings: Size, noise: F64) -> Search {
  options = Options { noise, steepness: 1.0, look_ahead: true }
  Search.new(List.filled(settings, Range { low: 0.0, high: 1.0 }), options)
}

fn report(edit search: Search, trial: Suggestion) {
  search.report(trial.id, -trial.values.sum(value => (value - 0.3).abs()))
}

// With `is_topped_up`, a new trial starts after every report, so each one needs fresh estimates.
fn check_batch(take search: Search, order: Order, is_topped_up: Bool) {
  started = Clock.monotonic()
  var batch = List.filled_by(trials, _ => search.suggest())
  arrange(edit batch, order)
  for trial in batch {
    report(edit search, trial)
    if is_topped_up { search.cancel(search.suggest().id) }
  }

  taken = Clock.monotonic() - started
  if taken > 20s { panic("reporting {order} took {taken}") }
  if search.boxes()[0].total.results != trials { panic("a result was lost") }
  if search.held() != Held { trials: 0, results: 0 } { panic("a trial is still held") }
}

// The first trial is still out, so everything else is held.
fn check_saving() {
  var search = new_search(2, 0.0)
  batch = List.filled_by(trials, _ => search.suggest())
  for trial in batch[trials / 2..] { report(edit search, trial) }
  from_json = json.decode<Search>(json.encode(search))
  var restored = bytes.try_decode<Search>(bytes.encode(from_json)) else panic("it wasn't read")
  if restored.held() != Held { trials: trials - 1, results: trials / 2 } {
    panic("it holds others")
  }

  if restored.waiting() != batch[..trials / 2] { panic("other trials are waiting") }

  for trial in batch[..trials / 2] {
    report(edit search, trial)
    report(edit restored, trial)
  }

  if restored.boxes() != search.boxes() { panic("it has other boxes") }
}

// Every trial is canceled and saved, and then every reward turns up.
fn check_reopening() {
  started = Clock.monotonic()
  var search = new_search(2, 0.0)
  batch = List.filled_by(trials, _ => search.suggest())
  for trial in batch { search.cancel(trial.id) }
  from_json = json.decode<Search>(json.encode(search))
  search = bytes.try_decode<Search>(bytes.encode(from_json)) else panic("it wasn't read")
  for trial in reverse batch { search.reopen(trial.id) }
  if search.waiting() != batch { panic("other trials were reopened") }

  for trial in batch { report(edit search, trial) }
  taken = Clock.monotonic() - started
  if taken > 20s { panic("reopening took {taken}") }
  if search.boxes()[0].total.results != trials { panic("a late result was lost") }
}

fn main() {
  for order in Order.all {
    check_batch(new_search(1, 0.0), order, false)
    check_batch(new_search(3, 0.001), order, false)
  }

  check_batch(new_search(1, 0.0), :by_value, true)
  check_saving()
  check_reopening()
}
