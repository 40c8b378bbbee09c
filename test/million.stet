// The largest search that the README speaks of: a million trials, over ten settings. Its saved
// forms are far longer than any that the other tests make, so a reader's limits would show here.

import bytes
import json
import random
import zoom { Options, Range, Search }

const trials = 1_000_000
const batch_size = 100

fn new_search() -> Search {
  Search.new(List.filled(10, Range { low: 0.0, high: 1.0 }), Options { noise: 0.1, steepness: 1.0 })
}

fn grown_search() -> Search {
  var search = new_search(), rng = random.new(1)
  for _ in 0..trials / batch_size {
    var batch = List.filled_by(batch_size, _ => search.suggest())
    rng.shuffle(edit batch)
    for trial in batch {
      distance = trial.values.sum(value => (value - 0.3).abs()) / 10.0
      search.report(trial.id, 0.1 * rng.normal() - distance)
    }
  }

  search
}

fn check_same(edit original: Search, take restored: Search) {
  if restored.boxes().size != original.boxes().size { panic("it has other boxes") }
  for at, box in original.boxes() {
    other = restored.boxes()[at]
    if other.region.center() != box.region.center() { panic("box {at} has moved") }
    if other.total.trials != box.total.trials or other.total.average != box.total.average {
      panic("box {at} has another tally")
    }
  }

  if restored.waiting() != original.waiting() { panic("other trials are waiting") }
  if restored.best()?.values != original.best()?.values { panic("it has another best region") }
  for _ in 0..batch_size {
    if restored.suggest() != original.suggest() { panic("it suggests other values") }
  }
}

fn check_all_waiting() {
  var search = new_search()
  search.report(search.suggest().id, 0.0)
  out = List.filled_by(trials, _ => search.suggest())

  // This moves the last trial to the front of the saved list.
  search.cancel(out[0].id)
  if json.decode<Search>(json.encode(search)).waiting() != out[1..] {
    panic("the waiting trials aren't those that were suggested")
  }
}

fn check_all_canceled() {
  var search = new_search()
  search.report(search.suggest().id, 0.0)
  out = List.filled_by(trials, _ => search.suggest())
  for trial in out { search.cancel(trial.id) }

  from_json = json.decode<Search>(json.encode(search))
  search = bytes.try_decode<Search>(bytes.encode(from_json)) else panic("the bytes weren't read")
  for trial in out { search.reopen(trial.id) }
  if search.waiting() != out {
    panic("the reopened trials aren't those that were suggested")
  }
}

fn main() {
  check_all_waiting()
  check_all_canceled()

  var search = grown_search()
  if search.boxes()[0].total.results != trials { panic("a result was lost") }
  from_json = json.decode<Search>(json.encode(search))
  check_same(edit search, from_json)

  // The first check left trials waiting, so those are saved too.
  from_bytes = bytes.try_decode<Search>(bytes.encode(search)) else panic("the bytes weren't read")
  check_same(edit search, from_bytes)
}
