// A search that's saved and read goes on as it would have.

import json
import random
import zoom { Options, OutOfIds, Range, Search, Suggestion }
import ./helpers { Format, read_back, unit }
import ./pinned_saves { plain_json }

test "the trials that are out are listed, and can be canceled after a restart" {
  ranges = [Range { low: 10.0, high: 50.0 }, unit]
  var search = Search.new(ranges, Options { noise: 0.5, steepness: 1.0 })
  expect search.waiting().is_empty()
  for _ in 0..2 { _ = search.suggest() }
  search.report(1, 0.0)
  for _ in 0..4 { _ = search.suggest() }
  search.cancel(3)
  expect search.report(5, F64.nan()) fails :reward_not_finite(5)
  out: List<Suggestion> = [
    Suggestion { id: 2, values: [30.0, 0.5] },
    Suggestion { id: 4, values: [40.0, 0.5] },
    Suggestion { id: 5, values: [20.0, 0.5] },
    Suggestion { id: 6, values: [40.0, 0.5] },
  ]

  expect search.waiting() == out

  search = read_back(search, each(Format.all))
  expect search.waiting() == out
  for trial in search.waiting() { search.cancel(trial.id) }
  expect search.waiting().is_empty() and search.boxes()[0].total.trials == 1
  expect search.suggest().id == 7
}

test "a search that's saved and read at every step goes on just as one that isn't" (
  seed: u32,
  look_ahead: Bool,
) {
  ranges = [Range { low: 0.1, high: 0.7 }, Range { low: -1e9, high: 3.0 }]
  var kept = Search.new(ranges, Options { noise: 0.3, steepness: 1.0, look_ahead })
  var restarted = copy kept, rng = random.new(seed), out = List<Int>()
  for step in 0..60 {
    restarted = read_back(restarted, if step % 2 == 0 { :as_json } else { :as_bytes })
    expect restarted.boxes().map(box => box.total.average)
      == kept.boxes().map(box => box.total.average)
    expect restarted.best()?.values == kept.best()?.values and restarted.held() == kept.held()
    suggestion = kept.suggest()
    expect restarted.suggest() == suggestion
    out.push(suggestion.id)
    while not out.is_empty() and rng.chance(0.5) {
      id = out.swap_remove(rng.below(out.size))
      reward = rng.normal()
      if rng.chance(0.1) {
        kept.cancel(id)
        restarted.cancel(id)
      } else {
        kept.report(id, reward)
        restarted.report(id, reward)
      }
    }
  }
}

test "a search can still be saved once it has given out its last id" {
  last_id = 72_057_594_037_927_936
  var search =
    json.decode<Search>(plain_json.replace(`"suggested":3`, `"suggested":72057594037927935`))
  expect search.suggest().id == last_id
  before = json.encode(search)
  expect search.suggest() fails OutOfIds {}
  expect json.encode(search) == before

  search = read_back(search, each(Format.all))
  expect search.suggest() fails OutOfIds {}
  search.report(last_id, 9.0)
  search.cancel(2)
  expect read_back(search, :as_json).best()?.average == 9.0
}

test "the most results that a box can have are saved and read back" {
  nearly_full = plain_json
    .replace(`"suggested":3`, `"suggested":72057594037927936`)
    .replace(`"box":0,"results":1`, `"box":0,"results":72057594037927934`)
  var search = json.decode<Search>(nearly_full)
  search.report(2, 1.0)
  expect read_back(search, :as_json).boxes()[0].total.results == 1 << 56
  expect read_back(search, :as_bytes).best()?.average == search.best()?.average
  expect json.try_decode<Search>(nearly_full.replace("927934", "927935")) is none
}
