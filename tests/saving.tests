import json
import random
import zoom { Options, OutOfIds, Range, Search, Suggestion }
import ./helpers { Format, read_back, read_edited, unit }
import ./pinned_saves { held_json, plain_json }

test "the trials that are out are listed, and can be canceled after a restart" {
  ranges = [Range { low: 10.0, high: 50.0 }, unit]
  var search = Search.new(ranges, Options { noise: 0.5, steepness: 1.0 })
  expect search.waiting().is_empty()
  for _ in 0..2 { _ = search.suggest() }
  search.report(1, 0.0)
  for _ in 0..4 { _ = search.suggest() }
  search.cancel(3)
  expect search.report(5, F64.nan()) fails :reward_not_finite(5)
  out: List<Suggestion> = [
    Suggestion { id: 2, values: [30.0, 0.5] },
    Suggestion { id: 4, values: [40.0, 0.5] },
    Suggestion { id: 5, values: [20.0, 0.5] },
    Suggestion { id: 6, values: [40.0, 0.5] },
  ]

  expect search.waiting() == out

  search = read_back(search, each(Format.all))
  expect search.waiting() == out
  for trial in search.waiting() { search.cancel(trial.id) }
  expect search.waiting().is_empty() and search.boxes()[0].total.trials == 1
  expect search.suggest().id == 7
}

test "a file with invalid planned boxes or held trials is refused" {
  roomy = held_json.replace(`"suggested":5`, `"suggested":9`)
  expect json.try_decode<Search>(roomy) is not none
  (right, wrong) = each(
    (`"suggested":9`, `"suggested":4`),
    (`"min_results":1`, `"min_results":2`),  // Then the root wouldn't have been split.
    (`"first_box":3`, `"first_box":1`),
    (`"held"`, `"unknown"`),
    (`[1,2,3,5]`, `[0,2,3,5]`),
    (`[1,2,3,5]`, `[1,1,3,5]`),
    (`[1,2,3,5]`, `[1,5,3,2]`),
    (`[1,2,3,5]`, `[1]`),
    (`"box":3,"results":1`, `"box":1,"results":1`),
    (`"box":3,"results":1`, `"box":11,"results":1`),
    (`"box":3,"results":1`, `"box":3,"results":0`),
    (`"box":3,"results":1`, `"box":3,"results":2`),  // It's full after one.
    (`"average":0.5`, `"average":"NaN"`),
    (`"id":5,"box":5`, `"id":5,"box":3`),
    (`"id":5,"box":5`, `"id":5,"box":11`),
  )
  expect read_edited(roomy, right, wrong) is none
}

test "a real box's results can't be listed as held" {
  text = held_json.replace(`,{"id":3,"box":2}`, "")
  expect json.try_decode<Search>(text) is not none
  expect json.try_decode<Search>(text.replace(`"box":3,"results"`, `"box":2,"results"`)) is none
}

test "a search is refused if what's held would shift to another region" {
  text = `{"ranges":[{"low":0,"high":8}],`
    + `"options":{"noise":0,"steepness":1,"min_results":2,"look_ahead":true},"suggested":9,`
    + `"measured":[{"box":0,"results":2,"average":0},{"box":1,"results":2,"average":0},`
    + `{"box":2,"results":1,"average":0}],"waiting":[{"id":9,"box":5}],`
    + `"held":{"first_box":5,"halved":[3],"measured":[]}}`
  expect json.decode<Search>(text).waiting() == [Suggestion { id: 9, values: [0.5] }]

  // There would be as many real boxes, but box 3 would be a half of box 2.
  swapped = text
    .replace(`"box":1,"results":2`, `"box":1,"results":1`)
    .replace(`"box":2,"results":1`, `"box":2,"results":2`)
  expect json.try_decode<Search>(swapped) is none
}

test "a search that's saved and read at every step goes on just as one that isn't" (
  seed: u32,
  look_ahead: Bool,
) {
  ranges = [Range { low: 0.1, high: 0.7 }, Range { low: -1e9, high: 3.0 }]
  var kept = Search.new(ranges, Options { noise: 0.3, steepness: 1.0, look_ahead })
  var restarted = copy kept, rng = random.new(seed), out = List<Int>()
  for step in 0..60 {
    restarted = read_back(restarted, if step % 2 == 0 { :as_json } else { :as_bytes })
    expect restarted.boxes().map(box => box.total.average)
      == kept.boxes().map(box => box.total.average)
    expect restarted.best()?.values == kept.best()?.values and restarted.held() == kept.held()
    suggestion = kept.suggest()
    expect restarted.suggest() == suggestion
    out.push(suggestion.id)
    while not out.is_empty() and rng.chance(0.5) {
      id = out.swap_remove(rng.below(out.size))
      reward = rng.normal()
      if rng.chance(0.1) {
        kept.cancel(id)
        restarted.cancel(id)
      } else {
        kept.report(id, reward)
        restarted.report(id, reward)
      }
    }
  }
}

test "a file with invalid options, counts, boxes or ids is refused" {
  (right, wrong) = each(
    (`"high":8`, `"high":-8`),
    (`"steepness":1`, `"steepness":0`),
    (`"min_results":1`, `"min_results":2`),  // Then box 2 wouldn't exist yet.
    (`"suggested":3`, `"suggested":2`),
    (`"box":2`, `"box":0`),
    (`"box":2`, `"box":3`),
    (`"box":2,"results":1`, `"box":2,"results":0`),
    (`"results":1`, `"results":72057594037927936`),
    (`"average":0.5`, `"average":"NaN"`),
    (`"id":2`, `"id":0`),
    (`"id":2`, `"id":4`),
    (`"box":1`, `"box":5`),
  )
  expect read_edited(plain_json, right, wrong) is none
}

test "a search is refused if a box that was split has too few results, and others would shift" {
  text = `{"ranges":[{"low":0,"high":8}],"options":{"noise":0,"steepness":1,"min_results":1},`
    + `"suggested":7,"measured":[{"box":0,"results":2,"average":0},`
    + `{"box":1,"results":1,"average":1},{"box":2,"results":2,"average":0},`
    + `{"box":3,"results":1,"average":2}],"waiting":[]}`
  expect json.decode<Search>(text).best() is some(best) and best.values == [1.0]

  // Box 1 would stay a leaf, so box 3 would be a half of box 2, with its center at 5.
  expect json.try_decode<Search>(text.replace(`"min_results":1`, `"min_results":2`)) is none
}

// A search with late rewards, so that its boxes have uneven counts and some trials are still out.
fn search_in_progress(seed: u32, look_ahead: Bool = false) -> Search {
  options = Options { noise: 0.1, steepness: 1.0, look_ahead }
  var search = Search.new([Range { low: 0.0, high: 8.0 }], options)
  var rng = random.new(seed), out = List<Int>()
  for _ in 0..rng.below(60) {
    out.push(search.suggest().id)
    while not out.is_empty() and rng.chance(0.5) {
      search.report(out.swap_remove(rng.below(out.size)), rng.float())
    }
  }

  search
}

// Where the trials are, with the average that they earned there and how many are still out.
fn places_of_trials(search: Search) -> List<(List<F64>, F64?, Int)> {
  search.boxes()
    .filter(box => box.own.trials > 0)
    .map(box => (box.region.center(), box.own.average, box.own.waiting()))
}

type Few = Int where 1 <= it <= 4

// Anything that has a say in whether a box is split. A u8 picks one of the measured boxes.
type Change = noise(Few) | steepness(Few) | min_results(Few) | results(u8, Few)

test "a changed file is refused, or has every trial where it was" (
  seed: u32,
  changes: List<Change>,
) {
  search = search_in_progress(seed, each(false, true))
  for change in changes {
    var file = search.stand_in()
    match change {
      :noise(n) => file.options.noise = F64(n - 1) / 10.0
      :steepness(n) => file.options.steepness = F64(n) / 2.0
      :min_results(n) => file.options.min_results = n
      :results(pick, n) => if not file.measured.is_empty() {
        file.measured[Int(pick) % file.measured.size].results = n
      }
    }

    if Search.from_stand_in(file) is some(opened) {
      expect places_of_trials(opened) == places_of_trials(search)
      expect opened.waiting() == search.waiting() and opened.held() == search.held()
    }
  }
}

test "a file whose boxes now need fewer results is still read" (seed: u32) {
  search = search_in_progress(seed)
  var file = search.stand_in()
  file.options.noise = each(0.1, 0.05, 0.0)
  expect Search.from_stand_in(file) is some(opened)
    and places_of_trials(opened) == places_of_trials(search)
}

test "more results than suggestions are refused, even when no trial is waiting" {
  settled = plain_json.replace(`{"id":2,"box":1}`, "")
  expect json.try_decode<Search>(settled.replace(`"suggested":3`, `"suggested":2`)) is not none
  expect json.try_decode<Search>(settled.replace(`"suggested":3`, `"suggested":1`)) is none
}

test "a trial that waits twice is refused" {
  roomy = plain_json.replace(`"suggested":3`, `"suggested":9`)
  expect json.try_decode<Search>(roomy.replace(`"box":1}`, `"box":1},{"id":9,"box":3}`)) is not none
  expect json.try_decode<Search>(roomy.replace(`"box":1}`, `"box":1},{"id":2,"box":3}`)) is none
}

test "a search can still be saved once it has given out its last id" {
  last_id = 72_057_594_037_927_936
  var search =
    json.decode<Search>(plain_json.replace(`"suggested":3`, `"suggested":72057594037927935`))
  expect search.suggest().id == last_id
  before = json.encode(search)
  expect search.suggest() fails OutOfIds {}
  expect json.encode(search) == before

  search = read_back(search, each(Format.all))
  expect search.suggest() fails OutOfIds {}
  search.report(last_id, 9.0)
  search.cancel(2)
  expect read_back(search, :as_json).best()?.average == 9.0
}

test "the most results that a box can have are saved and read back" {
  nearly_full = plain_json
    .replace(`"suggested":3`, `"suggested":72057594037927936`)
    .replace(`"box":0,"results":1`, `"box":0,"results":72057594037927934`)
  var search = json.decode<Search>(nearly_full)
  search.report(2, 1.0)
  expect read_back(search, :as_json).boxes()[0].total.results == 1 << 56
  expect read_back(search, :as_bytes).best()?.average == search.best()?.average
  expect json.try_decode<Search>(nearly_full.replace("927934", "927935")) is none
}
