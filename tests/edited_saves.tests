// Saves that have been edited or damaged. The tests go by what was changed: first the ranges, then
// the options, and then the lists of boxes and trials.

import bytes
import json
import random
import zoom { Held, Options, Range, Search, Suggestion }
import ./helpers {
  Ends, Finite, NoiseLevel, exact, older_json, ranges_of, report_all, reward_at, suggest_values,
  unit, waiting_values, with_one_canceled, with_seven_out, with_trials_out, with_two_canceled,
  with_two_held_results,
}
import ./pinned_saves { canceled_json, held_json, plain_json }

// Reads a save's JSON with some of its text replaced.
fn read_edited(text: Str, before: Str, after: Str) -> Search? {
  expect text.contains(before)
  json.try_decode<Search>(text.replace(before, after))
}

// Edited ranges. A result means nothing under other ranges, so such a save has to be refused.

fn search_after(trials: Int, ranges: [Range]) -> Search {
  var search = Search.new(ranges, exact)
  for _ in 0..trials {
    trial = search.suggest()
    search.report(trial.id, reward_at(trial.values[0]))
  }

  search
}

fn saved_with_the_eighth_out() -> Text {
  var search = search_after(7, [unit])
  expect search.suggest() == Suggestion { id: 8, values: [0.625] }
  json.encode(search)
}

test "a save is refused if either end of its range is edited" {
  (right, wrong) = each((`"high":1`, `"high":2`), (`"low":0`, `"low":-1`))
  expect read_edited(saved_with_the_eighth_out(), right, wrong) is none
}

test "a save whose seal is deleted opens, and is sealed when it's saved again" {
  text = saved_with_the_eighth_out()
  seal = `,"seal":[["aaaaaaaaaaaaaaaa","dppaaaaaaaaaaaaa"]]`
  search = read_edited(text, seal, "") else panic("it should be read as an older save")
  expect waiting_values(search) == [(8, 0.625)]
  expect json.encode(search) == text
  expect read_edited(json.encode(search), `"high":1`, `"high":2`) is none
}

const two_ranges: List<Range> = [unit, Range { low: 0.0, high: 10.0 }]

test "a save is refused if its ranges are swapped" {
  (first, second) = (`{"low":0,"high":1}`, `{"low":0,"high":10}`)
  text = json.encode(search_after(20, two_ranges))
  expect read_edited(text, "{first},{second}", "{second},{first}") is none
}

test "a save still opens if its JSON is only laid out afresh" {
  var search = search_after(20, two_ranges)
  var file = json.decode<json.Tree>(json.encode(search))
  file.sort()
  ends = `[{"high":1,"low":0},{"high":10,"low":0}]`
  expect file.json().contains(ends)
  text = json.pretty(file.json().replace(ends, `[{"high":1.0,"low":0.0},{"high":10.0,"low":0.0}]`))
  var restored = json.decode<Search>(text)
  expect restored.suggest() == search.suggest()
}

test "a save still opens if laying it out drops the sign of a zero" {
  text = json.encode(search_after(3, [Range { low: -0.0, high: 1.0 }]))
  expect read_edited(text, `"low":-0`, `"low":0`) is not none
}

// It has a result and a trial that's out.
fn search_of(ends: Ends) -> Search {
  var search = Search.new(ranges_of(ends), Options { ..exact, look_ahead: each(false, true) })
  search.report(search.suggest().id, 0.5)
  _ = search.suggest()
  search
}

// A u8 picks one of the ranges.
type RangeEdit =
  | low(u8, Finite)
  | high(u8, Finite)
  | nudge(u8)
  | negate(u8)
  | swap(u8, u8)
  | repeat(u8)
  | only(Ends)

fn RangeEdit.apply(self, edit ranges: List<Range>) {
  size = ranges.size
  match self {
    :low(pick, low) => ranges[Int(pick) % size].low = low
    :high(pick, high) => ranges[Int(pick) % size].high = high
    :nudge(pick) => {
      edit range = ranges[Int(pick) % size]
      range.high = range.high.nextafter(F64.max_value())
    }
    :negate(pick) => {
      edit range = ranges[Int(pick) % size]
      range = Range { low: -range.high, high: -range.low }
    }
    :swap(first, second) => ranges.swap(Int(first) % size, Int(second) % size)
    :repeat(pick) => ranges.push(ranges[Int(pick) % size])
    :only(ends) => ranges = ranges_of(ends)
  }
}

test "a save opens exactly when it has the ranges that it was saved with" (
  ends: Ends,
  edits: List<RangeEdit>,
) {
  search = search_of(ends)
  var file = search.stand_in()
  for change in edits {
    change.apply(edit file.ranges)
    expect (Search.from_stand_in(file) is not none) == (file.ranges == search.ranges)
  }
}

// This would get past a save that only kept a second copy of its ranges.
test "replacing an end throughout either form never opens it with other ranges" (
  ends: Ends,
  other: Finite,
) {
  search = search_of(ends)
  for range in search.ranges {
    for end in [range.low, range.high] {
      text = json.encode(search).replace(json.encode(end), json.encode(other))
      if json.try_decode<Search>(text) is some(opened) { expect opened.ranges == search.ranges }

      encoded = bytes.encode(search)
      expect encoded.contains(end.bits().le_bytes())
      edited = encoded.replace(end.bits().le_bytes(), other.bits().le_bytes())
      if bytes.try_decode<Search>(edited) is some(opened) { expect opened.ranges == search.ranges }
    }
  }
}

test "a trial can't be held in a box that the ranges don't have" {
  search = if each(true, false) { with_seven_out() } else { with_one_canceled() }

  // Only an older save gets this far with other ranges.
  text = older_json(search)
  expect json.try_decode<Search>(text.replace(`"high":1`, `"high":2`))?.held() == search.held()

  // The first has no halves, and the second has halves but no quarters.
  too_narrow = each(`"high":0`, `"high":1e-323`)
  expect json.try_decode<Search>(text.replace(`"high":1`, too_narrow)) is none
}

// Edited options, which can change which boxes are split. No trial may move to another region.

test "a save still opens if only its steepness is edited" {
  expect read_edited(saved_with_the_eighth_out(), `"steepness":1`, `"steepness":2`) is some(search)
    and search.best()?.values == [0.375]
    and search.waiting() == [Suggestion { id: 8, values: [0.625] }]
}

test "look_ahead can only be edited to off if nothing is held" {
  (on, off) = (`"look_ahead":true`, `"look_ahead":false`)
  for search in [with_one_canceled(), with_two_held_results(), with_seven_out()] {
    expect read_edited(json.encode(search), on, off) is none
  }

  var search = with_seven_out()
  for id in 2..=7 { search.cancel(id) }
  expect read_edited(json.encode(search), on, off)?.waiting() == search.waiting()
}

test "look_ahead can only be edited to on if no box has more trials than it requires" {
  (on, off) = (`"look_ahead":true`, `"look_ahead":false`)
  var search = Search.new([unit], exact)
  _ = search.suggest()
  expect read_edited(json.encode(search), off, on) is not none

  _ = search.suggest()
  for id in 1..=each(0, 1, 2) { search.report(id, 0.0) }
  expect read_edited(json.encode(search), off, on) is none
}

test "with look_ahead edited to on, the next batch goes into planned boxes" {
  text = json.encode(search_after(3, [unit]))
  var search = json.decode<Search>(text)
  expect suggest_values(edit search, 6) == [0.125, 0.375, 0.625, 0.875, 0.125, 0.375]

  search = read_edited(text, `"look_ahead":false`, `"look_ahead":true`) else panic("it should open")
  expect suggest_values(edit search, 6) == [0.125, 0.375, 0.625, 0.875, 0.0625, 0.3125]
  expect search.boxes().size == 7 and search.held() == Held { trials: 2, results: 0 }
}

test "with look_ahead edited to off, only the trials from real boxes can be reopened" {
  var search = with_two_canceled()
  search.cancel(1)
  var file = search.stand_in()
  file.options.look_ahead = false
  search = Search.from_stand_in(file) else panic("nothing is held, so it should be read")
  search.reopen(1)
  report_all(edit search, [1])
  expect search.reopen(each(2, 3)) fails :already_settled(_)
}

test "a search is refused if a box that was split has too few results, and others would shift" {
  text = `{"ranges":[{"low":0,"high":8}],"options":{"noise":0,"steepness":1,"min_results":1},`
    + `"suggested":7,"measured":[{"box":0,"results":2,"average":0},`
    + `{"box":1,"results":1,"average":1},{"box":2,"results":2,"average":0},`
    + `{"box":3,"results":1,"average":2}],"waiting":[]}`
  expect json.decode<Search>(text).best() is some(best) and best.values == [1.0]

  // Box 1 would stay a leaf, so box 3 would be a half of box 2, with its center at 5.
  expect json.try_decode<Search>(text.replace(`"min_results":1`, `"min_results":2`)) is none
}

test "a search is refused if what's held would shift to another region" {
  text = `{"ranges":[{"low":0,"high":8}],`
    + `"options":{"noise":0,"steepness":1,"min_results":2,"look_ahead":true},"suggested":9,`
    + `"measured":[{"box":0,"results":2,"average":0},{"box":1,"results":2,"average":0},`
    + `{"box":2,"results":1,"average":0}],"waiting":[{"id":9,"box":5}],`
    + `"held":{"first_box":5,"halved":[3],"measured":[]}}`
  expect json.decode<Search>(text).waiting() == [Suggestion { id: 9, values: [0.5] }]

  // There would be as many real boxes, but box 3 would be a half of box 2.
  swapped = text
    .replace(`"box":1,"results":2`, `"box":1,"results":1`)
    .replace(`"box":2,"results":1`, `"box":2,"results":2`)
  expect json.try_decode<Search>(swapped) is none
}

// A search with late rewards, so that its boxes have uneven counts and some trials are still out.
fn search_in_progress(seed: u32, look_ahead: Bool = false) -> Search {
  options = Options { noise: 0.1, steepness: 1.0, look_ahead }
  var search = Search.new([Range { low: 0.0, high: 8.0 }], options)
  var rng = random.new(seed), out = List<Int>()
  for _ in 0..rng.below(60) {
    out.push(search.suggest().id)
    while not out.is_empty() and rng.chance(0.5) {
      search.report(out.swap_remove(rng.below(out.size)), rng.float())
    }
  }

  search
}

// Where the trials are, with the average that they earned there and how many are still out.
fn places_of_trials(search: Search) -> List<(List<F64>, F64?, Int)> {
  search.boxes()
    .filter(box => box.own.trials > 0)
    .map(box => (box.region.center(), box.own.average, box.own.waiting()))
}

type Few = Int where 1 <= it <= 4

// Anything that has a say in whether a box is split. A u8 picks one of the measured boxes.
type Change = noise(Few) | steepness(Few) | min_results(Few) | results(u8, Few)

test "a changed file is refused, or has every trial where it was" (
  seed: u32,
  changes: List<Change>,
) {
  search = search_in_progress(seed, each(false, true))
  for change in changes {
    var file = search.stand_in()
    match change {
      :noise(n) => file.options.noise = F64(n - 1) / 10.0
      :steepness(n) => file.options.steepness = F64(n) / 2.0
      :min_results(n) => file.options.min_results = n
      :results(pick, n) => if not file.measured.is_empty() {
        file.measured[Int(pick) % file.measured.size].results = n
      }
    }

    if Search.from_stand_in(file) is some(opened) {
      expect places_of_trials(opened) == places_of_trials(search)
      expect opened.waiting() == search.waiting() and opened.held() == search.held()
    }
  }
}

test "a file whose boxes now need fewer results is still read" (seed: u32) {
  search = search_in_progress(seed)
  var file = search.stand_in()
  file.options.noise = each(0.1, 0.05, 0.0)
  expect Search.from_stand_in(file) is some(opened)
    and places_of_trials(opened) == places_of_trials(search)
}

test "a canceled trial is settled if edited options take its box away" {
  var search = with_trials_out(1, Options { ..exact, look_ahead: each(true, false) })
  report_all(edit search, [1])
  search.cancel(search.suggest().id)
  var file = search.stand_in()
  file.options.min_results = 2
  search = Search.from_stand_in(file) else panic("no trial would move, so it should be read")
  expect search.reopen(2) fails :already_settled(2)
}

test "edited options never move a canceled trial to other values" (
  noise: NoiseLevel,
  min_results: Few,
  seed: u32,
) {
  options = Options { noise: 0.1, steepness: 1.0, look_ahead: each(true, false) }
  var search = Search.new([unit], options), rng = random.new(seed), canceled = List<Suggestion>()
  for _ in 0..rng.below(8) {
    for trial in List.filled_by(4, _ => search.suggest()) {
      if rng.chance(0.6) {
        search.report(trial.id, rng.float())
      } else {
        search.cancel(trial.id)
        canceled.push(trial)
      }
    }
  }

  var file = search.stand_in()
  file.options = Options {
    noise: F64(noise) / 20.0,
    steepness: 1.0,
    min_results,
    look_ahead: each(true, false),
  }

  edited = Search.from_stand_in(file) else return
  for trial in canceled {
    var reopened = copy edited
    reopened.reopen(trial.id) catch _ { continue }
    expect reopened.waiting() == [trial]
  }
}

// Edited lists of boxes and trials.

test "a file with invalid options, counts, boxes or ids is refused" {
  (right, wrong) = each(
    (`"high":8`, `"high":-8`),
    (`"steepness":1`, `"steepness":0`),
    (`"min_results":1`, `"min_results":2`),  // Then box 2 wouldn't exist yet.
    (`"suggested":3`, `"suggested":2`),
    (`"box":2`, `"box":0`),
    (`"box":2`, `"box":3`),
    (`"box":2,"results":1`, `"box":2,"results":0`),
    (`"results":1`, `"results":72057594037927936`),
    (`"average":0.5`, `"average":"NaN"`),
    (`"id":2`, `"id":0`),
    (`"id":2`, `"id":4`),
    (`"box":1`, `"box":5`),
  )
  expect read_edited(plain_json, right, wrong) is none
}

test "more results than suggestions are refused, even when no trial is waiting" {
  settled = plain_json.replace(`{"id":2,"box":1}`, "")
  expect json.try_decode<Search>(settled.replace(`"suggested":3`, `"suggested":2`)) is not none
  expect json.try_decode<Search>(settled.replace(`"suggested":3`, `"suggested":1`)) is none
}

test "a trial that waits twice is refused" {
  roomy = plain_json.replace(`"suggested":3`, `"suggested":9`)
  expect json.try_decode<Search>(roomy.replace(`"box":1}`, `"box":1},{"id":9,"box":3}`)) is not none
  expect json.try_decode<Search>(roomy.replace(`"box":1}`, `"box":1},{"id":2,"box":3}`)) is none
}

test "a file with invalid planned boxes or held trials is refused" {
  roomy = held_json.replace(`"suggested":5`, `"suggested":9`)
  expect json.try_decode<Search>(roomy) is not none
  (right, wrong) = each(
    (`"suggested":9`, `"suggested":4`),
    (`"min_results":1`, `"min_results":2`),  // Then the root wouldn't have been split.
    (`"first_box":3`, `"first_box":1`),
    (`"held"`, `"unknown"`),
    (`[1,2,3,5]`, `[0,2,3,5]`),
    (`[1,2,3,5]`, `[1,1,3,5]`),
    (`[1,2,3,5]`, `[1,5,3,2]`),
    (`[1,2,3,5]`, `[1]`),
    (`"box":3,"results":1`, `"box":1,"results":1`),
    (`"box":3,"results":1`, `"box":11,"results":1`),
    (`"box":3,"results":1`, `"box":3,"results":0`),
    (`"box":3,"results":1`, `"box":3,"results":2`),  // It's full after one.
    (`"average":0.5`, `"average":"NaN"`),
    (`"id":5,"box":5`, `"id":5,"box":3`),
    (`"id":5,"box":5`, `"id":5,"box":11`),
  )
  expect read_edited(roomy, right, wrong) is none
}

test "a real box's results can't be listed as held" {
  text = held_json.replace(`,{"id":3,"box":2}`, "")
  expect json.try_decode<Search>(text) is not none
  expect json.try_decode<Search>(text.replace(`"box":3,"results"`, `"box":2,"results"`)) is none
}

test "a file with invalid canceled trials is refused" {
  roomy = canceled_json
    .replace(`"suggested":3`, `"suggested":9`)
    .replace(`"look_ahead":true`, each(`"look_ahead":true`, `"look_ahead":false`))
  expect json.try_decode<Search>(roomy) is not none
  (right, wrong) = each(
    (`"id":2`, `"id":1`),  // It's waiting too.
    (`"id":2`, `"id":3`),
    (`"id":2`, `"id":0`),
    (`"id":2`, `"id":10`),
    (`"id":2,"box":1`, `"id":2,"box":7`),
    (`"held"`, `"unknown"`),
  )
  expect read_edited(roomy, right, wrong) is none
}

test "a file is refused if a reported trial has been added to the canceled ones" {
  var search = with_trials_out(2, exact)
  report_all(edit search, [1])
  search.cancel(2)
  var file = search.stand_in()
  file.canceled.push(zoom.Canceled { id: 1, box: 0 })
  expect Search.from_stand_in(file) is none
}

test "the order of the waiting and of the canceled trials means nothing" {
  var search = with_seven_out()
  for id in [2, 5] { search.cancel(id) }
  search.report(1, 0.5)
  search.report(4, 1.0)
  var file = search.stand_in()
  file.waiting.reverse()
  file.canceled.reverse()
  search = json.decode<Search>(json.encode(file))
  expect waiting_values(search) == [(3, 0.75), (6, 0.375), (7, 0.875)]
  expect search.held() == Held { trials: 3, results: 1 }

  for id in [5, 2] { search.reopen(id) }
  expect search.held().trials == 4
  expect search.suggest() == Suggestion { id: 8, values: [0.0625] }
}

// Box 1 is halved twice, so the list breaks off after the boxes that the canceled trials came from.
test "if the planned boxes can't all be grown again, the canceled trials in them are settled" {
  var search = read_edited(canceled_json, "[0,1,2]", "[0,1,1]") else panic("nothing is held")
  expect waiting_values(search) == [(1, 0.5)]
  expect search.reopen(each(2, 3)) fails :already_settled(_)
}
