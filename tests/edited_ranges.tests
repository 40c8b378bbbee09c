// A result means nothing under other ranges, so a save whose ranges were edited has to be refused.

import json
import zoom { Options, Range, Search, Suggestion }

const unit = Range { low: 0.0, high: 1.0 }
const exact = Options { noise: 0.0, steepness: 1.0 }

fn search_after(trials: Int, ranges: [Range]) -> Search {
  var search = Search.new(ranges, exact)
  for _ in 0..trials {
    trial = search.suggest()
    search.report(trial.id, 1.0 - (trial.values[0] - 0.375).abs())
  }

  search
}

fn read_edited(text: Str, right: Str, wrong: Str) -> Search? {
  expect text.contains(right)
  json.try_decode<Search>(text.replace(right, wrong))
}

fn saved_with_the_eighth_out() -> Text {
  var search = search_after(7, [unit])
  expect search.suggest() == Suggestion { id: 8, values: [0.625] }
  json.encode(search)
}

test "a save is refused if either end of its range is edited" {
  (right, wrong) = each((`"high":1`, `"high":2`), (`"low":0`, `"low":-1`))
  expect read_edited(saved_with_the_eighth_out(), right, wrong) is none
}

test "a save still opens if only its steepness is edited" {
  expect read_edited(saved_with_the_eighth_out(), `"steepness":1`, `"steepness":2`) is some(search)
    and search.best()?.values == [0.375]
    and search.waiting() == [Suggestion { id: 8, values: [0.625] }]
}

const two_ranges: List<Range> = [unit, Range { low: 0.0, high: 10.0 }]

test "a save is refused if its ranges are swapped" {
  (first, second) = (`{"low":0,"high":1}`, `{"low":0,"high":10}`)
  text = json.encode(search_after(20, two_ranges))
  expect read_edited(text, "{first},{second}", "{second},{first}") is none
}

test "a save still opens if its JSON is only laid out afresh" {
  var search = search_after(20, two_ranges)
  var file = json.decode<json.Tree>(json.encode(search))
  file.sort()
  ends = `[{"high":1,"low":0},{"high":10,"low":0}]`
  expect file.json().contains(ends)
  text = json.pretty(file.json().replace(ends, `[{"high":1.0,"low":0.0},{"high":10.0,"low":0.0}]`))
  var restored = json.decode<Search>(text)
  expect restored.suggest() == search.suggest()
}
