// A result means nothing under other ranges, so a save whose ranges were edited has to be refused.

import bytes
import json
import zoom { Options, Range, Search, Suggestion }
import ./helpers { Ends, Finite, exact, ranges_of, read_edited, reward_at, unit }

fn search_after(trials: Int, ranges: [Range]) -> Search {
  var search = Search.new(ranges, exact)
  for _ in 0..trials {
    trial = search.suggest()
    search.report(trial.id, reward_at(trial.values[0]))
  }

  search
}

fn saved_with_the_eighth_out() -> Text {
  var search = search_after(7, [unit])
  expect search.suggest() == Suggestion { id: 8, values: [0.625] }
  json.encode(search)
}

test "a save is refused if either end of its range is edited" {
  (right, wrong) = each((`"high":1`, `"high":2`), (`"low":0`, `"low":-1`))
  expect read_edited(saved_with_the_eighth_out(), right, wrong) is none
}

test "a save still opens if only its steepness is edited" {
  expect read_edited(saved_with_the_eighth_out(), `"steepness":1`, `"steepness":2`) is some(search)
    and search.best()?.values == [0.375]
    and search.waiting() == [Suggestion { id: 8, values: [0.625] }]
}

const two_ranges: List<Range> = [unit, Range { low: 0.0, high: 10.0 }]

test "a save is refused if its ranges are swapped" {
  (first, second) = (`{"low":0,"high":1}`, `{"low":0,"high":10}`)
  text = json.encode(search_after(20, two_ranges))
  expect read_edited(text, "{first},{second}", "{second},{first}") is none
}

test "a save still opens if its JSON is only laid out afresh" {
  var search = search_after(20, two_ranges)
  var file = json.decode<json.Tree>(json.encode(search))
  file.sort()
  ends = `[{"high":1,"low":0},{"high":10,"low":0}]`
  expect file.json().contains(ends)
  text = json.pretty(file.json().replace(ends, `[{"high":1.0,"low":0.0},{"high":10.0,"low":0.0}]`))
  var restored = json.decode<Search>(text)
  expect restored.suggest() == search.suggest()
}

test "a save still opens if laying it out drops the sign of a zero" {
  text = json.encode(search_after(3, [Range { low: -0.0, high: 1.0 }]))
  expect read_edited(text, `"low":-0`, `"low":0`) is not none
}

// It has a result and a trial that's out.
fn search_of(ends: Ends) -> Search {
  var search = Search.new(ranges_of(ends), Options { ..exact, look_ahead: each(false, true) })
  search.report(search.suggest().id, 0.5)
  _ = search.suggest()
  search
}

// A u8 picks one of the ranges.
type RangeEdit =
  | low(u8, Finite)
  | high(u8, Finite)
  | nudge(u8)
  | negate(u8)
  | swap(u8, u8)
  | repeat(u8)
  | only(Ends)

fn RangeEdit.apply(self, edit ranges: List<Range>) {
  size = ranges.size
  match self {
    :low(pick, low) => ranges[Int(pick) % size].low = low
    :high(pick, high) => ranges[Int(pick) % size].high = high
    :nudge(pick) => {
      edit range = ranges[Int(pick) % size]
      range.high = range.high.nextafter(F64.max_value())
    }
    :negate(pick) => {
      edit range = ranges[Int(pick) % size]
      range = Range { low: -range.high, high: -range.low }
    }
    :swap(first, second) => ranges.swap(Int(first) % size, Int(second) % size)
    :repeat(pick) => ranges.push(ranges[Int(pick) % size])
    :only(ends) => ranges = ranges_of(ends)
  }
}

test "a save opens exactly when it has the ranges that it was saved with" (
  ends: Ends,
  edits: List<RangeEdit>,
) {
  search = search_of(ends)
  var file = search.stand_in()
  for change in edits {
    change.apply(edit file.ranges)
    expect (Search.from_stand_in(file) is not none) == (file.ranges == search.ranges)
  }
}

// This would get past a save that only kept a second copy of its ranges.
test "replacing an end throughout either form never opens it with other ranges" (
  ends: Ends,
  other: Finite,
) {
  search = search_of(ends)
  for range in search.ranges {
    for end in [range.low, range.high] {
      text = json.encode(search).replace(json.encode(end), json.encode(other))
      if json.try_decode<Search>(text) is some(opened) { expect opened.ranges == search.ranges }

      encoded = bytes.encode(search)
      expect encoded.contains(end.bits().le_bytes())
      edited = encoded.replace(end.bits().le_bytes(), other.bits().le_bytes())
      if bytes.try_decode<Search>(edited) is some(opened) { expect opened.ranges == search.ranges }
    }
  }
}
