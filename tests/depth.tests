// How deep a search goes. Every call and every read takes time in proportion to that.

import bytes
import json
import zoom { Options, Range, Search, Suggestion }

fn run(edit search: Search, trials: Int, peak: [F64]) {
  for _ in 0..trials {
    trial = search.suggest()
    distances = List.filled_by(peak.size, at => (trial.values[at] - peak[at]).abs())
    search.report(trial.id, -distances.sum())
  }
}

fn most_halvings(search: Search) -> Int {
  search.boxes().flat_map(box => box.region.spans.map(span => span.halvings)).max()
    else panic("there's always a box and a range")
}

type Format = as_json | as_bytes

fn read_back(search: Search, format: Format) -> Search {
  if format is :as_json { return json.decode<Search>(json.encode(search)) }
  bytes.try_decode<Search>(bytes.encode(search)) else panic("the bytes should be read")
}

// Ends and peaks of any size, since the nearer a peak is to 0, the more numbers are around it.
type Value = F64 where -1e300 <= it <= 1e300
type Settings = List<(Value, Value, Value)> where 1 <= it.size <= 2

test "no side is halved more than 64 times, wherever the peak is" (
  settings: Settings,
  look_ahead: Bool,
  restart: Format?,
) {
  in_order = settings.map(((a, b, c)) => [a, b, c].sorted())
  ranges = in_order.map(values => Range { low: values[0], high: values[2] })
  peak = in_order.map(values => values[1])
  var search = Search.new(ranges, Options { noise: 0.0, steepness: 5e-324, look_ahead })
  for _ in 0..2 {
    run(edit search, 80 * settings.size, peak)
    if restart is some(format) { search = read_back(search, format) }
  }

  expect most_halvings(search) <= 64
}

// The version before the limit saved these, after 300 trials with a reward of -x and one more
// suggestion. Don't write them again from newer code.
const deep_json: [u8] = embed "samples/deep.json"
const deep_bytes: [u8] = embed "samples/deep.bytes"

fn deep_search() -> Search {
  if each(true, false) { return json.decode<Search>(deep_json) }
  bytes.try_decode<Search>(deep_bytes) else panic("the bytes should be read")
}

test "a search that was already deeper opens as it was, and goes on deeper" {
  var search = deep_search()
  for _ in 0..each(0, 1, 2) { search = read_back(search, each(Format.all)) }
  expect search.boxes().size == 601 and search.best()?.values == [F64.ldexp(1.0, -151)]
  expect search.waiting() == [Suggestion { id: 301, values: [F64.ldexp(3.0, -151)] }]

  search.report(301, -F64.ldexp(3.0, -151))
  expect search.boxes().size == 603
  expect search.suggest() == Suggestion { id: 302, values: [F64.ldexp(1.0, -152)] }
}
