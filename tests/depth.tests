// How deep a search goes. Every call and every read takes time in proportion to that.

import bytes
import json
import zoom { Options, Range, Search }

fn run(edit search: Search, trials: Int, peak: [F64]) {
  for _ in 0..trials {
    trial = search.suggest()
    distances = List.filled_by(peak.size, at => (trial.values[at] - peak[at]).abs())
    search.report(trial.id, -distances.sum())
  }
}

fn most_halvings(search: Search) -> Int {
  search.boxes().flat_map(box => box.region.spans.map(span => span.halvings)).max()
    else panic("there's always a box and a range")
}

type Format = as_json | as_bytes

fn read_back(search: Search, format: Format) -> Search {
  if format is :as_json { return json.decode<Search>(json.encode(search)) }
  bytes.try_decode<Search>(bytes.encode(search)) else panic("the bytes should be read")
}

// Ends and peaks of any size, since the nearer a peak is to 0, the more numbers are around it.
type Value = F64 where -1e300 <= it <= 1e300
type Settings = List<(Value, Value, Value)> where 1 <= it.size <= 2

test "no side is halved more than 64 times, wherever the peak is" (
  settings: Settings,
  look_ahead: Bool,
  restart: Format?,
) {
  in_order = settings.map(((a, b, c)) => [a, b, c].sorted())
  ranges = in_order.map(values => Range { low: values[0], high: values[2] })
  peak = in_order.map(values => values[1])
  var search = Search.new(ranges, Options { noise: 0.0, steepness: 5e-324, look_ahead })
  for _ in 0..2 {
    run(edit search, 80 * settings.size, peak)
    if restart is some(format) { search = read_back(search, format) }
  }

  expect most_halvings(search) <= 64
}
