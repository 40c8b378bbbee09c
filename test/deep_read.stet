// Reading the save of a long search with no noise. Floating-point numbers crowd together near 0, so
// a peak there mustn't take much longer than one at 0.3.

import bytes
import json
import zoom { Options, Range, Search }

type Format = as_json | as_bytes

fn search_of_a_peak(peak: F64) -> Search {
  options = Options { noise: 0.0, steepness: 4.0, look_ahead: true }
  var search = Search.new(List.filled(4, Range { low: 0.0, high: 1.0 }), options)
  for _ in 0..400_000 {
    trial = search.suggest()
    search.report(trial.id, -trial.values.sum(value => (value - peak).abs()))
  }

  search
}

fn time_to_read(take search: Search, format: Format) -> Duration {
  file = if format is :as_json { json.encode(search).into_bytes() } else { bytes.encode(search) }
  started = Clock.monotonic()
  var restored = match format {
    :as_json => json.decode<Search>(file)
    :as_bytes => bytes.try_decode<Search>(file) else panic("the bytes weren't read")
  }

  taken = Clock.monotonic() - started
  if restored.boxes() != search.boxes() { panic("it has other boxes") }
  if restored.best() != search.best() { panic("it has another best region") }
  if restored.suggest() != search.suggest() { panic("it suggests other values") }
  taken
}

fn main() {
  (corner, inner) = (search_of_a_peak(0.0), search_of_a_peak(0.3))
  for format in Format.all {
    (taken, usual) = (time_to_read(copy corner, format), time_to_read(copy inner, format))
    Console.print("{format}: {taken}, or {usual} with the peak at 0.3")
    if taken > usual * 2 { panic("reading took over twice as long") }
  }
}
