// A batch of 100,000 in a search that has already closed in on its peak. Floating-point numbers
// crowd together near 0, so a peak there mustn't take much longer than one at 0.3.

import zoom { Held, Options, Range, Search, Suggestion }

const batch_size = 100_000

// The two searches take turns of this many calls, so that a busy machine slows both alike.
const turn = 1000

data Run { search: Search, peak: F64, batch: List<Suggestion> = [], taken: Duration = 0s }

fn Run.new(settings: Size, steepness: F64, peak: F64) -> Run {
  ranges = List.filled(settings, Range { low: 0.0, high: 1.0 })
  options = Options { noise: 0.0, steepness, look_ahead: true }
  var run = Run { search: Search.new(ranges, options), peak }
  for _ in 0..60_000 {
    trial = run.search.suggest()
    run.search.report(trial.id, reward_of(trial, peak))
  }

  run
}

fn reward_of(trial: Suggestion, peak: F64) -> F64 {
  -trial.values.sum(value => (value - peak).abs())
}

fn Run.suggest_some(edit self) {
  started = Clock.monotonic()
  for _ in 0..turn { @batch.push(@search.suggest()) }
  @taken += Clock.monotonic() - started
}

fn Run.report_some(edit self, from: Size) {
  started = Clock.monotonic()
  for trial in @batch[from..from + turn] { @search.report(trial.id, reward_of(trial, @peak)) }
  @taken += Clock.monotonic() - started
}

fn check_batch(settings: Size, steepness: F64) {
  var corner = Run.new(settings, steepness, 0.0), inner = Run.new(settings, steepness, 0.3)
  for _ in 0..batch_size / turn {
    corner.suggest_some()
    inner.suggest_some()
  }

  for from in 0..batch_size by turn {
    corner.report_some(from)
    inner.report_some(from)
  }

  Console.print("{settings} settings: {corner.taken}, or {inner.taken} with the peak at 0.3")
  if corner.taken > inner.taken * 2 { panic("the batch took over twice as long") }
  if corner.search.held() != Held { trials: 0, results: 0 } { panic("a trial is still held") }
  best = corner.search.best() else panic("results have arrived")
  if not best.values.all(value => value < F64.ldexp(1.0, -60)) { panic("it missed the peak") }
}

fn main() {
  check_batch(3, 3.0)
  check_batch(10, 1.0)
}
