// Whether the search finds good settings, on problems whose answers are known.

import random
import zoom { Options, Range, Search }
import ./helpers { Finite, Positive, exact, unit }

// Runs trials in batches, whose rewards arrive shuffled. Returns the true reward of each trial.
fn run(
  edit search: Search,
  batches: Int,
  batch_size: Size,
  seed: Int,
  truth: fn([F64]) -> F64,
) -> List<F64> {
  var rng = random.new(seed), earned = List<F64>()
  for _ in 0..batches {
    var batch = List.filled_by(batch_size, _ => search.suggest())
    rng.shuffle(edit batch)
    for trial in batch {
      reward = truth(trial.values)
      earned.push(reward)
      search.report(trial.id, reward + search.options().noise * rng.normal())
    }
  }

  earned
}

fn best_values(search: Search) -> List<F64> {
  best = search.best() else panic("results have arrived")
  best.values
}

fn mean(numbers: [F64]) -> F64 { numbers.sum() / F64(numbers.size) }

// The peak is 0, at 0.71 and 230. A trial picked at random earns -0.31 on average.
fn cone(values: [F64]) -> F64 {
  -((values[0] - 0.71).abs() + (values[1] - 230.0).abs() / 1000.0) / 2.0
}

test "it finds a peak in two settings, and spends its trials near it" {
  (batches, batch_size) = each((4000, 1), (80, 50))
  ranges = [unit, Range { low: 0.0, high: 1000.0 }]
  var search = Search.new(ranges, Options { noise: 0.1, steepness: 1.0 })
  earned = run(edit search, batches, batch_size, each(0..5), cone)
  expect cone(best_values(search)) > -0.03
  expect mean(earned[2000..]) > -0.06
}

test "three large batches find the peak if it looks ahead" {
  var search = Search.new([unit], Options { noise: 0.1, steepness: 1.0, look_ahead: true })
  _ = run(edit search, 3, 1000, each(0..5), values => 1.0 - (values[0] - 0.3).abs())
  expect best_values(search)[0].is_near(0.3, 0.02)
}

// A broad hill of 0.7 at 0.25, and a narrow peak of 1 at 0.83.
fn decoy(values: [F64]) -> F64 {
  max(0.7 - (values[0] - 0.25).abs(), 1.0 - 12.0 * (values[0] - 0.83).abs())
}

test "a broad hill doesn't hide a narrow, higher peak" {
  var search = Search.new([unit], Options { noise: 0.1, steepness: 12.0 })
  _ = run(edit search, 3000, 1, each(0..5), decoy)
  expect decoy(best_values(search)) > 0.9
}

test "it finds a peak at either end of a range" {
  slope = each(1.0, -1.0)
  var search = Search.new([Range { low: -1.0, high: 1.0 }], Options { noise: 0.1, steepness: 2.0 })
  _ = run(edit search, 2000, 1, each(0..5), values => slope * values[0])
  expect slope * best_values(search)[0] > 0.97
}

test "with no noise it closes in on the exact peak" {
  var search = Search.new([unit], exact)
  _ = run(edit search, 300, 1, 0, values => -(values[0] - 0.3).abs())
  expect best_values(search)[0].is_near(0.3, 1e-12)
}

// The narrow range soon has boxes that share a center. Values that are tried again earn the same
// again, and a trial whose reward is none goes on waiting.
test "with no noise, nothing that was tried has earned more than the best values" (
  steepness: Positive,
  is_narrow: Bool,
  rewards: List<Finite?>,
) {
  range = if is_narrow { Range { low: 1.0, high: 1.0 + 4.0 * F64.epsilon() } } else { unit }
  var search = Search.new([range], Options { noise: 0.0, steepness }), earned = Map<u64, F64>()
  for outcome in rewards {
    trial = search.suggest()
    reward = outcome else continue
    search.report(trial.id, earned.get_or_insert(trial.values[0].bits(), reward))
    expect earned.get(best_values(search)[0].bits()) == earned.values().max()
  }
}

// The peak is 0.9, at 0.1. The upper half has nothing above 0.66.
fn roof(values: [F64]) -> F64 { 0.9 - 0.6 * (values[0] - 0.1).abs() }

// Each half loses a hundred trials, and then the lower one's first reward is unlucky. While those
// trials wait, that reward passes for a certain average, and the search stays in the upper half.
test "it finds the peak again once lost trials are canceled or reported" {
  var search = Search.new([unit], Options { noise: 0.5, steepness: 0.6 })
  for _ in 0..3 { search.report(search.suggest().id, roof([0.5])) }
  lost = List.filled_by(200, _ => search.suggest())
  for (value, reward) in [(0.25, 0.0), (0.75, 1.0)] {
    trial = search.suggest()
    expect trial.values == [value]
    search.report(trial.id, reward)
  }

  seed = each(0..5)
  _ = run(edit search, 5000, 1, seed, roof)
  expect best_values(search)[0] >= 0.5

  are_canceled = each(true, false)
  for trial in lost {
    if are_canceled { search.cancel(trial.id) } else { search.report(trial.id, roof(trial.values)) }
  }

  _ = run(edit search, 10_000, 1, seed, roof)
  expect best_values(search)[0].is_near(0.1, 0.1)
}

test "it copes with rewards that are only wins and losses" {
  var search = Search.new([unit], Options { noise: 0.5, steepness: 1.0 })
  var rng = random.new(each(0..5))
  for _ in 0..10_000 {
    trial = search.suggest()
    has_won = rng.chance(0.8 - (trial.values[0] - 0.3).abs())
    search.report(trial.id, if has_won { 1.0 } else { 0.0 })
  }

  expect best_values(search)[0].is_near(0.3, 0.07)
}

// The best value after 2,000 trials. The peak is 1 at 0.3, and values below `edge` fail.
fn best_with_failures(range: Range, edge: F64, failure: F64, steepness: F64) -> F64 {
  var search = Search.new([range], Options { noise: 0.0, steepness })
  _ = run(edit search, 2000, 1, 0, values => {
    if values[0] < edge { failure } else { 1.0 - (values[0] - 0.3).abs() }
  })

  best_values(search)[0]
}

test "a reward for failures hides the peak if it's far below what working values earn" {
  expect best_with_failures(unit, edge: 0.2, failure: -100.0, steepness: 1.0) == 0.25
  expect best_with_failures(unit, edge: 0.2, failure: 0.0, steepness: 1.0).is_near(0.3, 0.001)
}

test "a peak near failing values needs their drop to count as a slope, or narrower ranges" {
  expect best_with_failures(unit, edge: 0.26, failure: 0.0, steepness: 1.0) == 0.5
  expect best_with_failures(unit, edge: 0.26, failure: 0.0, steepness: 25.0).is_near(0.3, 0.001)
  working = Range { low: 0.26, high: 1.0 }
  expect best_with_failures(working, edge: 0.26, failure: 0.0, steepness: 1.0).is_near(0.3, 0.001)
}

// This is README.md's rule, wherever the peak and the failing values are.
test "it finds the peak if steepness is the drop to failing values divided by their distance" (
  seed: u32,
) {
  var rng = random.new(seed)
  peak = rng.float()
  distance = 0.02 + 0.3 * rng.float()
  side = if rng.chance(0.5) { 1.0 } else { -1.0 }
  var search = Search.new([unit], Options { noise: 0.0, steepness: 1.0 / distance })
  _ = run(edit search, 2000, 1, 0, values => {
    if side * (values[0] - peak) > distance { 0.0 } else { 1.0 - (values[0] - peak).abs() }
  })

  expect best_values(search)[0].is_near(peak, 0.001)
}

// Every reward is 1, until the first trial at 0.75 earns 12. Returns that trial's id.
fn run_until_a_lucky_reward(edit search: Search) -> Int {
  loop {
    trial = search.suggest()
    is_lucky = trial.values == [0.75]
    search.report(trial.id, if is_lucky { 12.0 } else { 1.0 })
    if is_lucky { return trial.id }
  }
}

test "one lucky reward can be the best region, and its number of results shows that" {
  var search = Search.new([unit], Options { noise: 1.32, steepness: 1.0 })
  expect run_until_a_lucky_reward(edit search) == 9
  expect search.best() is some(best)
    and (best.values[0], best.average, best.results) == (0.75, 12.0, 1)
}

test "a min_results of 30 keeps one lucky reward from being the best region" {
  var search = Search.new([unit], Options { noise: 1.32, steepness: 1.0, min_results: 30 })
  expect run_until_a_lucky_reward(edit search) == 32
  expect search.best() is some(best)
    and (best.values[0], best.results) == (0.5, 32)
    and best.average.is_near(1.34375, 1e-12)
}
