// The search at the limits of floating point.

import random
import zoom { Options, Range, Search, Suggestion, Tally }
import ./helpers {
  Ends, Finite, Format, Positive, exact, ranges_of, read_back, unit, without_limit,
}

const most = F64.max_value()
const least = 5e-324

test "extreme ranges, options and rewards leave it working" {
  (low, high) =
    each((-most, most), (-least, 3.0 * least), (1.0, 1.0 + 4.0 * F64.epsilon()), (most, most))
  options = Options { noise: each(0.0, least, 1.0, most), steepness: each(least, 1.0, most) }
  var search = Search.new([Range { low, high }], options), rng = random.new(1)
  rewards = [most, -most, least, 0.0, 1.0]
  for _ in 0..200 {
    trial = search.suggest()
    expect low <= trial.values[0] <= high
    search.report(trial.id, rewards[rng.below(rewards.size)])
  }

  expect search.best() is some(best) and best.average.is_finite()
  expect search.boxes()[0].total.results == 200
  expect read_back(search, :as_json).suggest() == search.suggest()
  for box in search.boxes() {
    for edge in [box.region.spans[0].low, box.region.spans[0].high] {
      expect search.boxes().count(leaf => leaf.is_leaf() and leaf.region.contains([edge])) == 1
    }
  }
}

test "extreme ranges, options and rewards lose no trial of a batch that looks ahead" {
  (low, high) =
    each((-most, most), (-least, 3.0 * least), (1.0, 1.0 + 4.0 * F64.epsilon()), (most, most))
  noise = each(0.0, least, 1.0, most)
  options = Options { noise, steepness: each(least, 1.0, most), look_ahead: true }
  var search = Search.new([Range { low, high }], options), rng = random.new(1)
  rewards = [most, -most, least, 0.0, 1.0]
  for _ in 0..4 {
    var batch = List.filled_by(50, _ => search.suggest())
    rng.shuffle(edit batch)
    for trial in batch {
      expect low <= trial.values[0] <= high
      search.report(trial.id, rewards[rng.below(rewards.size)])
    }
  }

  expect search.boxes()[0].total.results == 200 and search.held().trials == 0
  expect search.boxes().all(box => box.own.trials <= box.required_results or box.is_leaf())
  expect read_back(search, :as_json).suggest() == search.suggest()
}

test "it keeps suggesting once the best box is too narrow to split" {
  var search = Search.new([unit], exact)
  is_limited = each(true, false)
  if not is_limited { search = without_limit(search) }
  for _ in 0..5000 {
    trial = search.suggest()
    search.report(trial.id, -trial.values[0])
  }

  lowest = if is_limited { F64.ldexp(1.0, -65) } else { 0.0 }
  expect search.best() is some(best) and best.values == [lowest] and best.region.size() == 0.0
  expect search.suggest().values[0] <= lowest + least
}

test "two boxes that share a center are each judged by their own results" {
  middle = 1.0 + F64.epsilon()
  range = Range { low: 1.0, high: middle + F64.epsilon() }
  var search = Search.new([range], exact)
  for (value, reward) in [(middle, 10.0), (1.0, 5.0), (middle, -10.0)] {
    trial = search.suggest()
    expect trial.values == [value]
    search.report(trial.id, reward)
  }

  expect search.best() is some(best) and best.values == [middle] and best.results == 3
}

type MinResults = Int where it >= 1

// Bits, since == would let a zero lose its sign.
fn bits_of_tally(tally: Tally) -> (Int, Int, u64?) {
  (tally.trials, tally.results, tally.average.map(average => average.bits()))
}

fn bits_of_trials(trials: [Suggestion]) -> List<(Int, List<u64>)> {
  trials.map(trial => (trial.id, trial.values.map(value => value.bits())))
}

fn expect_same(restored: Search, search: Search) {
  expect bits_of_trials(restored.waiting()) == bits_of_trials(search.waiting())
  expect restored.ranges == search.ranges and restored.options() == search.options()
  expect restored.held() == search.held()
  expect restored.boxes().size == search.boxes().size
  for at, box in search.boxes() {
    other = restored.boxes()[at]
    expect other.region.center() == box.region.center() and other.children == box.children
    expect bits_of_tally(other.own) == bits_of_tally(box.own)
      and bits_of_tally(other.total) == bits_of_tally(box.total)
  }
}

// A trial whose reward is none goes on waiting.
test "a search of any numbers is read back exactly" (
  ends: Ends,
  noise: Positive?,
  steepness: Positive,
  min_results: MinResults?,
  rewards: List<Finite?>,
) {
  look_ahead = each(false, true)
  options = Options {
    noise: noise else 0.0,
    steepness,
    min_results: min_results else 1,
    look_ahead,
  }

  var search = Search.new(ranges_of(ends), options), out = List<Suggestion>()
  for outcome in rewards {
    trial = search.suggest()
    if outcome is some(reward) { search.report(trial.id, reward) } else { out.push(trial) }
  }

  expect bits_of_trials(search.waiting()) == bits_of_trials(out)
  for format in Format.all { expect_same(read_back(search, format), search) }
}

test "a waiting value of minus zero keeps its sign when it's read back" {
  var search = Search.new([Range { low: -0.0, high: -0.0 }], exact)
  expect search.suggest().values[0].bits() == (-0.0).bits()
  for format in Format.all { expect_same(read_back(search, format), search) }
}
