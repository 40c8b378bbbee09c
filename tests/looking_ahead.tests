// Batches of trials, with and without `look_ahead`.

import random
import zoom { Held, Options, Range, Search, Suggestion }
import ./helpers {
  Format, NoiseLevel, exact_ahead, nothing_held, outline_of_best, read_back, report_all, reward_at,
  suggest_values, unit, waiting_values, with_one_canceled, with_seven_out, with_two_held_results,
}

fn trials_by_box(search: Search) -> List<Int> { search.boxes().map(box => box.total.trials) }

test "a batch goes on into planned boxes, where its trials are held" {
  search = with_seven_out()
  expect trials_by_box(search) == [1] and search.held() == Held { trials: 6, results: 0 }
}

test "with the option off, which it is unless I say, the whole batch goes to the middle" {
  var search = Search.new([unit], Options { noise: 0.0, steepness: 1.0 })
  expect suggest_values(edit search, 7) == List.filled(7, 0.5)
  expect trials_by_box(search) == [7] and search.held() == nothing_held
}

test "held results don't count until one report splits every box that has them" {
  var search = with_seven_out()
  report_all(edit search, [7, 6, 5, 4, 3, 2])
  expect search.boxes().size == 1 and search.best() is none
  expect search.held() == Held { trials: 6, results: 6 }

  report_all(edit search, [1])
  centers = search.boxes().map(box => box.region.center()[0])
  expect centers[..9] == [0.5, 0.25, 0.75, 0.125, 0.375, 0.0625, 0.1875, 0.3125, 0.4375]
  expect centers[9..] == [0.625, 0.875, 0.5625, 0.6875, 0.8125, 0.9375]
  expect search.boxes()[0].total.trials == 7 and search.boxes()[0].total.results == 7
  expect search.held() == nothing_held and outline_of_best(search) == (0.375, 0.25, 0.5, 1.0, 1)
}

fn expect_the_gap_is_filled(take search: Search) {
  expect search.boxes().size == 9 and search.held() == Held { trials: 2, results: 2 }
  expect outline_of_best(search) is some((center, low, high, average, results))
    and (center, low, high, results) == (0.5, 0.0, 1.0, 4)
    and average.is_near(0.6875, 1e-12)
  expect search.suggest() == Suggestion { id: 8, values: [0.25] }

  search.report(8, reward_at(0.25))
  expect search.boxes().size == 15 and search.held() == nothing_held
  expect outline_of_best(search) == (0.375, 0.25, 0.5, 1.0, 1)
}

test "results stay held below a canceled trial, until its box is measured again" {
  expect_the_gap_is_filled(with_one_canceled())
}

fn expect_it_goes_to_the_upper_half(take search: Search) {
  expect suggest_values(edit search, 4) == [0.625, 0.875, 0.5625, 0.8125]
  expect search.boxes().size == 1 and search.held() == Held { trials: 6, results: 2 }
  expect waiting_values(search) == [(1, 0.5), (4, 0.625), (5, 0.875), (6, 0.5625), (7, 0.8125)]
}

test "held results steer" { expect_it_goes_to_the_upper_half(with_two_held_results()) }

test "what's held is saved, and goes on as it would have" {
  expect_the_gap_is_filled(read_back(with_one_canceled(), each(Format.all)))
  expect_it_goes_to_the_upper_half(read_back(with_two_held_results(), each(Format.all)))
}

test "a planned box takes as many trials as it will require results" {
  options = Options { ..exact_ahead, noise: 0.5, min_results: 2 }
  var search = Search.new([Range { low: 10.0, high: 50.0 }, unit], options)
  expect List.filled_by(10, _ => search.suggest().values) == [
    [30.0, 0.5],
    [30.0, 0.5],
    [20.0, 0.5],
    [40.0, 0.5],
    [20.0, 0.5],
    [40.0, 0.5],
    [20.0, 0.25],
    [40.0, 0.25],
    [20.0, 0.75],
    [40.0, 0.75],
  ]

  expect trials_by_box(search) == [2] and search.held() == Held { trials: 8, results: 0 }
}

test "a box that can't be halved is never full" {
  var search = Search.new([Range { low: 2.0, high: 2.0 }], exact_ahead)
  expect suggest_values(edit search, 3) == [2.0, 2.0, 2.0]
  expect trials_by_box(search) == [3] and search.held() == nothing_held
}

fn run_a_thousand(edit search: Search) -> List<F64> {
  values = suggest_values(edit search, 1000)
  for at, value in values { search.report(at + 1, 1.0 - (value - 0.3).abs()) }
  values
}

test "one batch of a thousand closes in on the peak" {
  var search = Search.new([unit], Options { ..exact_ahead, noise: 0.1 })
  values = run_a_thousand(edit search)
  times = List.filled_by(63, at => values.count(value => value == F64(at + 1) / 64.0))
  expect times.sum() == 1000
  for n in 1..64 {
    expect match n.gcd(8) {
      8 => times[n - 1] == 1
      4 => times[n - 1] == 3
      2 => times[n - 1] == 11
      else => times[n - 1] is 24 | 25
    }
  }

  expect search.boxes().size == 63 and search.held() == nothing_held
  expect outline_of_best(search) is some((center, low, high, _, _))
    and (center, low, high) == (0.296875, 0.28125, 0.3125)
}

test "with the option off, that batch only tries the middle" {
  var search = Search.new([unit], Options { noise: 0.1, steepness: 1.0 })
  expect run_a_thousand(edit search) == List.filled(1000, 0.5)
  expect search.best() is some(best) and best.values == [0.5]
}

type MinResults = Int where 1 <= it <= 3

// The rewards are few, so that there are many ties. The second range soon can't be halved.
test "with one trial at a time, the option changes nothing" (
  noise: NoiseLevel,
  min_results: MinResults,
  is_narrow: Bool,
  seed: u32,
) {
  narrow = Range { low: 1.0, high: 1.0 + 3.0 * F64.epsilon() }
  ranges: List<Range> = if is_narrow { [narrow] } else { [unit, narrow] }
  options = Options { noise: F64(noise) / 10.0, steepness: 1.0, min_results }
  var off = Search.new(ranges, options), rng = random.new(seed)
  var on = Search.new(ranges, Options { ..options, look_ahead: true })
  for _ in 0..80 {
    trial = off.suggest()
    expect on.suggest() == trial and on.held() == nothing_held
    if rng.chance(0.2) {
      off.cancel(trial.id)
      on.cancel(trial.id)
    } else {
      reward = F64(rng.below(4)) / 10.0
      off.report(trial.id, reward)
      on.report(trial.id, reward)
    }

    expect on.boxes() == off.boxes() and on.best() == off.best()
  }
}
