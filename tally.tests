fn tally_of(rewards: [F64]) -> Tally {
  var tally = Tally.empty()
  for reward in rewards { tally = tally.with_trial().with_result(reward) }
  tally
}

test "a trial has no say in the average until its reward arrives" {
  two_out = Tally.empty().with_trial().with_trial()
  expect two_out == Tally { trials: 2, results: 0, average: none }
  expect two_out.with_result(3.0) == Tally { trials: 2, results: 1, average: 3.0 }
  expect two_out.plus(tally_of([5.0])) == Tally { trials: 3, results: 1, average: 5.0 }
}

test "two tallies add up to the plain average of all their rewards" (a: List<i8>, b: List<i8>) {
  both = tally_of(a.map(n => F64(n))).plus(tally_of(b.map(n => F64(n))))
  count = a.size + b.size
  expect both.trials == count and both.results == count
  if both.average is some(average) {
    sum = (a + b).sum(n => Int(n))
    expect (average - F64(sum) / F64(count)).abs() < 1e-9
  }
}

test "equal rewards average to exactly that reward" {
  reward = each(0.1, -7.3, 5e-324, F64.max_value(), -F64.max_value())
  expect tally_of(List.filled(1000, reward)).average == reward
}

test "the largest rewards don't overflow" {
  most = F64.max_value()
  expect tally_of([most, -most]).average == 0.0
  expect tally_of([most, most, most, -most]).average is some(average)
    and (average / most - 0.5).abs() < 1e-12
}
