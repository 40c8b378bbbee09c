// Counts trials, and keeps the average of their rewards.

// The largest count that a saved search can hold. Ids end there, so no search has more trials.
internal const last_id = 1 << 56

// A trial counts as soon as it's suggested. It's also a result once its reward has arrived.
pub type Tally {
  pub readonly trials: Int = 0,
  pub readonly results: Int = 0,
  pub readonly average: F64? = none,
}
  claim 0 <= @results <= @trials
  claim (@average is none) == (@results == 0)
  claim if @average is some(average) { average.is_finite() }

internal fn Tally.empty() -> Tally { Tally {} }

internal fn Tally.of_results(results: Int, average: F64) -> Tally {
  proved require results > 0 and average.is_finite()

  Tally { trials: results, results, average }
}

// The trials whose rewards haven't arrived.
pub fn Tally.waiting(self) -> Int { @trials - @results }

internal fn Tally.with_trial(self) -> Tally {
  proved require @trials < Int.max_value()

  Tally { ..self, trials: @trials + 1 }
}

internal fn Tally.without_trial(self) -> Tally {
  proved require @waiting() > 0

  Tally { ..self, trials: @trials - 1 }
}

// Turns a waiting trial into a result.
internal fn Tally.with_result(self, reward: F64) -> Tally {
  proved require @waiting() > 0 and @trials < Int.max_value() and reward.is_finite()
  claim result.has_gained(reward, self)

  Tally { ..@plus(Tally.of_results(1, reward)), trials: @trials }
}

// Whether this tally has one result more than it had before. A first reward is the average, and a
// later one leaves the average between the reward and where it was.
pub spec fn Tally.has_gained(self, reward: F64, before: Tally) -> Bool {
  previous = before.average else reward
  @results == before.results + 1
    and @average is some(average)
    and (previous <= average <= reward or reward <= average <= previous)
}

internal fn Tally.plus(self, other: Tally) -> Tally {
  proved require @trials + other.trials <= Int.max_value()
  claim result.trials == @trials + other.trials and result.results == @results + other.results

  results = @results + other.results
  average = if @average is some(mine) and other.average is some(theirs) {
    some(blend(mine, theirs, F64(other.results) / F64(results)))
  } else {
    @average else other.average
  }

  Tally { trials: @trials + other.trials, results, average }
}

// A weighted average. Tallies keep averages and not sums, since a sum of finite rewards can
// overflow.
fn blend(first: F64, second: F64, share_of_second: F64) -> F64 {
  proved require first.is_finite() and second.is_finite() and 0.0 <= share_of_second <= 1.0
  claim first <= result <= second or second <= result <= first

  blended = first * (1.0 - share_of_second) + second * share_of_second

  // The exact answer is between the two. Rounding mustn't take it outside, or equal rewards would
  // drift, and the largest ones would overflow.
  blended.clamp(min(first, second), max(first, second))
}
