// The allowances that are added to a box's average, and how many results it needs before a split.

// What the user knows of the rewards. `noise` and `steepness` are in the reward's own units, so no
// default would suit everyone.
pub data Options {
  // The standard deviation of the rewards for one fixed choice of settings.
  noise: F64,
  // How much the true reward would change from one corner of the ranges to the opposite one, if it
  // kept its steepest slope all the way.
  steepness: F64,
  // The fewest results of its own that any box needs before it's split, or before `best` may pick
  // it. Until some box has that many, the best region is the whole of the ranges.
  min_results: Int = 1,
  // Whether trials may go to the halves of a box whose own results are still out.
  look_ahead: Bool = false,
}

pub type InvalidOption = noise | steepness | min_results

InvalidOption is Shown {
  fn text(self) -> Text {
    match self {
      :noise => "noise must be finite, and at least 0"
      :steepness => "steepness must be finite, and more than 0"
      :min_results => "min_results must be at least 1"
    }
  }
}

internal fn Options.problem(self) -> InvalidOption? {
  if not (@noise.is_finite() and @noise >= 0.0) { return :noise }
  if not (@steepness.is_finite() and @steepness > 0.0) { return :steepness }
  if @min_results < 1 { return :min_results }

  none
}

// How far the true reward can vary inside a box of this size.
internal fn Options.size_allowance(self, size: F64) -> F64 { @steepness * size }

// How far the average of `samples` rewards may be from the truth. It grows slowly with the
// search's age, so that a box that was unlucky gets another chance.
internal fn Options.uncertainty_allowance(self, samples: Int, age: Int) -> F64 {
  require samples > 0
  claim if 0.0 <= @noise < F64.infinity() and age >= 0 { result >= 0.0 }
  claim if @noise == 0.0 and age >= 0 { result == 0.0 }

  @noise * (2.0 * F64(age) * F64.ln(2.0) / F64(samples)).sqrt()
}

// A search's age goes up by one whenever its suggestions double, so that scores seldom go stale.
internal fn age_after(suggestions: Int) -> Int {
  require suggestions >= 0

  suggestions.bit_width()
}

// A box is well measured once two standard errors fit in its allowance for size. Until then, its
// halves couldn't be told apart.
internal fn Options.required_results(self, size: F64) -> Int {
  claim result >= @min_results

  if @noise == 0.0 { return @min_results }
  needed = (@noise / @size_allowance(size) * 2.0).powi(2).ceil()

  // A number that's too large for an Int is one that no search will reach.
  needed.to_int_clamped(@min_results, Int.max_value())
}
