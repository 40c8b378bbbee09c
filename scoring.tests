const usual = Options { noise: 0.5, steepness: 1.0 }

test "options that make no sense are named" {
  expect usual.problem() is none and Options { ..usual, noise: 0.0 }.problem() is none
  bad = each(-1.0, F64.nan(), F64.infinity())
  expect Options { ..usual, noise: bad }.problem() == :noise
  expect Options { ..usual, steepness: bad }.problem() == :steepness
  expect Options { ..usual, steepness: 0.0 }.problem() == :steepness
  expect Options { ..usual, min_results: 0 }.problem() == :min_results
}

fn required(noise: F64, steepness: F64, min_results: Int, size: F64) -> Int {
  Options { noise, steepness, min_results }.required_results(size)
}

test required {
  0.5, 1.0, 1, 1.0      => 1
  0.5, 1.0, 1, 0.5      => 4
  0.5, 1.0, 1, 0.125    => 64
  0.3, 1.0, 1, 0.25     => 6
  0.5, 1.0, 10, 0.5     => 10
  0.5, 1.0, 10, 0.125   => 64
  0.0, 1.0, 3, 0.0      => 3
  1e308, 1e308, 1, 1.0  => 4
  1e300, 1e-300, 1, 1.0 => Int.max_value()
  0.5, 1.0, 1, 0.0      => Int.max_value()
}

test age_after {
  0    => 0
  1    => 1
  1023 => 10
  1024 => 11
}

test "uncertainty halves with four times the samples, and grows with age" {
  expect usual.uncertainty_allowance(4, 10).is_near(0.930_824, 1e-6)
  expect usual.uncertainty_allowance(16, 10).is_near(0.465_412, 1e-6)
  expect usual.uncertainty_allowance(4, 40).is_near(1.861_649, 1e-6)
}
