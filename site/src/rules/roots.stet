const max_tries = 200
const tolerance = 1e-10

// Finds where a rising function crosses zero, or the nearer end of the range if it never does.
//
// This is the Illinois form of false position. It takes about a quarter of the tries that bisection
// would, which matters since the hydraulics run one search inside another.
pub fn find_root(from: F64, to: F64, f: fn(F64) -> F64) -> F64 {
  var low = from, high = to, at_low = f(from), at_high = f(to)
  if at_low >= 0.0 { return low }
  if at_high <= 0.0 { return high }

  var previous = 0.0
  for _ in 0..max_tries {
    guess = low - at_low * (high - low) / (at_high - at_low)
    error = f(guess)
    if error.abs() < tolerance or high - low < tolerance { return guess }

    // An end that stays put twice running has its weight halved, so that it's soon moved too.
    if error < 0.0 {
      (low, at_low) = (guess, error)
      if previous < 0.0 { at_high /= 2.0 }
    } else {
      (high, at_high) = (guess, error)
      if previous > 0.0 { at_low /= 2.0 }
    }

    previous = error
  }

  (low + high) / 2.0
}

expect find_root(0.0, 10.0, x => x * x * x - 8.0).is_near(2.0, 1e-9)
expect find_root(3.0, 10.0, x => x - 1.0) == 3.0
expect find_root(3.0, 10.0, x => x - 11.0) == 10.0
