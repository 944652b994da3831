// Calls the user's three functions, and refuses an answer of the wrong length. A function could
// return a list of any length at any time, so the solver makes every call through these.

import ./errors { Count, Error }

pub fn checked_guess<E>(x: F64, dimension: Size, guess: fn(F64) -> List<F64> fails E) -> List<F64>
    fails Error | E {
  claim if succeeds { result.size == dimension and dimension >= 1 }

  y = guess(x)
  if y.is_empty() or y.size != dimension or not y.all(value => value.is_finite()) {
    fail Error.bad_guess(x)
  }

  y
}

pub fn counted_equations<E>(
  x: F64,
  y: [F64],
  constants: [F64],
  equations: fn(F64, [F64], [F64]) -> List<F64> fails E,
) -> List<F64> fails Error | E {
  claim if succeeds { result.size == y.size }

  slopes = equations(x, y, constants)
  if slopes.size != y.size {
    fail Error.wrong_equation_count(Count { needed: y.size, given: slopes.size })
  }

  slopes
}

pub fn counted_conditions<E>(
  left: [F64],
  right: [F64],
  constants: [F64],
  conditions: fn([F64], [F64], [F64]) -> List<F64> fails E,
) -> List<F64> fails Error | E {
  claim if succeeds { result.size == left.size + constants.size }

  mismatches = conditions(left, right, constants)
  needed = left.size + constants.size
  if mismatches.size != needed {
    fail Error.wrong_condition_count(Count { needed, given: mismatches.size })
  }

  mismatches
}
