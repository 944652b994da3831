// Calls the user's three functions, and refuses an answer of the wrong length. A function could
// return a list of any length at any time, so the solver makes every call through these.

import ./errors { Count, Error }

pub fn validated_guess<E>(x: F64, dimension: Size, guess: fn(F64) -> List<F64> fails E) -> List<F64>
    fails Error | E {
  claim if succeeds { result.size == dimension and dimension >= 1 }
  claim if succeeds { all_finite(result) }

  y = guess(x)
  if y.is_empty() or y.size != dimension or not all_finite(y) { fail Error.bad_guess(x) }

  y
}

pub fn counted_equations<E>(
  x: F64,
  y: [F64],
  constants: [F64],
  equations: fn(F64, [F64], [F64]) -> List<F64> fails E,
) -> List<F64> fails Error | E {
  claim if succeeds { result.size == y.size }
  claim if succeeds { asks_for(equations, x, y, constants, result) }

  slopes = equations(x, y, constants)
  if slopes.size != y.size {
    fail Error.wrong_equation_count(Count { needed: y.size, given: slopes.size })
  }

  slopes
}

// Says that these are the slopes that the equations give.
pub spec fn asks_for<E>(
  equations: fn(F64, [F64], [F64]) -> List<F64> fails E,
  x: F64,
  y: [F64],
  constants: [F64],
  slopes: [F64],
) -> Bool {
  opaque

  equations(x, y, constants) returns given and identical(given, slopes)
}

// Calls the equations, and keeps in `breakdown` the first x at which they broke down.
pub fn watched_equations<E>(
  x: F64,
  y: [F64],
  constants: [F64],
  equations: fn(F64, [F64], [F64]) -> List<F64> fails E,
  edit breakdown: F64?,
) -> List<F64> fails Error | E {
  claim if succeeds { result.size == y.size }
  claim if succeeds { asks_for(equations, x, y, constants, result) }
  claim if (old breakdown) is not none { identical(breakdown, old breakdown) }
  claim if succeeds and (old breakdown) is none and breakdown is some(at) { broke_down_at(at) }
  claim if succeeds and breakdown is none { never_broke_down() }

  slopes = counted_equations(x, y, constants, equations)
  if not all_finite(slopes) and all_finite(y) and all_finite(constants) and breakdown is none {
    breakdown = x
  }

  slopes
}

// The equations break down where they're given finite numbers, and give back an infinity or a NaN.
spec fn is_breakdown(y: [F64], constants: [F64], slopes: [F64]) -> Bool {
  (every value in y { value.is_finite() })
    and (every constant in constants { constant.is_finite() })
    and any slope in slopes { not slope.is_finite() }
}

// These two are about the calls that were really made, since most equations would overflow at every
// x for some values.
pub spec fn broke_down_at(x: F64) -> Bool {
  any counted_equations(at, y, constants, _) returned slopes {
    identical(at, x) and is_breakdown(y, constants, slopes)
  }
}

pub spec fn never_broke_down() -> Bool {
  every counted_equations(_, y, constants, _) returned slopes {
    not is_breakdown(y, constants, slopes)
  }
}

pub fn all_finite(numbers: [F64]) -> Bool {
  claim result == every number in numbers { number.is_finite() }

  numbers.all(number => number.is_finite())
}

pub fn counted_conditions<E>(
  left: [F64],
  right: [F64],
  constants: [F64],
  conditions: fn([F64], [F64], [F64]) -> List<F64> fails E,
) -> List<F64> fails Error | E {
  claim if succeeds { result.size == left.size + constants.size }

  mismatches = conditions(left, right, constants)
  needed = left.size + constants.size
  if mismatches.size != needed {
    fail Error.wrong_condition_count(Count { needed, given: mismatches.size })
  }

  mismatches
}
