// Solves `k * factor ≡ target (mod modulus)` for k, which is how two strides find where they meet.

type Positive = Int where it > 0

// The solutions are `least`, and then every `period` after it.
pub data Solutions { least: Int, period: Positive } where 0 <= least < period

// Returns none if there are no solutions. It takes fewer than a hundred steps for any numbers.
pub fn solve(factor: Positive, target: Int, modulus: Positive) -> Solutions? {
  claim every k: Int {
    if k >= 0 {
      ((k * factor - target) % modulus == 0)
        == (result is some(solutions) and k % solutions.period == solutions.least)
    }
  }

  reduced = reduce(factor, modulus)
  prove every k: Int {
    if (k * factor - target) % modulus == 0 { target % reduced.divisor == 0 }
  } by {
    divides_target(k, factor, target, modulus, reduced)
  }

  if target % reduced.divisor != 0 { return none }
  least = (i128(target / reduced.divisor) * reduced.inverse).floor_mod(reduced.modulus)

  Solutions { least: Int(least), period: reduced.modulus }
}

// A factor and a modulus, after dividing both by their greatest common divisor. `inverse` undoes
// multiplying by the reduced factor, modulo the reduced modulus.
data Reduced { divisor: Positive, modulus: Positive, inverse: Int }

// This is the extended Euclidean algorithm. Its coefficients alternate in sign, so their sizes are
// kept apart from the sign, which shows that none grows past the modulus.
fn reduce(factor: Positive, modulus: Positive) -> Reduced {
  claim result.is_reduction_of(factor, modulus)

  var divisor: Int = modulus, rest: Int = factor, earlier = 0, later = 1, sign = -1
  spec var factor_earlier = 1
  spec var factor_later = 0
  while rest > 0 {
    invariant divisor > 0 and rest >= 0 and earlier >= 0 and later >= 0
    invariant sign == 1 or sign == -1
    invariant modulus == later * divisor + earlier * rest
    invariant factor == factor_later * divisor + factor_earlier * rest
    invariant earlier * factor_later - later * factor_earlier == sign
    decreases rest

    quotient = divisor / rest
    (divisor, rest) = (rest, divisor % rest)
    (earlier, later) = (later, earlier + quotient * later)
    spec next = factor_earlier + quotient * factor_later
    spec factor_earlier = factor_later
    spec factor_later = next
    sign = -sign
  }

  Reduced { divisor, modulus: later, inverse: sign * earlier }
}

spec fn Reduced.is_reduction_of(self, factor: Int, modulus: Int) -> Bool {
  modulus == @modulus * @divisor
    and factor % @divisor == 0
    and (@inverse * (factor / @divisor) - 1) % @modulus == 0
}

// What divides the factor and the modulus divides any target that has a solution.
proof fn divides_target(k: Int, factor: Int, target: Int, modulus: Int, reduced: Reduced) {
  require reduced.is_reduction_of(factor, modulus), (k * factor - target) % modulus == 0
  claim target % reduced.divisor == 0
  claim target / reduced.divisor
    == k * (factor / reduced.divisor) - (k * factor - target) / modulus * reduced.modulus
}
