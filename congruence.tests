test "the solutions are those that a search finds" {
  for factor in 1..=12 {
    for modulus in 1..=12 {
      for target in -13..=13 {
        solutions = solve(factor, target, modulus)
        for k in 0..30 {
          is_listed = solutions is some(found) and k % found.period == found.least
          expect is_listed == ((k * factor - target) % modulus == 0)
        }
      }
    }
  }
}

// Neighboring Fibonacci numbers take Euclid's algorithm the most steps.
test "the largest Fibonacci numbers don't overflow" {
  (factor, modulus) = (4_660_046_610_375_530_309, 7_540_113_804_746_346_429)
  solutions = solve(factor, Int.min_value(), modulus) else panic("they have no common divisor")
  expect solutions.period == modulus
  expect (i128(solutions.least) * factor - Int.min_value()) % modulus == 0
}
