import random
import ./modular { Dice }
import ./samples { Sample, polynomial_of, symbol }

fn point_from(seed: u64, prime_bits: Int = 62) -> Point {
  var dice = Dice { rng: random.new(seed), prime_bits }
  Point.draw([0, 1, 2], edit dice)
}

test "tells the symbols of a common factor from the others" {
  (x, y, z) = (symbol(0), symbol(1), symbol(2))
  factor = x.times(x).plus(y)
  (a, b) = (factor.times(x.plus(z)), factor.times(y.minus(z)))
  expect [0, 1, 2].map(each => upper_bound(a, b, each, point_from(1))) == [2, 1, 0]
}

test "a factor isn't missed when its highest power is a multiple of the prime" {
  point = point_from(1)
  factor = symbol(0).times(Polynomial.number(Int(point.field.prime))).plus(symbol(1))
  expect upper_bound(factor, factor.times(symbol(2)), 0, point) == 1
}

// With a prime of three bits, the point is often unlucky.
test "the bound is never too low" (a: Sample, b: Sample, common: Sample, seed: u64) {
  factor = polynomial_of(common)
  (left, right) = (polynomial_of(a).times(factor), polynomial_of(b).times(factor))
  if left.is_zero() or right.is_zero() { return }
  expect upper_bound(left, right, 0, point_from(seed, each(3, 62))) >= factor.degree(0)
}
