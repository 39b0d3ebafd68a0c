import ./samples { Sample, polynomial_of, symbol }

test "tells the symbols of a common factor from the others" {
  (x, y, z) = (symbol(0), symbol(1), symbol(2))
  factor = x.times(x).plus(y)
  (a, b) = (factor.times(x.plus(z)), factor.times(y.minus(z)))
  expect [upper_bound(a, b, 0), upper_bound(a, b, 1), upper_bound(a, b, 2)] == [2, 1, 0]
}

test "a factor isn't missed when its highest power is a multiple of the prime" {
  factor = symbol(0).times(Polynomial.number(prime)).plus(symbol(1))
  expect upper_bound(factor, factor.times(symbol(2)), 0) == 1
}

test "the bound is never too low" (a: Sample, b: Sample, common: Sample) {
  factor = polynomial_of(common)
  (left, right) = (polynomial_of(a).times(factor), polynomial_of(b).times(factor))
  if left.is_zero() or right.is_zero() { return }
  expect upper_bound(left, right, 0) >= factor.degree(0)
}
