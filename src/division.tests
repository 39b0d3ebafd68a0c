import ./samples { Sample, polynomial_of, symbol }

test "dividing undoes multiplying" (a: Sample, b: Sample) {
  (left, right) = (polynomial_of(a), polynomial_of(b))
  if right.is_zero() {
    expect quotient(left, right) is none
  } else {
    expect cancel(left.times(right), right) == left
  }
}

test "a quotient is never given if something is left over" (a: Sample, b: Sample) {
  (dividend, divisor) = (polynomial_of(a), polynomial_of(b))
  if quotient(dividend, divisor) is some(found) { expect found.times(divisor) == dividend }
}

test "neither a coefficient nor a power may be left over" {
  (x, y) = (symbol(0), symbol(1))
  expect quotient(x.times(Polynomial.number(3)), Polynomial.number(2)) is none
  expect quotient(x.times(x).plus(y.times(y)), x.plus(y)) is none
  expect quotient(x.times(x).minus(y.times(y)), x.plus(y)) == x.minus(y)
}
