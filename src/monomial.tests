test "a product has each factor of both sides, in one order" (
  left: List<Symbol>,
  right: List<Symbol>,
) {
  expect Monomial.of(left).times(Monomial.of(right)) == Monomial.of(right + left)
}

test "multiplying both sides keeps their order" (
  a: List<Symbol>,
  b: List<Symbol>,
  by: List<Symbol>,
) {
  left = Monomial.of(a)
  right = Monomial.of(b)
  factor = Monomial.of(by)
  expect (left < right) == (left.times(factor) < right.times(factor))
}

test "dividing undoes multiplying" (a: List<Symbol>, b: List<Symbol>) {
  expect Monomial.of(a + b).over(Monomial.of(b)) == Monomial.of(a)
}

test "dividing and sharing count powers" {
  expect Monomial.of([0, 1]).over(Monomial.of([1, 1])) is none
  expect Monomial.of([0, 1, 1, 1]).shared_with(Monomial.of([1, 1, 2])) == Monomial.of([1, 1])
}
