test "a product has each factor of both sides, in one order" (
  left: List<Symbol>,
  right: List<Symbol>,
) {
  expect Monomial.of(left).times(Monomial.of(right)) == Monomial.of(right + left)
}

test "multiplying both sides keeps their order" (
  a: List<Symbol>,
  b: List<Symbol>,
  by: List<Symbol>,
) {
  left = Monomial.of(a)
  right = Monomial.of(b)
  factor = Monomial.of(by)
  expect (left < right) == (left.times(factor) < right.times(factor))
}

test "dividing undoes multiplying" (a: List<Symbol>, b: List<Symbol>) {
  expect Monomial.of(a + b).over(Monomial.of(b)) == Monomial.of(a)
}

test "dividing and sharing count powers" {
  expect Monomial.of([0, 1]).over(Monomial.of([1, 1])) is none
  expect Monomial.of([0, 1, 1, 1]).shared_with(Monomial.of([1, 1, 2])) == Monomial.of([1, 1])
}

type Powers = [Power; 3]
type Power = Int where 0 <= it <= 3

fn with_powers(power_of: fn(Symbol) -> Size) -> Monomial {
  Monomial.of(List<Symbol>
    .filled_by(3, symbol => symbol)
    .flat_map(symbol => { List.filled(power_of(symbol), symbol) }))
}

test "dividing subtracts each power, and sharing takes the lower" (a: Powers, b: Powers) {
  (left, right) = (with_powers(symbol => a[symbol]), with_powers(symbol => b[symbol]))
  expect left.shared_with(right) == with_powers(symbol => min(a[symbol], b[symbol]))
  if a[0] >= b[0] and a[1] >= b[1] and a[2] >= b[2] {
    expect left.over(right) == with_powers(symbol => a[symbol] - b[symbol])
  } else {
    expect left.over(right) is none
  }
}
