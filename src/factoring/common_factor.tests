import ../samples { Sample, polynomial_of, symbol }

test "finds numbers, symbols and sums that are shared" {
  (x, y, z) = (symbol(0), symbol(1), symbol(2))
  factor = Polynomial.number(2).times(z).times(x.plus(y))
  left = factor.times(Polynomial.number(-3)).times(x.plus(z))
  right = factor.times(z).times(y.plus(z))
  expect greatest([left, Polynomial.zero(), right]) == factor
}

test "polynomials in the same symbols needn't share anything" {
  (x, y) = (symbol(0), symbol(1))
  expect greatest([x.times(x).plus(y.times(y)), x.plus(y)]) == Polynomial.number(1)
}

// None of these can be factored, and the highest term of each is positive.
fn irreducibles() -> List<Polynomial> {
  (x, y, z, one) = (symbol(0), symbol(1), symbol(2), Polynomial.number(1))
  [
    Polynomial.number(2),
    x,
    y.minus(x),
    y.plus(x),
    z.times(x).plus(y),
    x.plus(one),
    z.times(z).plus(x.times(y)),
  ]
}

type Power = Int where 0 <= it <= 2

fn product_of(factors: [Polynomial], power_at: fn(Int) -> Int) -> Polynomial {
  var product = Polynomial.number(1)
  for at, factor in factors {
    for _ in 0..power_at(at) { product = product.times(factor) }
  }

  product
}

test "the factor has the lower power of each irreducible" (a: [Power; 7], b: [Power; 7]) {
  factors = irreducibles()
  expect greatest([product_of(factors, at => a[at]), product_of(factors, at => b[at]).negated()])
    == product_of(factors, at => min(a[at], b[at]))
}

test "the factor divides both, and has any that was put in" (a: Sample, b: Sample, common: Sample) {
  planted = polynomial_of(common)
  (left, right) = (polynomial_of(a).times(planted), polynomial_of(b).times(planted))
  if left.is_zero() { return }

  found = greatest([left, right])
  expect division.quotient(left, found) is not none and division.quotient(right, found) is not none
  expect division.quotient(found, planted) is not none
}

fn point_from(seed: u64, prime_bits: Int = 62) -> Point {
  var dice = Dice { rng: random.new(seed), prime_bits }
  Point.draw([0, 1, 2], edit dice)
}

test "the bound on a power tells the symbols of a common factor from the others" {
  (x, y, z) = (symbol(0), symbol(1), symbol(2))
  factor = x.times(x).plus(y)
  (a, b) = (factor.times(x.plus(z)), factor.times(y.minus(z)))
  expect [0, 1, 2].map(each => degree_bound(a, b, each, point_from(1))) == [2, 1, 0]
}

test "a factor isn't missed when its highest power is a multiple of the prime" {
  point = point_from(1)
  factor = symbol(0).times(Polynomial.number(Int(point.field.prime))).plus(symbol(1))
  expect degree_bound(factor, factor.times(symbol(2)), 0, point) == 1
}

// With a prime of three bits, the point is often unlucky.
test "the bound on a power is never too low" (a: Sample, b: Sample, common: Sample, seed: u64) {
  factor = polynomial_of(common)
  (left, right) = (polynomial_of(a).times(factor), polynomial_of(b).times(factor))
  if left.is_zero() or right.is_zero() { return }
  expect degree_bound(left, right, 0, point_from(seed, each(3, 62))) >= factor.degree(0)
}

fn first_prime(coefficient: Int) -> u64 {
  whole = symbol(0).times(Polynomial.number(coefficient)).plus(symbol(1))
  var dice = dice_for(whole, whole.plus(symbol(0)))
  dice.field().prime
}

test "a prime isn't drawn again once it's made a coefficient" {
  prime = first_prime(2)
  expect first_prime(2) == prime and first_prime(Int(prime)) != prime
}

// Each of these has all three symbols, so no shortcut applies to their products.
fn mixed_factors() -> List<Polynomial> {
  (x, y, z) = (symbol(0), symbol(1), symbol(2))
  [
    z.times(x).plus(y),
    z.times(z).minus(x.times(y)),
    x.times(y).times(z).plus(x.times(z)).plus(Polynomial.number(5)),
    z.times(Polynomial.number(1 << 62)).plus(y.times(x)).minus(x.times(Polynomial.number(3))),
  ]
}

// With primes of twelve bits, many tries meet bad luck of one kind or another. With far fewer, all
// of them would, since there are too few primes for these coefficients.
test "bad luck never changes the factor" (a: [Power; 4], b: [Power; 4], seed: u64) {
  factors = mixed_factors()
  (left, right) = (product_of(factors, at => a[at]), product_of(factors, at => b[at]))
  if left.terms.size == 1 or right.terms.size == 1 { return }

  var dice = Dice { rng: random.new(seed), prime_bits: each(12, 62) }
  expect greatest_by_images(left, right, [0, 1, 2], edit dice)
    == product_of(factors, at => min(a[at], b[at]))
}
