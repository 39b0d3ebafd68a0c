import ./samples { Sample, evaluate, polynomial_of, symbol }

test "terms cancel when their symbols and powers match, and only then" {
  (x, y) = (symbol(0), symbol(1))
  expect x.times(y).minus(y.times(x)).is_zero()
  expect x.minus(y).terms.size == 2
  expect x.times(x).minus(x).terms.size == 2
  expect x.times(x).times(y).minus(x.times(y).times(y)).terms.size == 2
  expect x.plus(y).times(x.minus(y)) == x.times(x).minus(y.times(y))
}

test "a term that has canceled can come back" {
  x = symbol(0)
  expect Polynomial.sum([x, x.negated(), x]) == x
}

test "coefficients grow past 64 bits" {
  large = Polynomial.number(1 << 62)
  expect "{large.times(large).terms[0].coefficient}" == "21267647932558653966460912964485513216"
}

test "arithmetic agrees with the arithmetic of numbers" (a: Sample, b: Sample, numbers: [Int; 3]) {
  values = numbers.map(number => Integer.from_int(number))
  (left, right) = (polynomial_of(a), polynomial_of(b))
  (left_value, right_value) = (evaluate(left, values), evaluate(right, values))
  expect evaluate(left.plus(right), values) == left_value.add(right_value)
  expect evaluate(left.minus(right), values) == left_value.sub(right_value)
  expect evaluate(left.times(right), values) == left_value.mul(right_value)
}

test "equal polynomials have the same terms, however they were made" (
  a: Sample,
  b: Sample,
  c: Sample,
) {
  (p, q, r) = (polynomial_of(a), polynomial_of(b), polynomial_of(c))
  expect p.times(q.plus(r)) == r.times(p).plus(q.times(p))
  expect p.minus(p) == Polynomial.zero()
}

test "takes out the number and the symbols that every term has" {
  (x, y) = (symbol(0), symbol(1))
  factor = Polynomial.number(2).times(x)
  rest = Polynomial.number(3).times(x).minus(Polynomial.number(2).times(y))
  product = factor.times(rest)
  expect common_term(product.terms) == factor.terms[0]
  expect product.without_factor(factor.terms[0]) == rest
}

test "collecting terms loses none" (sample: Sample) {
  whole = polynomial_of(sample)
  var rebuilt = Polynomial.zero()
  for powers, multiplier in whole.collect(factor => factor != 1) {
    expect not powers.factors.has(1)
    expect multiplier.terms.all(term => term.monomial.factors.all(factor => factor == 1))
    key = Polynomial.of([Term { coefficient: Integer.from_int(1), monomial: powers }])
    rebuilt = rebuilt.plus(key.times(multiplier))
  }

  expect rebuilt == whole
}
