import ./samples { Sample, SampleTerm, polynomial_of, symbol }

// The plentiful substance is symbol 0 in these tests.
fn limit_of(numerator: Polynomial, denominator: Polynomial) -> Limit {
  limit(Ratio { numerator, denominator }, 0)
}

// Returns `leading` times the concentration to this power, plus 1 times each lower power.
fn led_by(leading: Polynomial, power: Size) -> Polynomial {
  lower = List.filled_by(power, each => Polynomial.power(0, each))
  leading.times(Polynomial.power(0, power)).plus(Polynomial.sum(lower))
}

test "the highest powers decide the limit" {
  (a, b) = (symbol(1), symbol(2))
  zero = Ratio { numerator: Polynomial.zero(), denominator: Polynomial.number(1) }
  expect limit_of(each(Polynomial.zero(), led_by(a, 1)), led_by(b, 2)) == :finite(zero)
  expect limit_of(led_by(a, 2), led_by(b, 2)) == :finite(Ratio { numerator: a, denominator: b })

  excess = each(1, 2, 3)
  expect limit_of(led_by(a, 2 + excess), led_by(b, 2))
    == :unbounded(Ratio { numerator: a.times(Polynomial.power(0, excess)), denominator: b })
}

test "a factor of both highest terms is canceled, whatever kind the limit is" (planted: Sample) {
  common = polynomial_of(planted.map(term => SampleTerm { ..term, x: 0 }))
  if common.is_zero() { return }

  // A law's denominator has a positive highest term.
  sign = Polynomial.number(common.terms[common.terms.size - 1].coefficient.sign())
  (a, b) = (symbol(3), symbol(4).plus(symbol(1)))
  (above, below) = (a.times(common).times(sign), b.times(common).times(sign))
  expect limit_of(led_by(above, 1), led_by(below, 1))
    == :finite(Ratio { numerator: a, denominator: b })
  expect limit_of(led_by(above, 2), led_by(below, 1))
    == :unbounded(Ratio { numerator: a.times(symbol(0)), denominator: b })
}
