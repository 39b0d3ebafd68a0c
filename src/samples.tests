// Small polynomials for tests to generate, and a plain way to work out their values.
import big { Integer }
import ./monomial { Monomial, Symbol }
import ./polynomial { Polynomial, Term }
import ./rate_law { Ratio }

// With so few symbols and powers, terms often match.
type Power = Int where 0 <= it <= 2
pub data SampleTerm { coefficient: i8, x: Power, y: Power, z: Power }
pub type Sample = List<SampleTerm> where it.size <= 6

pub fn polynomial_of(sample: [SampleTerm]) -> Polynomial {
  Polynomial.of(sample.map(term => Term {
    coefficient: Integer.from_int(term.coefficient),
    monomial: Monomial.of(
      List<Symbol>.filled(term.x, 0)
        + List<Symbol>.filled(term.y, 1)
        + List<Symbol>.filled(term.z, 2)
    ),
  }))
}

pub fn symbol(number: Symbol) -> Polynomial { Polynomial.power(number, 1) }

pub fn ratio(numerator: Polynomial, denominator: Polynomial) -> Ratio {
  Ratio { numerator, denominator }
}

// `values` has a value for each symbol.
pub fn evaluate(polynomial: Polynomial, values: [Integer]) -> Integer {
  var total = Integer.from_int(0)
  for term in polynomial.terms {
    var product = term.coefficient
    for factor in term.monomial.factors { product = product.mul(values[factor]) }
    total = total.add(product)
  }

  total
}
