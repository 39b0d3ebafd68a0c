// The rate at which an enzyme in its steady state makes its product.
import ./common_factor
import ./division
import ./mechanism { Mechanism }
import ./monomial { Symbol }
import ./polynomial { Polynomial }
import ./steady_state { SteadyState }

pub data Ratio { numerator: Polynomial, denominator: Polynomial }

fn lowest_terms(take numerator: Polynomial, take denominator: Polynomial) -> Ratio {
  factor = common_factor.greatest([numerator, denominator])
  Ratio {
    numerator: division.cancel(numerator, factor),
    denominator: division.cancel(denominator, factor),
  }
}

// How fast the product is released, less how fast it binds again, for each unit of enzyme.
pub fn rate_law(mechanism: Mechanism, steady: SteadyState) -> Ratio {
  product = mechanism.product
  net_release = mechanism.flow(steady.weights, step => {
    step.released.count(substance => substance == product)
      - step.bound.count(substance => substance == product)
  })

  lowest_terms(net_release, steady.total)
}

// What a rate tends to as one concentration grows, while the others stay as they are.
pub type Limit =
  | finite(Ratio)
  | unbounded(Ratio)  // The rate grows as this does, which is a power of the concentration.

pub fn limit(law: Ratio, substance: Symbol) -> Limit {
  // Only the terms with the highest power matter, once the concentration is large enough.
  power = law.denominator.degree(substance)
  denominator = law.denominator.coefficient(substance, power)
  excess = law.numerator.degree(substance) - power
  if excess <= 0 {
    return :finite(lowest_terms(law.numerator.coefficient(substance, power), denominator))
  }

  leading = law.numerator.coefficient(substance, power + excess)
  :unbounded(lowest_terms(leading.times(Polynomial.power(substance, excess)), denominator))
}
