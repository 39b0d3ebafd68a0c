// The rate at which an enzyme in its steady state makes its product.
import ./mechanism { Mechanism }
import ./monomial { Symbol }
import ./polynomial { Polynomial }
import ./steady_state { SteadyState }

pub data Ratio { numerator: Polynomial, denominator: Polynomial }

// How fast the product is released, less how fast it binds again, for each unit of enzyme.
pub fn rate_law(mechanism: Mechanism, steady: SteadyState) -> Ratio {
  product = mechanism.product
  net_release = mechanism.flow(steady.weights, step => {
    step.released.count(substance => substance == product)
      - step.bound.count(substance => substance == product)
  })

  Ratio { numerator: net_release, denominator: steady.total }
}

// What a rate tends to as one concentration grows, while the others stay as they are.
pub type Limit =
  | finite(Ratio)
  | unbounded(Ratio)  // The rate grows as this does, which is a power of the concentration.

pub fn limit(law: Ratio, substance: Symbol) -> Limit {
  // Only the terms with the highest power matter, once the concentration is large enough.
  power = law.denominator.degree(substance)
  denominator = law.denominator.coefficient(substance, power)
  excess = law.numerator.degree(substance) - power
  if excess <= 0 {
    return :finite(Ratio { numerator: law.numerator.coefficient(substance, power), denominator })
  }

  leading = law.numerator.coefficient(substance, power + excess)
  :unbounded(Ratio { numerator: leading.times(Polynomial.power(substance, excess)), denominator })
}
