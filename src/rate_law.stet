// The rate at which an enzyme in its steady state makes its product.
import ./common_factor
import ./division
import ./mechanism { Mechanism }
import ./monomial { Symbol, Values }
import ./polynomial { Polynomial, multiplier_of }
import ./steady_state { SteadyState }

pub data Ratio { numerator: Polynomial, denominator: Polynomial }

// The ratio has the value `top / bottom`, unless that divides by zero.
spec fn Ratio.equals(self, top: Int, bottom: Int, at: Values) -> Bool {
  bottom == 0
    or (@denominator.value(at) != 0
      and @numerator.value(at) * bottom == top * @denominator.value(at))
}

fn lowest_terms(take numerator: Polynomial, take denominator: Polynomial) -> Ratio {
  claim every at: Values {
    result.equals((old numerator).value(at), (old denominator).value(at), at)
  }

  factor = common_factor.greatest([numerator, denominator])
  Ratio {
    numerator: division.cancel(numerator, factor),
    denominator: division.cancel(denominator, factor),
  }
}

// How fast the product is released, less how fast it binds again.
spec fn net_release(mechanism: Mechanism, weights: [Polynomial], at: Values) -> Int {
  mechanism.steps.sum(step => {
    (step.released.count_of(mechanism.product) - step.bound.count_of(mechanism.product))
      * step.speed(weights, at)
  })
}

// The net release of the product, for each unit of enzyme.
pub fn rate_law(mechanism: Mechanism, steady: SteadyState) -> Ratio {
  claim every at: Values {
    result.equals(net_release(mechanism, steady.weights, at), steady.total.value(at), at)
  }

  product = mechanism.product
  release = mechanism.flow(steady.weights, step => {
    step.released.count(substance => substance == product)
      - step.bound.count(substance => substance == product)
  })

  prove every at: Values {
    release.value(at) == net_release(mechanism, steady.weights, at)
  }

  lowest_terms(release, steady.total)
}

// What a rate tends to as one concentration grows, while the others stay as they are.
pub type Limit =
  | finite(Ratio)
  | unbounded(Ratio)  // The rate grows as this does, which is a power of the concentration.

spec fn Limit.ratio(self) -> Ratio {
  match self {
    :finite(ratio) | :unbounded(ratio) => ratio
  }
}

// The value of what the highest power of `symbol` is multiplied by.
spec fn leading_value(whole: Polynomial, symbol: Symbol, at: Values) -> Int {
  multiplier_of(whole.terms, symbol, whole.degree(symbol), at)
}

pub fn limit(law: Ratio, substance: Symbol) -> Limit {
  spec excess_power = law.numerator.degree(substance) - law.denominator.degree(substance)
  claim (result is :unbounded(_)) == (excess_power > 0)

  // Either way, it's the ratio of the highest terms, or zero if the denominator's is higher.
  claim every at: Values {
    result.ratio().equals(
      if excess_power < 0 {
        0
      } else {
        leading_value(law.numerator, substance, at) * at.of(substance).power(excess_power)
      },
      leading_value(law.denominator, substance, at),
      at,
    )
  }

  // Only the terms with the highest power matter, once the concentration is large enough.
  power = law.denominator.degree(substance)
  denominator = law.denominator.coefficient(substance, power)
  excess = law.numerator.degree(substance) - power
  if excess <= 0 {
    return :finite(lowest_terms(law.numerator.coefficient(substance, power), denominator))
  }

  leading = law.numerator.coefficient(substance, power + excess)
  :unbounded(lowest_terms(leading.times(Polynomial.power(substance, excess)), denominator))
}
