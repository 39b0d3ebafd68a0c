// The rate at which an enzyme in its steady state makes its product.
part proofs/limit

import ./budget { Budget }
import ./factoring/common_factor
import ./division
import ./mechanism { Mechanism }
import ./monomial { Symbol, Values, product_splits }
import ./polynomial { Polynomial, Term, multiplier_of, total_value }
import ./steady_state { SteadyState }

pub data Ratio { numerator: Polynomial, denominator: Polynomial }

// Counts this against the budget while it's kept. Returns the bytes to release afterward.
pub fn Ratio.hold(self) -> Int { @numerator.hold() + @denominator.hold() }

// The ratio has the value `top / bottom`, unless that divides by zero.
pub spec fn Ratio.equals(self, top: Int, bottom: Int, at: Values) -> Bool {
  bottom == 0
    or (@denominator.value(at) != 0
      and @numerator.value(at) * bottom == top * @denominator.value(at))
}

pub fn lowest_terms(take numerator: Polynomial, take denominator: Polynomial) -> Ratio {
  claim if succeeds {
    every at: Values {
      result.equals((old numerator).value(at), (old denominator).value(at), at)
    }
  }

  held = numerator.hold() + denominator.hold()
  factor = common_factor.greatest([numerator, denominator])
  reduced = Ratio {
    numerator: division.cancel(numerator, factor),
    denominator: division.cancel(denominator, factor),
  }

  Budget.release(held)
  reduced
}

// How fast the product is released, less how fast it binds again.
spec fn net_release(mechanism: Mechanism, weights: [Polynomial], at: Values) -> Int {
  mechanism.steps.sum(step => {
    (step.released.count_of(mechanism.product) - step.bound.count_of(mechanism.product))
      * step.speed(weights, at)
  })
}

// The net release of the product, for each unit of enzyme.
pub fn rate_law(mechanism: Mechanism, steady: SteadyState) -> Ratio {
  claim if succeeds {
    every at: Values {
      result.equals(net_release(mechanism, steady.weights, at), steady.total.value(at), at)
    }
  }

  product = mechanism.product
  release = mechanism.flow(steady.weights, step => {
    step.released.count(substance => substance == product)
      - step.bound.count(substance => substance == product)
  })

  prove every step in mechanism.steps {
    step.released.count(substance => substance == product) == step.released.count_of(product)
      and step.bound.count(substance => substance == product) == step.bound.count_of(product)
  }

  prove every at: Values {
    release.value(at) == net_release(mechanism, steady.weights, at)
  }

  lowest_terms(release, steady.total)
}

// What a rate tends to as one concentration grows, while the others stay as they are.
pub type Limit =
  | finite(Ratio)
  | unbounded(Ratio)  // The rate grows as this does, which is a power of the concentration.

spec fn Limit.ratio(self) -> Ratio {
  match self {
    :finite(ratio) | :unbounded(ratio) => ratio
  }
}

// The value of what the highest power of `symbol` is multiplied by.
spec fn leading_value(whole: Polynomial, symbol: Symbol, at: Values) -> Int {
  multiplier_of(whole.terms, symbol, whole.degree(symbol), at)
}

// The limit is the ratio of the law's highest terms, or zero if the denominator's is the higher.
spec fn is_ratio_of_highest_terms(limit: Limit, law: Ratio, substance: Symbol) -> Bool {
  excess = law.numerator.degree(substance) - law.denominator.degree(substance)
  (limit is :unbounded(_)) == (excess > 0) and every at: Values {
    limit.ratio().equals(
      if excess < 0 {
        0
      } else {
        leading_value(law.numerator, substance, at) * at.of(substance).power(excess)
      },
      leading_value(law.denominator, substance, at),
      at,
    )
  }
}

// Where a highest term is zero, lower ones take over. A finite limit only needs the denominator's.
spec fn keeps_highest_terms(law: Ratio, limit: Limit, substance: Symbol, at: Values) -> Bool {
  leading_value(law.denominator, substance, at) != 0
    and (limit is :finite(_) or leading_value(law.numerator, substance, at) != 0)
}

// A whole number of any size.
spec data Large { number: Int }

// `far` has the same values as `at`, except that the substance's is above `threshold`.
spec fn is_beyond(far: Values, at: Values, substance: Symbol, threshold: Int) -> Bool {
  far.of(substance) > threshold and far.differs_only_in(at, substance)
}

// At `far`, the law is as near to the limit as `precision` asks. It's within 1 / precision of a
// finite one. Otherwise it's within that part of what it grows as, and larger than `precision`.
spec fn is_near(law: Ratio, limit: Limit, precision: Int, at: Values, far: Values) -> Bool {
  (top, bottom) = (law.numerator.value(far), law.denominator.value(far))
  match limit {
    :finite(ratio) => {
      (above, below) = (ratio.numerator.value(at), ratio.denominator.value(at))
      (top * below - above * bottom).abs() * precision < (bottom * below).abs()
    }
    :unbounded(ratio) => {
      (above, below) = (ratio.numerator.value(far), ratio.denominator.value(far))
      (top * below - above * bottom).abs() * precision < (above * bottom).abs()
        and top.abs() > precision * bottom.abs()
    }
  }
}

spec fn stays_near(
  law: Ratio,
  limit: Limit,
  substance: Symbol,
  at: Values,
  precision: Large,
  threshold: Large,
) -> Bool {
  every far: Values {
    if is_beyond(far, at, substance, threshold.number) {
      is_near(law, limit, precision.number, at, far)
    }
  }
}

// However near the law is asked to be, it stays that near once there's enough of the substance.
spec fn tends_to(law: Ratio, limit: Limit, substance: Symbol, at: Values) -> Bool {
  every precision: Large {
    if precision.number >= 1 {
      any threshold: Large { stays_near(law, limit, substance, at, precision, threshold) }
    }
  }
}

pub fn limit(law: Ratio, substance: Symbol) -> Limit {
  claim if succeeds { is_ratio_of_highest_terms(result, law, substance) }

  // The law really does tend to it, at any values for which the highest terms aren't zero.
  claim every at: Values {
    if succeeds and keeps_highest_terms(law, result, substance, at) {
      tends_to(law, result, substance, at)
    }
  } by {
    highest_terms_give_limit(law, result, substance, at)
  }

  // Only the terms with the highest power matter, once the concentration is large enough.
  power = law.denominator.degree(substance)
  denominator = law.denominator.coefficient(substance, power)
  excess = law.numerator.degree(substance) - power
  if excess <= 0 {
    return :finite(lowest_terms(law.numerator.coefficient(substance, power), denominator))
  }

  leading = law.numerator.coefficient(substance, power + excess)
  :unbounded(lowest_terms(leading.times(Polynomial.power(substance, excess)), denominator))
}
