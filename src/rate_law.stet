// The rate at which an enzyme in its steady state makes its product.
import ./mechanism { Mechanism }
import ./polynomial { Polynomial }
import ./steady_state { SteadyState }

pub data Ratio { numerator: Polynomial, denominator: Polynomial }

// How fast the product is released, less how fast it binds again, for each unit of enzyme.
pub fn rate_law(mechanism: Mechanism, steady: SteadyState) -> Ratio {
  product = mechanism.product
  net_release = mechanism.flow(steady.weights, step => {
    step.released.count(substance => substance == product)
      - step.bound.count(substance => substance == product)
  })

  Ratio { numerator: net_release, denominator: steady.total }
}
