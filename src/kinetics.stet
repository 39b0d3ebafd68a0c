// Reads kcat and Km off a rate.
import ./budget { Budget }
import ./monomial { Symbol }
import ./polynomial { Polynomial }
import ./rate_law { Ratio, lowest_terms }

// A rate is kcat [S] / (Km + [S]).
pub data Constants { kcat: Ratio, km: Ratio, kcat_over_km: Ratio }

// Returns none unless the rate has that form. The rate has to be in lowest terms, so that no common
// factor hides it.
pub fn constants(rate: Ratio, substance: Symbol) -> Constants? {
  above = try linear(rate.numerator, substance)
  if not above.intercept.is_zero() or above.slope.is_zero() { return none }

  below = try linear(rate.denominator, substance)
  if below.intercept.is_zero() or below.slope.is_zero() { return none }

  held = above.slope.hold() + below.intercept.hold() + below.slope.hold()
  found = Constants {
    kcat: lowest_terms(above.slope, below.slope),
    km: lowest_terms(below.intercept, below.slope),
    kcat_over_km: lowest_terms(above.slope, below.intercept),
  }

  Budget.release(held)
  found
}

// A polynomial as intercept + slope [X], where both are free of [X].
data Linear { intercept: Polynomial, slope: Polynomial }

// Returns none if the polynomial has a higher power of the substance.
fn linear(whole: Polynomial, substance: Symbol) -> Linear? {
  if degree(whole, substance) > 1 { return none }
  Linear { intercept: whole.coefficient(substance, 0), slope: whole.coefficient(substance, 1) }
}

// This is counted, since it may be asked for each pair of substances.
fn degree(whole: Polynomial, substance: Symbol) -> Size {
  Budget.spend(5 * budget.scan_steps(whole.terms.size) + whole.words())
  whole.degree(substance)
}
