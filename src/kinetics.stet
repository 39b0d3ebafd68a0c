// Reads kcat, Km and inhibition constants off a rate.
import ./budget { Budget }
import ./monomial { Symbol }
import ./polynomial { Polynomial }
import ./rate_law { Ratio, lowest_terms }

// A rate is kcat [S] / (Km + [S]).
pub data Constants { kcat: Ratio, km: Ratio, kcat_over_km: Ratio }

// Returns none unless the rate has that form. The rate has to be in lowest terms, so that no common
// factor hides it.
pub fn constants(rate: Ratio, substance: Symbol) -> Constants? {
  above = try linear(rate.numerator, substance)
  if not above.intercept.is_zero() or above.slope.is_zero() { return none }

  below = try linear(rate.denominator, substance)
  if below.intercept.is_zero() or below.slope.is_zero() { return none }

  held = above.hold() + below.hold()
  found = Constants {
    kcat: lowest_terms(above.slope, below.slope),
    km: lowest_terms(below.intercept, below.slope),
    kcat_over_km: lowest_terms(above.slope, below.intercept),
  }

  Budget.release(held)
  found
}

// Km/kcat is its value at [X] = 0 times (1 + [X]/Kic), and likewise for 1/kcat and Kiu. A constant
// is none if its quantity doesn't depend on [X].
pub data Inhibition { kic: Ratio?, kiu: Ratio? } where kic is not none or kiu is not none

// Returns none unless the substance is a linear inhibitor.
pub fn inhibition(found: Constants, substance: Symbol) -> Inhibition? {
  below_kcat_over_km = try linear_divisor(found.kcat_over_km, substance)
  below_kcat = try linear_divisor(found.kcat, substance)
  held = below_kcat_over_km.hold() + below_kcat.hold()
  (kic, kiu) = (below_kcat_over_km.doubling_point(), below_kcat.doubling_point())
  Budget.release(held)

  if kic is none and kiu is none { none } else { Inhibition { kic, kiu } }
}

// Returns the denominator, if the ratio's reciprocal is linear in the substance, and isn't zero
// without it. The ratio has to be in lowest terms.
fn linear_divisor(ratio: Ratio, substance: Symbol) -> Linear? {
  if degree(ratio.numerator, substance) > 0 { return none }
  below = try linear(ratio.denominator, substance)
  if below.intercept.is_zero() { none } else { below }
}

// A polynomial as intercept + slope [X], where both are free of [X].
data Linear { intercept: Polynomial, slope: Polynomial }

fn Linear.hold(self) -> Int { @intercept.hold() + @slope.hold() }

// The K for which this is intercept (1 + [X]/K), or none if it doesn't depend on [X].
fn Linear.doubling_point(self) -> Ratio? {
  if @slope.is_zero() { none } else { lowest_terms(@intercept, @slope) }
}

// Returns none if the polynomial has a higher power of the substance.
fn linear(whole: Polynomial, substance: Symbol) -> Linear? {
  if degree(whole, substance) > 1 { return none }
  Linear { intercept: whole.coefficient(substance, 0), slope: whole.coefficient(substance, 1) }
}

// This is counted, since it may be asked for each pair of substances.
fn degree(whole: Polynomial, substance: Symbol) -> Size {
  Budget.spend(5 * budget.scan_steps(whole.terms.size) + whole.words())
  whole.degree(substance)
}
