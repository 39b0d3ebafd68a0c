// Reads kcat, Km and inhibition constants off a rate.
//
// Each ratio has to be in lowest terms. Then no common factor can hide its form, which shows in the
// powers that its terms have.
import ./budget { Budget }
import ./monomial { Symbol }
import ./polynomial { Polynomial }
import ./rate_law { Ratio, lowest_terms }

// A rate is kcat [S] / (Km + [S]).
pub data Constants { kcat: Ratio, km: Ratio, kcat_over_km: Ratio }

// Returns none unless the rate has that form.
pub fn constants(rate: Ratio, substance: Symbol) -> Constants? {
  if dependence(rate.numerator, substance) is not :proportional { return none }
  if dependence(rate.denominator, substance) is not :linear { return none }

  // The rate is scale [S] / (intercept + slope [S]).
  scale = rate.numerator.coefficient(substance, 1)
  intercept = rate.denominator.coefficient(substance, 0)
  slope = rate.denominator.coefficient(substance, 1)
  held = scale.hold() + intercept.hold() + slope.hold()
  found = Constants {
    kcat: lowest_terms(scale, slope),
    km: lowest_terms(intercept, slope),
    kcat_over_km: lowest_terms(scale, intercept),
  }

  Budget.release(held)
  found
}

// Km/kcat is its value at [X] = 0 times (1 + [X]/Kic), and likewise for 1/kcat and Kiu. A constant
// is none if its quantity doesn't depend on [X].
pub data Inhibition { kic: Ratio?, kiu: Ratio? } where kic is not none or kiu is not none

// Returns none unless the substance is a linear inhibitor.
pub fn inhibition(found: Constants, substance: Symbol) -> Inhibition? {
  has_kic = try is_divided(found.kcat_over_km, substance)
  has_kiu = try is_divided(found.kcat, substance)
  if not has_kic and not has_kiu { return none }

  Inhibition {
    kic: if has_kic { halving_point(found.kcat_over_km, substance) } else { none },
    kiu: if has_kiu { halving_point(found.kcat, substance) } else { none },
  }
}

// Says whether the substance divides the ratio by some (1 + [X]/K), or leaves it alone. Returns
// none if it does neither.
fn is_divided(ratio: Ratio, substance: Symbol) -> Bool? {
  if dependence(ratio.numerator, substance) is not :constant { return none }
  match dependence(ratio.denominator, substance) {
    :constant => false
    :linear => true
    :proportional | :other => none
  }
}

// That K, which is the concentration that halves the ratio.
fn halving_point(ratio: Ratio, substance: Symbol) -> Ratio {
  lowest_terms(
    ratio.denominator.coefficient(substance, 0),
    ratio.denominator.coefficient(substance, 1),
  )
}

// How a polynomial depends on [X]. Here a and b are nonzero, and free of [X].
type Dependence =
  | constant      // a
  | proportional  // b [X]
  | linear        // a + b [X]
  | other

fn dependence(whole: Polynomial, substance: Symbol) -> Dependence {
  Budget.spend(3 * budget.scan_steps(whole.terms.size) + whole.words())
  var has_zeroth = false, has_first = false, has_higher = false
  for term in whole.terms {
    match term.monomial.power_of(substance) {
      0 => has_zeroth = true
      1 => has_first = true
      else => has_higher = true
    }
  }

  match (has_zeroth, has_first, has_higher) {
    (true, false, false) => :constant
    (false, true, false) => :proportional
    (true, true, false) => :linear
    else => :other
  }
}
