// Reads kcat, Km and inhibition constants off a rate.
//
// Each ratio has to be in lowest terms. Then no common factor can hide its form, which shows in the
// powers that its terms have.
part proofs/kinetics

import ./budget { Budget }
import ./monomial { Symbol, Values, product_splits }
import ./polynomial { Polynomial, Term, multiplier_of, total_value }
import ./rate_law { Ratio, lowest_terms }

// A rate is kcat [S] / (Km + [S]).
pub data Constants { kcat: Ratio, km: Ratio, kcat_over_km: Ratio }

// The value of what the first power of the substance is multiplied by, in the denominator. Where
// that's zero, a constant that's read off the ratio may divide by zero.
spec fn slope_below(ratio: Ratio, substance: Symbol, at: Values) -> Int {
  multiplier_of(ratio.denominator.terms, substance, 1, at)
}

// The constants' values at `at` give the rate at `other`, whatever [S] is there. Both sides are
// multiplied by all of the denominators.
spec fn gives_rate(
  found: Constants,
  rate: Ratio,
  substance: Symbol,
  at: Values,
  other: Values,
) -> Bool {
  (kcat_top, kcat_bottom) = (found.kcat.numerator.value(at), found.kcat.denominator.value(at))
  (km_top, km_bottom) = (found.km.numerator.value(at), found.km.denominator.value(at))
  amount = other.of(substance)
  kcat_bottom != 0
    and km_bottom != 0
    and rate.numerator.value(other) * kcat_bottom * (km_top + km_bottom * amount)
      == rate.denominator.value(other) * kcat_top * km_bottom * amount
}

spec fn has_their_quotient(found: Constants, at: Values) -> Bool {
  found.kcat_over_km.equals(
    found.kcat.numerator.value(at) * found.km.denominator.value(at),
    found.kcat.denominator.value(at) * found.km.numerator.value(at),
    at,
  )
}

// Returns none unless the rate has that form.
pub fn constants(rate: Ratio, substance: Symbol) -> Constants? {
  claim if succeeds {
    (result is not none)
      == (has_powers(rate.numerator, substance, 1, 1)
        and has_powers(rate.denominator, substance, 0, 1))
  }

  claim every at: Values {
    every other: Values {
      if succeeds
          and result is some(found)
          and other.differs_only_in(at, substance)
          and slope_below(rate, substance, at) != 0 {
        gives_rate(found, rate, substance, at, other) and has_their_quotient(found, at)
      }
    }
  }

  if dependence(rate.numerator, substance) is not :proportional { return none }
  if dependence(rate.denominator, substance) is not :linear { return none }

  // The rate is scale [S] / (intercept + slope [S]).
  scale = rate.numerator.coefficient(substance, 1)
  intercept = rate.denominator.coefficient(substance, 0)
  slope = rate.denominator.coefficient(substance, 1)
  held = scale.hold() + intercept.hold() + slope.hold()
  found = Constants {
    kcat: lowest_terms(scale, slope),
    km: lowest_terms(intercept, slope),
    kcat_over_km: lowest_terms(scale, intercept),
  }

  prove every at: Values {
    every other: Values {
      if other.differs_only_in(at, substance) and slope_below(rate, substance, at) != 0 {
        gives_rate(found, rate, substance, at, other) and has_their_quotient(found, at)
      }
    }
  } by {
    constants_give_rate(found, rate, substance, at, other)
  }

  Budget.release(held)
  found
}

// Km/kcat is its value at [X] = 0 times (1 + [X]/Kic), and likewise for 1/kcat and Kiu. A constant
// is none if its quantity doesn't depend on [X].
pub data Inhibition { kic: Ratio?, kiu: Ratio? } where kic is not none or kiu is not none

// The ratio's reciprocal at `at` is its reciprocal at `zero` times (1 + [X]/constant), or is the
// same if there's no constant. Both sides are multiplied by all of the denominators.
spec fn gives_ratio(
  constant: Ratio?,
  ratio: Ratio,
  substance: Symbol,
  at: Values,
  zero: Values,
) -> Bool {
  (with_it, without_it) = (
    ratio.denominator.value(at) * ratio.numerator.value(zero),
    ratio.denominator.value(zero) * ratio.numerator.value(at),
  )
  k = constant else return with_it == without_it
  (top, bottom) = (k.numerator.value(at), k.denominator.value(at))
  slope_below(ratio, substance, at) == 0
    or (bottom != 0 and with_it * top == without_it * (top + bottom * at.of(substance)))
}

spec fn always_gives(constant: Ratio?, ratio: Ratio, substance: Symbol) -> Bool {
  every at: Values {
    every zero: Values {
      if zero.differs_only_in(at, substance) and zero.of(substance) == 0 {
        gives_ratio(constant, ratio, substance, at, zero)
      }
    }
  }
}

// The substance is only in the denominator, and its highest power there is this one.
spec fn divides_to_power(ratio: Ratio, substance: Symbol, power: Int) -> Bool {
  has_powers(ratio.numerator, substance, 0, 0)
    and has_powers(ratio.denominator, substance, 0, power)
}

// Returns none unless the substance is a linear inhibitor.
pub fn inhibition(found: Constants, substance: Symbol) -> Inhibition? {
  claim if succeeds and result is some(inhibitor) {
    always_gives(inhibitor.kic, found.kcat_over_km, substance)
      and always_gives(inhibitor.kiu, found.kcat, substance)
  }

  spec has_kic_form = divides_to_power(found.kcat_over_km, substance, 1)
  spec has_kiu_form = divides_to_power(found.kcat, substance, 1)
  claim if succeeds {
    (result is not none)
      == ((has_kic_form or has_kiu_form)
        and (has_kic_form or divides_to_power(found.kcat_over_km, substance, 0))
        and (has_kiu_form or divides_to_power(found.kcat, substance, 0)))
  }

  claim if succeeds and result is some(inhibitor) {
    (inhibitor.kic is not none) == has_kic_form and (inhibitor.kiu is not none) == has_kiu_form
  }

  has_kic = try is_divided(found.kcat_over_km, substance)
  has_kiu = try is_divided(found.kcat, substance)
  if not has_kic and not has_kiu { return none }

  Inhibition {
    kic: if has_kic { halving_point(found.kcat_over_km, substance) } else { none },
    kiu: if has_kiu { halving_point(found.kcat, substance) } else { none },
  }
}

// Says whether the substance divides the ratio by some (1 + [X]/K), or leaves it alone. Returns
// none if it does neither.
fn is_divided(ratio: Ratio, substance: Symbol) -> Bool? {
  claim if succeeds {
    (result == true) == divides_to_power(ratio, substance, 1)
      and (result == false) == divides_to_power(ratio, substance, 0)
  }

  claim if succeeds and result == false { always_gives(none, ratio, substance) } by {
    free_ratio_stays(ratio, substance)
  }

  if dependence(ratio.numerator, substance) is not :constant { return none }
  match dependence(ratio.denominator, substance) {
    :constant => false
    :linear => true
    :proportional | :other => none
  }
}

// That K, which is the concentration that halves the ratio.
fn halving_point(ratio: Ratio, substance: Symbol) -> Ratio {
  proved require divides_to_power(ratio, substance, 1)
  claim if succeeds { always_gives(result, ratio, substance) } by {
    constant_gives_ratio(result, ratio, substance)
  }

  lowest_terms(
    ratio.denominator.coefficient(substance, 0),
    ratio.denominator.coefficient(substance, 1),
  )
}

// How a polynomial depends on [X]. Here a and b are nonzero, and free of [X].
type Dependence =
  | constant      // a
  | proportional  // b [X]
  | linear        // a + b [X]
  | other

// These are the lowest and the highest powers of the substance in any term.
spec fn has_powers(whole: Polynomial, substance: Symbol, lowest: Int, highest: Int) -> Bool {
  (every term in whole.terms { lowest <= term.power(substance) <= highest })
    and (any term in whole.terms { term.power(substance) == lowest })
    and (any term in whole.terms { term.power(substance) == highest })
}

fn dependence(whole: Polynomial, substance: Symbol) -> Dependence {
  claim if succeeds {
    (result is :constant) == has_powers(whole, substance, 0, 0)
      and (result is :proportional) == has_powers(whole, substance, 1, 1)
      and (result is :linear) == has_powers(whole, substance, 0, 1)
  }

  Budget.spend(3 * budget.scan_steps(whole.terms.size) + whole.words())
  var has_zeroth = false, has_first = false, has_higher = false
  for term in whole.terms {
    match term.monomial.power_of(substance) {
      0 => has_zeroth = true
      1 => has_first = true
      else => has_higher = true
    }
  }

  match (has_zeroth, has_first, has_higher) {
    (true, false, false) => :constant
    (false, true, false) => :proportional
    (true, true, false) => :linear
    else => :other
  }
}
