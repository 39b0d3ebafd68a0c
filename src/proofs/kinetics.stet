// Why the constants that are read off a ratio give it back.
part of kinetics

// First, a polynomial with no higher power than the first is a straight line.

proof fn terms_make_line(terms: [Term], substance: Symbol, at: Values, other: Values) {
  require other.differs_only_in(at, substance), every term in terms { term.power(substance) <= 1 }
  claim total_value(terms, other)
    == multiplier_of(terms, substance, 0, at)
      + multiplier_of(terms, substance, 1, at) * other.of(substance)

  if terms.last() is some(last) {
    terms_make_line(terms[..terms.size - 1], substance, at, other)
    product_splits(last.monomial.factors, substance, at, other)
  }
}

proof fn missing_power_is_zero(terms: [Term], substance: Symbol, power: Int, at: Values) {
  require every term in terms { term.power(substance) != power }
  claim multiplier_of(terms, substance, power, at) == 0
}

// Second, that's enough for kcat and Km.

proof fn quotient_follows(found: Constants, scale: Int, intercept: Int, slope: Int, at: Values) {
  require slope != 0, found.kcat.equals(scale, slope, at), found.km.equals(intercept, slope, at)
  require found.kcat_over_km.equals(scale, intercept, at)
  claim has_their_quotient(found, at)

  (kcat_top, kcat_bottom) = (found.kcat.numerator.value(at), found.kcat.denominator.value(at))
  (km_top, km_bottom) = (found.km.numerator.value(at), found.km.denominator.value(at))
  (top, bottom) = (found.kcat_over_km.numerator.value(at), found.kcat_over_km.denominator.value(at))
  if km_top != 0 {
    prove top * (kcat_bottom * km_top) * slope == kcat_top * km_bottom * bottom * slope
  }
}

proof fn constants_give_rate(
  found: Constants,
  rate: Ratio,
  substance: Symbol,
  at: Values,
  other: Values,
) {
  spec scale = multiplier_of(rate.numerator.terms, substance, 1, at)
  spec intercept = multiplier_of(rate.denominator.terms, substance, 0, at)
  spec slope = slope_below(rate, substance, at)

  require has_powers(rate.numerator, substance, 1, 1), has_powers(rate.denominator, substance, 0, 1)
  require other.differs_only_in(at, substance), slope != 0
  require found.kcat.equals(scale, slope, at), found.km.equals(intercept, slope, at)
  require found.kcat_over_km.equals(scale, intercept, at)

  claim gives_rate(found, rate, substance, at, other), has_their_quotient(found, at)

  terms_make_line(rate.numerator.terms, substance, at, other)
  missing_power_is_zero(rate.numerator.terms, substance, 0, at)
  terms_make_line(rate.denominator.terms, substance, at, other)
  quotient_follows(found, scale, intercept, slope, at)
}

// Last, it's enough for an inhibitor's constants.

proof fn free_value_stays(whole: Polynomial, substance: Symbol, at: Values, other: Values) {
  require has_powers(whole, substance, 0, 0), other.differs_only_in(at, substance)
  claim whole.value(other) == whole.value(at)

  terms_make_line(whole.terms, substance, at, at)

  // It's the same line at the other values, and it has no slope.
  terms_make_line(whole.terms, substance, at, other)
  missing_power_is_zero(whole.terms, substance, 1, at)
}

proof fn free_ratio_stays(ratio: Ratio, substance: Symbol) {
  require divides_to_power(ratio, substance, 0)
  claim always_gives(none, ratio, substance)

  prove every at: Values {
    every zero: Values {
      if zero.differs_only_in(at, substance) { gives_ratio(none, ratio, substance, at, zero) }
    }
  } by {
    free_value_stays(ratio.numerator, substance, at, zero)

    // The denominator stays too.
    free_value_stays(ratio.denominator, substance, at, zero)
  }
}

proof fn constant_gives_ratio(constant: Ratio, ratio: Ratio, substance: Symbol) {
  require divides_to_power(ratio, substance, 1)
  require every at: Values {
    constant.equals(
      multiplier_of(ratio.denominator.terms, substance, 0, at),
      slope_below(ratio, substance, at),
      at,
    )
  }

  claim always_gives(constant, ratio, substance)

  prove every at: Values {
    every zero: Values {
      if zero.differs_only_in(at, substance) and zero.of(substance) == 0 {
        gives_ratio(constant, ratio, substance, at, zero)
      }
    }
  } by {
    free_value_stays(ratio.numerator, substance, at, zero)
    terms_make_line(ratio.denominator.terms, substance, at, at)

    // At zero, only the line's intercept is left.
    terms_make_line(ratio.denominator.terms, substance, at, zero)
  }
}
