// Why a ratio of polynomials tends to the ratio of its highest terms. Throughout, `x` is the
// plentiful concentration, and a `scale` is a power of it.
part of rate_law

// Says that `value` is `leading * scale`, give or take `error * scale / x`.
spec data Estimate { value: Int, leading: Int, error: Int, scale: Int }

spec fn Estimate.holds(self, x: Int) -> Bool {
  @scale >= 1 and @error >= 0 and (@value - @leading * @scale).abs() * x <= @error * @scale
}

// First, a polynomial's highest terms give an estimate of it.

spec fn error_bound(terms: [Term], symbol: Symbol, at: Values) -> Int {
  claim result >= 0

  terms.sum(term => term.value_without(symbol, at).abs())
}

spec fn estimate(terms: [Term], symbol: Symbol, power: Int, at: Values, far: Values) -> Estimate {
  Estimate {
    value: total_value(terms, far),
    leading: multiplier_of(terms, symbol, power, at),
    error: error_bound(terms, symbol, at),
    scale: far.of(symbol).power(power),
  }
}

proof fn multiplier_stays(terms: [Term], symbol: Symbol, power: Int, at: Values, far: Values) {
  require is_beyond(far, at, symbol, 0)
  claim multiplier_of(terms, symbol, power, far) == multiplier_of(terms, symbol, power, at)

  prove every term in terms {
    term.value_without(symbol, far) == term.value_without(symbol, at)
  }
}

proof fn lower_power_is_small(multiplier: Int, x: Int, lower: Int, power: Int) {
  require x >= 1, 0 <= lower < power
  claim (multiplier * x.power(lower)).abs() * x <= multiplier.abs() * x.power(power)
}

proof fn estimates_add(a: Estimate, b: Estimate, sum: Estimate, x: Int) {
  require x >= 1, a.holds(x), b.holds(x), a.scale == b.scale == sum.scale
  require sum.value == a.value + b.value, sum.leading == a.leading + b.leading
  require sum.error == a.error + b.error
  claim sum.holds(x)
}

proof fn estimate_holds(terms: [Term], symbol: Symbol, power: Int, at: Values, far: Values) {
  require is_beyond(far, at, symbol, 0), power >= 0
  require every term in terms { term.power(symbol) <= power }
  claim estimate(terms, symbol, power, at, far).holds(far.of(symbol))

  x = far.of(symbol)
  if terms.last() is some(last) {
    earlier = terms[..terms.size - 1]
    estimate_holds(earlier, symbol, power, at, far)

    multiplier = last.value_without(symbol, at)
    product_splits(last.monomial.factors, symbol, at, far)
    prove last.value(far) == multiplier * x.power(last.power(symbol))
    if last.power(symbol) < power {
      lower_power_is_small(multiplier, x, last.power(symbol), power)
    }

    of_last = Estimate {
      value: last.value(far),
      leading: if last.power(symbol) == power { multiplier } else { 0 },
      error: multiplier.abs(),
      scale: x.power(power),
    }

    of_earlier = estimate(earlier, symbol, power, at, far)
    estimates_add(of_earlier, of_last, estimate(terms, symbol, power, at, far), x)
  }
}

// Second, the ratio of two estimates' values is near the ratio of their leading parts.

spec data Fraction { top: Int, bottom: Int }

// How far apart two fractions are, times both of their bottoms.
spec fn gap(a: Fraction, b: Fraction) -> Int { (a.top * b.bottom - b.top * a.bottom).abs() }

// How large x has to be.
spec fn enough(top: Estimate, bottom: Estimate, precision: Int) -> Int {
  max(
    2 * precision * (top.error * bottom.leading.abs() + bottom.error * top.leading.abs()),
    max(2 * max(top.error, bottom.error), 2 * precision * (bottom.leading.abs() + 1)),
  )
}

proof fn abs_of_product(a: Int, b: Int) { claim (a * b).abs() == a.abs() * b.abs() }

proof fn error_scales(of: Estimate, factor: Int, x: Int) {
  require of.holds(x)
  claim (of.value * factor - of.leading * of.scale * factor).abs() * x
    <= of.error * of.scale * factor.abs()
}

proof fn leading_part_sets_size(of: Estimate, x: Int) {
  require of.holds(x), x > 2 * of.error
  claim if of.leading != 0 { of.scale < 2 * of.value.abs() }
  claim of.value.abs() <= (of.leading.abs() + 1) * of.scale
}

proof fn leading_parts_cancel(top: Estimate, bottom: Estimate, x: Int, precision: Int) {
  require top.holds(x), bottom.holds(x), top.scale == bottom.scale, bottom.leading != 0
  require precision >= 1, x > enough(top, bottom, precision)
  claim (top.value * bottom.leading - top.leading * bottom.value).abs() * precision
    < bottom.value.abs()

  difference = (top.value * bottom.leading - top.leading * bottom.value).abs()
  error = top.error * bottom.leading.abs() + bottom.error * top.leading.abs()
  error_scales(top, bottom.leading, x)
  error_scales(bottom, top.leading, x)
  mul_monotonic(difference * x, error * top.scale, 2 * precision)
  mul_monotonic(2 * precision * error + 1, x, top.scale)
  leading_part_sets_size(bottom, x)
}

proof fn higher_power_wins(top: Estimate, bottom: Estimate, growth: Int, x: Int, precision: Int) {
  require top.holds(x), bottom.holds(x), top.scale == bottom.scale * growth, top.leading != 0
  require precision >= 1, growth >= x, x > enough(top, bottom, precision)
  claim top.value.abs() > precision * bottom.value.abs()

  leading_part_sets_size(top, x)
  leading_part_sets_size(bottom, x)
  mul_monotonic(2 * precision * (bottom.leading.abs() + 1), growth, bottom.scale)
}

// Third, canceling a factor from the leading parts leaves the rate just as near.

spec fn is_reduced_from(reduced: Fraction, leading: Fraction) -> Bool {
  reduced.bottom != 0
    and leading.bottom != 0
    and reduced.top * leading.bottom == leading.top * reduced.bottom
}

proof fn stays_near_in_amount(
  rate: Fraction,
  leading: Fraction,
  reduced: Fraction,
  precision: Int,
) {
  require is_reduced_from(reduced, leading), precision >= 1
  require gap(rate, leading) * precision < rate.bottom.abs()
  claim gap(rate, reduced) * precision < (rate.bottom * reduced.bottom).abs()

  (before, after) = (gap(rate, leading), gap(rate, reduced))
  multiply_both_sides(after * leading.bottom.abs(), before * reduced.bottom.abs(), precision)
  mul_monotonic(before * precision + 1, rate.bottom.abs(), reduced.bottom.abs())
  mul_monotonic(1, leading.bottom.abs(), after * precision)
}

proof fn stays_near_in_part(rate: Fraction, leading: Fraction, reduced: Fraction, precision: Int) {
  require is_reduced_from(reduced, leading), precision >= 1
  require gap(rate, leading) * precision < (leading.top * rate.bottom).abs()
  claim gap(rate, reduced) * precision < (reduced.top * rate.bottom).abs()

  (before, after) = (gap(rate, leading), gap(rate, reduced))
  multiply_both_sides(after * leading.bottom.abs(), before * reduced.bottom.abs(), precision)
  mul_monotonic(before * precision + 1, (leading.top * rate.bottom).abs(), reduced.bottom.abs())
  multiply_both_sides(reduced.top * leading.bottom, leading.top * reduced.bottom, rate.bottom)
  abs_of_product(reduced.top * rate.bottom, leading.bottom)
}

// Last, those three together.

spec fn Ratio.fraction(self, at: Values) -> Fraction {
  Fraction { top: @numerator.value(at), bottom: @denominator.value(at) }
}

// Estimates of the numerator and the denominator.
spec fn estimates(law: Ratio, substance: Symbol, at: Values, far: Values) -> (Estimate, Estimate) {
  power = law.denominator.degree(substance)
  (
    estimate(law.numerator.terms, substance, max(law.numerator.degree(substance), power), at, far),
    estimate(law.denominator.terms, substance, power, at, far),
  )
}

spec fn threshold_for(law: Ratio, substance: Symbol, precision: Int, at: Values) -> Int {
  (top, bottom) = estimates(law, substance, at, at)
  enough(top, bottom, precision)
}

proof fn near_beyond_threshold(
  law: Ratio,
  limit: Limit,
  substance: Symbol,
  precision: Int,
  at: Values,
  far: Values,
) {
  require is_ratio_of_highest_terms(limit, law, substance)
  require keeps_highest_terms(law, limit, substance, at), precision >= 1
  require is_beyond(far, at, substance, threshold_for(law, substance, precision, at))
  claim is_near(law, limit, precision, at, far)

  power = law.denominator.degree(substance)
  excess = max(law.numerator.degree(substance) - power, 0)
  x = far.of(substance)
  growth = x.power(excess)
  (top, bottom) = estimates(law, substance, at, far)

  // The numerator is estimated at the higher of the two sides' powers.
  estimate_holds(law.numerator.terms, substance, power + excess, at, far)

  // The denominator is estimated at its own.
  estimate_holds(law.denominator.terms, substance, power, at, far)

  // Then it's raised to the numerator's scale.
  power_of_sum(x, power, excess)
  error_scales(bottom, growth, x)
  raised = Estimate { ..bottom, value: bottom.value * growth, scale: bottom.scale * growth }
  leading_parts_cancel(top, raised, x, precision)

  leading = Fraction { top: top.leading * growth, bottom: bottom.leading }
  if limit is :finite(ratio) {
    prove growth == 1
    prove if law.numerator.degree(substance) < power { top.leading == 0 }
    prove limit.ratio().equals(top.leading, bottom.leading, at)
    stays_near_in_amount(law.fraction(far), leading, ratio.fraction(at), precision)
  } else {
    multiplier_stays(law.numerator.terms, substance, power + excess, at, far)
    prove limit.ratio().equals(leading.top, leading.bottom, far)
    mul_monotonic(1, top.leading.abs(), raised.value.abs())
    stays_near_in_part(law.fraction(far), leading, limit.ratio().fraction(far), precision)
    higher_power_wins(top, bottom, growth, x, precision)
  }
}

proof fn highest_terms_give_limit(law: Ratio, limit: Limit, substance: Symbol, at: Values) {
  require is_ratio_of_highest_terms(limit, law, substance)
  require keeps_highest_terms(law, limit, substance, at)
  claim tends_to(law, limit, substance, at)

  prove every precision: Large {
    if precision.number >= 1 {
      any threshold: Large { stays_near(law, limit, substance, at, precision, threshold) }
    }
  } by {
    threshold = Large { number: threshold_for(law, substance, precision.number, at) }
    prove every far: Values {
      if is_beyond(far, at, substance, threshold.number) {
        is_near(law, limit, precision.number, at, far)
      }
    } by {
      near_beyond_threshold(law, limit, substance, precision.number, at, far)
    }
  }
}
