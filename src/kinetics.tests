import ./budget { Allowance }
import ./samples { Sample, SampleTerm, polynomial_of, ratio, symbol }

// The varied substance is symbol 0 in these tests.
const varied = 0

// Like a law's denominator, it has no negative term. It has only the other symbols, and may be
// zero.
fn denominator_in_others(sample: Sample) -> Polynomial {
  polynomial_of(sample.map(term => SampleTerm {
    ..term,
    coefficient: max(term.coefficient, 0),
    x: 0,
  }))
}

test "a rate that's made from kcat and Km gives them back" (
  kcat_above: Sample,
  kcat_below: Sample,
  km_above: Sample,
  km_below: Sample,
) {
  a = polynomial_of(kcat_above.map(term => SampleTerm { ..term, x: 0 }))
  (b, c, d) = (
    denominator_in_others(kcat_below),
    denominator_in_others(km_above),
    denominator_in_others(km_below),
  )
  if b.is_zero() or d.is_zero() { return }

  // This is (a / b) [S] / (c / d + [S]).
  s = symbol(varied)
  rate = lowest_terms(a.times(d).times(s), b.times(c.plus(d.times(s))))
  if a.is_zero() or c.is_zero() {
    expect constants(rate, varied) is none
    return
  }

  expect constants(rate, varied) == Constants {
    kcat: lowest_terms(a, b),
    km: lowest_terms(c, d),
    kcat_over_km: lowest_terms(a.times(d), b.times(c)),
  }
}

// Adds up the concentration's powers that are set in `bits`, each with its own constant.
fn with_powers(bits: Int, first_constant: Symbol) -> Polynomial {
  powers = [0, 1, 2].filter(power => (bits >> power) % 2 == 1)
  Polynomial.sum(powers.map(power => {
    symbol(first_constant + power).times(Polynomial.power(varied, power))
  }))
}

test "only the first power over the two lowest has constants" {
  (above, below) = (each(0..8), each(1..8))
  rate = ratio(with_powers(above, 1), with_powers(below, 4))
  expect (constants(rate, varied) is not none) == (above == 0b010 and below == 0b011)
}

test "only a first power that's added to the denominator is a linear inhibitor's" {
  // Here symbol 0 is the inhibitor. It's in just one of the two ratios.
  (above, below) = (each(1..8), each(1..8))
  affected = lowest_terms(with_powers(above, 1), with_powers(below, 4))
  plain = ratio(symbol(7), symbol(8))

  // A power that both sides share cancels.
  lowest = [1, 2].first_where(bit => above == bit and below == 3 * bit)
  constant = lowest.map(bit => ratio(symbol(3 + bit), symbol(4 + bit)))
  expect inhibition(Constants { kcat: plain, km: plain, kcat_over_km: affected }, 0)
    == constant.map(kic => Inhibition { kic, kiu: none })
  expect inhibition(Constants { kcat: affected, km: plain, kcat_over_km: plain }, 0)
    == constant.map(kiu => Inhibition { kic: none, kiu })
}

test "finding the constants is counted, and holds nothing afterward" {
  rate = ratio(with_powers(0b010, 1), with_powers(0b011, 4))
  var allowance = Allowance {}
  with Budget = edit allowance { expect constants(rate, varied) is not none }

  expect allowance.bytes == Allowance {}.bytes
  with Budget = Allowance { bytes: 0 } { expect constants(rate, varied) fails :memory }
  with Budget = Allowance { steps: 0 } { expect constants(rate, varied) fails :work }
}

test "finding an inhibitor's constants is counted, and holds nothing afterward" {
  inhibited = ratio(symbol(1), with_powers(0b011, 4))
  found = Constants { kcat: inhibited, km: ratio(symbol(2), symbol(3)), kcat_over_km: inhibited }
  var allowance = Allowance {}
  with Budget = edit allowance { expect inhibition(found, 0) is not none }

  expect allowance.bytes == Allowance {}.bytes
  with Budget = Allowance { bytes: 0 } { expect inhibition(found, 0) fails :memory }
  with Budget = Allowance { steps: 0 } { expect inhibition(found, 0) fails :work }
}
