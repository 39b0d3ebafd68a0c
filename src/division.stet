// Long division of polynomials.
import big { Integer }
import sorted { SortedMap }
import ./budget { Budget }
import ./monomial { Monomial, Values }
import ./polynomial { Polynomial, Term }

// Returns none unless `divisor` divides `dividend` with nothing left over.
pub fn quotient(dividend: Polynomial, divisor: Polynomial) -> Polynomial? {
  leading = try divisor.terms.last()

  // The remainder and the quotient can grow far past the dividend, if the division isn't exact.
  var bytes = dividend.bytes()
  budget.need_room(bytes)
  Budget.spend(bytes)

  var remainder = SortedMap<Monomial, Integer>.new(), found = List<Term>()
  for term in dividend.terms { _ = remainder.put(term.monomial, term.coefficient) }

  while remainder.pop_last() is some(highest) {
    if highest.value.is_zero() { continue }
    next = try Term { coefficient: highest.value, monomial: highest.key }.over(leading)
    for term in divisor.terms[..divisor.terms.size - 1] {
      Budget.spend(200 + 14 * (term.words() + next.words()) + term.limbs() * next.limbs() / 4)
      product = term.times(next)
      edit left = remainder.get_or_insert(product.monomial, Integer.from_int(0))
      if product.limbs() > left.magnitude.limbs.size { bytes += product.bytes() }
      left = left.sub(product.coefficient)
      budget.need_room(bytes)
    }

    bytes += next.bytes()
    budget.need_room(bytes)
    found.push(next)
  }

  Polynomial.of(found)
}

// Divides by a known factor, and multiplies back to be sure that nothing was lost.
pub fn cancel(take dividend: Polynomial, factor: Polynomial) -> Polynomial {
  claim if succeeds {
    every at: Values {
      result.value(at) * factor.value(at) == (old dividend).value(at)
    }
  }

  if factor == Polynomial.number(1) { return dividend }

  rest = quotient(dividend, factor) else panic("it isn't a factor")
  if rest.times(factor) != dividend { panic("the quotient is wrong") }
  rest
}
