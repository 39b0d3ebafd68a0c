// A quick bound on the power of a symbol in two polynomials' common factor.
//
// Putting in numbers for the other symbols, modulo a prime, leaves two polynomials in one symbol,
// whose common factor Euclid's algorithm finds at once. That has at least the true factor's degree.
// Unlucky numbers can only make the bound too high, which costs time and can't change an answer.
import big { Integer }
import random
import ./budget { Budget }
import ./monomial { Symbol }
import ./polynomial { Polynomial }

const prime = 2_147_483_647
type Residue = Int where 0 <= it < prime

// The coefficients, from the lowest power up. The last isn't zero.
type Image = List<Residue>

pub fn upper_bound(a: Polynomial, b: Polynomial, symbol: Symbol) -> Int {
  var first = image(a, symbol), second = image(b, symbol)

  // If a highest power vanished, the common factor's may have too.
  if first.size <= a.degree(symbol) { return min(a.degree(symbol), b.degree(symbol)) }

  while not second.is_empty() {
    reduce(edit first, second)
    swap(edit first, edit second)
  }

  first.size - 1
}

fn image(polynomial: Polynomial, kept: Symbol) -> Image {
  Budget.spend(3 * polynomial.bytes())
  var coefficients = List<Residue>.filled(polynomial.degree(kept) + 1, 0)
  for term in polynomial.terms {
    var value = residue_of(term.coefficient)
    for symbol in term.monomial.factors {
      if symbol != kept { value = value * stand_in(symbol) % prime }
    }

    edit total = coefficients[term.monomial.power_of(kept)]
    total = (total + value) % prime
  }

  trim(edit coefficients)
  coefficients
}

// The number that's put in for a symbol. It's the same in every run.
fn stand_in(symbol: Symbol) -> Residue {
  var rng = random.new(u64(symbol))
  rng.below(prime)
}

fn residue_of(number: Integer) -> Residue {
  division = number.div_rem_floor(Integer.from_int(prime)) else panic("the prime isn't zero")
  division.remainder.to_int() else panic("a remainder is less than the prime")
}

// Leaves a multiple of the remainder of `dividend` by `divisor`.
fn reduce(edit dividend: Image, divisor: Image) {
  while dividend.size >= divisor.size {
    Budget.spend(3 * dividend.size / 2)
    shift = dividend.size - divisor.size
    top = dividend[dividend.size - 1]
    for power, edit coefficient in dividend {
      subtracted = if power >= shift { top * divisor[power - shift] } else { 0 }
      coefficient = (coefficient * divisor[divisor.size - 1] - subtracted).floor_mod(prime)
    }

    trim(edit dividend)
  }
}

fn trim(edit coefficients: Image) {
  while coefficients.last() == 0 { _ = coefficients.pop() }
}
