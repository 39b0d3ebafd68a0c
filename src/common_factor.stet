// Finds the greatest common divisor of polynomials.
import random { Rng }
import ./budget { Budget }
import ./division
import ./image { Point }
import ./modular { Dice }
import ./monomial { Symbol }
import ./polynomial { Polynomial, common_term }
import ./shared_degree

// The result's highest term is positive. At least one of the polynomials mustn't be zero.
pub fn greatest(polynomials: [Polynomial]) -> Polynomial {
  // The search keeps a sorted copy, and may go on to keep another, in pieces.
  held = 2 * polynomials.sum(each => each.bytes())
  Budget.hold(held)
  Budget.spend(held / 4)

  // Numbers and single symbols are the easy part. For the rest, the shortest go first, since the
  // factor often comes down to 1 before the long ones are reached.
  nonzero = polynomials.filter(each => not each.is_zero()).sorted_by(each => each.terms.size)
  term = common_term(nonzero.map(each => common_term(each.terms)))

  var factor = without_common_term(nonzero[0])
  for other in nonzero[1..] {
    if factor.terms.size == 1 { break }
    factor = greatest_of_two(factor, without_common_term(other))
  }

  Budget.release(held)
  factor.times(Polynomial.of_term(term))
}

// Also makes the highest term positive.
fn without_common_term(whole: Polynomial) -> Polynomial {
  rest = whole.without_factor(common_term(whole.terms))
  if rest.terms[rest.terms.size - 1].coefficient.negative { rest.negated() } else { rest }
}

// Both polynomials come from `without_common_term`.
fn greatest_of_two(a: Polynomial, b: Polynomial) -> Polynomial {
  if division.quotient(b, a) is not none { return a }

  (in_a, in_b) = (a.symbols(), b.symbols())
  unshared = in_a.union(in_b).difference(in_a.intersection(in_b))
  if not unshared.is_empty() { return greatest_free_of(a, b, unshared) }

  var dice = dice_for(a, b)
  point = Point.draw(in_a.keys(), edit dice)

  // Euclid's algorithm is slow on long polynomials, so it's the last resort. It's given the symbol
  // whose power has the least way to come down.
  var candidates = List<(Int, Symbol)>()
  for symbol in in_a {
    bound = shared_degree.upper_bound(a, b, symbol, point)
    if bound == 0 { return greatest_free_of(a, b, Set.of([symbol])) }
    candidates.push((min(a.degree(symbol), b.degree(symbol)) - bound, symbol))
  }

  (_, symbol) = candidates.min() else panic("without symbols both are 1, and 1 divides 1")
  greatest_free_of(a, b, Set.of([symbol])).times(euclid(a, b, symbol))
}

// Any fixed prime or value would be unlucky for a mechanism that has it as a constant. So they're
// drawn from a seed that changes with every coefficient, though it's the same in every run.
fn dice_for(a: Polynomial, b: Polynomial) -> Dice {
  Dice { rng: stirred(stirred(random.new(0), a), b) }
}

fn stirred(start: Rng, whole: Polynomial) -> Rng {
  var rng = start
  for term in whole.terms {
    Budget.spend(5 * term.limbs())
    for limb in term.coefficient.magnitude.limbs { rng = random.new(rng.next() ^ limb) }
  }

  rng
}

// The greatest common factor that has none of `symbols`. It has to divide whatever each product of
// them is multiplied by.
fn greatest_free_of(a: Polynomial, b: Polynomial, symbols: Set<Symbol>) -> Polynomial {
  from_a = a.collect(symbol => symbols.has(symbol)).values()
  from_b = b.collect(symbol => symbols.has(symbol)).values()
  greatest(from_a + from_b)
}

// The product of the common factors that do have `symbol`.
fn euclid(a: Polynomial, b: Polynomial, symbol: Symbol) -> Polynomial {
  var dividend = a, divisor = b
  if dividend.degree(symbol) < divisor.degree(symbol) { swap(edit dividend, edit divisor) }

  loop {
    held = dividend.hold() + divisor.hold()
    content = greatest(divisor.collect(other => other == symbol).values())
    divisor = division.cancel(divisor, content)
    is_factor = division.quotient(dividend, divisor) is not none
    Budget.release(held)

    if is_factor { return without_common_term(divisor) }
    dividend = scaled_remainder(dividend, divisor, symbol)
    swap(edit dividend, edit divisor)
  }
}

// The remainder of a division in `symbol`, times whatever it takes to avoid fractions.
fn scaled_remainder(take dividend: Polynomial, divisor: Polynomial, symbol: Symbol) -> Polynomial {
  degree = divisor.degree(symbol)
  leading = divisor.coefficient(symbol, degree)

  var rest = dividend
  while not rest.is_zero() and rest.degree(symbol) >= degree {
    highest = rest.degree(symbol)
    multiplier = rest.coefficient(symbol, highest).times(Polynomial.power(symbol, highest - degree))
    rest = rest.times(leading).minus(divisor.times(multiplier))
  }

  rest
}
