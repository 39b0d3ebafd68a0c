// Finds the greatest common divisor of polynomials. `greatest` is the only way into this folder.
//
// Euclid's algorithm won't do for the polynomials themselves, since its remainders can be vastly
// longer than they are. It's only run on their images, and the factor is rebuilt from the results.
// That gives a guess, which this file checks by exact division. The other files do the steps:
//
// - image.stet puts in numbers for all symbols but one, and finds two images' common factor.
// - interpolation.stet rebuilds a polynomial from a series of such images.
// - power_sums.stet solves the equations that rebuilding leads to.
// - modular.stet has the arithmetic modulo a prime, which all of them use.
import random { Rng }
import ../budget { Budget }
import ../division
import ./image { Image, Point }
import ./interpolation
import ./modular { Dice, Field }
import ../monomial { Symbol }
import ../polynomial { Polynomial, common_term }

// The result's highest term is positive. At least one of the polynomials mustn't be zero.
pub fn greatest(polynomials: [Polynomial]) -> Polynomial {
  // The search keeps a sorted copy, and may go on to keep another, in pieces.
  held = 2 * polynomials.sum(each => each.bytes())
  Budget.hold(held)
  Budget.spend(held / 4)

  // Numbers and single symbols are the easy part. For the rest, the shortest go first, since the
  // factor often comes down to 1 before the long ones are reached.
  nonzero = polynomials.filter(each => not each.is_zero()).sorted_by(each => each.terms.size)
  term = common_term(nonzero.map(each => common_term(each.terms)))

  var factor = without_common_term(nonzero[0])
  for other in nonzero[1..] {
    if factor.terms.size == 1 { break }
    factor = greatest_of_two(factor, without_common_term(other))
  }

  Budget.release(held)
  factor.times(Polynomial.of_term(term))
}

// Also makes the highest term positive.
fn without_common_term(whole: Polynomial) -> Polynomial {
  rest = whole.without_factor(common_term(whole.terms))
  if rest.terms[rest.terms.size - 1].coefficient.negative { rest.negated() } else { rest }
}

// Both polynomials come from `without_common_term`.
fn greatest_of_two(a: Polynomial, b: Polynomial) -> Polynomial {
  if division.quotient(b, a) is not none { return a }

  (in_a, in_b) = (a.symbols(), b.symbols())
  unshared = in_a.union(in_b).difference(in_a.intersection(in_b))
  if not unshared.is_empty() { return greatest_free_of(a, b, unshared) }

  var dice = dice_for(a, b)
  greatest_by_images(a, b, in_a.keys(), edit dice)
}

// Both polynomials have just these symbols. Bad luck only leads to another try.
fn greatest_by_images(
  a: Polynomial,
  b: Polynomial,
  symbols: [Symbol],
  edit dice: Dice,
) -> Polynomial {
  loop {
    point = Point.draw(symbols, edit dice)
    var bounds = Map<Symbol, Size>()
    for symbol in symbols {
      bound = degree_bound(a, b, symbol, point)
      if bound == 0 { return greatest_free_of(a, b, Set.of([symbol])) }
      bounds[symbol] = bound
    }

    // A common factor that reaches the bound leaves no other that has the symbol.
    (symbol, factor) = likely_factor(a, b, bounds, edit dice) else continue
    held = factor.hold()
    is_right = bounds.get(symbol) == factor.degree(symbol)
      and division.quotient(a, factor) is not none
      and division.quotient(b, factor) is not none
    Budget.release(held)

    if is_right {
      return greatest_free_of(a, b, Set.of([symbol])).times(factor)
    }
  }
}

// A quick bound on the power of `symbol` in the common factor. The images' own common factor has at
// least that degree. An unlucky point can only make the bound too high, which costs time and can't
// change an answer.
fn degree_bound(a: Polynomial, b: Polynomial, symbol: Symbol, point: Point) -> Size {
  first = image.at(point, a, symbol)

  // If a highest power vanished, the common factor's may have too.
  if first.size <= a.degree(symbol) { return min(a.degree(symbol), b.degree(symbol)) }

  image.common_factor(first, image.at(point, b, symbol), point.field).size - 1
}

// Any fixed prime or value would be unlucky for a mechanism that has it as a constant. So they're
// drawn from a seed that changes with every coefficient, though it's the same in every run.
fn dice_for(a: Polynomial, b: Polynomial) -> Dice {
  Dice { rng: stirred(stirred(random.new(0), a), b) }
}

fn stirred(start: Rng, whole: Polynomial) -> Rng {
  var rng = start
  for term in whole.terms {
    Budget.spend(5 * term.limbs())
    for limb in term.coefficient.magnitude.limbs { rng = random.new(rng.next() ^ limb) }
  }

  rng
}

// The greatest common factor that has none of `symbols`. It has to divide whatever each product of
// them is multiplied by.
fn greatest_free_of(a: Polynomial, b: Polynomial, symbols: Set<Symbol>) -> Polynomial {
  from_a = a.collect(symbol => symbols.has(symbol)).values()
  from_b = b.collect(symbol => symbols.has(symbol)).values()
  greatest(from_a + from_b)
}

// The product of the factors that do have `symbol`.
fn factors_with(whole: Polynomial, symbol: Symbol) -> Polynomial {
  free = greatest(whole.collect(other => other == symbol).values())
  without_common_term(division.cancel(whole, free))
}

// Chooses a symbol, and guesses the product of the common factors that have it. Even a wrong guess
// has no factor that's free of the symbol.
fn likely_factor(
  a: Polynomial,
  b: Polynomial,
  bounds: Map<Symbol, Size>,
  edit dice: Dice,
) -> (Symbol, Polynomial)? {
  if b.terms.size < a.terms.size { return likely_factor(b, a, bounds, edit dice) }

  // If either has no more of a symbol than they share, then all of its factors with it are shared.
  for symbol, bound in bounds {
    if bound == a.degree(symbol) { return (symbol, factors_with(a, symbol)) }
    if bound == b.degree(symbol) { return (symbol, factors_with(b, symbol)) }
  }

  kept = bounds.keys().min_by(symbol => interpolation_cost(a, symbol))
    else panic("without symbols both are 1, and 1 divides 1")
  whole = factors_with(a, kept)
  held = whole.hold()
  factor = interpolated_factor(whole, b, kept, bounds, edit dice)
  Budget.release(held)
  (kept, try factor)
}

// Roughly how the work of interpolating compares, if the images keep this symbol. What's rebuilt
// grows with the multiplier of its highest power, and the work on each image with that power.
fn interpolation_cost(whole: Polynomial, kept: Symbol) -> F64 {
  degree = whole.degree(kept)
  F64(whole.coefficient(kept, degree).terms.size)
    * (F64(whole.terms.size) / F64(degree) + F64(degree))
}

// Every factor of `whole` has the kept symbol. Of the part that it shares with `other` and the part
// that it doesn't, this rebuilds the one with the lower powers, which is usually the shorter.
fn interpolated_factor(
  whole: Polynomial,
  other: Polynomial,
  kept: Symbol,
  bounds: Map<Symbol, Size>,
  edit dice: Dice,
) -> Polynomial? {
  degrees = Map.of(bounds.keys(), symbol => (symbol, whole.degree(symbol)))
  split = Split {
    whole_degree: degrees.get(kept) else panic("each symbol has a degree"),
    shared_degree: bounds.get(kept) else panic("each symbol has a bound"),
    wants_unshared: 2 * bounds.values().sum() > degrees.values().sum(),
  }

  scaled = try interpolation.rebuild(kept, degrees, edit dice, (point, moving, count) => {
    others = image.series(point, other, kept, moving, count)
    split.parts_of(image.series(point, whole, kept, moving, count), others, point.field)
  })

  if scaled.is_zero() { return none }
  part = factors_with(scaled, kept)
  if split.wants_unshared { division.quotient(whole, part) } else { part }
}

// How a polynomial should split into the part that it shares and the rest, and which is wanted. The
// degrees are those of the kept symbol.
data Split { whole_degree: Size, shared_degree: Size, wants_unshared: Bool }

// Turns images of the whole into those of the wanted part, given the other polynomial's at the same
// points. Returns none if a degree is wrong, which shows that a point was unlucky.
fn Split.parts_of(self, take images: List<Image>, others: [Image], field: Field) -> List<Image>? {
  for at, edit part in images {
    if part.size - 1 != @whole_degree { return none }
    leading = part[part.size - 1]
    shared = image.common_factor(part, others[at], field)
    if shared.size - 1 != @shared_degree { return none }

    // Images only give a part up to a multiple. It's scaled to lead as the whole does, which
    // multiplies it by a polynomial that's free of the kept symbol.
    part = if @wants_unshared { image.divide(edit part, shared, field) } else { shared }
    scale = field.times(leading, try field.reciprocal(part[part.size - 1]))
    for edit coefficient in part { coefficient = field.times(coefficient, scale) }
  }

  images
}
