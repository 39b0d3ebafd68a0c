// A quick bound on the power of a symbol in two polynomials' common factor.
//
// Their images are polynomials in that one symbol, whose common factor Euclid's algorithm finds at
// once. That has at least the true factor's degree. An unlucky point can only make the bound too
// high, which costs time and can't change an answer.
import ./image { Point }
import ./monomial { Symbol }
import ./polynomial { Polynomial }

pub fn upper_bound(a: Polynomial, b: Polynomial, symbol: Symbol, point: Point) -> Size {
  first = image.at(point, a, symbol)

  // If a highest power vanished, the common factor's may have too.
  if first.size <= a.degree(symbol) { return min(a.degree(symbol), b.degree(symbol)) }

  image.common_factor(first, image.at(point, b, symbol), point.field).size - 1
}
