// Rebuilds a polynomial from its images, by Zippel's method.
//
// First it finds which terms there are, by adding one symbol at a time, and then it finds their
// coefficients. The work goes by the terms that the polynomial has, and not by those that it might.
import big { Integer }
import ../budget { Budget, TooLarge }
import ./image { Image, Point }
import ./modular { Dice, Residue, product_steps }
import ../monomial { Monomial, Symbol }
import ../polynomial { Polynomial, Term }
import ./power_sums

// Gives what `image.series` would for the unknown polynomial, or none at an unlucky point.
type Source = fn(Point, Set<Symbol>, Size) -> List<Image>? fails TooLarge

// A term without its coefficient: the kept symbol's power, and those of the others so far. Lists of
// these are in the order of that power.
data Shape { power: Size, others: Monomial }

// `degrees` has a bound on the power of each symbol, including the one that the images keep. Bad
// luck nearly always gives none, but it can give a wrong answer, so the caller has to check.
internal fn rebuild(
  kept: Symbol,
  degrees: Map<Symbol, Size>,
  edit dice: Dice,
  series: Source,
) -> Polynomial? {
  symbols = degrees.keys()
  shapes = try find_shapes(kept, degrees, Point.draw(symbols, edit dice), series)
  moving = Set.of(symbols.filter(symbol => symbol != kept))
  budget.need_room(shapes.sum(shape => 100 + 8 * (shape.power + shape.others.factors.size)))
  var terms = shapes.map(shape => Term {
    coefficient: Integer.from_int(0),
    monomial: times_power(shape.others, kept, shape.power),
  })

  // Each prime gives the coefficients one more digit, until all of the new digits are zero.
  var place_value = Integer.from_int(1)
  loop {
    point = Point.draw(symbols, edit dice)
    field = point.field
    residues = try coefficients(shapes, point, moving, series)
    scale = try field.reciprocal(field.residue_of(place_value))
    limbs = terms.size * place_value.magnitude.limbs.size
    budget.need_room(8 * limbs)
    Budget.spend(150 * terms.size + 5 * limbs)

    var is_settled = true
    for at, edit term in terms {
      digit = field.times(field.minus(residues[at], field.residue_of(term.coefficient)), scale)
      term.coefficient = term.coefficient.add(place_value.mul_int(field.number_of(digit)))
      if digit != 0 { is_settled = false }
    }

    if is_settled { return Polynomial.of(terms) }
    place_value = place_value.mul_int(Int(field.prime))
  }
}

fn find_shapes(
  kept: Symbol,
  degrees: Map<Symbol, Size>,
  point: Point,
  series: Source,
) -> List<Shape>? {
  kept_degree = degrees.get(kept) else panic("each symbol has a degree")
  var shapes = List.filled_by(kept_degree + 1, power => Shape { power, others: Monomial.one() })
  var added = Set<Symbol>()
  for symbol, degree in degrees {
    if symbol == kept { continue }
    shapes = try with_symbol(shapes, symbol, degree, point, added, series)
    added.add(symbol)
  }

  shapes
}

// Each shape's coefficient is a polynomial in `symbol`. Its values at the powers of one number show
// which powers of the symbol it has.
fn with_symbol(
  shapes: [Shape],
  symbol: Symbol,
  degree: Size,
  point: Point,
  added: Set<Symbol>,
  series: Source,
) -> List<Shape>? {
  (field, base) = (point.field, point.of(symbol))
  var trials = List<List<Residue>>(), shifted = point
  var longer = List<Shape>(), bytes = 0, at = 0
  while at < shapes.size {
    exponents = power_sums.exponents(base, degree, trials.map(trial => trial[at]), field) else {
      // Short of bad luck, this many trials are enough even if every power is there.
      if trials.size > 2 * (degree + 1) { return none }
      bytes += 8 * shapes.size
      budget.need_room(bytes)
      shifted.values[symbol] = field.power(base, trials.size + 1)
      trials.push(try coefficients(shapes, shifted, added, series))
      continue
    }

    for exponent in exponents {
      others = times_power(shapes[at].others, symbol, exponent)
      bytes += 50 + 8 * others.factors.size
      budget.need_room(bytes)
      longer.push(Shape { power: shapes[at].power, others })
    }

    at += 1
  }

  longer
}

fn times_power(monomial: Monomial, symbol: Symbol, exponent: Size) -> Monomial {
  Budget.spend(100 + 3 * (monomial.factors.size + exponent))
  monomial.times(Monomial.of(List.filled(exponent, symbol)))
}

// Each shape's coefficient, where the symbols that aren't `moving` have the point's values.
fn coefficients(
  shapes: [Shape],
  point: Point,
  moving: Set<Symbol>,
  series: Source,
) -> List<Residue>? {
  Budget.spend(100 * shapes.size)
  groups = shapes.chunks_by(shape => shape.power).list()
  images = try series(point, moving, (groups.map(group => group.size).max() else 0) + 1)
  var found = List<Residue>()
  for group in groups {
    ratios = group.map(shape => point.product(shape.others, _ => true))
    sums = images[..=group.size].map(each => each.get(group[0].power) else 0)
    found.append(try power_sums.amounts(ratios, sums, point.field))
  }

  found
}
