// A polynomial's image is what's left of it once numbers are put in for all of its symbols but one,
// modulo a prime. Images are short, and their coefficients never grow, so they're quick to work on.
import ../budget { Budget }
import ./modular { Dice, Field, Residue, product_steps }
import ../monomial { Monomial, Symbol }
import ../polynomial { Polynomial, Term }

// A prime, and the number that's put in for each symbol.
internal data Point { field: Field, values: Map<Symbol, Residue> }

internal fn Point.draw(symbols: [Symbol], edit dice: Dice) -> Point {
  field = dice.field()
  Point { field, values: Map.of(symbols, symbol => (symbol, dice.residue(field))) }
}

internal fn Point.of(self, symbol: Symbol) -> Residue {
  @values.get(symbol) else panic("each symbol has a value")
}

// The product of the monomial's chosen factors.
internal fn Point.product(self, monomial: Monomial, is_chosen: fn(Symbol) -> Bool) -> Residue {
  var product: Residue = 1
  for run in monomial.factors.chunks_by(symbol => symbol) {
    Budget.spend(3 * product_steps + run.size)
    if is_chosen(run[0]) {
      product = @field.times(product, @field.power(@of(run[0]), run.size))
    }
  }

  product
}

fn Point.value_without(self, term: Term, kept: Symbol) -> Residue {
  Budget.spend(40 + 2 * term.limbs())
  @field.times(
    @field.residue_of(term.coefficient),
    @product(term.monomial, symbol => symbol != kept),
  )
}

// The coefficients, from the lowest power up. The last isn't zero.
internal type Image = List<Residue>

internal fn at(point: Point, polynomial: Polynomial, kept: Symbol) -> Image {
  Budget.spend(polynomial.words())
  var coefficients = List<Residue>.filled(polynomial.degree(kept) + 1, 0)
  for term in polynomial.terms {
    edit total = coefficients[term.monomial.power_of(kept)]
    total = point.field.plus(total, point.value_without(term, kept))
  }

  trim(edit coefficients)
  coefficients
}

// Images at `count` points. The first is `point`, and from each to the next, every `moving` symbol
// is multiplied by its first value. That takes only one product for each term.
internal fn series(
  point: Point,
  polynomial: Polynomial,
  kept: Symbol,
  moving: Set<Symbol>,
  count: Size,
) -> List<Image> {
  size = polynomial.degree(kept) + 1
  budget.need_room(count * (40 + 8 * size))
  Budget.spend(polynomial.words() + count * (50 + size + product_steps * polynomial.terms.size))
  var terms = polynomial.terms.map(term => MovingTerm {
    power: term.monomial.power_of(kept),
    value: point.value_without(term, kept),
    ratio: point.product(term.monomial, symbol => moving.has(symbol)),
  })

  List.filled_by(count, _ => {
    var coefficients = List<Residue>.filled(size, 0)
    for edit term in terms {
      coefficients[term.power] = point.field.plus(coefficients[term.power], term.value)
      term.value = point.field.times(term.value, term.ratio)
    }

    trim(edit coefficients)
    coefficients
  })
}

data MovingTerm { power: Size, value: Residue, ratio: Residue }

// Euclid's algorithm. Any multiple of the result would do as well.
internal fn common_factor(take a: Image, take b: Image, field: Field) -> Image {
  var dividend = a, divisor = b
  while not divisor.is_empty() {
    _ = divide(edit dividend, divisor, field)
    swap(edit dividend, edit divisor)
  }

  dividend
}

// Returns the quotient, and leaves the remainder in `dividend`.
internal fn divide(edit dividend: Image, divisor: Image, field: Field) -> Image {
  scale = field.reciprocal(divisor[divisor.size - 1]) else panic("an image doesn't end with zero")
  var quotient = List<Residue>.filled(max(dividend.size - divisor.size + 1, 0), 0)
  while dividend.size >= divisor.size {
    Budget.spend(product_steps * (divisor.size + 1))
    shift = dividend.size - divisor.size
    quotient[shift] = field.times(dividend[dividend.size - 1], scale)
    for power, coefficient in divisor {
      edit left = dividend[shift + power]
      left = field.minus(left, field.times(quotient[shift], coefficient))
    }

    trim(edit dividend)
  }

  quotient
}

fn trim(edit coefficients: Image) {
  while coefficients.last() == 0 { _ = coefficients.pop() }
}
