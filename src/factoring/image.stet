// A polynomial's image is what's left of it once numbers are put in for all of its symbols but one,
// modulo a prime. Images are short, and their coefficients never grow, so they're quick to work on.
import ../budget { Budget }
import ./modular { Dice, Field, Residue, product_steps }
import ../monomial { Monomial, Symbol }
import ../polynomial { Polynomial, Term }

// A prime, and the number that's put in for each symbol.
internal data Point { field: Field, values: Map<Symbol, Residue> }

internal fn Point.draw(symbols: [Symbol], edit dice: Dice) -> Point {
  field = dice.field()
  Point { field, values: Map.of(symbols, symbol => (symbol, dice.residue(field))) }
}

internal fn Point.of(self, symbol: Symbol) -> Residue {
  @values.get(symbol) else panic("each symbol has a value")
}

// The product of the monomial's chosen factors.
internal fn Point.product(self, monomial: Monomial, is_chosen: fn(Symbol) -> Bool) -> Residue {
  var product: Residue = 1
  for run in monomial.factors.chunks_by(symbol => symbol) {
    Budget.spend(3 * product_steps + run.size)
    if is_chosen(run[0]) {
      product = @field.times(product, @field.power(@of(run[0]), run.size))
    }
  }

  product
}

// What's left of one term: `value` times this power of the kept symbol.
data TermImage { power: Size, value: Residue }

fn Point.image_of(self, term: Term, kept: Symbol) -> TermImage {
  Budget.spend(40 + 2 * term.limbs())
  TermImage {
    power: term.monomial.power_of(kept),
    value: @field.times(
      @field.residue_of(term.coefficient),
      @product(term.monomial, symbol => symbol != kept),
    ),
  }
}

// The coefficients, from the lowest power up. The last isn't zero.
internal type Image = List<Residue>

internal fn at(point: Point, polynomial: Polynomial, kept: Symbol) -> Image {
  Budget.spend(polynomial.words())
  sum_of(polynomial.terms.size, polynomial.degree(kept) + 1, point.field, index => {
    point.image_of(polynomial.terms[index], kept)
  })
}

// Images at `count` points. The first is `point`, and from each to the next, every `moving` symbol
// is multiplied by its first value. That takes only one product for each term.
internal fn series(
  point: Point,
  polynomial: Polynomial,
  kept: Symbol,
  moving: Set<Symbol>,
  count: Size,
) -> List<Image> {
  size = polynomial.degree(kept) + 1
  budget.need_room(count * (40 + 8 * size))
  Budget.spend(polynomial.words() + count * (50 + size + product_steps * polynomial.terms.size))
  var terms = polynomial.terms.map(term => MovingTerm {
    image: point.image_of(term, kept),
    ratio: point.product(term.monomial, symbol => moving.has(symbol)),
  })

  List.filled_by(count, _ => {
    sum_of(terms.size, size, point.field, index => terms[index].advance(point.field))
  })
}

data MovingTerm { image: TermImage, ratio: Residue }

// Returns its image at this point, and moves on to the next.
fn MovingTerm.advance(edit self, field: Field) -> TermImage {
  here = @image
  @image.value = field.times(here.value, @ratio)
  here
}

// Adds up `count` terms, whose powers are all below `size`.
fn sum_of<E>(
  count: Size,
  size: Size,
  field: Field,
  term_at: fn(Size) -> TermImage fails E,
) -> Image {
  var coefficients = List<Residue>.filled(size, 0)
  for index in 0..count {
    term = term_at(index)
    coefficients[term.power] = field.plus(coefficients[term.power], term.value)
  }

  trim(edit coefficients)
  coefficients
}

// Euclid's algorithm. Any multiple of the result would do as well.
internal fn common_factor(take a: Image, take b: Image, field: Field) -> Image {
  var dividend = a, divisor = b
  while not divisor.is_empty() {
    _ = divide(edit dividend, divisor, field)
    swap(edit dividend, edit divisor)
  }

  dividend
}

// Returns the quotient, and leaves the remainder in `dividend`.
internal fn divide(edit dividend: Image, divisor: Image, field: Field) -> Image {
  scale = field.reciprocal(divisor[divisor.size - 1]) else panic("an image doesn't end with zero")
  var quotient = List<Residue>.filled(max(dividend.size - divisor.size + 1, 0), 0)
  while dividend.size >= divisor.size {
    Budget.spend(product_steps * (divisor.size + 1))
    shift = dividend.size - divisor.size
    quotient[shift] = field.times(dividend[dividend.size - 1], scale)
    for power, coefficient in divisor {
      edit left = dividend[shift + power]
      left = field.minus(left, field.times(quotient[shift], coefficient))
    }

    trim(edit dividend)
  }

  quotient
}

fn trim(edit coefficients: Image) {
  while coefficients.last() == 0 { _ = coefficients.pop() }
}
