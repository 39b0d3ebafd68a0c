import random
import ../samples { Sample, polynomial_of, symbol }

fn rebuilt(whole: Polynomial, kept: Symbol, seed: u64) -> Polynomial? {
  var dice = Dice { rng: random.new(seed) }
  degrees =
    Map<Symbol, Size>.of_pairs([(0, whole.degree(0)), (1, whole.degree(1)), (2, whole.degree(2))])
  rebuild(
    kept,
    degrees,
    edit dice,
    (point, moving, count) => image.series(point, whole, kept, moving, count),
  )
}

type Kept = Int where 0 <= it <= 2

test "gives back the polynomial that the images came from" (
  a: Sample,
  b: Sample,
  kept: Kept,
  seed: u64,
) {
  whole = polynomial_of(a).times(polynomial_of(b))
  expect rebuilt(whole, kept, seed) == whole
}

test "coefficients may have any size and either sign" (
  a: Sample,
  b: Sample,
  multiplier: Int,
  seed: u64,
) {
  large = Polynomial.number(multiplier)
  whole = polynomial_of(a).times(large).times(large).times(large).minus(polynomial_of(b))
  expect rebuilt(whole, 0, seed) == whole
}

test "a few terms take little work, however high their powers are" {
  whole =
    Polynomial.power(1, 5000).times(symbol(0)).minus(Polynomial.power(2, 7000)).plus(symbol(1))
  with Budget = budget.Allowance { steps: 5_000_000 } { expect rebuilt(whole, 0, 1) == whole }
}

test "gives up if a power is above its bound, or an image is missing" {
  whole = symbol(0).plus(Polynomial.power(1, 3))
  degrees = Map<Symbol, Size>.of_pairs([(0, 1), (1, 2)])
  var dice = Dice { rng: random.new(1) }
  expect rebuild(
    0,
    degrees,
    edit dice,
    (point, moving, count) => image.series(point, whole, 0, moving, count),
  ) is none
  expect rebuild(0, degrees, edit dice, (_, _, _) => none) is none
}
