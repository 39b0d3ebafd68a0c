import big { Integer }
import ./model { Fraction }
import ./rate_law
import ./samples { Sample, SampleTerm, evaluate, polynomial_of, ratio }

// Reads a sum such as "2 A A + -1 k B". A, B and C are symbols 0 to 2.
fn written(sum: Str) -> Polynomial {
  Polynomial.of(sum.split('+').map(term => Term {
    coefficient: Integer.from_int(term.words().filter_map(word => word.to_int()).first() else 1),
    monomial: Monomial.of(term.words().filter_map(word => "ABCjk".find(word[0]))),
  }))
}

fn written_ratio(above: Str, below: Str) -> Ratio { ratio(written(above), written(below)) }

// A and B are plentiful.
fn limit_of(above: Str, below: Str) -> Outcome { limit(written_ratio(above, below), [0, 1]) }

test "a term that outgrows all others decides the limit" {
  expect limit_of("2 k C A B + A", "2 j A B + A + B + 1") == :finite(written_ratio("k C", "j"))
  expect limit_of(each("0", "k", "A + B"), "A B + 1") == :finite(written_ratio("0", "1"))
}

test "terms that take turns to lead give a limit only if they agree" {
  expect limit_of("k A + k C B + j", "j A + j C B + 1") == :finite(written_ratio("k", "j"))
  expect limit_of(each("k A + j B", "k A", "A + -1 B", "A + B + A A"), "A + B + 1")
    == :depends_on_speeds
}

test "a limit that's the same in either order may still depend on the speeds" {
  expect limit_of("A B", "A A + B B") == :depends_on_speeds
  expect limit_of("A A + j A B + B B", "A A + k A B + B B") == :depends_on_speeds
  expect limit_of("A B", "A A + B B B") == :finite(written_ratio("0", "1"))
}

test "a limit that's the same in any fixed proportion may still depend on the speeds" {
  expect limit_of("A", "A + B B") == :depends_on_speeds
  expect limit_of("A A", "B") == :depends_on_speeds
}

// Canceling A + B from A^3 + B^3 leaves this denominator.
test "a leading term of the denominator may be negative" {
  expect limit_of("k A A + -1 k A B + k B B + 1", "A A + -1 A B + B B")
    == :finite(written_ratio("k", "1"))
}

test "an unbounded rate keeps each term that leads at some speeds, in lowest terms" {
  expect limit_of("k A B + A", "j B + 1") == :unbounded(written_ratio("k A", "j"))
  expect limit_of("k A + j B + 1", "C") == :unbounded(written_ratio("k A + j B", "C"))
  expect limit_of("A B", "A + B + 1") == :unbounded(written_ratio("A B", "A + B"))
  expect limit_of("A A + A B + 1", "A + B + 1") == :unbounded(written_ratio("A", "1"))
  expect limit_of("A A + B B B", "A B") == :unbounded(written_ratio("A A + B B B", "A B"))
}

test "a rate whose leading terms pull both ways isn't said to grow" {
  expect limit_of("k A + -1 j B", "1") == :depends_on_speeds
  expect limit_of("k A + -1 j A B", "1") == :unbounded(written_ratio("-1 j A B", "1"))
  expect limit_of("A + -1 C A + B", "1") == :unbounded(written_ratio("A + -1 C A + B", "1"))
}

// Each is made 1, 2 or 3, so that like a law's denominator, it has only positive terms.
fn with_small_coefficients(sample: Sample) -> Polynomial {
  polynomial_of(sample.map(term => SampleTerm {
    ..term,
    coefficient: i8(Int(term.coefficient).floor_mod(3) + 1),
  }))
}

test "one substance gives its usual limit" (above: Sample, below: Sample) {
  law = ratio(polynomial_of(above), with_small_coefficients(below))
  if law.denominator.is_zero() { return }
  match rate_law.limit(law, 0) {
    :finite(rate) => expect limit(law, [0]) == :finite(rate)
    :unbounded(growth) => expect limit(law, [0]) == :unbounded(growth)
  }
}

fn value_at(point: [Integer], of: Ratio) -> Fraction {
  Fraction { top: evaluate(of.numerator, point), bottom: evaluate(of.denominator, point) }
}

// A and B are huge, at each ratio of speeds that could matter for powers up to 2. Their multiples
// tell apart the terms that tie.
fn far_points() -> List<List<Integer>> {
  huge = Integer.from_int(10).pow(100)
  var points = List<List<Integer>>()
  for (a, b) in [(1, 3), (1, 2), (2, 3), (1, 1), (3, 2), (2, 1), (3, 1)] {
    for multiple in [1, 2, 3] {
      points.push([huge.pow(a).mul_int(multiple), huge.pow(b), Integer.from_int(10_007)])
    }
  }

  points
}

test "the verdict is what the rate does far out, in every direction" (
  above: Sample,
  below: Sample,
  agreeing: Bool,
) {
  denominator = with_small_coefficients(below)
  if denominator.is_zero() { return }

  // Random terms seldom agree on a limit, so a multiple of the denominator may be added.
  numerator = with_small_coefficients(above)
    .plus(denominator.times(written(if agreeing { "C" } else { "0" })))
  law = ratio(numerator, denominator)
  points = far_points()
  rates = points.map(point => value_at(point, law))
  is_huge = rates.all(rate => rate.reciprocal().is_tiny(40))

  found = limit(law, [0, 1])
  expect (found is :unbounded(_)) == is_huge
  match found {
    :finite(value) => expect rates.all(rate => rate.minus(value_at(points[0], value)).is_tiny(40))
    :unbounded(growth) => for at, rate in rates {
      grown = value_at(points[at], growth else panic("it's missing"))
      expect rate.minus(grown).over(grown).is_tiny(40)
    }
    :depends_on_speeds => expect not rates.all(rate => rate.minus(rates[0]).is_tiny(40))
  }
}
