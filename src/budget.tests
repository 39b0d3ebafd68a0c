import ./common_factor
import ./elimination
import ./parse { parse }
import ./polynomial { Polynomial }
import ./samples { Sample, polynomial_of }

test "memory can be held up to the limit, and again once it's released" {
  with Budget = Allowance { bytes: 10 } {
    Budget.hold(4)
    need_room(6)
    Budget.hold(6)
    expect need_room(1) fails :memory
    Budget.release(4)
    need_room(4)
  }
}

// Otherwise a long derivation would be refused for memory that it no longer uses.
test "all that's held for a while is released" (a: Sample, b: Sample, common: Sample) {
  planted = polynomial_of(common)
  (left, right) = (polynomial_of(a).times(planted), polynomial_of(b).times(planted))
  if left.is_zero() { return }

  mechanism = parse("states: E, F\nE <-> F + P : k, j")
  var allowance = Allowance { bytes: 1 << 30 }
  with Budget = edit allowance {
    _ = common_factor.greatest([left, right])
    _ = mechanism.flow([left, right], _ => 1)
    _ = elimination.solve([
      Map.of_pairs([(0, left), (1, right), (2, planted)]),
      Map.of_pairs([(0, right), (1, planted)]),
    ])
  }

  expect allowance.bytes == 1 << 30
}

test "a product that won't fit is refused before it's made" {
  sum = Polynomial.sum(List.filled_by(100_000, n => Polynomial.power(n, 1)))
  expect sum.times(sum) fails :memory
}
