import ./factoring/common_factor
import ./elimination
import ./joint_limit
import ./parse { parse }
import ./polynomial { Polynomial }
import ./rate_law { Ratio }
import ./samples { Sample, polynomial_of }
import ./steady_state

test "memory can be held up to the limit, and again once it's released" {
  with Budget = Allowance { bytes: 10 } {
    Budget.hold(4)
    need_room(6)
    Budget.hold(6)
    expect need_room(1) fails :memory
    Budget.release(4)
    need_room(4)
  }
}

test "work can be spent up to the limit, and releasing memory doesn't bring it back" {
  with Budget = Allowance { steps: 10 } {
    Budget.spend(4)
    Budget.release(4)
    Budget.spend(6)
    expect Budget.spend(1) fails :work
  }
}

test "a mechanism that needs little memory is still refused if it needs too much work" {
  var text = "E0 -> E0 + P : k\n"
  for state in 0..200 {
    text.add("states: E{state}\nE{state} -> E{(state + 1) % 200} : 1\n")
  }

  mechanism = parse(text)
  with Budget = Allowance { bytes: 1_000_000 } {
    expect steady_state.solve(mechanism).total == Polynomial.number(200)
  }

  with Budget = Allowance { steps: 1_000_000 } { expect steady_state.solve(mechanism) fails :work }
}

// Otherwise a long derivation would be refused for memory that it no longer uses.
test "all that's held for a while is released" (a: Sample, b: Sample, common: Sample) {
  planted = polynomial_of(common)
  (left, right) = (polynomial_of(a).times(planted), polynomial_of(b).times(planted))
  if left.is_zero() { return }

  mechanism = parse("states: E, F\nE <-> F + P : k, j")
  var allowance = Allowance { bytes: 1 << 30 }
  with Budget = edit allowance {
    _ = common_factor.greatest([left, right])
    _ = joint_limit.limit(Ratio { numerator: right, denominator: left }, [0, 1])
    _ = mechanism.flow([left, right], _ => 1)
    _ = elimination.solve([
      Map.of_pairs([(0, left), (1, right), (2, planted)]),
      Map.of_pairs([(0, right), (1, planted)]),
    ])
  }

  expect allowance.bytes == 1 << 30
}

test "a product that won't fit is refused before it's made" {
  sum = Polynomial.sum(List.filled_by(100_000, n => Polynomial.power(n, 1)))
  expect sum.times(sum) fails :memory
}
