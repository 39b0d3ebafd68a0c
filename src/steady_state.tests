import ./mechanisms { michaelis_menten }
import ./model { Fraction, Point, SampleMechanism }
import ./parse { parse }
import ./samples { evaluate, symbol }

test "solves the Michaelis-Menten mechanism" {
  (free, bound) = (symbol(2).plus(symbol(4)), symbol(1).times(symbol(0)))
  expect solve(parse(michaelis_menten))
    == SteadyState { weights: [free, bound], total: free.plus(bound) }
}

test "the shares lose a factor that they all have" {
  (j, one) = (symbol(2), Polynomial.number(1))
  mechanism = parse("states: E, F\nE -> F + P : 2*k*j\nF -> E : 2*k")
  expect solve(mechanism) == SteadyState { weights: [one, j], total: one.plus(j) }

  // The same goes for a sum, which here is k + j.
  expect solve(parse("states: E, F\nE <-> F : k, k\nE <-> F : j, j\nE -> E + P : k")).weights
    == [one, one]
}

test "a dead end takes all of the enzyme" {
  (zero, one) = (Polynomial.zero(), Polynomial.number(1))
  expect solve(parse("{michaelis_menten}states: X\nES -> X : k3"))
    == SteadyState { weights: [zero, zero, one], total: one }
}

test "two dead ends are refused" {
  expect solve(
    parse("{michaelis_menten}states: X, Y\nES -> X : k3\nE -> Y : k4")
  ) fails NoSingleSteadyState { groups: [[2], [3]] }
}

test "the check of the balances rejects wrong weights" {
  mechanism = parse(michaelis_menten)
  expect not is_balanced(mechanism, solve(mechanism).weights.reversed())
  expect not is_balanced(mechanism, [symbol(2), symbol(1).times(symbol(0))])
}

test "five states that all lead to each other have 5^3 terms each, as Cayley's formula says" {
  var text = "states: E0, E1, E2, E3, E4\nE0 -> E0 + P : k\n"
  for a in 0..5 {
    for b in 0..a { text.add("E{a} <-> E{b} : k{a}{b}, k{b}{a}\n") }
  }

  expect solve(parse(text)).weights.all(weight => weight.terms.size == 125)
}

test "the shares match the model's" (sample: SampleMechanism, point: Point) {
  mechanism = parse(sample.text())
  expected = model.shares(sample, point) else {
    expect solve(mechanism) fails NoSingleSteadyState { .. }
    return
  }

  steady = solve(mechanism)
  values = mechanism.symbols.map(quantity => point.value_of(quantity.label()))
  for state, share in expected {
    found = Fraction {
      top: evaluate(steady.weights[state], values),
      bottom: evaluate(steady.total, values),
    }

    expect found.equals(share) and found.bottom.sign() == 1
  }
}

test "only a row of states has an end, whatever drains into it or runs beside its steps" {
  row = "states: B, A, C\nA <-> B + P : k, j\nB <-> C : k, j\nB -> A : i\nB -> B : i\n"
  expect end_of_row(parse(row), [0, 1, 2]) == 1
  expect end_of_row(parse("{row}states: X\nX -> B : k"), [0, 1, 2]) == 1
  expect end_of_row(parse("{row}C -> A : k"), [0, 1, 2]) is none
  expect end_of_row(parse("{row}states: X\nX <-> B : k, j"), [0, 1, 2, 3]) is none
}
