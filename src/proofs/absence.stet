// Why leaving out the steps that bind a substance is the same as setting its concentration to zero.
part of steady_state

// Shares that balance the steps that are left also balance all that were written, at zero.
pub proof fn whole_input_balances(
  lines: [Line],
  whole: Mechanism,
  rest: Mechanism,
  weights: [Polynomial],
  state: State,
  at: Values,
) {
  require is_described_by(whole, lines), rest.steps == steps_without(whole.steps, rest.absent)
  require every substance in rest.absent { at.of(substance) == 0 }
  claim balances(whole, weights, state, at) == balances(rest, weights, state, at)

  prove every position, step in whole.steps {
    if step.bound.any(substance => rest.absent.has(substance)) { step.speed(weights, at) == 0 }
  } by {
    step_stops(step, directions_in(lines)[position].rate, whole.symbols, at)
  }
}

proof fn step_stops(step: Step, rate: Rate, symbols: [Quantity], at: Values) {
  require has_rate(step, rate, symbols), any substance in step.bound { at.of(substance) == 0 }
  claim step.rate.value(at) == 0

  prove every constants: List<Symbol> { product(constants + step.bound, at) == 0 } by {
    zero_factor(constants + step.bound, at)
  }
}

proof fn zero_factor(symbols: [Symbol], at: Values) {
  require any symbol in symbols { at.of(symbol) == 0 }
  claim product(symbols, at) == 0
}
