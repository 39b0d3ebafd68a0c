// What the lines of a mechanism mean. Only claims use this.
import ./mechanism { Mechanism, Quantity, State, Step }
import ./monomial { Symbol, Values, product }
import ./syntax { Line, Rate, Reaction }

// The mechanism has the states and the steps that the lines give, in order, and no others. If a
// line names the product, that's its product.
pub spec fn is_described_by(mechanism: Mechanism, lines: [Line]) -> Bool {
  mechanism.states == states_in(lines)
    and are_steps_for(mechanism.steps, directions_in(lines), mechanism.states, mechanism.symbols)
    and is_named_product(mechanism.product, lines, mechanism.symbols)
}

// No name stands for more than one of a state, a substance and a constant.
pub spec fn has_one_meaning_per_name(states: [Text], symbols: [Quantity]) -> Bool {
  every quantity in symbols {
    match quantity {
      :constant(name) => not states.has(name) and not symbols.has(:concentration(name))
      :concentration(name) => not states.has(name)
    }
  }
}

pub spec fn states_in(lines: [Line]) -> [Text] {
  lines.flat_map(line => if line is :states(names) { names } else { [] })
}

pub spec fn directions_in(lines: [Line]) -> [Direction] {
  lines.flat_map(line => if line is :reaction(reaction) { directions_of(reaction) } else { [] })
}

pub spec fn is_named_product(chosen: Symbol?, lines: [Line], symbols: [Quantity]) -> Bool {
  every line in lines {
    if line is :product(name) {
      chosen is not none and symbols.find(:concentration(name)) == chosen
    }
  }
}

// One way through a reaction, as it's written.
pub data Direction { from: List<Text>, to: List<Text>, rate: Rate }

pub spec fn directions_of(reaction: Reaction) -> [Direction] {
  forward = Direction { from: reaction.left, to: reaction.right, rate: reaction.forward }
  backward = reaction.backward else return [forward]
  [forward, Direction { from: reaction.right, to: reaction.left, rate: backward }]
}

// `found` has the symbol for each quantity, as often as it's written.
pub spec fn are_symbols_for(found: [Symbol], quantities: [Quantity], symbols: [Quantity]) -> Bool {
  found.size == quantities.size
    and every at in 0..found.size { symbols.find(quantities[at]) == found[at] }
}

// The names are this one state, and these substances.
pub spec fn is_side(
  state: State,
  substances: [Symbol],
  names: [Text],
  states: [Text],
  symbols: [Quantity],
) -> Bool {
  state < states.size
    and names.filter(name => states.has(name)) == [states[state]]
    and are_symbols_for(
      substances,
      names.filter(name => not states.has(name)).map(name => Quantity.concentration(name)),
      symbols,
    )
}

// The step runs at the written constant, times the concentration of each molecule that binds.
pub spec fn runs_at(step: Step, rate: Rate, constants: [Symbol], symbols: [Quantity]) -> Bool {
  are_symbols_for(constants, rate.constants.map(name => Quantity.constant(name)), symbols)
    and every at: Values {
      step.rate.value(at) == rate.multiplier.value() * product(constants + step.bound, at)
    }
}

pub spec fn has_rate(step: Step, rate: Rate, symbols: [Quantity]) -> Bool {
  any constants: List<Symbol> { runs_at(step, rate, constants, symbols) }
}

pub spec fn is_step_for(
  step: Step,
  written: Direction,
  states: [Text],
  symbols: [Quantity],
) -> Bool {
  is_side(step.from, step.bound, written.from, states, symbols)
    and is_side(step.to, step.released, written.to, states, symbols)
    and has_rate(step, written.rate, symbols)
}

pub spec fn are_steps_for(
  steps: [Step],
  written: [Direction],
  states: [Text],
  symbols: [Quantity],
) -> Bool {
  steps.size == written.size
    and every at in 0..steps.size { is_step_for(steps[at], written[at], states, symbols) }
}
