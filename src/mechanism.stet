// An enzyme's states, and the steps between them.
import ./monomial { Symbol }
import ./polynomial { Polynomial }

// A position in a Mechanism's `states`.
pub type State = Size

// What a symbol stands for. A substance is known by the symbol of its concentration.
pub type Quantity = constant(Text) | concentration(Text)

pub fn Quantity.label(self) -> Str {
  match self {
    :constant(name) | :concentration(name) => name
  }
}

// A step goes one way, so a reversible one is two Steps.
pub data Step {
  from: State,
  to: State,
  rate: Polynomial,  // The rate constant, times the concentration of each substance that binds.
  bound: List<Symbol>,
  released: List<Symbol>,
}

pub data Mechanism {
  states: List<Text>,
  symbols: List<Quantity>,  // These are in the order in which they were first written.
  steps: List<Step>,
  product: Symbol,  // The substance whose release is the enzyme's rate.
}

pub fn Mechanism.substance_named(self, name: Str) -> Symbol? { @symbols.find(:concentration(name)) }

// The substances that bind in some step. No other concentration can affect the rate.
pub fn Mechanism.binding_substances(self) -> List<Symbol> {
  Set.of(@steps.flat_map(step => step.bound)).keys()
}

// Adds up how fast each step runs, times its `count`, if `weights` are the amounts in the states.
pub fn Mechanism.flow(self, weights: [Polynomial], count: fn(Step) -> Int) -> Polynomial {
  var parts = List<Polynomial>()
  for step in @steps {
    factor = step.rate.times(Polynomial.number(count(step)))
    parts.push(weights[step.from].times(factor))
  }

  Polynomial.sum(parts)
}
