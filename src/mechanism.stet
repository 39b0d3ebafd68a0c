// An enzyme's states, and the steps between them.
import ./budget { Budget }
import ./monomial { Symbol, Values }
import ./polynomial { Polynomial }

// A position in a Mechanism's `states`.
pub type State = Size

// What a symbol stands for. A substance is known by the symbol of its concentration.
pub type Quantity = constant(Text) | concentration(Text)

pub fn Quantity.label(self) -> Str {
  match self {
    :constant(name) | :concentration(name) => name
  }
}

// A step goes one way, so a reversible one is two Steps.
pub data Step {
  from: State,
  to: State,
  rate: Polynomial,  // The rate constant, times the concentration of each substance that binds.
  bound: List<Symbol>,
  released: List<Symbol>,
}

// How fast the step runs, if `weights` are the amounts of enzyme in the states.
pub spec fn Step.speed(self, weights: [Polynomial], at: Values) -> Int {
  weight = weights.get(@from) else return 0
  weight.value(at) * @rate.value(at)
}

// The steps that bind none of these substances.
pub spec fn steps_without(steps: [Step], substances: [Symbol]) -> [Step] {
  steps.filter(step => not step.bound.any(substance => substances.has(substance)))
}

pub data Mechanism {
  states: List<Text>,
  symbols: List<Quantity>,  // These are in the order in which they were first written.
  steps: List<Step>,
  product: Symbol,            // The substance whose release is the enzyme's rate.
  absent: List<Symbol> = [],  // The substances whose concentration has been set to zero.
}

// Sets these concentrations to zero, so that no step that binds one can happen. Like reading, this
// is outside the budget, since the trapped groups depend on it.
pub fn Mechanism.leave_out(edit self, substances: [Symbol]) {
  claim @steps == steps_without(old @steps, substances)
  claim self == Mechanism { ..old self, steps: @steps, absent: old @absent + substances }

  missing = Set.of(substances)
  @steps.retain(step => not step.bound.any(substance => missing.has(substance)))
  @absent.extend(substances)
}

pub fn Mechanism.substance_named(self, name: Str) -> Symbol? { @symbols.find(:concentration(name)) }

// Looks up many names in one pass. A name that isn't a substance is left out.
pub fn Mechanism.substances_named(self, names: [Text]) -> Map<Text, Symbol> {
  claim every name in names { result.get(name) == @substance_named(name) }

  wanted = Set.of(names)
  var found = Map<Text, Symbol>()
  for symbol, quantity in @symbols {
    invariant every name in names {
      found.get(name) == @symbols[..symbol].find(:concentration(name))
    }

    if quantity is :concentration(name) and wanted.has(name) and not found.has(name) {
      found[name] = symbol
    }
  }

  found
}

// The substances that bind in some step. No other concentration can affect the rate.
pub fn Mechanism.binding_substances(self) -> List<Symbol> {
  claim every substance: Symbol {
    result.has(substance) == @steps.any(step => step.bound.has(substance))
  }

  Set.of(@steps.flat_map(step => step.bound)).keys()
}

// Adds up each step's speed, times its `count`.
pub fn Mechanism.flow(self, weights: [Polynomial], count: pure fn(Step) -> Int) -> Polynomial {
  claim if succeeds {
    every at: Values {
      result.value(at) == @steps.sum(step => count(step) * step.speed(weights, at))
    }
  }

  Budget.spend(budget.scan_steps(@steps.size))
  var parts = List<Polynomial>(), held = 0
  for done, step in @steps {
    invariant every at: Values {
      parts.sum(part => part.value(at))
        == @steps[..done].sum(each => count(each) * each.speed(weights, at))
    }

    if count(step) == 0 { continue }
    factor = step.rate.times(Polynomial.number(count(step)))
    part = weights[step.from].times(factor)
    held += part.hold()
    parts.push(part)
  }

  total = Polynomial.sum(parts)
  Budget.release(held)
  total
}
