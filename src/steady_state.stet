// Works out how an enzyme is shared among its states, once nothing changes any more.
part proofs/absence

import ./budget { Budget }
import ./factoring/common_factor
import ./division
import ./elimination { Equation }
import ./meaning { is_described_by, directions_in, has_rate, is_step_for, runs_at }
import ./mechanism { Mechanism, Quantity, State, Step, steps_without }
import ./syntax { Line, Rate }
import ./monomial { Symbol, Values, product }
import ./polynomial { Polynomial }
import ./trapping

// A state's share of the enzyme is its weight divided by `total`.
pub data SteadyState { weights: List<Polynomial>, total: Polynomial }

// Where the enzyme ends up depends on where it starts.
pub data NoSingleSteadyState { groups: List<List<State>> }

// As much enzyme enters `state` as leaves it.
spec fn balances(mechanism: Mechanism, weights: [Polynomial], state: State, at: Values) -> Bool {
  mechanism.steps.sum(step => if step.to == state { step.speed(weights, at) } else { 0 })
    == mechanism.steps.sum(step => if step.from == state { step.speed(weights, at) } else { 0 })
}

pub fn solve(mechanism: Mechanism) -> SteadyState {
  claim (fails NoSingleSteadyState) == (trapping.trapped_groups(mechanism).size != 1)
  claim if fails NoSingleSteadyState { groups: shown } {
    shown == trapping.trapped_groups(mechanism)
  }

  // The groups are shown unless there's a state that the enzyme can get to from everywhere. That
  // holds however little of the budget is left.
  claim (fails NoSingleSteadyState) == not trapping.has_common_destination(mechanism)

  // The shares add up to one.
  claim if succeeds {
    result.weights.size == mechanism.states.size and result.total.terms.size > 0
  }

  claim if succeeds {
    every at: Values {
      result.weights.sum(weight => weight.value(at)) == result.total.value(at)
    }
  }

  // They satisfy every balance equation. This holds because it's checked on every call.
  claim if succeeds {
    every state in 0..mechanism.states.size {
      every at: Values { balances(mechanism, result.weights, state, at) }
    }
  }

  groups = trapping.trapped_groups(mechanism)
  [group] = groups else fail NoSingleSteadyState { groups }

  // This is for the mechanism and its equations. It and the shares are kept to the end of the run.
  Budget.hold(mechanism.steps.sum(step => 300 + 3 * step.rate.bytes()))
  weights = weights_within(mechanism, group)
  total = Polynomial.sum(weights)
  _ = total.hold()
  if total.is_zero() or not is_balanced(mechanism, weights) {
    panic("the shares that were found aren't a steady state")
  }

  SteadyState { weights, total }
}

// The states outside the trapped group drain into it, so their weights are zero.
fn weights_within(mechanism: Mechanism, group: [State]) -> List<Polynomial> {
  claim if succeeds { result.size == mechanism.states.size }

  // One state's equation follows from the others, since the enzyme is conserved.
  spare = end_of_row(mechanism, group) else group[0]
  solution = elimination.solve(
    group.filter(state => state != spare).map(state => balance_equation(mechanism, group, state))
  )

  for weight in solution { _ = weight.hold() }

  // Every term of the solution has the same sign, which cancels along with the common factor.
  var factor = common_factor.greatest(solution)
  if solution[0].terms[0].coefficient.negative { factor = factor.negated() }

  var weights = List.filled(mechanism.states.size, Polynomial.zero())
  for unknown, weight in take solution {
    held = weight.bytes()
    reduced = division.cancel(weight, factor)
    Budget.release(held)
    _ = reduced.hold()
    weights[group[unknown]] = reduced
  }

  weights
}

// Returns none unless the group's states are in a row, with steps only between neighbors. Leaving
// out an equation from the middle of a row would cut it in two, and the second part might then be
// solved from the cut outward, with far longer working.
fn end_of_row(mechanism: Mechanism, group: [State]) -> State? {
  Budget.spend(100 * mechanism.steps.size + mechanism.states.size)
  members = Set.of(group)
  var links = Set<(State, State)>(), neighbors = List.filled(mechanism.states.size, 0)
  for step in mechanism.steps {
    if step.from == step.to or not members.has(step.from) { continue }
    if links.add((min(step.from, step.to), max(step.from, step.to))) {
      neighbors[step.from] += 1
      neighbors[step.to] += 1
    }
  }

  if neighbors.any(count => count > 2) { return none }
  neighbors.find(1)
}

// What enters `state`, minus what leaves it. The unknowns are the weights of the group's states.
fn balance_equation(mechanism: Mechanism, group: [State], state: State) -> Equation {
  crossing = mechanism.steps.filter(step => (step.to == state) != (step.from == state))
  Budget.spend(2 * mechanism.steps.size + 3 * group.size * (crossing.size + 1))
  var equation: Equation = Map()
  for unknown, source in group {
    outflow = Polynomial.sum(crossing.filter(step => step.from == source).map(step => step.rate))
    if outflow.is_zero() { continue }
    equation[unknown] = if source == state { outflow.negated() } else { outflow }
  }

  equation
}

// Puts the weights back into every state's balance, including those that weren't solved.
fn is_balanced(mechanism: Mechanism, weights: [Polynomial]) -> Bool {
  claim if succeeds and result {
    every state in 0..mechanism.states.size {
      every at: Values { balances(mechanism, weights, state, at) }
    }
  }

  for state in 0..mechanism.states.size {
    invariant every earlier in 0..state {
      every at: Values { balances(mechanism, weights, earlier, at) }
    }

    entering = mechanism.flow(weights, step => if step.to == state { 1 } else { 0 })
    leaving = mechanism.flow(weights, step => if step.from == state { 1 } else { 0 })
    if entering != leaving { return false }
  }

  true
}
