// Finds where an enzyme can end up.
part proofs/trapping

import graph { Graph }
import ./mechanism { Mechanism, State }

// A number of steps, of any size.
spec data Distance { steps: Int }

spec fn leads_within(mechanism: Mechanism, from: Int, to: Int, steps: Int) -> Bool {
  decreases max(steps, 0)

  from == to
    or (steps > 0 and any step in mechanism.steps {
      step.to == to and leads_within(mechanism, from, step.from, steps - 1)
    })
}

// The enzyme can get from one state to the other, by any number of steps, or by none.
pub spec fn leads_to(mechanism: Mechanism, from: Int, to: Int) -> Bool {
  opaque

  any distance: Distance { leads_within(mechanism, from, to, distance.steps) }
}

spec fn is_common_destination(mechanism: Mechanism, state: Int) -> Bool {
  every start in 0..mechanism.states.size { leads_to(mechanism, start, state) }
}

// There's a state that the enzyme can get to, wherever it starts.
pub spec fn has_common_destination(mechanism: Mechanism) -> Bool {
  any state in 0..mechanism.states.size { is_common_destination(mechanism, state) }
}

// Returns the groups of states that all lead to each other, and that no step leaves. There's always
// at least one. Groups and their states are in the order in which the states were listed.
pub fn trapped_groups(mechanism: Mechanism) -> List<List<State>> {
  // No group is shown as trapped if the enzyme can leave it.
  claim every group in result {
    every step in mechanism.steps {
      if group.has(step.from) { group.has(step.to) }
    }
  }

  // No group could be split, since each of its states leads to all of the others.
  claim every group in result {
    group.size > 0 and every from in group {
      from < mechanism.states.size and every to in group { leads_to(mechanism, from, to) }
    }
  }

  // None is missed: wherever the enzyme starts, it can get to one of them.
  claim every start in 0..mechanism.states.size {
    any group in result {
      any state in group { leads_to(mechanism, start, state) }
    }
  }

  // None is shown twice.
  claim every later in 0..result.size {
    every earlier in 0..later {
      every state in result[earlier] { not result[later].has(state) }
    }
  }

  // So there's just one exactly when all the states lead to the same place.
  claim (result.size == 1) == has_common_destination(mechanism)

  edges = mechanism.steps.map(step => (Int(step.from), Int(step.to)))
  steps = Graph.from_edges(mechanism.states.size, edges) else panic("a step's states are listed")

  var groups = List<List<State>>()
  for first in 0..mechanism.states.size {
    invariant every group in groups {
      group.size > 0 and group[0] < first and is_group_of(mechanism, group[0], group)
    }

    // Each trapped group that starts with an earlier state has been found.
    invariant every state in 0..first {
      if is_first_trapped(mechanism, state) {
        any group in groups { group[0] == state }
      }
    }

    if group_from(mechanism, steps, first) is some(group) { groups.push(group) }
  }

  proof groups_are_complete(mechanism, groups)
  proof one_group_is_common(mechanism, groups)
  groups
}

// Returns the trapped group whose first state is `first`, if there's one.
fn group_from(mechanism: Mechanism, steps: Graph, first: State) -> List<State>? {
  proved require is_graph_of(steps, mechanism), first < mechanism.states.size
  claim (result is not none) == is_first_trapped(mechanism, first)
  claim if result is some(group) {
    group.size > 0 and group[0] == first and is_group_of(mechanism, first, group)
  }

  ahead = destinations(mechanism, steps, first)
  if ahead.any(state => state < first) { return none }
  for state in ahead {
    if not destinations(mechanism, steps, state).has(first) { return none }
  }

  ahead.sorted()
}

// The states that `start` leads to, including itself.
fn destinations(mechanism: Mechanism, steps: Graph, start: State) -> List<State> {
  require start < steps.node_count
  proved require is_graph_of(steps, mechanism), start < mechanism.states.size
  claim lists_destinations(mechanism, start, result), result.has(start)

  reached = steps.reachable([start])
  states = reached.map(node => State(node))

  prove is_closed(mechanism, states)
  proof search_is_exact(mechanism, start, states)
  states
}
