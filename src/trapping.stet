// Finds where an enzyme can end up.
part proofs/trapping

import graph { Graph }
import ./mechanism { Mechanism, State }

// A number of steps, of any size.
spec data Distance { steps: Int }

spec fn leads_within(mechanism: Mechanism, from: Int, to: Int, steps: Int) -> Bool {
  decreases max(steps, 0)

  from == to
    or (steps > 0 and any step in mechanism.steps {
      step.to == to and leads_within(mechanism, from, step.from, steps - 1)
    })
}

// The enzyme can get from one state to the other, by any number of steps, or by none.
pub spec fn leads_to(mechanism: Mechanism, from: Int, to: Int) -> Bool {
  opaque

  any distance: Distance { leads_within(mechanism, from, to, distance.steps) }
}

spec fn is_common_destination(mechanism: Mechanism, state: Int) -> Bool {
  every start in 0..mechanism.states.size { leads_to(mechanism, start, state) }
}

// There's a state that the enzyme can get to, wherever it starts.
pub spec fn has_common_destination(mechanism: Mechanism) -> Bool {
  any state in 0..mechanism.states.size { is_common_destination(mechanism, state) }
}

// Returns the groups of states that all lead to each other, and that no step leaves. There's always
// at least one. Groups and their states are in the order in which the states were listed.
pub fn trapped_groups(mechanism: Mechanism) -> List<List<State>> {
  // No group is shown as trapped if the enzyme can leave it.
  claim every group in result {
    every step in mechanism.steps {
      if group.has(step.from) { group.has(step.to) }
    }
  }

  // No group could be split, since each of its states leads to all of the others.
  claim every group in result {
    group.size > 0 and every from in group {
      from < mechanism.states.size and every to in group { leads_to(mechanism, from, to) }
    }
  }

  // None is missed: wherever the enzyme starts, it can get to one of them.
  claim every start in 0..mechanism.states.size {
    any group in result {
      any state in group { leads_to(mechanism, start, state) }
    }
  }

  // None is shown twice.
  claim every later in 0..result.size {
    every earlier in 0..later {
      every state in result[earlier] { not result[later].has(state) }
    }
  }

  // So there's just one exactly when all the states lead to the same place.
  claim (result.size == 1) == has_common_destination(mechanism)

  edges = mechanism.steps.map(step => (Int(step.from), Int(step.to)))
  steps = Graph.from_edges(mechanism.states.size, edges) else panic("a step's states are listed")
  starts_group = group_starts(mechanism)

  var groups = List<List<State>>()
  for first in 0..mechanism.states.size {
    invariant every group in groups {
      group.size > 0 and group[0] < first and is_group_of(mechanism, group[0], group)
    }

    // Each trapped group that starts with an earlier state has been found.
    invariant every state in 0..first {
      if is_first_trapped(mechanism, state) {
        any group in groups { group[0] == state }
      }
    }

    if starts_group[first] { groups.push(group_from(mechanism, steps, first)) }
  }

  proof groups_are_complete(mechanism, groups)
  proof one_group_is_common(mechanism, groups)
  groups
}

// Says of each state whether it's the first of a trapped group. It is if it's the earliest state
// that it leads to, and the enzyme can't stray from it to a state whose earliest is another. The
// searches go backward and share their marks, so that a very large mechanism takes little time.
fn group_starts(mechanism: Mechanism) -> List<Bool> {
  claim result.size == mechanism.states.size
  claim every state in 0..result.size { result[state] == is_first_trapped(mechanism, state) }

  edges = mechanism.steps.map(step => (Int(step.to), Int(step.from)))
  backward = Graph.from_edges(mechanism.states.size, edges) else panic("a step's states are listed")
  earliest = earliest_destinations(mechanism, backward)

  var can_stray = List.filled(mechanism.states.size, false)
  for step in mechanism.steps {
    invariant every state in 0..can_stray.size {
      if can_stray[state] { leads_astray(mechanism, earliest, state) }
    }

    if earliest[step.from] != earliest[step.to] {
      _ = mark_sources(mechanism, backward, edit can_stray, step.from)
    }
  }

  prove every state in 0..earliest.size {
    is_first_trapped(mechanism, state) == (earliest[state] == state and not can_stray[state])
  } by {
    start_is_exact(mechanism, earliest, can_stray, state)
  }

  List.filled_by(earliest.size, state => earliest[state] == state and not can_stray[state])
}

// For each state, the first listed of those that it leads to, including itself.
fn earliest_destinations(mechanism: Mechanism, backward: Graph) -> List<State> {
  proved require is_reverse_of(backward, mechanism)
  claim are_earliest(mechanism, result)

  var earliest = List<State>.filled(mechanism.states.size, 0)
  var is_known = List.filled(mechanism.states.size, false)
  for goal in 0..mechanism.states.size {
    invariant every state in 0..goal { is_known[state] }
    invariant every state in 0..is_known.size {
      if is_known[state] {
        earliest[state] < goal
          and earliest[state] <= state
          and leads_to(mechanism, state, earliest[state])
      }
    }

    invariant every step in mechanism.steps {
      if is_known[step.to] { earliest[step.from] <= earliest[step.to] }
    }

    sources = mark_sources(mechanism, backward, edit is_known, goal)
    spec before = earliest
    for done, state in sources {
      invariant earliest.size == before.size and every other in 0..before.size {
        earliest[other] == if sources[..done].has(other) { goal } else { before[other] }
      }

      earliest[state] = goal
    }
  }

  earliest
}

// Marks the states that lead to `goal`, and returns those that weren't marked already.
fn mark_sources(
  mechanism: Mechanism,
  backward: Graph,
  edit is_marked: [Bool],
  goal: State,
) -> List<State> {
  require goal < backward.node_count
  proved require is_reverse_of(backward, mechanism), goal < mechanism.states.size
  proved require has_all_sources(mechanism, is_marked)
  claim has_all_sources(mechanism, is_marked), is_marked[goal]
  claim every state in result {
    state < is_marked.size and not (old is_marked)[state] and leads_to(mechanism, state, goal)
  }

  claim every state in 0..is_marked.size {
    is_marked[state] == ((old is_marked)[state] or result.has(state))
  }

  marked = backward.mark_reached(edit is_marked, [goal], (_, _) => true)
  states = marked.map(node => State(node))

  prove every at in 0..states.size { leads_to(mechanism, states[at], goal) } by {
    search_back_is_sound(mechanism, goal, states, at)
  }

  states
}

// Returns the trapped group whose first state is `first`.
fn group_from(mechanism: Mechanism, steps: Graph, first: State) -> List<State> {
  proved require is_graph_of(steps, mechanism), first < mechanism.states.size
  proved require is_first_trapped(mechanism, first)
  claim result.size > 0 and result[0] == first and is_group_of(mechanism, first, result)

  destinations(mechanism, steps, first).sorted()
}

// The states that `start` leads to, including itself.
fn destinations(mechanism: Mechanism, steps: Graph, start: State) -> List<State> {
  require start < steps.node_count
  proved require is_graph_of(steps, mechanism), start < mechanism.states.size
  claim lists_destinations(mechanism, start, result), result.has(start)

  reached = steps.reachable([start])
  states = reached.map(node => State(node))

  proof search_is_exact(mechanism, start, states)
  states
}
