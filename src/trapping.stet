// Finds where an enzyme can end up.
import graph
import ./mechanism { Mechanism, State }

// Returns the groups of states that all lead to each other, and that no step leaves. There's always
// at least one. Groups and their states are in the order in which the states were listed.
pub fn trapped_groups(mechanism: Mechanism) -> List<List<State>> {
  // No group is shown as trapped if the enzyme can leave it.
  claim every group in result {
    every step in mechanism.steps {
      if group.has(step.from) { group.has(step.to) }
    }
  }

  states = List<State>.filled_by(mechanism.states.size, state => state)
  edges = mechanism.steps.map(step => (step.from, step.to))
  groups = graph.strongly_connected_components(states, edges).map(group => group.sorted())
  groups.sorted().filter(group => has_no_exit(mechanism, group))
}

fn has_no_exit(mechanism: Mechanism, group: [State]) -> Bool {
  mechanism.steps.all(step => group.has(step.to) or not group.has(step.from))
}
