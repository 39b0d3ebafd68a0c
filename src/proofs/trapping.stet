// Why the groups that are found are exactly the trapped ones.
part of trapping

spec fn has_step(mechanism: Mechanism, from: Int, to: Int) -> Bool {
  any step in mechanism.steps { step.from == from and step.to == to }
}

spec fn is_graph_of(steps: Graph, mechanism: Mechanism) -> Bool {
  steps.node_count == mechanism.states.size
    and (every step in mechanism.steps {
      step.from < steps.node_count
        and step.to < steps.node_count
        and steps.successors(step.from).has(u32(step.to))
    })
    and every from in 0..steps.node_count {
      every to in steps.successors(from) { has_step(mechanism, from, to) }
    }
}

spec fn is_closed(mechanism: Mechanism, states: [State]) -> Bool {
  every step in mechanism.steps {
    if states.has(step.from) { states.has(step.to) }
  }
}

spec fn lists_destinations(mechanism: Mechanism, start: Int, states: [State]) -> Bool {
  is_closed(mechanism, states)
    and (every state in states {
      state < mechanism.states.size and leads_to(mechanism, start, state)
    })
    and every state in 0..mechanism.states.size {
      if leads_to(mechanism, start, state) { states.has(state) }
    }
}

// All that `start` leads to leads back to it, and none of that is listed before it.
spec fn is_first_trapped(mechanism: Mechanism, start: Int) -> Bool {
  every state in 0..mechanism.states.size {
    if leads_to(mechanism, start, state) { state >= start and leads_to(mechanism, state, start) }
  }
}

spec fn is_group_of(mechanism: Mechanism, first: Int, group: [State]) -> Bool {
  is_first_trapped(mechanism, first) and lists_destinations(mechanism, first, group)
}

proof fn step_extends(mechanism: Mechanism, start: Int, from: Int, to: Int) {
  require leads_to(mechanism, start, from), has_step(mechanism, from, to)
  claim leads_to(mechanism, start, to)

  prove every distance: Distance {
    if leads_within(mechanism, start, from, distance.steps) { leads_to(mechanism, start, to) }
  } by {
    longer = Distance { steps: max(distance.steps, 0) + 1 }
    prove leads_within(mechanism, start, to, longer.steps)
  }
}

proof fn steps_extend(mechanism: Mechanism, start: Int, from: Int, to: Int, steps: Int) {
  require leads_to(mechanism, start, from), leads_within(mechanism, from, to, steps)
  claim leads_to(mechanism, start, to)
  decreases max(steps, 0)

  if from != to {
    prove every step in mechanism.steps {
      if step.to == to and leads_within(mechanism, from, step.from, steps - 1) {
        leads_to(mechanism, start, to)
      }
    } by {
      steps_extend(mechanism, start, from, step.from, steps - 1)
      step_extends(mechanism, start, step.from, to)
    }
  }
}

proof fn leads_on(mechanism: Mechanism, start: Int, from: Int, to: Int) {
  require leads_to(mechanism, start, from), leads_to(mechanism, from, to)
  claim leads_to(mechanism, start, to)

  prove every distance: Distance {
    if leads_within(mechanism, from, to, distance.steps) { leads_to(mechanism, start, to) }
  } by {
    steps_extend(mechanism, start, from, to, distance.steps)
  }
}

proof fn steps_stay_inside(
  mechanism: Mechanism,
  states: [State],
  from: State,
  to: State,
  steps: Int,
) {
  require is_closed(mechanism, states), states.has(from), leads_within(mechanism, from, to, steps)
  claim states.has(to)
  decreases max(steps, 0)

  if from != to {
    prove every step in mechanism.steps {
      if step.to == to and leads_within(mechanism, from, step.from, steps - 1) { states.has(to) }
    } by {
      steps_stay_inside(mechanism, states, from, step.from, steps - 1)
    }
  }
}

proof fn stays_inside(mechanism: Mechanism, states: [State], from: State, to: State) {
  require is_closed(mechanism, states), states.has(from), leads_to(mechanism, from, to)
  claim states.has(to)

  prove every distance: Distance {
    if leads_within(mechanism, from, to, distance.steps) { states.has(to) }
  } by {
    steps_stay_inside(mechanism, states, from, to, distance.steps)
  }
}

spec fn is_search_from(mechanism: Mechanism, start: Int, states: [State]) -> Bool {
  every at in 0..states.size {
    states[at] == start or any earlier in 0..at { has_step(mechanism, states[earlier], states[at]) }
  }
}

proof fn search_is_sound(mechanism: Mechanism, start: Int, states: [State], at: Int) {
  require is_search_from(mechanism, start, states), 0 <= at < states.size
  claim leads_to(mechanism, start, states[at])
  decreases at

  prove every earlier in 0..at {
    if has_step(mechanism, states[earlier], states[at]) { leads_to(mechanism, start, states[at]) }
  } by {
    search_is_sound(mechanism, start, states, earlier)
    step_extends(mechanism, start, states[earlier], states[at])
  }
}

proof fn search_is_exact(mechanism: Mechanism, start: State, states: [State]) {
  require is_search_from(mechanism, start, states), is_closed(mechanism, states), states.has(start)
  require every state in states { state < mechanism.states.size }
  claim lists_destinations(mechanism, start, states)

  prove every at in 0..states.size { leads_to(mechanism, start, states[at]) } by {
    search_is_sound(mechanism, start, states, at)
  }

  prove every state in 0..mechanism.states.size {
    if leads_to(mechanism, start, state) { states.has(state) }
  } by {
    stays_inside(mechanism, states, start, state)
  }
}

spec fn is_reverse_of(backward: Graph, mechanism: Mechanism) -> Bool {
  backward.node_count == mechanism.states.size
    and (every step in mechanism.steps {
      step.from < backward.node_count
        and step.to < backward.node_count
        and backward.successors(step.to).has(u32(step.from))
    })
    and every to in 0..backward.node_count {
      every from in backward.successors(to) { has_step(mechanism, from, to) }
    }
}

// Whatever leads to a marked state is marked too.
spec fn has_all_sources(mechanism: Mechanism, is_marked: [Bool]) -> Bool {
  is_marked.size == mechanism.states.size and every step in mechanism.steps {
    step.from < is_marked.size
      and step.to < is_marked.size
      and (is_marked[step.from] or not is_marked[step.to])
  }
}

spec fn is_search_back_from(mechanism: Mechanism, goal: Int, states: [State]) -> Bool {
  every at in 0..states.size {
    states[at] == goal or any earlier in 0..at { has_step(mechanism, states[at], states[earlier]) }
  }
}

proof fn search_back_is_sound(mechanism: Mechanism, goal: Int, states: [State], at: Int) {
  require is_search_back_from(mechanism, goal, states), 0 <= at < states.size
  claim leads_to(mechanism, states[at], goal)
  decreases at

  prove every earlier in 0..at {
    if has_step(mechanism, states[at], states[earlier]) { leads_to(mechanism, states[at], goal) }
  } by {
    search_back_is_sound(mechanism, goal, states, earlier)
    step_extends(mechanism, states[at], states[at], states[earlier])
    leads_on(mechanism, states[at], states[earlier], goal)
  }
}

// Each state leads to its entry, which is no later than itself, and no step leads to a lower entry.
spec fn are_earliest(mechanism: Mechanism, earliest: [State]) -> Bool {
  earliest.size == mechanism.states.size
    and (every state in 0..earliest.size {
      earliest[state] <= state and leads_to(mechanism, state, earliest[state])
    })
    and every step in mechanism.steps {
      step.from < earliest.size
        and step.to < earliest.size
        and earliest[step.from] <= earliest[step.to]
    }
}

// The enzyme can get to a step after which its earliest destination is out of reach.
spec fn leads_astray(mechanism: Mechanism, earliest: [State], start: Int) -> Bool {
  any step in mechanism.steps {
    leads_to(mechanism, start, step.from) and earliest.get(step.from) != earliest.get(step.to)
  }
}

spec fn marks_strays(mechanism: Mechanism, earliest: [State], can_stray: [Bool]) -> Bool {
  are_earliest(mechanism, earliest)
    and has_all_sources(mechanism, can_stray)
    and every step in mechanism.steps {
      if earliest[step.from] != earliest[step.to] { can_stray[step.from] }
    }
}

// What's true of any two states of which one leads to the other.
spec fn follows(earliest: [State], can_stray: [Bool], from: Int, to: Int) -> Bool {
  0 <= from < earliest.size == can_stray.size
    and 0 <= to < earliest.size
    and earliest[from] <= earliest[to]
    and (can_stray[from] or (earliest[from] == earliest[to] and not can_stray[to]))
}

proof fn steps_follow(
  mechanism: Mechanism,
  earliest: [State],
  can_stray: [Bool],
  from: Int,
  to: Int,
  steps: Int,
) {
  require marks_strays(mechanism, earliest, can_stray), 0 <= from < earliest.size
  require leads_within(mechanism, from, to, steps)
  claim follows(earliest, can_stray, from, to)
  decreases max(steps, 0)

  if from != to {
    prove every step in mechanism.steps {
      if step.to == to and leads_within(mechanism, from, step.from, steps - 1) {
        follows(earliest, can_stray, from, to)
      }
    } by {
      steps_follow(mechanism, earliest, can_stray, from, step.from, steps - 1)
    }
  }
}

proof fn path_follows(
  mechanism: Mechanism,
  earliest: [State],
  can_stray: [Bool],
  from: Int,
  to: Int,
) {
  require marks_strays(mechanism, earliest, can_stray), 0 <= from < earliest.size
  require leads_to(mechanism, from, to)
  claim follows(earliest, can_stray, from, to)

  prove every distance: Distance {
    if leads_within(mechanism, from, to, distance.steps) { follows(earliest, can_stray, from, to) }
  } by {
    steps_follow(mechanism, earliest, can_stray, from, to, distance.steps)
  }
}

proof fn start_is_exact(mechanism: Mechanism, earliest: [State], can_stray: [Bool], first: Int) {
  require marks_strays(mechanism, earliest, can_stray), 0 <= first < earliest.size
  require if can_stray[first] { leads_astray(mechanism, earliest, first) }
  claim is_first_trapped(mechanism, first) == (earliest[first] == first and not can_stray[first])

  prove every state in 0..earliest.size {
    if leads_to(mechanism, first, state) { follows(earliest, can_stray, first, state) }
  }

  // Both ends of a step in a trapped group lead back, so they have the same earliest destination.
  prove every step in mechanism.steps {
    if is_first_trapped(mechanism, first) and leads_to(mechanism, first, step.from) {
      earliest[step.from] == earliest[step.to]
    }
  } by {
    step_extends(mechanism, first, step.from, step.to)
    path_follows(mechanism, earliest, can_stray, step.to, first)
  }
}

// Where the enzyme ends up if, for each state from the last down to `lowest`, it goes there if it
// can.
spec fn settle(mechanism: Mechanism, start: Int, lowest: Int) -> Int {
  decreases max(mechanism.states.size - lowest, 0)

  if lowest >= mechanism.states.size { return start }
  before = settle(mechanism, start, lowest + 1)
  if leads_to(mechanism, before, lowest) { lowest } else { before }
}

proof fn settles(mechanism: Mechanism, start: Int, lowest: Int) {
  require 0 <= start < mechanism.states.size, 0 <= lowest <= mechanism.states.size
  claim 0 <= settle(mechanism, start, lowest) < mechanism.states.size
  claim leads_to(mechanism, start, settle(mechanism, start, lowest))
  claim every state in lowest..mechanism.states.size {
    if leads_to(mechanism, settle(mechanism, start, lowest), state) {
      state >= settle(mechanism, start, lowest)
        and leads_to(mechanism, state, settle(mechanism, start, lowest))
    }
  }

  decreases mechanism.states.size - lowest

  if lowest < mechanism.states.size {
    settles(mechanism, start, lowest + 1)
    before = settle(mechanism, start, lowest + 1)
    if leads_to(mechanism, before, lowest) { leads_on(mechanism, start, before, lowest) }
  }
}

proof fn groups_are_complete(mechanism: Mechanism, groups: [List<State>]) {
  require every group in groups { group.size > 0 and is_group_of(mechanism, group[0], group) }
  require every later in 0..groups.size {
    every earlier in 0..later { groups[earlier][0] < groups[later][0] }
  }

  require every state in 0..mechanism.states.size {
    if is_first_trapped(mechanism, state) {
      any group in groups { group[0] == state }
    }
  }

  claim every group in groups {
    every from in group {
      every to in group { leads_to(mechanism, from, to) }
    }
  }

  claim every start in 0..mechanism.states.size {
    any group in groups {
      any state in group { leads_to(mechanism, start, state) }
    }
  }

  claim every later in 0..groups.size {
    every earlier in 0..later {
      every state in groups[earlier] { not groups[later].has(state) }
    }
  }

  prove every group in groups {
    every from in group {
      every to in group { leads_to(mechanism, from, to) }
    }
  } by {
    leads_on(mechanism, from, group[0], to)
  }

  prove every start in 0..mechanism.states.size {
    any group in groups {
      any state in group { leads_to(mechanism, start, state) }
    }
  } by {
    settles(mechanism, start, 0)

    // Where the enzyme settles is the first state of a trapped group, and all of those were tried.
    prove is_first_trapped(mechanism, settle(mechanism, start, 0))
  }
}

proof fn one_group_is_common(mechanism: Mechanism, groups: [List<State>]) {
  require every group in groups { group.size > 0 and is_group_of(mechanism, group[0], group) }
  require every start in 0..mechanism.states.size {
    any group in groups {
      any state in group { leads_to(mechanism, start, state) }
    }
  }

  require groups.size < 2 or every state in groups[0] { not groups[1].has(state) }
  claim (groups.size == 1) == has_common_destination(mechanism)

  if groups.size == 1 {
    first = groups[0][0]
    prove every start in 0..mechanism.states.size {
      every state in groups[0] {
        if leads_to(mechanism, start, state) { leads_to(mechanism, start, first) }
      }
    } by {
      leads_on(mechanism, start, state, first)
    }
  }
}
