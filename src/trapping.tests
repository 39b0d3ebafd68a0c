import ./parse { parse }

fn groups_in(text: Str) -> List<List<State>> { trapped_groups(parse(text)) }

test "a cycle is one group" {
  expect groups_in("states: A, B, C\nA -> B : k\nB -> C : k\nC -> A + P : k") == [[0, 1, 2]]
}

test "a state that drains into a group isn't in it" {
  expect groups_in("states: A, B, C\nA -> B : k\nB <-> C + P : k, k") == [[1, 2]]
}

test "two dead ends are two groups, and so is a state with no steps" {
  expect groups_in("states: A, B, C, D\nA -> C + P : k\nA -> B : k") == [[1], [2], [3]]
}

// A set of states is a number here, with a bit for each. Returns the smallest sets that no edge
// leaves, by trying every set.
fn smallest_closed_sets(state_count: Int, edges: [(Int, Int)]) -> List<Int> {
  var closed = List<Int>()
  for set in 1..(1 << state_count) {
    if edges.all(((from, to)) => ((set >> from) & 1) <= ((set >> to) & 1)) { closed.push(set) }
  }

  closed.filter(set => closed.all(other => other == set or (other & set) != other))
}

test "finds the smallest closed sets, in every mechanism of four states" {
  for choice in 0..(1 << 12) {
    var text = "states: E0, E1, E2, E3\nE0 -> E0 + P : k\n", edges = List<(Int, Int)>()
    for bit in 0..12 {
      if ((choice >> bit) & 1) == 0 { continue }
      from = bit / 3
      to = (from + 1 + bit % 3) % 4
      edges.push((from, to))
      text.add("E{from} -> E{to} : k\n")
    }

    found = groups_in(text).map(group => group.sum(state => 1 << state))
    expect found.sorted() == smallest_closed_sets(4, edges)
  }
}

type StateCount = Int where 1 <= it <= 9

test "finds them in larger mechanisms too, in the order of their states" (
  state_count: StateCount,
  drawn: List<(u8, u8, Bool)>,
) {
  names = List.filled_by(state_count, state => "E{state}")
  var text = "states: {names.join(", ")}\nE0 -> E0 + P : k\n", edges = List<(Int, Int)>()
  for (a, b, is_reversible) in drawn {
    (from, to) = (Int(a) % state_count, Int(b) % state_count)
    edges.push((from, to))
    if is_reversible { edges.push((to, from)) }
    text.add("E{from} {if is_reversible { "<->" } else { "->" }} E{to} : k")
    text.add(if is_reversible { ", k\n" } else { "\n" })
  }

  states = List<State>.filled_by(state_count, state => state)
  expected = smallest_closed_sets(state_count, edges)
    .map(set => states.filter(state => ((set >> state) & 1) == 1))
  expect groups_in(text) == expected.sorted()
}

test "a long cycle is one group, unless it leaks" {
  var text = "E0 -> E0 + P : k\n"
  for state in 0..40 {
    text.add("states: E{state}\nE{state} -> E{(state + 39) % 40} : k\n")
  }

  expect groups_in(text) == [List<State>.filled_by(40, state => state)]
  expect groups_in(text + "states: X, Y\nE1 -> X : k\nE20 -> Y : k") == [[40], [41]]
}
