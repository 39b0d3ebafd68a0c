import ./parse { parse }

fn groups_in(text: Str) -> List<List<State>> { trapped_groups(parse(text)) }

test "a cycle is one group" {
  expect groups_in("states: A, B, C\nA -> B : k\nB -> C : k\nC -> A + P : k") == [[0, 1, 2]]
}

test "a state that drains into a group isn't in it" {
  expect groups_in("states: A, B, C\nA -> B : k\nB <-> C + P : k, k") == [[1, 2]]
}

test "two dead ends are two groups, and so is a state with no steps" {
  expect groups_in("states: A, B, C, D\nA -> C + P : k\nA -> B : k") == [[1], [2], [3]]
}

// A set of states is a number here, with a bit for each. Returns the smallest sets that no edge
// leaves, by trying every set.
fn smallest_closed_sets(edges: [(Int, Int)]) -> List<Int> {
  var closed = List<Int>()
  for set in 1..16 {
    if edges.all(((from, to)) => ((set >> from) & 1) <= ((set >> to) & 1)) { closed.push(set) }
  }

  closed.filter(set => closed.all(other => other == set or (other & set) != other))
}

test "finds the smallest closed sets, in every mechanism of four states" {
  for choice in 0..(1 << 12) {
    var text = "states: E0, E1, E2, E3\nE0 -> E0 + P : k\n", edges = List<(Int, Int)>()
    for bit in 0..12 {
      if ((choice >> bit) & 1) == 0 { continue }
      from = bit / 3
      to = (from + 1 + bit % 3) % 4
      edges.push((from, to))
      text.add("E{from} -> E{to} : k\n")
    }

    found = groups_in(text).map(group => group.sum(state => 1 << state))
    expect found.sorted() == smallest_closed_sets(edges)
  }
}
