// Mechanisms that have no single steady state, or are too large.
import server/scenarios { CommandResult, run_command }
import ../main { bad_input, prints, with_tool }
import ../mechanisms { michaelis_menten }

test "refuses a mechanism with no single steady state, and shows its groups" with scenarios {
  input = "{michaelis_menten}states: X, Y, Z\nE -> Z : k3\nES -> X : k4\nX <-> Y : k5, k-5"
  stderr = """
    ratelaw: no single steady state: the enzyme can't leave any of these groups of states
      group 1: X, Y
      group 2: Z

    """
  with_tool(() => {
    expect run_command("", input: input) == CommandResult { exit_code: 1, stderr }
  })
}

test "a refusal shows every state of every group" with scenarios {
  input = "states: A, B, C, D, E, F\nA <-> F + P : k, j\nC <-> F : k, j\nB -> E : k"
  with_tool(() => {
    expect run_command("", input: input).stderr
      .ends_with("states\n  group 1: A, C, F\n  group 2: D\n  group 3: E\n")
  })
}

test "a mistake in an option's names is reported ahead of the trapped groups" with scenarios {
  input = "{michaelis_menten}states: X"
  with_tool(() => {
    expect run_command("--vary Zn", input: input)
      == bad_input("--vary: Zn isn't a substance in any step")
  })
}

test "one trapped group isn't refused, and takes all of the enzyme" with scenarios {
  input = """
    states: E, ES, EI
    E + S <-> ES : k1, k-1
    ES -> E + P : k2
    E + I -> EI : k3
    """
  with_tool(() => {
    expect run_command("", input: input) == prints("one-trap.out")
  })
}

test "a mechanism that's too large is refused with 4, and nothing is printed" with scenarios {
  // The enzyme has 4,000 ways to go from each of its three states.
  var input = "states: E0, E1, E2\nE0 -> E0 + P : k\n"
  for n in 0..12_000 { input.add("E{n % 3} -> E{(n + 1) % 3} : k{n}\n") }

  stderr = "ratelaw: the mechanism is too large: its formulas would take too much memory\n"
  with_tool(() => {
    expect run_command("", input: input) == CommandResult { exit_code: 4, stderr }
  })
}

test "a mechanism that's too large to solve still has its groups shown" with scenarios {
  names = List.filled_by(16, state => "E{state.to_radix(2, 4)}")
  var input = "states: {names.join(", ")}\nproduct: P\n"
  for state, name in names {
    for site in 1..=4 {
      filled = state | (16 >> site)
      if filled == state { continue }
      input.add("{name} + S <-> {names[filled]} : a{site}, b{site}\n")
      input.add("{names[filled]} -> {name} + P : c{site}\n")
    }
  }

  with_tool(() => {
    outcome = run_command("", input: "{input}states: Lost\n")
    expect outcome.exit_code == 1 and outcome.stdout == ""
    expect outcome.stderr.ends_with("group 1: {names.join(", ")}\n  group 2: Lost\n")
  })
}
