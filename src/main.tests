// These tests run the real main on a simulated machine. So do those in command/, which has a file
// for each option, and uses the helpers here.
import server/scenarios { CommandResult, run_command, start_command }
import ./cases { case }
import ./mechanisms { example, michaelis_menten }

pub fn with_tool(scene: fn()) {
  scenarios.run(main, autostart: false, files: [("in", example("michaelis-menten"))], scene)
}

// A run that succeeds, and prints just what this file in src/cases has.
pub fn prints(file: Str) -> CommandResult { CommandResult { stdout: case(file) } }

pub fn bad_input(message: Str) -> CommandResult {
  CommandResult { exit_code: 2, stderr: "ratelaw: {message}\n" }
}

test "derives the Michaelis-Menten law, from a file or standard input" with scenarios {
  with_tool(() => {
    expected = prints("michaelis-menten.out")
    expect run_command("in") == expected
    expect run_command("", input: michaelis_menten) == expected
    expect run_command("-", input: michaelis_menten) == expected
  })
}

test "refuses a mechanism with no single steady state, and shows its groups" with scenarios {
  input = "{michaelis_menten}states: X, Y, Z\nE -> Z : k3\nES -> X : k4\nX <-> Y : k5, k-5"
  stderr = """
    ratelaw: no single steady state: the enzyme can't leave any of these groups of states
      group 1: X, Y
      group 2: Z

    """
  with_tool(() => {
    expect run_command("", input: input) == CommandResult { exit_code: 1, stderr }
  })
}

test "a refusal shows every state of every group" with scenarios {
  input = "states: A, B, C, D, E, F\nA <-> F + P : k, j\nC <-> F : k, j\nB -> E : k"
  with_tool(() => {
    expect run_command("", input: input).stderr
      .ends_with("states\n  group 1: A, C, F\n  group 2: D\n  group 3: E\n")
  })
}

test "a mechanism that's too large is refused with 4, and nothing is printed" with scenarios {
  // The enzyme has 4,000 ways to go from each of its three states.
  var input = "states: E0, E1, E2\nE0 -> E0 + P : k\n"
  for n in 0..12_000 { input.add("E{n % 3} -> E{(n + 1) % 3} : k{n}\n") }

  stderr = "ratelaw: the mechanism is too large: its formulas would take too much memory\n"
  with_tool(() => {
    expect run_command("", input: input) == CommandResult { exit_code: 4, stderr }
  })
}

test "a mechanism that's too large to solve still has its groups shown" with scenarios {
  names = List.filled_by(16, state => "E{state.to_radix(2, 4)}")
  var input = "states: {names.join(", ")}\nproduct: P\n"
  for state, name in names {
    for site in 1..=4 {
      filled = state | (16 >> site)
      if filled == state { continue }
      input.add("{name} + S <-> {names[filled]} : a{site}, b{site}\n")
      input.add("{names[filled]} -> {name} + P : c{site}\n")
    }
  }

  with_tool(() => {
    outcome = run_command("", input: "{input}states: Lost\n")
    expect outcome.exit_code == 1 and outcome.stdout == ""
    expect outcome.stderr.ends_with("group 1: {names.join(", ")}\n  group 2: Lost\n")
  })
}

test "reports input that can't be read or understood" with scenarios {
  with_tool(() => {
    expect run_command("missing") == bad_input("\"missing\": no such file or folder")
    expect run_command("", input: "states: E, E")
      == bad_input("line 1: the state E is listed twice")
    expect run_command("", input: "") == bad_input("list the states, as in `states: E, ES`")
    scenarios.write_file("latin1", [u8(0xe9)])
    expect run_command("latin1") == bad_input("the mechanism isn't UTF-8 text")
  })
}

test "a substance or a state isn't taken for a rate constant" with scenarios {
  advice = "Leave concentrations out after the colon, or rename the constant"
  with_tool(() => {
    input = "states: E, ES\nproduct: P\nE -> ES : k1*S\nES -> E + S : k-1\nES -> E + P : k2"
    expect run_command("--plentiful S", input: input)
      == bad_input("line 4: S is both a rate constant and a substance. {advice}")
    expect run_command("", input: michaelis_menten.replace("k1,", "k1*S,"))
      == bad_input("line 2: S is both a rate constant and a substance. {advice}")
    expect run_command("", input: michaelis_menten.replace("k2", "k2*ES"))
      == bad_input("line 3: ES is both a rate constant and a state. {advice}")
  })
}

test "a sum of constants isn't taken for a name" with scenarios {
  (rate, name) = each(("ka+2*kb", "ka+2"), ("ka+2kb", "ka+2kb"), ("kcat-1", "kcat-1"))
  with_tool(() => {
    expect run_command("", input: michaelis_menten.replace("k2", rate)) == bad_input(
      "line 3: `{name}` isn't a rate constant, such as `k1`, `k-1` or `2*k1`. "
        + "A sum is written as two steps, one for each term"
    )
  })
}

test "a sign may follow a constant's one letter, and any marks on it" with scenarios {
  input = "states: E, ES\nproduct: P\nE + S <-> ES : k+1, k'-1\nES -> E + P : k+2*a\n"
    + "ES -> E + S : k_-1a\n"
  with_tool(() => {
    expect run_command("", input: input) == prints("signs-in-constants.out")
  })
}

test "two steps give a sum of constants" with scenarios {
  input = michaelis_menten.replace("k2", "ka\nES -> E + P : 2*kb")
  with_tool(() => {
    expect run_command("", input: input) == prints("sum-of-constants.out")
  })
}

test "a step isn't lost in a comment that ends with an unusual line break" with scenarios {
  (line_break, code) = each(("\r", "000D"), ("\u{2028}", "2028"))
  input = "{michaelis_menten}# A second route{line_break}ES -> E + P : k3\n"
  with_tool(() => {
    expect run_command("", input: input)
      == bad_input("line 4: U+{code} is an unusual line break, so replace it with an ordinary one")
  })
}

test "a message doesn't pass the input's escape codes to the terminal" with scenarios {
  with_tool(() => {
    expect run_command("", input: "states: E\u{1b}[8m")
      == bad_input("line 1: `E\u{fffd}[8m` isn't the name of a state or a substance")
  })
}

test "a mistake in the options exits with 2, and nothing is derived" with scenarios {
  with_tool(() => {
    outcome = run_command(each("in --plenty S", "in --plentiful", "in in"))
    expect outcome.exit_code == 2 and outcome.stdout == "" and outcome.stderr != ""
  })
}

test "the help shows how to write a mechanism, and a list" with scenarios {
  with_tool(() => {
    expect run_command("--help").stdout.contains("a list such as A,B")
    expect run_command("--help").stdout.contains("E + S <-> ES : k1, k-1")
  })
}

test "a reader that goes away ends the tool with 141" with scenarios {
  with_tool(() => {
    process = start_command("in")
    process.close_output()
    expect process.wait_for_exit(1m) == 141
  })
}
