// How a mechanism may be written, and what is said of a mistake in it.
import server/scenarios { run_command }
import ../main { bad_input, prints, with_tool }
import ../mechanisms { michaelis_menten }

test "a sign may follow a constant's one letter, and any marks on it" with scenarios {
  input = "states: E, ES\nproduct: P\nE + S <-> ES : k+1, k'-1\nES -> E + P : k+2*a\n"
    + "ES -> E + S : k_-1a\n"
  with_tool(() => {
    expect run_command("", input: input) == prints("signs-in-constants.out")
  })
}

test "two steps give a sum of constants" with scenarios {
  input = michaelis_menten.replace("k2", "ka\nES -> E + P : 2*kb")
  with_tool(() => {
    expect run_command("", input: input) == prints("sum-of-constants.out")
  })
}

test "other arrows, charges, CR LF and late states are read, and a repeated step counts twice"
    with scenarios {
  input = "# The same step twice counts twice.\r\nE + NAD+ ⇌ E·NAD+ : k1, k-1\r\n"
    + "E·NAD+ → E + NADH : k2  # release\r\nE·NAD+ → E + NADH : k2\r\n"
    + "\r\nstates: E\r\nstates: E·NAD+\r\n"
  with_tool(() => {
    expect run_command("-", input: input) == prints("repeated-step.out")
  })
}

test "reports input that can't be read or understood" with scenarios {
  with_tool(() => {
    expect run_command("missing") == bad_input("\"missing\": no such file or folder")
    expect run_command("", input: "states: E, E")
      == bad_input("line 1: the state E is listed twice")
    expect run_command("", input: "") == bad_input("list the states, as in `states: E, ES`")
    scenarios.write_file("latin1", [u8(0xe9)])
    expect run_command("latin1") == bad_input("the mechanism isn't UTF-8 text")
  })
}

test "a substance or a state isn't taken for a rate constant" with scenarios {
  advice = "Leave concentrations out after the colon, or rename the constant"
  with_tool(() => {
    input = "states: E, ES\nproduct: P\nE -> ES : k1*S\nES -> E + S : k-1\nES -> E + P : k2"
    expect run_command("--plentiful S", input: input)
      == bad_input("line 4: S is both a rate constant and a substance. {advice}")
    expect run_command("", input: michaelis_menten.replace("k1,", "k1*S,"))
      == bad_input("line 2: S is both a rate constant and a substance. {advice}")
    expect run_command("", input: michaelis_menten.replace("k2", "k2*ES"))
      == bad_input("line 3: ES is both a rate constant and a state. {advice}")
  })
}

test "a sum of constants isn't taken for a name" with scenarios {
  (rate, name) = each(("ka+2*kb", "ka+2"), ("ka+2kb", "ka+2kb"), ("kcat-1", "kcat-1"))
  with_tool(() => {
    expect run_command("", input: michaelis_menten.replace("k2", rate)) == bad_input(
      "line 3: `{name}` isn't a rate constant, such as `k1`, `k-1` or `2*k1`. "
        + "A sum is written as two steps, one for each term"
    )
  })
}

test "a step isn't lost in a comment that ends with an unusual line break" with scenarios {
  (line_break, code) = each(("\r", "000D"), ("\u{2028}", "2028"))
  input = "{michaelis_menten}# A second route{line_break}ES -> E + P : k3\n"
  with_tool(() => {
    expect run_command("", input: input)
      == bad_input("line 4: U+{code} is an unusual line break, so replace it with an ordinary one")
  })
}

test "a message doesn't pass the input's escape codes to the terminal" with scenarios {
  with_tool(() => {
    expect run_command("", input: "states: E\u{1b}[8m")
      == bad_input("line 1: `E\u{fffd}[8m` isn't the name of a state or a substance")
  })
}
