// These tests run the real main on a simulated machine. So do those in command/, which has a file
// for each option, and uses the helpers here.
import server/scenarios { CommandResult, run_command, start_command }
import ./cases { case }
import ./mechanisms {
  competitive_inhibition, example, michaelis_menten, ordered_bi_bi, reversible,
  reversible_ping_pong,
}

pub fn with_tool(scene: fn()) {
  scenarios.run(main, autostart: false, files: [("in", example("michaelis-menten"))], scene)
}

// A run that succeeds, and prints just what this file in src/cases has.
pub fn prints(file: Str) -> CommandResult { CommandResult { stdout: case(file) } }

pub fn bad_input(message: Str) -> CommandResult {
  CommandResult { exit_code: 2, stderr: "ratelaw: {message}\n" }
}

test "derives the Michaelis-Menten law, from a file or standard input" with scenarios {
  with_tool(() => {
    expected = prints("michaelis-menten.out")
    expect run_command("in") == expected
    expect run_command("", input: michaelis_menten) == expected
    expect run_command("-", input: michaelis_menten) == expected
  })
}

test "without the product, its release stays and its binding goes" with scenarios {
  with_tool(() => {
    expected = CommandResult { stdout: "With [P] = 0\n\n{case("michaelis-menten.out")}" }
    expect run_command("--without P", input: reversible) == expected
    expect run_command("in --without P") == expected
  })
}

test "what's left out is listed once each, in the order given" with scenarios {
  with_tool(() => {
    expect run_command("--without Q --without P --without Q", input: reversible_ping_pong).stdout
      .starts_with("With [Q] = 0, [P] = 0\n\nRate law (v is the net release of Q,")
  })
}

test "the product and the order of symbols are the whole input's, but not the limits"
    with scenarios {
  input = "states: E\nE + X + A + C -> E + P : k\nE + B + A -> E + P : j*k"
  with_tool(() => {
    stdout = run_command("--without X", input: input).stdout
    expect stdout.contains("release of P,") and stdout.contains("v/[E]t = k j [A] [B]\n")
    expect stdout.lines().filter(line => line.starts_with("Limiting")).join("; ")
      == "Limiting rate when B is plentiful; Limiting rate when A is plentiful"
    expect run_command("--without X -p C", input: input).stdout
      .ends_with("C is plentiful\n\n  v/[E]t -> k j [A] [B]\n")
    expect run_command("--without A", input: input).stdout.contains("v/[E]t = 0\n")
  })
}

test "the trapped groups come from the steps that are left" with scenarios {
  stderr = """
    ratelaw: no single steady state: the enzyme can't leave any of these groups of states
      group 1: E
      group 2: F

    """
  with_tool(() => {
    expect run_command(
      "--without A --without B --without P --without Q",
      input: reversible_ping_pong,
    ) == CommandResult { exit_code: 1, stderr }
  })
}

test "only a substance can be left out, and then it can't be plentiful" with scenarios {
  with_tool(() => {
    name = each("Zn", "ES", "k1")
    expect run_command("in --without P --without {name}")
      == bad_input("--without: {name} isn't a substance in any step")
    expect run_command("in -p S -p P --without P")
      == bad_input("--plentiful: P is also left out with --without")
  })
}

test "a rate that runs both ways has no kcat or Km, and there's advice" with scenarios {
  with_tool(() => {
    expect run_command("--vary S", input: reversible) == prints("reversible-vary-s.out")
  })
}

test "kcat is negative for the backward reaction" with scenarios {
  with_tool(() => {
    expect run_command("--without S --vary P", input: reversible) == prints("backward-reaction.out")
  })
}

test "there's no advice if all of the law's terms have one sign" with scenarios {
  with_tool(() => {
    expect run_command("in --vary P") == CommandResult {
      stdout: "{case("michaelis-menten.out")}\nKinetic constants for P\n\n"
        + "  There are none, since the rate isn't kcat [P] / (Km + [P]).\n",
    }

    input = "states: E\nproduct: P\n" + each("E + P -> E : k", "E + P -> E + P : k")
    expect run_command("--vary P", input: input).stdout.ends_with("(Km + [P]).\n")
  })
}

test "a rate whose terms have both signs may still have constants" with scenarios {
  input = "states: E, ES\nproduct: P\nE + S -> ES : k1\nES -> E + P : k2\nES + P -> ES : k3"
  with_tool(() => {
    stdout = run_command("--vary S", input: input).stdout
    expect stdout.contains("\n  kcat = k2 - k3 [P]\n") and not stdout.contains("--without")
  })
}

test "only a substance can be varied, and not one that's left out" with scenarios {
  with_tool(() => {
    name = each("Zn", "ES", "k1")
    expect run_command("in --vary S --vary {name}")
      == bad_input("--vary: {name} isn't a substance in any step")
    expect run_command("--without NADH --vary NADH", input: reversible.replace("+ S", "+ NADH"))
      == bad_input("--vary: NADH is also left out with --without")
  })
}

test "a competitive inhibitor has a Kic" with scenarios {
  with_tool(() => {
    expect run_command("--vary S", input: competitive_inhibition)
      == prints("competitive-inhibitor.out")
  })
}

test "a noncompetitive inhibitor has both, and each varied substance has one section"
    with scenarios {
  input = """
    states: E, ES, EI, ESI
    E + S <-> ES : k1, k-1
    ES -> E + P : kcat
    E + I <-> EI : k3, k-3
    ES + I <-> ESI : k3, k-3
    """
  with_tool(() => {
    expect run_command("--vary S --vary I --vary S", input: input)
      == prints("noncompetitive-inhibitor.out")
  })
}

test "each label gets primes while a state or a constant has its name" with scenarios {
  input = """
    states: E, Km, Km', Kiu
    product: kcat
    E + S <-> Km : k1, k-1
    Km -> E + kcat : k2
    E + I <-> Km' : Kic, 1
    Km + I <-> Kiu : Kiu', 1
    """
  with_tool(() => {
    stdout = run_command("--vary S", input: input).stdout
    (_, some(section)) = stdout.cut_text("Kinetic") else panic("there's no section")
    expect section.contains("v/[E]t = kcat [S] / (Km'' + [S])\n")
    expect section.lines()
        .filter_map(line => line.words().first_where(_ => line.contains(" = ")))
        .join(" ")
      == "v/[E]t kcat Km'' kcat/Km'' Kic' Kiu''"
  })
}

test "inhibitors come in the order in which the input first names them" with scenarios {
  input = """
    states: E, ES, EA, EB, EC
    product: P
    E + X -> E + C : k0
    E + S <-> ES : k1, k-1
    ES -> E + P : k2
    EB <-> E + B : b, 1
    E + A <-> EA : a, 1
    ES + C <-> EC : c, 1
    """
  with_tool(() => {
    stdout = run_command("--without X --vary S", input: input).stdout
    expect stdout.lines().filter(line => line.ends_with("inhibitor")).join("")
      == "  C is an uncompetitive inhibitor  B is a competitive inhibitor  A is a competitive inhibitor"
  })
}

test "each varied substance has constants when each other named one is plentiful" with scenarios {
  with_tool(() => {
    expect run_command(
      "--without Q --without P --vary A --vary B -p B -p A",
      input: reversible_ping_pong,
    ) == prints("ping-pong-vary-both.out")
  })
}

test "a product's kind of inhibition can change when a substrate is plentiful" with scenarios {
  with_tool(() => {
    expect run_command("--vary A --without Q -p B", input: ordered_bi_bi)
      == prints("product-inhibition.out")
  })
}

test "a limit that's zero or unbounded has no constants" with scenarios {
  // In the second, what the rate grows as does have the form.
  input = each(competitive_inhibition, "{michaelis_menten}ES + I -> ES + I + P : k3\nproduct: P")
  with_tool(() => {
    expect run_command("--vary S -p I", input: input).stdout.ends_with(
      "\n\nKinetic constants for S when I is plentiful\n\n"
        + "  There are none, since the rate isn't kcat [S] / (Km + [S]).\n"
    )
  })
}

test "the advice goes by the law, even where the limit has one sign" with scenarios {
  with_tool(() => {
    expect run_command("--vary S -p P", input: reversible).stdout.ends_with(
      "P is plentiful\n\n  There are none, since the rate isn't kcat [S] / (Km + [S]).\n"
        + "  For an initial rate, leave out a product with --without.\n"
    )
  })
}

test "a limit may have constants although the law has none" with scenarios {
  with_tool(() => {
    stdout = run_command("--vary A -p B -p Q", input: reversible_ping_pong).stdout
    expect stdout.contains("for A\n\n  There are none")
    expect stdout.lines().filter(line => line.starts_with("Kinetic")).join("\n") == """
      Kinetic constants for A
      Kinetic constants for A when B is plentiful
      Kinetic constants for A when Q is plentiful
      """
    expect stdout.contains("for A when B is plentiful\n\n  v/[E]t = kcat [A] / (Km + [A])\n")
    expect stdout.contains("Q is a competitive inhibitor")
  })
}

test "refuses a mechanism with no single steady state, and shows its groups" with scenarios {
  input = "{michaelis_menten}states: X, Y, Z\nE -> Z : k3\nES -> X : k4\nX <-> Y : k5, k-5"
  stderr = """
    ratelaw: no single steady state: the enzyme can't leave any of these groups of states
      group 1: X, Y
      group 2: Z

    """
  with_tool(() => {
    expect run_command("", input: input) == CommandResult { exit_code: 1, stderr }
  })
}

test "a refusal shows every state of every group" with scenarios {
  input = "states: A, B, C, D, E, F\nA <-> F + P : k, j\nC <-> F : k, j\nB -> E : k"
  with_tool(() => {
    expect run_command("", input: input).stderr
      .ends_with("states\n  group 1: A, C, F\n  group 2: D\n  group 3: E\n")
  })
}

test "a mechanism that's too large is refused with 4, and nothing is printed" with scenarios {
  // The enzyme has 4,000 ways to go from each of its three states.
  var input = "states: E0, E1, E2\nE0 -> E0 + P : k\n"
  for n in 0..12_000 { input.add("E{n % 3} -> E{(n + 1) % 3} : k{n}\n") }

  stderr = "ratelaw: the mechanism is too large: its formulas would take too much memory\n"
  with_tool(() => {
    expect run_command("", input: input) == CommandResult { exit_code: 4, stderr }
  })
}

test "a mechanism that's too large to solve still has its groups shown" with scenarios {
  names = List.filled_by(16, state => "E{state.to_radix(2, 4)}")
  var input = "states: {names.join(", ")}\nproduct: P\n"
  for state, name in names {
    for site in 1..=4 {
      filled = state | (16 >> site)
      if filled == state { continue }
      input.add("{name} + S <-> {names[filled]} : a{site}, b{site}\n")
      input.add("{names[filled]} -> {name} + P : c{site}\n")
    }
  }

  with_tool(() => {
    outcome = run_command("", input: "{input}states: Lost\n")
    expect outcome.exit_code == 1 and outcome.stdout == ""
    expect outcome.stderr.ends_with("group 1: {names.join(", ")}\n  group 2: Lost\n")
  })
}

test "reports input that can't be read or understood" with scenarios {
  with_tool(() => {
    expect run_command("missing") == bad_input("\"missing\": no such file or folder")
    expect run_command("", input: "states: E, E")
      == bad_input("line 1: the state E is listed twice")
    expect run_command("", input: "") == bad_input("list the states, as in `states: E, ES`")
    scenarios.write_file("latin1", [u8(0xe9)])
    expect run_command("latin1") == bad_input("the mechanism isn't UTF-8 text")
  })
}

test "a substance or a state isn't taken for a rate constant" with scenarios {
  advice = "Leave concentrations out after the colon, or rename the constant"
  with_tool(() => {
    input = "states: E, ES\nproduct: P\nE -> ES : k1*S\nES -> E + S : k-1\nES -> E + P : k2"
    expect run_command("--plentiful S", input: input)
      == bad_input("line 4: S is both a rate constant and a substance. {advice}")
    expect run_command("", input: michaelis_menten.replace("k1,", "k1*S,"))
      == bad_input("line 2: S is both a rate constant and a substance. {advice}")
    expect run_command("", input: michaelis_menten.replace("k2", "k2*ES"))
      == bad_input("line 3: ES is both a rate constant and a state. {advice}")
  })
}

test "a sum of constants isn't taken for a name" with scenarios {
  (rate, name) = each(("ka+2*kb", "ka+2"), ("ka+2kb", "ka+2kb"), ("kcat-1", "kcat-1"))
  with_tool(() => {
    expect run_command("", input: michaelis_menten.replace("k2", rate)) == bad_input(
      "line 3: `{name}` isn't a rate constant, such as `k1`, `k-1` or `2*k1`. "
        + "A sum is written as two steps, one for each term"
    )
  })
}

test "a sign may follow a constant's one letter, and any marks on it" with scenarios {
  input = "states: E, ES\nproduct: P\nE + S <-> ES : k+1, k'-1\nES -> E + P : k+2*a\n"
    + "ES -> E + S : k_-1a\n"
  with_tool(() => {
    expect run_command("", input: input) == prints("signs-in-constants.out")
  })
}

test "two steps give a sum of constants" with scenarios {
  input = michaelis_menten.replace("k2", "ka\nES -> E + P : 2*kb")
  with_tool(() => {
    expect run_command("", input: input) == prints("sum-of-constants.out")
  })
}

test "a step isn't lost in a comment that ends with an unusual line break" with scenarios {
  (line_break, code) = each(("\r", "000D"), ("\u{2028}", "2028"))
  input = "{michaelis_menten}# A second route{line_break}ES -> E + P : k3\n"
  with_tool(() => {
    expect run_command("", input: input)
      == bad_input("line 4: U+{code} is an unusual line break, so replace it with an ordinary one")
  })
}

test "a message doesn't pass the input's escape codes to the terminal" with scenarios {
  with_tool(() => {
    expect run_command("", input: "states: E\u{1b}[8m")
      == bad_input("line 1: `E\u{fffd}[8m` isn't the name of a state or a substance")
  })
}

test "a mistake in the options exits with 2, and nothing is derived" with scenarios {
  with_tool(() => {
    outcome = run_command(each("in --plenty S", "in --plentiful", "in in"))
    expect outcome.exit_code == 2 and outcome.stdout == "" and outcome.stderr != ""
  })
}

test "the help shows how to write a mechanism, and a list" with scenarios {
  with_tool(() => {
    expect run_command("--help").stdout.contains("a list such as A,B")
    expect run_command("--help").stdout.contains("E + S <-> ES : k1, k-1")
  })
}

test "a reader that goes away ends the tool with 141" with scenarios {
  with_tool(() => {
    process = start_command("in")
    process.close_output()
    expect process.wait_for_exit(1m) == 141
  })
}
