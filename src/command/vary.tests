// --vary, which gives kinetic constants. plentiful_lists.tests has those for a list.
import server/scenarios { CommandResult, run_command }
import ../cases { case }
import ../main { bad_input, prints, with_tool }
import ../mechanisms {
  competitive_inhibition, michaelis_menten, ordered_bi_bi, reversible, reversible_ping_pong,
}

test "only a substance can be varied, and not one that's left out" with scenarios {
  with_tool(() => {
    name = each("Zn", "ES", "k1")
    expect run_command("in --vary S --vary {name}")
      == bad_input("--vary: {name} isn't a substance in any step")
    expect run_command("--without NADH --vary NADH", input: reversible.replace("+ S", "+ NADH"))
      == bad_input("--vary: NADH is also left out with --without")
  })
}

test "kcat is negative for the backward reaction" with scenarios {
  with_tool(() => {
    expect run_command("--without S --vary P", input: reversible) == prints("backward-reaction.out")
  })
}

test "each label gets primes while a state or a constant has its name" with scenarios {
  input = """
    states: E, Km, Km', Kiu
    product: kcat
    E + S <-> Km : k1, k-1
    Km -> E + kcat : k2
    E + I <-> Km' : Kic, 1
    Km + I <-> Kiu : Kiu', 1
    """
  with_tool(() => {
    stdout = run_command("--vary S", input: input).stdout
    (_, some(section)) = stdout.cut_text("Kinetic") else panic("there's no section")
    expect section.contains("v/[E]t = kcat [S] / (Km'' + [S])\n")
    expect section.lines()
        .filter_map(line => line.words().first_where(_ => line.contains(" = ")))
        .join(" ")
      == "v/[E]t kcat Km'' kcat/Km'' Kic' Kiu''"
  })
}

test "a label gets primes in every section, while the input's name stays as it is" with scenarios {
  input = """
    states: E, D, EI
    product: P
    E + S <-> D : k1, Km
    D -> E + P : kcat
    E + I <-> EI : Kic, Kic'
    """
  with_tool(() => {
    expect run_command("--vary S", input: input) == prints("primed-labels.out")
  })
}

// A rate that has no constants.

test "a rate that runs both ways has no kcat or Km, and there's advice" with scenarios {
  with_tool(() => {
    expect run_command("--vary S", input: reversible) == prints("reversible-vary-s.out")
  })
}

test "there's no advice if all of the law's terms have one sign" with scenarios {
  with_tool(() => {
    expect run_command("in --vary P") == CommandResult {
      stdout: "{case("michaelis-menten.out")}\nKinetic constants for P\n\n"
        + "  There are none, since the rate isn't kcat [P] / (Km + [P]).\n",
    }

    input = "states: E\nproduct: P\n" + each("E + P -> E : k", "E + P -> E + P : k")
    expect run_command("--vary P", input: input).stdout.ends_with("(Km + [P]).\n")
  })
}

test "a rate whose terms have both signs may still have constants" with scenarios {
  input = "states: E, ES\nproduct: P\nE + S -> ES : k1\nES -> E + P : k2\nES + P -> ES : k3"
  with_tool(() => {
    stdout = run_command("--vary S", input: input).stdout
    expect stdout.contains("\n  kcat = k2 - k3 [P]\n") and not stdout.contains("--without")
  })
}

// Inhibitors.

test "a competitive inhibitor has a Kic" with scenarios {
  with_tool(() => {
    expect run_command("--vary S", input: competitive_inhibition)
      == prints("competitive-inhibitor.out")
  })
}

test "a noncompetitive inhibitor has both, and each varied substance has one section"
    with scenarios {
  input = """
    states: E, ES, EI, ESI
    E + S <-> ES : k1, k-1
    ES -> E + P : kcat
    E + I <-> EI : k3, k-3
    ES + I <-> ESI : k3, k-3
    """
  with_tool(() => {
    expect run_command("--vary S --vary I --vary S", input: input)
      == prints("noncompetitive-inhibitor.out")
  })
}

test "inhibitors come in the order in which the input first names them" with scenarios {
  input = """
    states: E, ES, EA, EB, EC
    product: P
    E + X -> E + C : k0
    E + S <-> ES : k1, k-1
    ES -> E + P : k2
    EB <-> E + B : b, 1
    E + A <-> EA : a, 1
    ES + C <-> EC : c, 1
    """
  with_tool(() => {
    stdout = run_command("--without X --vary S", input: input).stdout
    expect stdout.lines().filter(line => line.ends_with("inhibitor")).join("")
      == "  C is an uncompetitive inhibitor  B is a competitive inhibitor  A is a competitive inhibitor"
  })
}

// The constants of a limiting rate.

test "each varied substance has constants when each other named one is plentiful" with scenarios {
  with_tool(() => {
    expect run_command(
      "--without Q --without P --vary A --vary B -p B -p A",
      input: reversible_ping_pong,
    ) == prints("ping-pong-vary-both.out")
  })
}

test "a product's kind of inhibition can change when a substrate is plentiful" with scenarios {
  with_tool(() => {
    expect run_command("--vary A --without Q -p B", input: ordered_bi_bi)
      == prints("product-inhibition.out")
  })
}

test "a limit that's zero or unbounded has no constants" with scenarios {
  // In the second, what the rate grows as does have the form.
  input = each(competitive_inhibition, "{michaelis_menten}ES + I -> ES + I + P : k3\nproduct: P")
  with_tool(() => {
    expect run_command("--vary S -p I", input: input).stdout.ends_with(
      "\n\nKinetic constants for S when I is plentiful\n\n"
        + "  There are none, since the rate isn't kcat [S] / (Km + [S]).\n"
    )
  })
}

test "an activator that never saturates is part of kcat, and its limit has no constants"
    with scenarios {
  input = """
    states: E, ES
    product: P
    E + S <-> ES : k1, k-1
    ES -> E + P : k2
    ES + A -> ES + P : k3
    """
  with_tool(() => {
    expect run_command("-p A --vary S", input: input) == prints("unbounded-activator.out")
  })
}

test "the advice goes by the law, even where the limit has one sign" with scenarios {
  with_tool(() => {
    expect run_command("--vary S -p P", input: reversible).stdout.ends_with(
      "P is plentiful\n\n  There are none, since the rate isn't kcat [S] / (Km + [S]).\n"
        + "  For an initial rate, leave out a product with --without.\n"
    )
  })
}

test "a limit may have constants although the law has none" with scenarios {
  with_tool(() => {
    stdout = run_command("--vary A -p B -p Q", input: reversible_ping_pong).stdout
    expect stdout.contains("for A\n\n  There are none")
    expect stdout.lines().filter(line => line.starts_with("Kinetic")).join("\n") == """
      Kinetic constants for A
      Kinetic constants for A when B is plentiful
      Kinetic constants for A when Q is plentiful
      """
    expect stdout.contains("for A when B is plentiful\n\n  v/[E]t = kcat [A] / (Km + [A])\n")
    expect stdout.contains("Q is a competitive inhibitor")
  })
}
