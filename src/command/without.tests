// --without, which sets a substance's concentration to zero.
import server/scenarios { CommandResult, run_command }
import ../cases { case }
import ../main { bad_input, with_tool }
import ../mechanisms { reversible, reversible_ping_pong }

test "without the product, its release stays and its binding goes" with scenarios {
  with_tool(() => {
    expected = CommandResult { stdout: "With [P] = 0\n\n{case("michaelis-menten.out")}" }
    expect run_command("--without P", input: reversible) == expected
    expect run_command("in --without P") == expected
  })
}

test "what's left out is listed once each, in the order given" with scenarios {
  with_tool(() => {
    expect run_command("--without Q --without P --without Q", input: reversible_ping_pong).stdout
      .starts_with("With [Q] = 0, [P] = 0\n\nRate law (v is the net release of Q,")
  })
}

test "the product and the order of symbols are the whole input's, but not the limits"
    with scenarios {
  input = "states: E\nE + X + A + C -> E + P : k\nE + B + A -> E + P : j*k"
  with_tool(() => {
    stdout = run_command("--without X", input: input).stdout
    expect stdout.contains("release of P,") and stdout.contains("v/[E]t = k j [A] [B]\n")
    expect stdout.lines().filter(line => line.starts_with("Limiting")).join("; ")
      == "Limiting rate when B is plentiful; Limiting rate when A is plentiful"
    expect run_command("--without X -p C", input: input).stdout
      .ends_with("C is plentiful\n\n  v/[E]t -> k j [A] [B]\n")
    expect run_command("--without A", input: input).stdout.contains("v/[E]t = 0\n")
  })
}

test "the trapped groups come from the steps that are left" with scenarios {
  stderr = """
    ratelaw: no single steady state: the enzyme can't leave any of these groups of states
      group 1: E
      group 2: F

    """
  with_tool(() => {
    expect run_command(
      "--without A --without B --without P --without Q",
      input: reversible_ping_pong,
    ) == CommandResult { exit_code: 1, stderr }
  })
}

test "only a substance can be left out, and then it can't be plentiful" with scenarios {
  with_tool(() => {
    name = each("Zn", "ES", "k1")
    expect run_command("in --without P --without {name}")
      == bad_input("--without: {name} isn't a substance in any step")
    expect run_command("in -p S -p P --without P")
      == bad_input("--plentiful: P is also left out with --without")
  })
}
