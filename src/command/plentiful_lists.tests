// --plentiful with a list of substances that grow together.
import server/scenarios { CommandResult, run_command }
import ../cases { case }
import ../main { bad_input, prints, with_tool }
import ../mechanisms {
  competitive_inhibition, ordered_bi_bi, ping_pong, reversible, reversible_inhibited,
}

const three_substrates = """
  states: E, EA, EAB, EABC, EQ
  product: P
  E + A <-> EA : k1, k-1
  EA + B <-> EAB : k2, k-2
  EAB + C -> EABC : k3
  EABC -> EQ + P : k4
  EQ <-> E + Q : k5, k-5
  """

test "a list has one section, and repeated names and lists count once" with scenarios {
  with_tool(() => {
    expect run_command("-p B,A -p A,A --plentiful 'A, B' -p A", input: ping_pong)
      == prints("ping-pong-repeated-lists.out")
  })
}

test "substrates that bind in either order have a limit together" with scenarios {
  input = """
    states: E, EA, EB, EAB
    E + A <-> EA : a, a'
    E + B <-> EB : b, b'
    EA + B -> EAB : c
    EB + A -> EAB : d
    EAB -> E + P : k
    """
  with_tool(() => {
    expect run_command("-p A,B", input: input) == prints("random-order.out")
  })
}

test "a list may never saturate the enzyme" with scenarios {
  input = """
    states: E, EI
    product: P
    E + A + B -> E + P : k1
    E + I <-> EI : k2, k-2
    """
  with_tool(() => {
    expect run_command("-p A,B", input: input) == prints("never-saturated.out")
  })
}

test "what a list's rate grows as may have a sum in it" with scenarios {
  input = """
    states: E, F
    E + A -> F : k1
    F + B -> E + P : k2
    """
  with_tool(() => {
    expect run_command("-p A,B", input: input) == prints("growth-with-a-sum.out")
  })
}

test "a list whose rate depends on how they compare says so, and the rest is as usual"
    with scenarios {
  with_tool(() => {
    input = competitive_inhibition + "ES + A -> E + P + A : k4\nproduct: P"
    usual = run_command("-p S --vary A", input: input).stdout
    stdout = usual
      .replace(
        "Limiting rate when S",
        """
          Limiting rate when I and S are plentiful

            There is none, since the rate depends on how I and S compare as they grow.

          Limiting rate when S
          """,
      )
      .replace(
        "Kinetic constants for A when S",
        """
          Kinetic constants for A when I and S are plentiful

            There are none, since the rate depends on how I and S compare as they grow.

          Kinetic constants for A when S
          """,
      )
    expect stdout.count("when I and S") == 2
    expect run_command("-p I,S -p S --vary A", input: input) == CommandResult { stdout }
    expect run_command("-p S,P", input: reversible).stdout
      .ends_with("how S and P compare as they grow.\n")
  })
}

test "each name in a list is checked, and none may be empty" with scenarios {
  with_tool(() => {
    expect run_command("-p A,Zn", input: ping_pong)
      == bad_input("--plentiful: Zn isn't a substance in any step")
    expect run_command("--without Q -p A,Q", input: three_substrates)
      == bad_input("--plentiful: Q is also left out with --without")
    for list in ["A,", ",A", "A, ,B", ""] {
      expect run_command("-p '{list}'", input: ping_pong)
        == bad_input("--plentiful: a name is empty in \"{list}\"")
    }
  })
}

test "only --plentiful takes a list, or ignores spaces" with scenarios {
  with_tool(() => {
    expect run_command("in -p ' S '") == prints("michaelis-menten.out")
    for option in ["--without", "--vary"] {
      for name in ["S,P", " S"] {
        expect run_command("in {option} '{name}'")
          == bad_input("{option}: {name} isn't a substance in any step")
      }
    }
  })
}

// With --vary, a list gets kinetic constants too.

test "a list has kinetic constants unless the varied substance is in it" with scenarios {
  with_tool(() => {
    expect run_command("--vary A -p A,B,C -p B,C", input: three_substrates)
      == prints("three-substrates.out")
  })
}

test "a list whose limit is zero has no constants" with scenarios {
  input = """
    states: E, ES, EI, EJ
    product: P
    E + S <-> ES : k1, k-1
    ES -> E + P : k2
    E + I <-> EI : k3, k-3
    E + J <-> EJ : k4, k-4
    """
  with_tool(() => {
    expect run_command("-p I,J --vary S", input: input) == prints("two-inhibitors.out")
    expect run_command("-p J,I --vary S", input: input)
      == CommandResult { stdout: case("two-inhibitors.out").replace("I and J", "J and I") }
  })
}

test "a list whose rate depends on how they compare has no constants for that reason"
    with scenarios {
  input = "{ordered_bi_bi}states: EAI\nEA + I <-> EAI : k5, k-5"

  with_tool(() => {
    expect run_command("--without P --without Q -p B,I --vary A", input: input)
      == prints("depends-on-speeds.out")
  })
}

test "a list whose rate depends on how they compare still gets the advice to leave out a product"
    with scenarios {
  with_tool(() => {
    expect run_command("-p P,I --vary S", input: reversible_inhibited)
      == prints("depends-on-speeds-with-advice.out")
  })
}

test "each of a limit's three outcomes gives its own reason for having no constants"
    with scenarios {
  input = """
    states: E, EA, EAI
    product: P
    E + A <-> EA : k1, k-1
    EA + B -> E + P : k2
    EA + I <-> EAI : k3, k-3
    EA + C -> EA + P : k4
    """
  with_tool(() => {
    expect run_command("--vary A -p I,B -p C -p B", input: input) == prints("three-outcomes.out")
  })
}
