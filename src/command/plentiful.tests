// --plentiful with single substances, and the limits that are given without it.
import server/scenarios { CommandResult, run_command }
import ../main { bad_input, with_tool }
import ../mechanisms { competitive_inhibition, ping_pong }

test "gives the limit for the chosen substance, or else for each that binds" with scenarios {
  with_tool(() => {
    expect run_command("", input: competitive_inhibition).stdout.count("Limiting rate") == 2
    chosen = run_command("--plentiful I", input: competitive_inhibition).stdout
    expect chosen.count("Limiting rate") == 1
    expect chosen.ends_with("Limiting rate when I is plentiful\n\n  v/[E]t -> 0\n")
    expect run_command("in -p ES") == bad_input("--plentiful: ES isn't a substance in any step")
  })
}

test "gives a limit for each substance that's named, in the order given" with scenarios {
  with_tool(() => {
    expect run_command("-p B --plentiful A", input: ping_pong).stdout.cut_text("Limiting").1 == """
       rate when B is plentiful

                  k1 k2 k4 [A]
        v/[E]t -> --------------------------------
                  k4 (k-1 + k2) + k1 (k2 + k4) [A]

      Limiting rate when A is plentiful

                  k2 k3 k4 [B]
        v/[E]t -> --------------------------------
                  k2 (k-3 + k4) + k3 (k2 + k4) [B]

      """
    expect run_command("-p I -p S -p I", input: competitive_inhibition).stdout
        .cut_text("Limiting").1
      == " rate when I is plentiful\n\n  v/[E]t -> 0\n\n"
        + "Limiting rate when S is plentiful\n\n  v/[E]t -> k2\n"
    expect run_command("in -p Zn -p S")
      == bad_input("--plentiful: Zn isn't a substance in any step")
  })
}

table Asked | word: Str | is_substance: Bool {
  substrate | "S"       | true
  inhibitor | "I"       | true
  product   | "P"       | true
  state     | "ES"      | false
  unknown   | "Zn"      | false
}

type Questions = List<Asked> where 1 <= it.size <= 4

test "naming several substances gives what naming each does" (asked: Questions) with scenarios {
  with_tool(() => {
    outcome =
      run_command(asked.map(name => "-p {name.word}").join(" "), input: competitive_inhibition)
    if asked.first_where(name => not name.is_substance) is some(name) {
      expect outcome == bad_input("--plentiful: {name.word} isn't a substance in any step")
      return
    }

    var stdout = ""
    for name in asked {
      alone = run_command("-p {name.word}", input: competitive_inhibition).stdout
      (start, some(limit)) = alone.cut_text("\nLimiting") else panic("there's no limit")
      if stdout.is_empty() { stdout.add(start) }
      if not stdout.contains(limit) { stdout.add("\nLimiting{limit}") }
    }

    expect outcome == CommandResult { stdout }
  })
}

test "each substance that binds gets one limit, in the order in which they bind" with scenarios {
  input = "states: E\nproduct: Q\nE + B + A + B -> E + P + Q : k\nE + B -> E : j"
  with_tool(() => {
    headings = run_command("", input: input).stdout
      .lines()
      .filter(line => line.starts_with("Rate law") or line.starts_with("Limiting"))
      .join("\n")
    expect headings == """
      Rate law (v is the net release of Q, and [E]t is the total enzyme)
      Limiting rate when B is plentiful
      Limiting rate when A is plentiful
      """
  })
}

test "says so if the rate has no limit" with scenarios {
  with_tool(() => {
    expect run_command("", input: "states: E\nE + S -> E + P : k").stdout.ends_with(
      "  There is none, since S never saturates the enzyme. The rate grows as\n\n  v/[E]t ~ k [S]\n"
    )
  })
}
