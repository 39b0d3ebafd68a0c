// These tests run the real main on a simulated machine. So do those in command/, which has a file
// for each option, and uses the helpers here.
import server/scenarios { CommandResult, run_command, start_command }
import ./cases { case }
import ./mechanisms { example, michaelis_menten }

pub fn with_tool(scene: fn()) {
  scenarios.run(main, autostart: false, files: [("in", example("michaelis-menten"))], scene)
}

// A run that succeeds, and prints just what this file in src/cases has.
pub fn prints(file: Str) -> CommandResult { CommandResult { stdout: case(file) } }

pub fn bad_input(message: Str) -> CommandResult {
  CommandResult { exit_code: 2, stderr: "ratelaw: {message}\n" }
}

test "derives the Michaelis-Menten law, from a file or standard input" with scenarios {
  with_tool(() => {
    expected = prints("michaelis-menten.out")
    expect run_command("in") == expected
    expect run_command("", input: michaelis_menten) == expected
    expect run_command("-", input: michaelis_menten) == expected
  })
}

test "a mistake in the options exits with 2, and nothing is derived" with scenarios {
  with_tool(() => {
    outcome = run_command(each("in --plenty S", "in --plentiful", "in in"))
    expect outcome.exit_code == 2 and outcome.stdout == "" and outcome.stderr != ""
  })
}

test "the help shows how to write a mechanism, and a list" with scenarios {
  with_tool(() => {
    expect run_command("--help").stdout.contains("a list such as A,B")
    expect run_command("--help").stdout.contains("E + S <-> ES : k1, k-1")
  })
}

test "a reader that goes away ends the tool with 141" with scenarios {
  with_tool(() => {
    process = start_command("in")
    process.close_output()
    expect process.wait_for_exit(1m) == 141
  })
}
