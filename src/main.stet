// ratelaw [FILE] [--plentiful SUBSTANCES]... [--without SUBSTANCE]... [--vary SUBSTANCE]...
import cli
import io
import printf
import ./budget
import ./choice { Choice }
import ./parse
import ./report
import ./steady_state

// Derives an enzyme's steady rate law from its mechanism, which is written like this:
//
//   states: E, ES
//   E + S <-> ES : k1, k-1
//   ES -> E + P  : k2
data Options {
  file: cli.FileOrDash?,  // the mechanism (standard input if it's left out)
  // give the limiting rate for one, or for a list such as A,B together, not for each that binds
  plentiful: List<Text>,
  without: List<Text>,  // set its concentration to zero, as a product's is at first
  vary: List<Text>,     // give kcat and Km for it
}

Options is cli.Cli {
  file as "FILE",
  plentiful as "-p --plentiful SUBSTANCES",
  without as "--without SUBSTANCE",
  vary as "--vary SUBSTANCE"
}

// Each way that a run can fail holds its message.
type Failure = refused(Text) | bad_input(Text) | output_lost(Text) | too_large(Text)

fn read_text(file: cli.FileOrDash?) -> Text {
  bytes = io.reader_or_stdin(file?.path()).read_all() catch e { fail Failure.bad_input("{e}") }
  bytes.into_text() else fail Failure.bad_input("the mechanism isn't UTF-8 text")
}

fn run(options: Options) {
  var mechanism = parse.parse(read_text(options.file)) catch parse.ParseError(e) {
    fail Failure.bad_input(e.text())
  }

  chosen = Choice.of(mechanism, options.without, options.plentiful, options.vary) catch e {
    fail Failure.bad_input(e.message)
  }

  mechanism.leave_out(chosen.absent)
  derivation = report.derivation(mechanism, chosen.plentiful, chosen.varied) catch e {
    fail match e {
      steady_state.NoSingleSteadyState(trapped) =>
        Failure.refused(report.refusal(mechanism, trapped.groups))
      budget.TooLarge(excess) => Failure.too_large("the mechanism is too large: {excess.reason}")
    }
  }

  io.with_stdout(print => print(derivation)) catch e {
    fail Failure.output_lost("the output is incomplete: {e}")
  }
}

fn main() -> u8 {
  // A derivation that's cut short could pass for a whole one, so the exit code has to tell.
  claim if io.with_stdout failed _ { result == 3 }
  claim if result == 0 { io.with_stdout returned _ or cli.report called }

  // Nothing is printed until all of it has been derived, and each refusal has its own exit code.
  claim before io.with_stdout { report.derivation returned _ }
  claim if report.derivation failed budget.TooLarge(_) { result == 4 }
  claim if report.derivation failed steady_state.NoSingleSteadyState(_) { result == 1 }

  options = cli.read<Options>("ratelaw") catch e { return cli.report(e) }
  run(options) catch failure {
    (exit_code, message) = match failure {
      :refused(message) => (1, message)
      :bad_input(message) => (2, printf.replace_control_chars(message))
      :output_lost(message) => (3, message)
      :too_large(message) => (4, message)
    }

    io.print_error("ratelaw: {message}")
    return u8(exit_code)
  }

  0
}
