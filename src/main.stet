// ratelaw [FILE] [--plentiful SUBSTANCES]... [--without SUBSTANCE]... [--vary SUBSTANCE]...
import cli
import io
import printf
import unicode
import ./budget
import ./mechanism { Mechanism }
import ./monomial { Symbol }
import ./parse
import ./report
import ./steady_state

// Derives an enzyme's steady rate law from its mechanism, which is written like this:
//
//   states: E, ES
//   E + S <-> ES : k1, k-1
//   ES -> E + P  : k2
data Options {
  file: cli.FileOrDash?,  // the mechanism (standard input if it's left out)
  // give the limiting rate for one, or for a list such as A,B together, not for each that binds
  plentiful: List<Text>,
  without: List<Text>,  // set its concentration to zero, as a product's is at first
  vary: List<Text>,     // give kcat and Km for it
}

Options is cli.Cli {
  file as "FILE",
  plentiful as "-p --plentiful SUBSTANCES",
  without as "--without SUBSTANCE",
  vary as "--vary SUBSTANCE"
}

// Each way that a run can fail holds its message.
type Failure = refused(Text) | bad_input(Text) | output_lost(Text) | too_large(Text)

fn read_text(file: cli.FileOrDash?) -> Text {
  bytes = io.reader_or_stdin(file?.path()).read_all() catch e { fail Failure.bad_input("{e}") }
  bytes.into_text() else fail Failure.bad_input("the mechanism isn't UTF-8 text")
}

fn choose_substances(mechanism: Mechanism, option: Str, names: [Text]) -> List<Symbol> {
  // No name is dropped: each is chosen, or else there's a message. Nothing else is chosen.
  claim fails == names.any(name => not mechanism.symbols.has(:concentration(name)))
  claim if succeeds {
    every name in names {
      result.any(chosen => mechanism.symbols[chosen] == :concentration(name))
    }
  }

  claim if succeeds {
    every chosen in result {
      any name in names { mechanism.substance_named(name) == chosen }
    }
  }

  look_up(mechanism.substances_named(names), option, names)
}

fn names_in(list: Str) -> List<Text> {
  names = list.split(',').map(name => copy unicode.trim(name))
  if names.has("") {
    fail Failure.bad_input("--plentiful: a name is empty in \"{list}\"")
  }

  names
}

// The list has each substance that's named, and no other.
spec fn is_named_by(list: [Symbol], names: [Text], mechanism: Mechanism) -> Bool {
  (every name in names {
    any chosen in list { mechanism.substance_named(name) == chosen }
  })
    and (every chosen in list {
      any name in names { mechanism.substance_named(name) == chosen }
    })
}

// A name counts once in its list, and a list counts once whatever its order.
fn choose_lists(mechanism: Mechanism, lists: [List<Text>]) -> List<List<Symbol>> {
  // No list is dropped: each is chosen, or else there's a message. Nothing else is chosen.
  claim fails
    == lists.any(names => names.any(name => not mechanism.symbols.has(:concentration(name))))
  claim if succeeds {
    every names in lists {
      any list in result { is_named_by(list, names, mechanism) }
    }
  }

  claim if succeeds {
    every list in result {
      any names in lists { is_named_by(list, names, mechanism) }
    }
  }

  substances = mechanism.substances_named(lists.flat_map(names => names))
  var found = List<List<Symbol>>()
  for done, names in lists {
    invariant found.size == done
    invariant every at in 0..done { is_named_by(found[at], lists[at], mechanism) }

    found.push(look_up(substances, "--plentiful", names))
  }

  distinct = without_repeats(found)
  prove every at in 0..lists.size {
    any list in distinct { is_named_by(list, lists[at], mechanism) }
  }

  distinct
}

// Keeps the first of those lists that differ only in their order.
fn without_repeats(lists: [List<Symbol>]) -> List<List<Symbol>> {
  claim every list in lists {
    any kept in result { is_permutation(kept, list) }
  }

  claim every kept in result { lists.has(kept) }

  var distinct = List<List<Symbol>>(), seen = Set<List<Symbol>>()
  for list in lists {
    invariant every sorted in seen {
      any kept in distinct { is_permutation(kept, sorted) }
    }

    if seen.add(list.sorted()) { distinct.push(list) }
  }

  distinct
}

fn look_up(substances: Map<Text, Symbol>, option: Str, names: [Text]) -> List<Symbol> {
  claim fails == names.any(name => not substances.has(name))
  claim if succeeds {
    every name in names {
      any chosen in result { substances.get(name) == chosen }
    }
  }

  claim if succeeds {
    every chosen in result {
      any name in names { substances.get(name) == chosen }
    }
  }

  var chosen = Set<Symbol>()
  for name in names {
    substance = substances.get(name)
      else fail Failure.bad_input("{option}: {name} isn't a substance in any step")
    chosen.add(substance)
  }

  chosen.keys()
}

fn check_present(option: Str, names: [Text], absent: [Text]) {
  claim fails == names.any(name => absent.has(name))

  missing = Set.of(absent)
  if names.first_where(name => missing.has(name)) is some(name) {
    fail Failure.bad_input("{option}: {name} is also left out with --without")
  }
}

fn run(options: Options) {
  var mechanism = parse.parse(read_text(options.file)) catch parse.ParseError(e) {
    fail Failure.bad_input(e.text())
  }

  absent = choose_substances(mechanism, "--without", options.without)
  lists = options.plentiful.map(list => names_in(list))
  plentiful = choose_lists(mechanism, lists)
  varied = choose_substances(mechanism, "--vary", options.vary)
  check_present("--plentiful", lists.flat_map(names => names), options.without)
  check_present("--vary", options.vary, options.without)

  mechanism.leave_out(absent)
  derivation = report.derivation(mechanism, plentiful, varied) catch e {
    fail match e {
      steady_state.NoSingleSteadyState(trapped) =>
        Failure.refused(report.refusal(mechanism, trapped.groups))
      budget.TooLarge(excess) => Failure.too_large("the mechanism is too large: {excess.reason}")
    }
  }

  io.with_stdout(print => print(derivation)) catch e {
    fail Failure.output_lost("the output is incomplete: {e}")
  }
}

fn main() -> u8 {
  // A derivation that's cut short could pass for a whole one, so the exit code has to tell.
  claim if io.with_stdout failed _ { result == 3 }
  claim if result == 0 { io.with_stdout returned _ or cli.report called }

  // Nothing is printed until all of it has been derived, and each refusal has its own exit code.
  claim before io.with_stdout { report.derivation returned _ }
  claim if report.derivation failed budget.TooLarge(_) { result == 4 }
  claim if report.derivation failed steady_state.NoSingleSteadyState(_) { result == 1 }

  options = cli.read<Options>("ratelaw") catch e { return cli.report(e) }
  run(options) catch failure {
    (exit_code, message) = match failure {
      :refused(message) => (1, message)
      :bad_input(message) => (2, printf.replace_control_chars(message))
      :output_lost(message) => (3, message)
      :too_large(message) => (4, message)
    }

    io.print_error("ratelaw: {message}")
    return u8(exit_code)
  }

  0
}
