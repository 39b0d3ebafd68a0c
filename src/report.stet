// Words and lays out what the command prints.
part report_kinetics

import unicode
import ./budget { Budget }
import ./joint_limit { Outcome }
import ./kinetics { Constants, Inhibition }
import ./mechanism { Mechanism, Quantity, State }
import ./monomial { Symbol }
import ./notation { Formula, keep }
import ./polynomial { Polynomial }
import ./rate_law { Ratio }
import ./steady_state { SteadyState }
import ./trapping

const page_width = 80

// Has a limiting rate for each list in `plentiful`, or if there are none, for each substance that
// binds. Ends with the kinetic constants for each in `varied`.
pub fn derivation(mechanism: Mechanism, plentiful: [List<Symbol>], varied: [Symbol]) -> Text {
  // The groups come first, so a mechanism is never called too large in place of showing them.
  claim (fails steady_state.NoSingleSteadyState) == not trapping.has_common_destination(mechanism)

  steady = steady_state.solve(mechanism)
  law = rate_law.rate_law(mechanism, steady)
  _ = law.hold()
  limits = Limits.of(mechanism, law, plentiful, varied)

  var sections = List<Text>()
  if not mechanism.absent.is_empty() { sections.push(absent_section(mechanism)) }
  sections.push(law_section(mechanism, law))
  sections.push(shares_section(mechanism, steady))
  sections.append(take limits.sections)
  sections.append(kinetic_sections(mechanism, law, limits.saturated, varied))
  sections.join("\n")
}

// A section for each limit, and those limits that get kinetic constants too.
data Limits { sections: List<Text> = [], saturated: List<Saturated> = [] }

fn Limits.of(
  mechanism: Mechanism,
  law: Ratio,
  plentiful: [List<Symbol>],
  varied: [Symbol],
) -> Limits {
  if plentiful.is_empty() {
    // Nobody asked about these, so they get no kinetic constants.
    each_alone: List<List<Symbol>> = mechanism.binding_substances().map(substance => [substance])
    Limits.for_each(mechanism, law, each_alone, varied: [])
  } else {
    Limits.for_each(mechanism, law, plentiful, varied)
  }
}

fn Limits.for_each(
  mechanism: Mechanism,
  law: Ratio,
  lists: [List<Symbol>],
  varied: [Symbol],
) -> Limits {
  var limits = Limits {}
  for substances in lists {
    outcome = outcome_of(law, substances)
    limits.sections.push(limit_section(mechanism, outcome, substances))
    if gets_constants(substances, varied) {
      limits.saturated.push(Saturated.of(substances, outcome, mechanism.symbols))
    }
  }

  limits
}

// A substance can't be varied while it's plentiful, so a list's constants are for the others.
fn gets_constants(list: [Symbol], varied: [Symbol]) -> Bool {
  varied.any(substance => not list.has(substance))
}

// One substance has a method of its own, which is proved.
fn outcome_of(law: Ratio, substances: [Symbol]) -> Outcome {
  [substance] = substances else return joint_limit.limit(law, substances)
  match rate_law.limit(law, substance) {
    :finite(rate) => :finite(rate)
    :unbounded(growth) => :unbounded(growth)
  }
}

pub fn refusal(mechanism: Mechanism, groups: [List<State>]) -> Text {
  var text = "no single steady state: the enzyme can't leave any of these groups of states"
  for index, group in groups {
    text.add("\n  group {index + 1}: {group.map(state => mechanism.states[state]).join(", ")}")
  }

  text
}

fn absent_section(mechanism: Mechanism) -> Text {
  zeros = mechanism.absent.map(substance => "[{mechanism.symbols[substance].label()}] = 0")
  "With {zeros.join(", ")}\n"
}

fn law_section(mechanism: Mechanism, law: Ratio) -> Text {
  product = mechanism.symbols[mechanism.product].label()
  "Rate law (v is the net release of {product}, and [E]t is the total enzyme)\n\n"
    + fraction("  v/[E]t = ", law, mechanism.symbols)
}

fn shares_section(mechanism: Mechanism, steady: SteadyState) -> Text {
  total = unused_name(mechanism, "D")
  widest = (mechanism.states + [total]).map(name => unicode.display_width(name)).max()
    else panic("the list isn't empty")

  var text = "Share of the enzyme in each state\n\n"
  for state, weight in steady.weights {
    formula = Formula.of(weight, mechanism.symbols)
    share = if weight.is_zero() { formula } else { formula.over(total) }
    text.add(equation("  {unicode.pad_end(mechanism.states[state], widest)} = ", share))
  }

  text.add("\n")
  text
    + equation("  {unicode.pad_end(total, widest)} = ", Formula.of(steady.total, mechanism.symbols))
}

fn limit_section(mechanism: Mechanism, outcome: Outcome, substances: [Symbol]) -> Text {
  names = listed(substances, mechanism.symbols)
  saturate = if substances.size == 1 { "saturates" } else { "saturate" }
  body = match outcome {
    :finite(rate) => fraction("  v/[E]t -> ", rate, mechanism.symbols)
    :unbounded(growth) =>
      "  There is none, since {names} never {saturate} the enzyme. The rate grows as\n\n"
        + fraction("  v/[E]t ~ ", growth else panic("it's only dropped later"), mechanism.symbols)
    :depends_on_speeds => "  There is none, since {depends_on_speeds(names)}.\n"
  }

  "Limiting rate {when_plentiful(substances, mechanism.symbols)}\n\n{body}"
}

fn depends_on_speeds(names: Str) -> Text { "the rate depends on how {names} compare as they grow" }

fn when_plentiful(substances: [Symbol], symbols: [Quantity]) -> Text {
  "when {listed(substances, symbols)} {if substances.size == 1 { "is" } else { "are" }} plentiful"
}

// Writes "A", "A and B" or "A, B and C".
fn listed(substances: [Symbol], symbols: [Quantity]) -> Text {
  var names = substances.map(substance => symbols[substance].label())
  last = names.pop() else panic("a list has a name")
  if names.is_empty() { last } else { "{names.join(", ")} and {last}" }
}

// Adds primes to a label while a state or a constant has its name.
fn unused_name(mechanism: Mechanism, label: Str) -> Text {
  var name: Text = label
  while mechanism.states.has(name) or mechanism.symbols.has(:constant(name)) { name.add("'") }
  name
}

// Puts the numerator over the denominator, with `label` beside the bar between them.
fn fraction(label: Str, ratio: Ratio, symbols: [Quantity]) -> Text {
  numerator = Formula.of(ratio.numerator, symbols)
  if ratio.denominator == Polynomial.number(1) { return equation(label, numerator) }

  above = numerator.lines(width_after(label))
  below = Formula.of(ratio.denominator, symbols).lines(width_after(label))
  widest = (above + below).map(line => unicode.display_width(line)).max()
    else panic("a formula has a line")
  indented(label, above) + "{label}{"-".repeat(widest)}\n" + indented(label, below)
}

fn equation(label: Str, formula: Formula) -> Text {
  lines = formula.lines(width_after(label))
  "{label}{lines[0]}\n" + indented(label, lines[1..])
}

fn indented(label: Str, lines: [Text]) -> Text {
  margin = " ".repeat(unicode.display_width(label))
  lines.map(line => "{margin}{line}\n").join("")
}

fn width_after(label: Str) -> Int { page_width - unicode.display_width(label) }
