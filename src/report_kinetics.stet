// Words the sections on kinetic constants. There can be millions of paragraphs, so each is counted
// against the budget as it's written, with its wording and margins.
part of report

// What all of those sections share. `advice` ends each one that has no constants.
data Wording { kcat: Text, km: Text, kic: Text, kiu: Text, advice: Text }

fn Wording.of(mechanism: Mechanism, law: Ratio) -> Wording {
  terms = law.numerator.terms
  runs_both_ways = terms.any(term => term.coefficient.negative)
    and terms.any(term => not term.coefficient.negative)

  Wording {
    kcat: unused_name(mechanism, "kcat"),
    km: unused_name(mechanism, "Km"),
    kic: unused_name(mechanism, "Kic"),
    kiu: unused_name(mechanism, "Kiu"),
    advice: if runs_both_ways {
      "  For an initial rate, leave out a product with --without.\n"
    } else {
      ""
    },
  }
}

// A limit that's kept for its kinetic constants, since it can be slow to work out again. Its
// substances are listed in `names`, and `when` ends a heading.
data Saturated { substances: Set<Symbol>, names: Text, when: Text, outcome: Outcome }

// Only a finite rate is needed again, so it's the only formula that's kept and counted.
fn Saturated.of(plentiful: [Symbol], take outcome: Outcome, symbols: [Quantity]) -> Saturated {
  if outcome is :finite(rate) { _ = rate.hold() }
  Saturated {
    substances: Set.of(plentiful),
    names: listed(plentiful, symbols),
    when: when_plentiful(plentiful, symbols),
    outcome: if outcome is :unbounded(_) { :unbounded(none) } else { outcome },
  }
}

fn kinetic_sections(
  mechanism: Mechanism,
  law: Ratio,
  saturated: [Saturated],
  varied: [Symbol],
) -> List<Text> {
  if varied.is_empty() { return [] }

  wording = Wording.of(mechanism, law)
  symbols = mechanism.symbols

  var sections = List<Text>()
  for substance in varied {
    heading = "Kinetic constants for {symbols[substance].label()}"
    sections.push(keep("{heading}\n\n") + wording.constants(law, substance, symbols))
    for limit in saturated {
      if limit.substances.has(substance) { continue }
      body = match limit.outcome {
        :finite(rate) => wording.constants(rate, substance, symbols)
        :unbounded(_) => wording.wrong_form(symbols[substance].label())
        :depends_on_speeds => wording.no_constants(depends_on_speeds(limit.names))
      }

      sections.push(keep("{heading} {limit.when}\n\n") + body)
    }
  }

  sections
}

fn Wording.form(self, name: Str) -> Text { "{@kcat} [{name}] / ({@km} + [{name}])" }

fn Wording.no_constants(self, reason: Str) -> Text {
  keep("  There are none, since {reason}.\n{@advice}")
}

fn Wording.wrong_form(self, name: Str) -> Text { @no_constants("the rate isn't {@form(name)}") }

fn Wording.constants(self, rate: Ratio, varied: Symbol, symbols: [Quantity]) -> Text {
  name = symbols[varied].label()
  constants = kinetics.constants(rate, varied) else return @wrong_form(name)
  held = constants.kcat.hold() + constants.km.hold() + constants.kcat_over_km.hold()
  var paragraphs: List<Text> = [
    keep("  v/[E]t = {@form(name)}\n"),
    keep(fraction("  {@kcat} = ", constants.kcat, symbols)),
    keep(fraction("  {@km} = ", constants.km, symbols)),
    keep(fraction("  {@kcat}/{@km} = ", constants.kcat_over_km, symbols)),
  ]

  // Symbols are numbered in the order in which the input's steps first name them.
  for symbol in rate.numerator.symbols().union(rate.denominator.symbols()).keys().sorted() {
    if symbol != varied and symbols[symbol] is :concentration(_) {
      paragraphs.push(keep(@effect(constants, symbol, symbols)))
    }
  }

  Budget.release(held)
  paragraphs.join("\n")
}

fn Wording.effect(self, constants: Constants, substance: Symbol, symbols: [Quantity]) -> Text {
  name = symbols[substance].label()
  inhibition = kinetics.inhibition(constants, substance)
    else return "  {name} affects the rate, but isn't a linear inhibitor\n"

  var text = "  {name} is {kind_of(inhibition)} inhibitor\n"
  if inhibition.kic is some(kic) { text.add("\n{fraction("  {@kic} = ", kic, symbols)}") }
  if inhibition.kiu is some(kiu) { text.add("\n{fraction("  {@kiu} = ", kiu, symbols)}") }
  text
}

// Equal ratios are `==`, since they're in lowest terms.
fn kind_of(inhibition: Inhibition) -> Str {
  if inhibition.kiu is none { return "a competitive" }
  if inhibition.kic is none { return "an uncompetitive" }
  if inhibition.kic == inhibition.kiu { "a noncompetitive" } else { "a mixed" }
}
