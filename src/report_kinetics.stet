// Words the sections on kinetic constants.
part of report

// What all of those sections share. `advice` ends each one that has no constants.
data Wording { kcat: Text, km: Text, advice: Text }

fn Wording.of(mechanism: Mechanism, law: Ratio) -> Wording {
  terms = law.numerator.terms
  runs_both_ways = terms.any(term => term.coefficient.negative)
    and terms.any(term => not term.coefficient.negative)

  Wording {
    kcat: unused_name(mechanism, "kcat"),
    km: unused_name(mechanism, "Km"),
    advice: if runs_both_ways {
      "  For an initial rate, leave out a product with --without.\n"
    } else {
      ""
    },
  }
}

fn kinetic_sections(mechanism: Mechanism, law: Ratio, varied: [Symbol]) -> List<Text> {
  wording = Wording.of(mechanism, law)
  varied.map(substance => {
    heading = "Kinetic constants for {mechanism.symbols[substance].label()}"
    keep("{heading}\n\n{wording.constants(law, substance, mechanism.symbols)}")
  })
}

fn Wording.constants(self, rate: Ratio, varied: Symbol, symbols: [Quantity]) -> Text {
  name = symbols[varied].label()
  form = "{@kcat} [{name}] / ({@km} + [{name}])"
  constants = kinetics.constants(rate, varied)
    else return "  There are none, since the rate isn't {form}.\n{@advice}"

  [
    "  v/[E]t = {form}\n",
    fraction("  {@kcat} = ", constants.kcat, symbols),
    fraction("  {@km} = ", constants.km, symbols),
    fraction("  {@kcat}/{@km} = ", constants.kcat_over_km, symbols),
  ].join("\n")
}
