// Words the sections on kinetic constants.
part of report

// What all of those sections share. `advice` ends each one that has no constants.
data Wording { kcat: Text, km: Text, kic: Text, kiu: Text, advice: Text }

fn Wording.of(mechanism: Mechanism, law: Ratio) -> Wording {
  terms = law.numerator.terms
  runs_both_ways = terms.any(term => term.coefficient.negative)
    and terms.any(term => not term.coefficient.negative)

  Wording {
    kcat: unused_name(mechanism, "kcat"),
    km: unused_name(mechanism, "Km"),
    kic: unused_name(mechanism, "Kic"),
    kiu: unused_name(mechanism, "Kiu"),
    advice: if runs_both_ways {
      "  For an initial rate, leave out a product with --without.\n"
    } else {
      ""
    },
  }
}

fn kinetic_sections(mechanism: Mechanism, law: Ratio, varied: [Symbol]) -> List<Text> {
  wording = Wording.of(mechanism, law)
  varied.map(substance => {
    heading = "Kinetic constants for {mechanism.symbols[substance].label()}"
    keep("{heading}\n\n{wording.constants(law, substance, mechanism.symbols)}")
  })
}

fn Wording.constants(self, rate: Ratio, varied: Symbol, symbols: [Quantity]) -> Text {
  name = symbols[varied].label()
  form = "{@kcat} [{name}] / ({@km} + [{name}])"
  constants = kinetics.constants(rate, varied)
    else return "  There are none, since the rate isn't {form}.\n{@advice}"

  held = constants.kcat.hold() + constants.km.hold() + constants.kcat_over_km.hold()
  var paragraphs: List<Text> = [
    "  v/[E]t = {form}\n",
    fraction("  {@kcat} = ", constants.kcat, symbols),
    fraction("  {@km} = ", constants.km, symbols),
    fraction("  {@kcat}/{@km} = ", constants.kcat_over_km, symbols),
  ]

  // Symbols are numbered in the order in which the input's steps first name them.
  for symbol in rate.numerator.symbols().union(rate.denominator.symbols()).keys().sorted() {
    if symbol != varied and symbols[symbol] is :concentration(_) {
      paragraphs.push(@effect(constants, symbol, symbols))
    }
  }

  Budget.release(held)
  paragraphs.join("\n")
}

fn Wording.effect(self, constants: Constants, substance: Symbol, symbols: [Quantity]) -> Text {
  name = symbols[substance].label()
  inhibition = kinetics.inhibition(constants, substance)
    else return "  {name} affects the rate, but isn't a linear inhibitor\n"

  var text = "  {name} is {kind_of(inhibition)} inhibitor\n"
  if inhibition.kic is some(kic) { text.add("\n{fraction("  {@kic} = ", kic, symbols)}") }
  if inhibition.kiu is some(kiu) { text.add("\n{fraction("  {@kiu} = ", kiu, symbols)}") }
  text
}

// Equal ratios are `==`, since they're in lowest terms.
fn kind_of(inhibition: Inhibition) -> Str {
  if inhibition.kiu is none { return "a competitive" }
  if inhibition.kic is none { return "an uncompetitive" }
  if inhibition.kic == inhibition.kiu { "a noncompetitive" } else { "a mixed" }
}
