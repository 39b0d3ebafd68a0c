// These tests read the printed formulas back, and compare their values with the model's.
import big { Integer }
import random
import ./budget { Allowance, Budget, TooLarge }
import ./model { Fraction, Point, SampleMechanism, Substance }
import ./parse { parse }
import ./printout { binding_in, derive, law_in, limit_in, shares_in, substances_in }
import ./readback { evaluate_fraction, evaluate_text }

fn value_at(point: Point, formula: Str) -> Integer {
  evaluate_text(formula, name => point.value_of(name))
}

fn read_fraction(paragraph: Str, point: Point) -> Fraction {
  evaluate_fraction(paragraph, name => point.value_of(name))
}

test "the printed rate law and shares match the model" (sample: SampleMechanism, point: Point) {
  expected_shares = model.shares(sample, point) else {
    expect derive(sample.text(), ["s"]) fails steady_state.NoSingleSteadyState { .. }
    return
  }

  printed = derive(sample.text(), ["s"])
  expect model.rate(sample, point) is some(rate)
    and read_fraction(law_in(printed), point).equals(rate)
  expect_shares(printed, expected_shares, point)
}

fn expect_shares(printed: Str, expected_shares: [Fraction], point: Point) {
  (shares, total) = shares_in(printed)
  bottom = value_at(point, total.replace("D  =", ""))
  for state, expected in expected_shares {
    share = shares.cut_text("E{state} = ").1 else panic("a state is missing")

    // Multiplying by 2 in place of dividing by D shows whether that applies to the whole share.
    doubled = value_at(point, share.cut('E').0.replace("/ D", "2"))
    expect Fraction { top: doubled, bottom: bottom.mul_int(2) }.equals(expected)
  }
}

test "without some substances, the law and shares match the model's with none of them" (
  sample: SampleMechanism,
  point: Point,
  first: Substance,
  second: Substance,
) {
  absent = Set.of([first, second]).keys()
  without = those_in(sample, absent.map(substance => copy substance.name))
  expected_shares = model.shares(sample, point, absent) else {
    expect derive(sample.text(), without: without) fails steady_state.NoSingleSteadyState { .. }
    return
  }

  printed = derive(sample.text(), without: without)
  from_law = printed.cut_text("Rate law").1 else panic("there's no law")
  expect absent.all(substance => not from_law.contains("[{substance.name}]"))
  expect model.rate(sample, point, absent) is some(rate)
    and read_fraction(law_in(printed), point).equals(rate)
  expect_shares(printed, expected_shares, point)
}

// A sample needn't have every substance, and naming one that it lacks is a mistake.
fn those_in(sample: SampleMechanism, names: [Text]) -> List<Text> {
  substances = substances_in(sample.text())
  names.filter(name => substances.has(name))
}

// Each substance that binds is plentiful, and then all of them together. They may be varied too.
fn full_derivation(sample: SampleMechanism, vary: Bool) -> Text {
  binding = binding_in(sample.text())
  derive(sample.text(), binding + [binding.join(",")], binding.filter(_ => vary))
}

// Returns none if it doesn't fit.
fn derivation_within(take allowance: Allowance, sample: SampleMechanism, vary: Bool) -> Text? {
  with Budget = edit allowance {
    text = full_derivation(sample, vary) catch TooLarge(_) { return none }
    text
  }
}

type Doublings = Int where 0 <= it <= 28

test "whatever the budget, a derivation is whole or it's refused" (
  sample: SampleMechanism,
  byte_doublings: Doublings,
  step_doublings: Doublings,
  vary: Bool,
) {
  allowance = Allowance { bytes: 1 << byte_doublings, steps: 1 << step_doublings }
  whole = full_derivation(sample, vary) catch steady_state.NoSingleSteadyState(trapped) {
    expect derivation_within(allowance, sample, vary) fails steady_state.NoSingleSteadyState {
      groups,
    } and groups == trapped.groups

    return
  }

  if derivation_within(allowance, sample, vary) is some(text) {
    // Neither the memory nor the work can be less than it takes to write the text.
    expect text == whole and text.size <= min(allowance.bytes, allowance.steps)
  }
}

type Small = Int where 1 <= it <= 5

test "the printed limit is what the model's rate approaches" (
  sample: SampleMechanism,
  constants: [Small; 5],
  concentrations: [Small; 3],
) {
  substance = each(Substance.s, Substance.p)
  var point = Point { constants: [1; 5], concentrations: [1; 3], plentiful: substance }
  for at, n in constants { point.constants[at] = n }
  for at, n in concentrations { point.concentrations[at] = n }

  rate = model.rate(sample, point) else return

  formula = limit_in(derive(sample.text(), [substance.name]), substance.name)
  limit = read_fraction(formula, point)

  // A finite limit doesn't depend on the concentration, and any other does.
  power = power_in(formula, substance)
  expect (power > 0) == formula.contains("v/[E]t ~")

  // They differ by less than 10^-60 of the limit, or of the concentration's power. The second is
  // for a limit that's zero at this point.
  unit = if limit.is_zero() {
    Fraction { top: point.value_of(substance.name).pow(power), bottom: Integer.from_int(1) }
  } else {
    limit
  }

  expect rate.minus(limit).over(unit).is_tiny(60)
  expect limit.bottom.sign() == 1
}

type Speed = Int where 1 <= it <= 4

// The tests above check the printed law against the model.
test "a list's printed limit is what the printed law approaches, at any speeds" (
  sample: SampleMechanism,
  speeds: [Speed; 3],
  seed: u64,
) {
  names: List<Text> = each(["s", "p"], ["i", "s"], ["p", "i", "s"])
  list = those_in(sample, names).join(",")
  printed = derive(sample.text(), [list]) catch steady_state.NoSingleSteadyState(_) { return }
  formula = limit_in(printed, list)
  if formula.contains("compare as they grow") { return }

  // The values are random, so that terms only cancel if their formulas do.
  var rng = random.new(seed), values = Map<Text, Integer>()
  for quantity in parse(sample.text()).symbols {
    power = if names.find(quantity.label()) is some(at) { 300 * speeds[at] } else { 0 }
    values[quantity.label()] =
      Integer.from_int(10).pow(power).mul_int(rng.between(1, 1_000_000_000))
  }

  rate = evaluate_fraction(law_in(printed), name => values.get(name) else panic("unknown name"))
  limit = evaluate_fraction(formula, name => values.get(name) else panic("unknown name"))
  gap = rate.minus(limit)
  if formula.contains("v/[E]t ~") {
    expect rate.reciprocal().is_tiny(60) and gap.over(limit).is_tiny(60)
  } else {
    expect gap.is_tiny(60) and names.all(name => not formula.contains("[{name}]"))
  }
}

// The power to which the formula first raises the substance's concentration, or 0 if it hasn't it.
fn power_in(formula: Str, substance: Substance) -> Size {
  word = formula.words().first_where(word => word.starts_with("[{substance.name}]")) else return 0
  (word.cut('^').1 else "1").to_int() else panic("not a power")
}

test "the growth is given for all values, though at some it's zero and lower terms take over" {
  printed = derive("states: E\nproduct: P\nE -> E + P : b\nE + S <-> E + S + P : 1, 1", ["S"])
  expect law_in(printed) == "  v/[E]t = b + [S] - [P] [S]"
  expect limit_in(printed, "S") == "  v/[E]t ~ [S] - [P] [S]"
}

test "the shares' denominator gets a name that isn't taken" {
  printed = derive("states: C, D\nC + S -> D : k\nD -> C + P : D'", ["S"])
  expect shares_in(printed) == ("  C   = D' / D''\n  D   = k [S] / D''", "  D'' = D' + k [S]")
}

// A Greek letter is one column wide, and takes two bytes.
test "wraps between terms, and lines things up by their width" {
  var text = "states: Eα, EαS\nEα + S -> EαS : k\n"
  for n in 0..8 { text.add("EαS -> Eα + P : κ{n}\nEαS -> Eα : λ{n}\n") }

  printed = derive(text, ["S"])
  expect "\n{law_in(printed)}\n{shares_in(printed).0}" == """

               k (κ0 + κ1 + κ2 + κ3 + κ4 + κ5 + κ6 + κ7) [S]
      v/[E]t = --------------------------------------------------------------------
               (κ0 + λ0 + κ1 + λ1 + κ2 + λ2 + κ3 + λ3 + κ4 + λ4 + κ5 + λ5 + κ6 + λ6
                   + κ7 + λ7)
               + k [S]
      Eα  = (κ0 + λ0 + κ1 + λ1 + κ2 + λ2 + κ3 + λ3 + κ4 + λ4 + κ5 + λ5 + κ6 + λ6
                + κ7 + λ7) / D
      EαS = k [S] / D
    """
}

fn law_with(constant: Str) -> Text {
  law_in(derive("states: E\nE -> E + P : {constant}\nE + S -> E + P : k", ["S"]))
}

test "a line may fill 80 columns, and only a single term goes past them" {
  fits = "κ".repeat(80 - "  v/[E]t =  + k [S]".size)
  expect law_with(fits) == "  v/[E]t = {fits} + k [S]"

  longer = "κ".repeat(each(fits.char_count() + 1, 100))
  expect law_with(longer) == "  v/[E]t = {longer}\n           + k [S]"
}

test "the bar is as wide as the numerator, if that's the wider" {
  expect law_in(derive("states: E, F\nE <-> F : a, b\nE + S -> E + P : kcat", ["S"]))
    == "           b kcat [S]\n  v/[E]t = ----------\n           (a + b)"
}
