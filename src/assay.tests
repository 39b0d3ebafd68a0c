// A model of the kinetic constants, which finds them as a laboratory does. It takes the printed
// rate at a few concentrations, and draws straight lines through the results. The values are large
// and random, so that points are only in line if the formulas are.
import big { Integer }
import random
import ./model { Fraction, SampleMechanism }
import ./parse { parse }
import ./printout { binding_in, derive, law_in, section, substances_in, when_plentiful }
import ./readback { evaluate_fraction }
import ./steady_state

// A value for each constant and each concentration.
type Conditions = Map<Text, Int>

fn changed(take conditions: Conditions, name: Str, value: Int) -> Conditions {
  conditions[name] = value
  conditions
}

fn value_of(paragraph: Str, conditions: Conditions) -> Fraction {
  evaluate_fraction(
    paragraph,
    name => Integer.from_int(conditions.get(name) else panic("unknown name")),
  )
}

data Line { intercept: Fraction, slope: Fraction }

// Plots something against a substance's concentration. Returns none unless that's a straight line.
fn plot(conditions: Conditions, substance: Str, measure: fn(Conditions) -> Fraction) -> Line? {
  step = conditions.get(substance) else panic("unknown substance")
  heights = [1, 2, 3].map(steps => measure(changed(conditions, substance, steps * step)))
  rise = heights[1].minus(heights[0])
  if not heights[2].minus(heights[1]).equals(rise) { return none }
  Line { intercept: heights[0].minus(rise), slope: rise.reciprocal().times(step).reciprocal() }
}

// [s]/v against [s] has the intercept Km/kcat and the slope 1/kcat.
fn hanes_plot(rate: Str, conditions: Conditions) -> Line? {
  plot(conditions, "s", each_point => {
    value_of(rate, each_point).reciprocal().times(each_point.get("s") else panic("there's no s"))
  })
}

// A paragraph that's expected, as its text or as a label and a value.
type Expected = words(Text) | formula(Text, Fraction)

fn expected_section(rate: Str, others: [Text], conditions: Conditions) -> List<Expected>? {
  line = try hanes_plot(rate, conditions)
  if line.intercept.is_zero() or line.slope.is_zero() { return none }

  var expected: List<Expected> = [
    :words("  v/[E]t = kcat [s] / (Km + [s])"),
    :formula("kcat", line.slope.reciprocal()),
    :formula("Km", line.intercept.over(line.slope)),
    :formula("kcat/Km", line.intercept.reciprocal()),
  ]

  for other in others {
    if rate.contains("[{other}]") { expected.append(expected_effect(rate, other, conditions)) }
  }

  expected
}

fn expected_effect(rate: Str, other: Str, conditions: Conditions) -> List<Expected> {
  var constants = List<Expected>(), values = List<Fraction>()
  for label in ["Kic", "Kiu"] {
    replot = plot(conditions, other, each_point => {
      line = hanes_plot(rate, each_point) else panic("the rate has lost its form")
      if label == "Kic" { line.intercept } else { line.slope }
    })

    if replot is some(line) and not line.intercept.is_zero() {
      if line.slope.is_zero() { continue }
      values.push(line.intercept.over(line.slope))
      constants.push(:formula(label, line.intercept.over(line.slope)))
    } else {
      return [:words("  {other} affects the rate, but isn't a linear inhibitor")]
    }
  }

  kind = match constants {
    [:formula("Kic", _)] => "a competitive"
    [_] => "an uncompetitive"
    else => if values[0].equals(values[1]) { "a noncompetitive" } else { "a mixed" }
  }

  [Expected.words("  {other} is {kind} inhibitor")] + constants
}

// Varies s, with the law and with the other substances plentiful, both alone and as a pair.
fn check_constants(text: Str, without_product: Bool, seed: u64) {
  without: List<Text> = if without_product { ["p"] } else { [] }
  var plentiful = binding_in(text, without).filter(name => name != "s")
  if plentiful.size > 1 { plentiful.push(plentiful[..2].join(",")) }

  printed = derive(text, plentiful, ["s"], without) catch steady_state.NoSingleSteadyState(_) {
    return
  }

  var rng = random.new(seed)
  names = parse(text).symbols.map(quantity => copy quantity.label())
  conditions = Map.of(names, name => (name, rng.between(1, 1_000_000_000_000)))
  others = substances_in(text).filter(name => name != "s")

  check_section(
    section(printed, "constants for s"),
    expected_section(law_in(printed), others, conditions),
    wrong_form,
    conditions,
  )

  for list in plentiful {
    when = when_plentiful(list)
    limit = section(printed, "Limiting rate {when}")[0]
    expected = if limit.contains("There is none") {
      none
    } else {
      expected_section(limit, others, conditions)
    }

    // The constants give the limit's own reason, word for word, if that's how the list compares.
    reason = if limit.contains("compare") {
      limit.trim_prefix("  There is none, since ")
    } else {
      wrong_form
    }

    check_section(section(printed, "constants for s {when}"), expected, reason, conditions)
  }
}

const wrong_form = "the rate isn't kcat [s] / (Km + [s])."

// `reason` is what the section has to say if there are no constants.
fn check_section(
  paragraphs: [Text],
  expected: List<Expected>?,
  reason: Str,
  conditions: Conditions,
) {
  items = expected else {
    expect paragraphs is [only] and only.lines()[0] == "  There are none, since {reason}"
    return
  }

  expect paragraphs.size == items.size
  for at, item in items {
    match item {
      :words(words) => expect paragraphs[at] == words
      :formula(label, value) => {
        expect paragraphs[at].contains("  {label} = ")
        expect value_of(paragraphs[at], conditions).equals(value)
      }
    }
  }
}

test "any mechanism's constants are those that its rate gives" (
  sample: SampleMechanism,
  without_product: Bool,
  seed: u64,
) {
  check_constants(sample.text(), without_product, seed)
}

// Few of those have an inhibitor, so these add to an enzyme with three states in its cycle.
type Form = free | bound | changed
type Ligand = i | j | p
type Constant = a | b | c

type Addition =
  | dead_end(Form, Ligand, Constant, Constant)
  | partial(Form, Ligand, Constant)
  | activation(Form, Ligand, Constant)
  | everywhere(Ligand, Constant)
  | reversal

type Additions = List<Addition> where it.size <= 3

fn Addition.lines(self, state: Str) -> Text {
  match self {
    :dead_end(form, ligand, on, off) =>
      "states: {state}\n{form.name} + {ligand.name} <-> {state} : {on.name}, {off.name}\n"
    :partial(form, ligand, constant) => Addition.dead_end(form, ligand, :a, :b).lines(state)
      + "{state} -> free + p + {ligand.name} : {constant.name}\n"
    :activation(form, ligand, constant) =>
      "{form.name} + {ligand.name} -> changed + {ligand.name} : {constant.name}\n"
    :everywhere(ligand, on) => Form.all
      .map(form => Addition.dead_end(form, ligand, on, :b).lines("{state}_{form.name}"))
      .join("")
    :reversal => "changed + p -> bound : k-2\n"
  }
}

fn enzyme_with(additions: [Addition]) -> Text {
  var text = "states: free, bound, changed\nproduct: p\nfree + s <-> bound : k1, k-1\n"
    + "bound -> changed + p : k2\nchanged -> free : k3\n"
  for number, addition in additions { text.add(addition.lines("X{number}")) }
  text
}

test "an inhibited enzyme's constants are those that its rate gives" (
  additions: Additions,
  without_product: Bool,
  seed: u64,
) {
  check_constants(enzyme_with(additions), without_product, seed)
}

// Together, these give limits that are zero, finite or a matter of how the two compare.
test "with two ligands plentiful, the constants or their reason agree with the limit" {
  (first, second) = (each(Form.all), each(Form.all))
  rival: Addition =
    each(:dead_end(second, :j, :b, :c), :partial(second, :j, :c), :activation(second, :j, :c))
  check_constants(enzyme_with([:dead_end(first, :i, :a, :b), rival]), true, 1)
}
