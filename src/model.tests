// Mechanisms for tests to generate, and a slow model of their steady states. The model works with
// numbers and King and Altman's diagrams, and calls none of the program's code.
import big { Integer }

const state_count = 4
type Position = Int where 0 <= it < state_count
type Multiplier = Int where 1 <= it <= 3

// With so few names, steps often share a constant or a substance.
pub type Constant = a | b | c | d | e
pub type Substance = s | i | p

pub data SampleStep {
  from: Position,
  to: Position,
  multiplier: Multiplier,
  constant: Constant,
  binds: Substance?,
  releases: Substance?,
}

// `shape` adds steps that join the states, which random ones seldom do.
pub data SampleMechanism { shape: Shape, extra_steps: ExtraSteps }
type Shape = loose | cycle | chain
type ExtraSteps = List<SampleStep> where it.size <= 8

pub fn SampleMechanism.steps(self) -> List<SampleStep> {
  var steps: List<SampleStep> = [
    SampleStep { ..plain_step(0, 1, :a), binds: :s },
    SampleStep { ..plain_step(1, 0, :b), releases: :p },
  ]

  steps.append(match @shape {
    :loose => []
    :cycle => [plain_step(1, 2, :c), plain_step(2, 3, :d), plain_step(3, 0, :e)]
    :chain => [
      plain_step(1, 2, :c),
      plain_step(2, 1, :d),
      plain_step(2, 3, :c),
      plain_step(3, 2, :d),
    ]
  })

  steps + @extra_steps
}

fn plain_step(from: Position, to: Position, constant: Constant) -> SampleStep {
  SampleStep { from, to, multiplier: 1, constant, binds: none, releases: none }
}

pub fn SampleMechanism.text(self) -> Text {
  var text = "states: E0, E1, E2, E3\nproduct: p\n"
  for step in @steps() {
    left = "E{step.from}{plus(step.binds)}"
    right = "E{step.to}{plus(step.releases)}"
    text.add("{left} -> {right} : {step.multiplier}*{step.constant.name}\n")
  }

  text
}

fn plus(substance: Substance?) -> Text { substance.map(each => " + {each.name}") else "" }

// A value for each constant and each concentration.
pub data Point { constants: [Value; 5], concentrations: [Value; 3] }
type Value = Int where 1 <= it <= 1_000_000_000_000_000_000

pub fn Point.value_of(self, name: Str) -> Int {
  if Constant.from_name(name) is some(constant) { return @constants[Int(constant)] }
  @concentrations[Int(Substance.from_name(name) else panic("unknown name"))]
}

fn speed(step: SampleStep, point: Point) -> Integer {
  concentration = step.binds.map(substance => point.value_of(substance.name)) else 1
  Integer.from_int(step.multiplier)
    .mul_int(point.value_of(step.constant.name))
    .mul_int(concentration)
}

pub data Fraction { top: Integer, bottom: Integer }

pub fn Fraction.equals(self, other: Fraction) -> Bool {
  not @bottom.is_zero()
    and not other.bottom.is_zero()
    and @top.mul(other.bottom) == other.top.mul(@bottom)
}

// Returns each state's share, or none if there's no single steady state.
pub fn shares(sample: SampleMechanism, point: Point) -> List<Fraction>? {
  weights = List.filled_by(state_count, root => diagrams(sample.steps(), point, root, []))
  var total = Integer.from_int(0)
  for weight in weights { total = total.add(weight) }
  if total.is_zero() { return none }
  weights.map(weight => Fraction { top: weight, bottom: total })
}

// Adds up the product of the speeds, for each way to choose one step out of every state but `root`
// so that they all lead to it. `next` has where the choices so far lead.
fn diagrams(steps: [SampleStep], point: Point, root: Int, next: [Int]) -> Integer {
  if next.size == state_count {
    return Integer.from_int(if next.all(state => next[next[state]] == root) { 1 } else { 0 })
  }

  if next.size == root { return diagrams(steps, point, root, next + [root]) }

  var total = Integer.from_int(0)
  for step in steps {
    if step.from != next.size { continue }
    total = total.add(speed(step, point).mul(diagrams(steps, point, root, next + [Int(step.to)])))
  }

  total
}

// The net release of p, for each unit of enzyme.
pub fn rate(sample: SampleMechanism, point: Point) -> Fraction? {
  amounts = try shares(sample, point)
  var top = Integer.from_int(0)
  for step in sample.steps() {
    flow = speed(step, point).mul(amounts[step.from].top)
    if step.releases == :p { top = top.add(flow) }
    if step.binds == :p { top = top.sub(flow) }
  }

  Fraction { top, bottom: amounts[0].bottom }
}
