// Mechanisms for tests to generate, and a slow model of their steady states. The model works with
// numbers and King and Altman's diagrams, and calls none of the program's code.
import big { Integer }

type StateCount = Int where 1 <= it <= 6
type Multiplier = Int where 1 <= it <= 3

// With so few names, a name often comes twice in a step, and steps often share one.
pub type Constant = a | b | c | d | e
pub type Substance = s | i | p

// The state's number wraps around at the mechanism's number of states, and `state_at` is where it's
// written among the substances.
pub data SampleSide { state: u8, substances: Substances = [], state_at: u8 = 0 }
type Substances = List<Substance> where it.size <= 3

pub data SampleRate { multiplier: Multiplier = 1, constants: Constants }
type Constants = List<Constant> where it.size <= 3

pub data SampleLine {
  left: SampleSide,
  right: SampleSide,
  forward: SampleRate,
  backward: SampleRate? = none,
}

// `shape` adds lines that join the states, which random ones seldom do.
pub data SampleMechanism { state_count: StateCount, shape: Shape, extra_lines: ExtraLines }
type Shape = loose | cycle | chain
type ExtraLines = List<SampleLine> where it.size <= 8

fn SampleMechanism.lines(self) -> List<SampleLine> {
  var lines: List<SampleLine> = [plain_line(0, 1, :a), plain_line(1, 0, :b)]
  lines[0].left.substances = [:s]
  lines[1].right.substances = [:p]

  for state in 1..@state_count {
    match @shape {
      :loose => {}
      :cycle => lines.push(plain_line(state, state + 1, Constant.all[(state + 1) % 5]))
      :chain => if state > 1 {
        backward = SampleRate { constants: [:d] }
        lines.push(SampleLine { ..plain_line(state - 1, state, :c), backward })
      }
    }
  }

  lines + @extra_lines
}

fn plain_line(from: Int, to: Int, constant: Constant) -> SampleLine {
  SampleLine {
    left: SampleSide { state: u8(from) },
    right: SampleSide { state: u8(to) },
    forward: SampleRate { constants: [constant] },
  }
}

fn SampleMechanism.state_of(self, side: SampleSide) -> Int { Int(side.state) % @state_count }

pub fn SampleMechanism.text(self) -> Text {
  states = List.filled_by(@state_count, state => "E{state}")
  var text = "states: {states.join(", ")}\nproduct: p\n"
  for line in @lines() {
    (left, right) = (@side_text(line.left), @side_text(line.right))
    text.add(match line.backward {
      none => "{left} -> {right} : {line.forward.text()}\n"
      some(backward) => "{left} <-> {right} : {line.forward.text()}, {backward.text()}\n"
    })
  }

  text
}

fn SampleMechanism.side_text(self, side: SampleSide) -> Text {
  var names = side.substances.map(substance => copy substance.name)
  names.insert(Int(side.state_at) % (names.size + 1), "E{@state_of(side)}")
  names.join(" + ")
}

fn SampleRate.text(self) -> Text {
  (["{@multiplier}"] + @constants.map(constant => copy constant.name)).join("*")
}

// A value for each constant and each concentration, except that a `plentiful` one is 10^150.
pub data Point { constants: [Value; 5], concentrations: [Value; 3], plentiful: Substance? }
type Value = Int where 1 <= it <= 1_000_000_000_000_000_000

pub fn Point.value_of(self, name: Str) -> Integer {
  if Constant.from_name(name) is some(constant) {
    return Integer.from_int(@constants[Int(constant)])
  }

  substance = Substance.from_name(name) else panic("unknown name")
  if substance == @plentiful { return Integer.from_int(10).pow(150) }
  Integer.from_int(@concentrations[Int(substance)])
}

// One direction of a line, at some point. `gain` is how many molecules of p it makes.
type Move { from: Int, to: Int, speed: Integer, gain: Int }

fn SampleMechanism.moves(self, point: Point, absent: [Substance]) -> List<Move> {
  var moves = List<Move>()
  for line in @lines() {
    moves.push(@move(line.left, line.right, line.forward, point, absent))
    if line.backward is some(backward) {
      moves.push(@move(line.right, line.left, backward, point, absent))
    }
  }

  moves
}

fn SampleMechanism.move(
  self,
  from: SampleSide,
  to: SampleSide,
  constant: SampleRate,
  point: Point,
  absent: [Substance],
) -> Move {
  var speed = Integer.from_int(constant.multiplier)
  for factor in constant.constants { speed = speed.mul(point.value_of(factor.name)) }
  for substance in from.substances {
    amount = if absent.has(substance) {
      Integer.from_int(0)
    } else {
      point.value_of(substance.name)
    }

    speed = speed.mul(amount)
  }

  gain = to.substances.count(each => each == :p) - from.substances.count(each => each == :p)
  Move { from: @state_of(from), to: @state_of(to), speed, gain }
}

pub data Fraction { top: Integer, bottom: Integer }

pub fn Fraction.equals(self, other: Fraction) -> Bool {
  not @bottom.is_zero()
    and not other.bottom.is_zero()
    and @top.mul(other.bottom) == other.top.mul(@bottom)
}

pub fn Fraction.is_zero(self) -> Bool { @top.is_zero() }

// Its size is below 10^-digits.
pub fn Fraction.is_tiny(self, digits: Size) -> Bool {
  @top.abs().mul(Integer.from_int(10).pow(digits)).compare(@bottom.abs()) < 0
}

pub fn Fraction.minus(self, other: Fraction) -> Fraction {
  Fraction {
    top: @top.mul(other.bottom).sub(other.top.mul(@bottom)),
    bottom: @bottom.mul(other.bottom),
  }
}

pub fn Fraction.times(self, factor: Int) -> Fraction {
  Fraction { top: @top.mul_int(factor), bottom: @bottom }
}

pub fn Fraction.reciprocal(self) -> Fraction { Fraction { top: @bottom, bottom: @top } }

pub fn Fraction.over(self, other: Fraction) -> Fraction {
  Fraction { top: @top.mul(other.bottom), bottom: @bottom.mul(other.top) }
}

// Returns each state's share, or none if there's no single steady state. The concentration of each
// `absent` substance is zero.
pub fn shares(sample: SampleMechanism, point: Point, absent: [Substance] = []) -> List<Fraction>? {
  moves = sample.moves(point, absent)
  weights =
    List.filled_by(sample.state_count, root => diagrams(moves, sample.state_count, root, []))
  var total = Integer.from_int(0)
  for weight in weights { total = total.add(weight) }
  if total.is_zero() { return none }
  weights.map(weight => Fraction { top: weight, bottom: total })
}

// Adds up the product of the speeds, for each way to choose one move out of every state but `root`
// so that they all lead to it. `next` has where the choices so far lead.
fn diagrams(moves: [Move], state_count: Int, root: Int, next: [Int]) -> Integer {
  if next.size == state_count {
    return Integer.from_int(if next.all(state => end_of(next, state) == root) { 1 } else { 0 })
  }

  if next.size == root { return diagrams(moves, state_count, root, next + [root]) }

  var total = Integer.from_int(0)
  for move in moves {
    if move.from != next.size { continue }
    total = total.add(move.speed.mul(diagrams(moves, state_count, root, next + [move.to])))
  }

  total
}

// Where the enzyme is after as many moves as there are states.
fn end_of(next: [Int], start: Int) -> Int {
  var state = start
  for _ in next { state = next[state] }
  state
}

// The net release of p, for each unit of enzyme.
pub fn rate(sample: SampleMechanism, point: Point, absent: [Substance] = []) -> Fraction? {
  amounts = try shares(sample, point, absent)
  var top = Integer.from_int(0)
  for move in sample.moves(point, absent) {
    top = top.add(move.speed.mul(amounts[move.from].top).mul_int(move.gain))
  }

  Fraction { top, bottom: amounts[0].bottom }
}
