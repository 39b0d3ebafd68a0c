// Reads a whole mechanism, and tells its states from its substances.
part proofs/parse

import ./meaning {
  Direction, are_steps_for, are_symbols_for, directions_in, directions_of, has_one_meaning_per_name,
  has_rate, is_described_by, is_named_product, is_side, is_step_for, runs_at, states_in,
}
import ./mechanism { Mechanism, Quantity, State, Step }
import ./monomial { Monomial, Symbol }
import ./numbering { Numbering }
import ./polynomial { Polynomial, Term }
import ./syntax { Line, Mistake, Rate, Reaction }

// `line_number` is none if no one line is at fault.
pub data ParseError { line_number: Int?, message: Text }

ParseError is Shown {
  fn text(self) -> Text {
    if @line_number is some(number) { "line {number}: {@message}" } else { @message }
  }
}

pub fn parse(text: Str) -> Mechanism {
  claim if succeeds { is_described_by(result, read_lines(text)) }

  // Otherwise a formula could have an S that stays as it is while [S] grows.
  claim if succeeds { has_one_meaning_per_name(result.states, result.symbols) }

  assemble(read_lines(text))
}

fn read_lines(text: Str) -> List<Line> {
  // No line is skipped, so one that can't be understood is always reported.
  spec written = text.trim_prefix("\u{feff}").lines()
  claim if succeeds {
    result.size == written.size
      and every at, line in written { syntax.parse_line(line) == result[at] }
  }

  var lines = List<Line>()
  for index, line in text.trim_prefix("\u{feff}").lines() {
    lines.push(on_line(index, () => syntax.parse_line(line)))
  }

  lines
}

fn assemble(lines: [Line]) -> Mechanism {
  claim if succeeds { is_described_by(result, lines) }
  claim if succeeds { has_one_meaning_per_name(result.states, result.symbols) }

  var draft = Draft {}

  // The states are read first, so that the lines can come in any order.
  for index, line in lines {
    invariant draft.states.items == states_in(lines[..index])
      and draft.steps.is_empty()
      and draft.product is none

    if line is :states(names) { on_line(index, () => draft.add_states(names)) }
  }

  if draft.states.items.is_empty() {
    fail whole_file_error("list the states, as in `states: E, ES`")
  }

  for index, line in lines {
    invariant draft.states.items == states_in(lines) and draft.product is none
    invariant are_steps_for(
      draft.steps,
      directions_in(lines[..index]),
      draft.states.items,
      draft.symbols.items,
    )

    spec before = draft
    if line is :reaction(reaction) { on_line(index, () => draft.add_reaction(reaction)) }
    proof steps_stay(
      before.steps,
      directions_in(lines[..index]),
      draft.states.items,
      before.symbols.items,
      draft.symbols.items,
    )
  }

  for index, line in lines {
    invariant is_named_product(draft.product, lines[..index], draft.symbols.items)

    if line is :product(name) { on_line(index, () => draft.choose_product(name)) }
  }

  product = draft.product else draft.only_product()
  Mechanism {
    states: draft.states.items,
    symbols: draft.symbols.items,
    steps: draft.steps,
    product,
  }
}

fn on_line<R: Owned>(index: Int, read: fn() -> R fails Mistake) -> R {
  read() catch mistake {
    fail ParseError { line_number: index + 1, message: mistake.message }
  }
}

fn whole_file_error(message: Str) -> ParseError { ParseError { line_number: none, message } }

// As much of a mechanism as has been read.
type Draft {
  states: Numbering<Text> = Numbering.new(),
  symbols: Numbering<Quantity> = Numbering.new(),
  steps: List<Step> = [],
  product: Symbol? = none,
  right_of_arrows: Set<Symbol> = Set(),
}
  claim has_one_meaning_per_name(@states.items, @symbols.items)

// What stands on one side of an arrow.
type Side { state: State, substances: List<Symbol> }

fn Draft.add_states(edit self, names: [Text]) {
  proved require @symbols.items.is_empty()
  claim if succeeds { @states.items == old @states.items + names }

  for name in names {
    if @states.has(name) { fail Mistake { message: "the state {name} is listed twice" } }
    @states.push(name)
  }
}

fn Draft.add_reaction(edit self, reaction: Reaction) {
  claim @states == old @states and @product == old @product
  claim (old @symbols.items).is_prefix_of(@symbols.items) and (old @steps).is_prefix_of(@steps)
  claim if succeeds {
    are_steps_for(
      @steps[(old @steps).size..],
      directions_of(reaction),
      @states.items,
      @symbols.items,
    )
  }

  left = @read_side(reaction.left)
  spec after_left = @symbols.items
  right = @read_side(reaction.right)
  @right_of_arrows.extend(right.substances)

  @add_step(left, right, reaction.forward)
  spec after_forward = @symbols.items
  spec forward = @steps[@steps.size - 1]
  if reaction.backward is some(backward) { @add_step(right, left, backward) }

  proof side_stays(left, reaction.left, @states.items, after_left, @symbols.items)
  proof rate_stays(forward, reaction.forward, after_forward, @symbols.items)
}

// With exactly one state on each side, the enzyme is conserved and the equations are linear.
fn Draft.read_side(edit self, names: [Text]) -> Side {
  claim self == Draft { ..old self, symbols: @symbols }
    and (old @symbols.items).is_prefix_of(@symbols.items)
  claim if succeeds {
    is_side(result.state, result.substances, names, @states.items, @symbols.items)
  }

  states = names.filter_map(name => @states.find(name))
  [state] = states else {
    amount = if states.is_empty() { "none" } else { "more than one" }
    fail Mistake {
      message: "each side needs one of the listed states, but `{names.join(" + ")}` has {amount}",
    }
  }

  substances = names.filter(name => not @states.has(name))
  Side { state, substances: @symbols_for(substances.map(name => Quantity.concentration(name))) }
}

fn Draft.add_step(edit self, from: Side, to: Side, rate: Rate) {
  claim self == Draft { ..old self, symbols: @symbols, steps: @steps }
    and (old @symbols.items).is_prefix_of(@symbols.items)
  claim if succeeds {
    @steps.last() is some(step)
      and @steps == old @steps + [step]
      and step.from == from.state
      and step.to == to.state
      and step.bound == from.substances
      and step.released == to.substances
      and has_rate(step, rate, @symbols.items)
  }

  constants = @symbols_for(rate.constants.map(name => Quantity.constant(name)))
  spec named = constants
  monomial = Monomial.of(constants + from.substances)
  @steps.push(Step {
    from: from.state,
    to: to.state,
    rate: Polynomial.of_term(Term { coefficient: rate.multiplier, monomial }),
    bound: from.substances,
    released: to.substances,
  })

  prove runs_at(@steps[@steps.size - 1], rate, named, @symbols.items)
}

fn Draft.symbols_for(edit self, quantities: [Quantity]) -> List<Symbol> {
  claim self == Draft { ..old self, symbols: @symbols }
    and (old @symbols.items).is_prefix_of(@symbols.items)
  claim if succeeds { are_symbols_for(result, quantities, @symbols.items) }

  var found = List<Symbol>()
  for quantity in quantities { found.push(@symbol_for(quantity)) }

  found
}

fn Draft.symbol_for(edit self, quantity: Quantity) -> Symbol {
  if @symbols.find(quantity) is some(symbol) { return symbol }

  name = quantity.label()
  if @states.has(name) { fail also_a_constant(name, "state") }
  if @symbols.has(:constant(name)) or @symbols.has(:concentration(name)) {
    fail also_a_constant(name, "substance")
  }

  @symbols.push(quantity)
  @symbols.items.size - 1
}

// The usual cause is a rate that's written out in full, as `k1*E*S`.
fn also_a_constant(name: Str, kind: Str) -> Mistake {
  Mistake {
    message: "{name} is both a rate constant and a {kind}. "
      + "Leave concentrations out after the colon, or rename the constant",
  }
}

fn Draft.choose_product(edit self, name: Str) {
  if @product is not none { fail Mistake { message: "the product is named twice" } }
  @product = @symbols.find(:concentration(name))
  if @product is none {
    fail Mistake { message: "{name} isn't a substance in any step" }
  }
}

fn Draft.only_product(self) -> Symbol {
  match @right_of_arrows.keys() {
    [product] => product
    [] => fail whole_file_error(
      "no substance stands to the right of an arrow, so name the product, as in `product: P`, "
        + "or release one, as in `ES -> E + P : k2`"
    )
    else => {
      names = @right_of_arrows.map(substance => @symbols.items[substance].label())
      fail whole_file_error(
        "the product could be {names.join(" or ")}, so add a line such as `product: {names[0]}`"
      )
    }
  }
}
