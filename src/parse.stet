// Reads a whole mechanism, and tells its states from its substances.
import ./mechanism { Mechanism, Quantity, State, Step }
import ./monomial { Monomial, Symbol }
import ./polynomial { Polynomial, Term }
import ./syntax { Line, Mistake, Rate, Reaction }

// `line_number` is none if no one line is at fault.
pub data ParseError { line_number: Int?, message: Text }

ParseError is Shown {
  fn text(self) -> Text {
    if @line_number is some(number) { "line {number}: {@message}" } else { @message }
  }
}

pub fn parse(text: Str) -> Mechanism {
  var lines = List<Line>(), draft = Draft {}
  for index, line in text.trim_prefix("\u{feff}").lines() {
    lines.push(on_line(index, () => syntax.parse_line(line)))
  }

  // The states are read first, so that the lines can come in any order.
  for index, line in lines {
    if line is :states(names) { on_line(index, () => draft.add_states(names)) }
  }

  if draft.states.is_empty() {
    fail whole_file_error("list the states, as in `states: E, ES`")
  }

  for index, line in lines {
    if line is :reaction(reaction) { on_line(index, () => draft.add_reaction(reaction)) }
  }

  for index, line in lines {
    if line is :product(name) { on_line(index, () => draft.choose_product(name)) }
  }

  product = draft.product else draft.only_product()
  Mechanism { states: draft.states, symbols: draft.symbols, steps: draft.steps, product }
}

fn on_line<R: Owned>(index: Int, read: fn() -> R fails Mistake) -> R {
  read() catch mistake {
    fail ParseError { line_number: index + 1, message: mistake.message }
  }
}

fn whole_file_error(message: Str) -> ParseError { ParseError { line_number: none, message } }

// As much of a mechanism as has been read.
type Draft {
  states: List<Text> = [],
  symbols: List<Quantity> = [],
  steps: List<Step> = [],
  product: Symbol? = none,
  right_of_arrows: List<Symbol> = [],
}

// What stands on one side of an arrow.
type Side { state: State, substances: List<Symbol> }

fn Draft.add_states(edit self, names: [Text]) {
  for name in names {
    if @states.has(name) { fail Mistake { message: "the state {name} is listed twice" } }
    @states.push(name)
  }
}

fn Draft.add_reaction(edit self, reaction: Reaction) {
  left = @read_side(reaction.left)
  right = @read_side(reaction.right)
  for substance in right.substances { @right_of_arrows.push_unique(substance) }

  @add_step(left, right, reaction.forward)
  if reaction.backward is some(backward) { @add_step(right, left, backward) }
}

// With exactly one state on each side, the enzyme is conserved and the equations are linear.
fn Draft.read_side(edit self, names: [Text]) -> Side {
  states = names.filter_map(name => @states.find(name))
  [state] = states else {
    amount = if states.is_empty() { "none" } else { "more than one" }
    fail Mistake {
      message: "each side needs one of the listed states, but `{names.join(" + ")}` has {amount}",
    }
  }

  substances = names.filter(name => not @states.has(name))
  Side { state, substances: substances.map(name => @symbol_for(:concentration(name))) }
}

fn Draft.add_step(edit self, from: Side, to: Side, rate: Rate) {
  constants = rate.constants.map(name => @symbol_for(:constant(name)))
  monomial = Monomial.of(constants + from.substances)
  @steps.push(Step {
    from: from.state,
    to: to.state,
    rate: Polynomial.of([Term { coefficient: rate.multiplier, monomial }]),
    bound: from.substances,
    released: to.substances,
  })
}

fn Draft.symbol_for(edit self, quantity: Quantity) -> Symbol {
  if @symbols.find(quantity) is some(symbol) { return symbol }
  @symbols.push(quantity)
  @symbols.size - 1
}

fn Draft.choose_product(edit self, name: Str) {
  if @product is not none { fail Mistake { message: "the product is named twice" } }
  @product = @symbols.find(:concentration(name))
  if @product is none {
    fail Mistake { message: "{name} isn't a substance in any step" }
  }
}

fn Draft.only_product(self) -> Symbol {
  match @right_of_arrows {
    [product] => product
    [] => fail whole_file_error("no step releases a product, as `ES -> E + P : k2` does")
    else => {
      names = @right_of_arrows.map(substance => @symbols[substance].label())
      fail whole_file_error(
        "the product could be {names.join(" or ")}, so add a line such as `product: {names[0]}`"
      )
    }
  }
}
