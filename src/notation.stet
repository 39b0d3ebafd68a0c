// Writes polynomials as a textbook does, with their terms collected by concentration.
import big { Integer }
import unicode
import ./budget { Budget }
import ./mechanism { Quantity }
import ./monomial { Monomial }
import ./polynomial { Polynomial, Term, common_term }

// A polynomial in writing. It has a group for each product of concentrations, such as
// `+ k1 (k2 + k3) [S]`, and each group is in pieces, between which a line may break.
pub type Formula { groups: List<List<Text>> }

pub fn Formula.of(polynomial: Polynomial, symbols: [Quantity]) -> Formula {
  if polynomial.is_zero() { return Formula { groups: [["0"]] } }

  held = 2 * polynomial.bytes()
  Budget.hold(held)
  Budget.spend(1000 * polynomial.terms.size)
  collected = polynomial.collect(symbol => symbols[symbol] is :concentration(_)).entry_list()
  var groups = collected
    .sorted_by(group => (group.key.factors.size, group.key.factors.reversed()))
    .map(group => group_pieces(group.value, group.key, symbols))
  groups[0][0] = without_leading_plus(groups[0][0])
  Budget.release(held)

  Formula { groups }
}

// Adds the parentheses, if any, that the formula needs before `/ divisor`.
pub fn Formula.over(take self, divisor: Str) -> Formula {
  var groups = @groups
  is_sum = groups.size > 1
  if is_sum { groups[0][0].insert(0, "(") }

  edit last_group = groups[groups.size - 1]
  last_group[last_group.size - 1].add(if is_sum { ") / {divisor}" } else { " / {divisor}" })

  Formula { groups }
}

// Returns one line if that fits in `width`, and otherwise starts a line for each group.
pub fn Formula.lines(self, width: Int) -> List<Text> {
  // The text is copied twice more as it's laid out.
  budget.need_room(2 * @groups.sum(pieces => pieces.sum(piece => piece.size)))

  whole = @groups.map(pieces => pieces.join(" ")).join(" ")
  if unicode.display_width(whole) <= width { return [whole] }

  var lines = List<Text>()
  for pieces in @groups {
    var line = pieces[0]
    for piece in pieces[1..] {
      if unicode.display_width(line) + 1 + unicode.display_width(piece) > width {
        lines.push(replace(edit line, "    {piece}"))
      } else {
        line.add(" {piece}")
      }
    }

    lines.push(line)
  }

  lines
}

// Writes `constants` times `concentrations`, with what the constants' terms share in front.
fn group_pieces(
  constants: Polynomial,
  concentrations: Monomial,
  symbols: [Quantity],
) -> List<Text> {
  if constants.terms is [term] {
    return [signed(Term { ..term, monomial: term.monomial.times(concentrations) }, symbols)]
  }

  var factor = common_term(constants.terms)
  if constants.terms.all(term => term.coefficient.negative) {
    factor.coefficient = factor.coefficient.neg()
  }

  terms = constants.without_factor(factor).terms
  var pieces = terms
    .sorted_by(term => (term.coefficient.negative, term.monomial.factors.reversed()))
    .map(term => signed(term, symbols))

  opening = [sign_of(factor)] + factor_words(factor, symbols)
  pieces[0] = "{opening.join(" ")} ({without_leading_plus(pieces[0])}"
  closing = [")"] + symbol_words(concentrations, symbols)
  pieces[pieces.size - 1].add(closing.join(" "))

  pieces
}

// Writes a term such as `- 2 k1 [S]^2`.
fn signed(term: Term, symbols: [Quantity]) -> Text {
  words = factor_words(term, symbols)
  "{sign_of(term)} {if words.is_empty() { "1" } else { words.join(" ") }}"
}

fn sign_of(term: Term) -> Text {
  if term.coefficient.negative { "-" } else { "+" }
}

fn without_leading_plus(piece: Str) -> Text { piece.trim_prefix("+ ") }

// Leaves out the sign, and a coefficient of 1.
fn factor_words(term: Term, symbols: [Quantity]) -> List<Text> {
  words = symbol_words(term.monomial, symbols)
  Budget.spend(term.limbs() * term.limbs() / 8)
  magnitude = term.coefficient.abs()
  if magnitude == Integer.from_int(1) { words } else { [keep(magnitude.decimal())] + words }
}

// The constants come first, and each kind is in the order in which the mechanism named them.
fn symbol_words(monomial: Monomial, symbols: [Quantity]) -> List<Text> {
  ordered = monomial.factors.sorted_by(symbol => (symbols[symbol] is :concentration(_), symbol))
  ordered.chunks_by(symbol => symbol).map(run => {
    base: Text = match symbols[run[0]] {
      :constant(name) => name
      :concentration(name) => "[{name}]"
    }

    keep(if run.size == 1 { base } else { "{base}^{run.size}" })
  })
}

// Counts text against the budget. It's kept to the end, and copied as the output is put together.
pub fn keep(take text: Text) -> Text {
  Budget.hold(2 * (text.size + 1))
  Budget.spend(2 * text.size)
  text
}
