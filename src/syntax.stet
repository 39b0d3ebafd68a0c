// Reads one line of a mechanism, without regard to the others.
import big { Integer }
import system
import unicode

pub type Line = blank | states(List<Text>) | product(Text) | reaction(Reaction)

// A line such as `E + S <-> ES : k1, k-1`. `backward` is none if the arrow goes one way.
pub data Reaction { left: List<Text>, right: List<Text>, forward: Rate, backward: Rate? }

// A rate constant as it's written, such as `k1` or `2*alpha*k1`.
pub data Rate { multiplier: Integer, constants: List<Text> }

pub data Mistake { message: Text }

table Arrow | text: Str | is_reversible: Bool {
  // "<->" has to be tried before the "->" that it ends with.
  both_ways | "<->"     | true
  double    | "<=>"     | true
  harpoons  | "⇌"       | true
  one_way   | "->"      | false
  single    | "→"       | false
}

pub fn parse_line(line: Str) -> Line {
  // A line is only passed over if it has nothing but spaces and a comment.
  claim if succeeds and result is :blank { unicode.trim(line.cut('#').0).is_empty() }

  // Editors disagree on whether these end a line, so what follows could be a step or a comment.
  if unicode.trim(line).chars.first_where(c => is_unusual_line_break(c)) is some(c) {
    code = Int(c).hex(4).upper_ascii()
    fail Mistake {
      message: "U+{code} is an unusual line break, so replace it with an ordinary one",
    }
  }

  content = unicode.trim(line.cut('#').0)
  if content.is_empty() { return :blank }

  (head, some(tail)) = content.cut(':') else fail Mistake {
    message: "expected a colon, as in `states: E, ES` or `E + S <-> ES : k1, k-1`",
  }

  match unicode.trim(head) {
    "states" => :states(tail.split(',').map(name => parse_name(name)))
    "product" => :product(parse_name(tail))
    else => :reaction(parse_reaction(head, tail))
  }
}

fn is_unusual_line_break(c: Char) -> Bool {
  c is '\r' | '\u{b}' | '\u{c}' | '\u{85}' | '\u{2028}' | '\u{2029}'
}

fn parse_reaction(equation: Str, constants: Str) -> Reaction {
  // Otherwise `S--> ES` would be read as binding a substance called `S-`.
  if equation.contains("-->") {
    fail Mistake { message: "an arrow has one dash, as in -> or <->" }
  }

  arrow = find_arrow(equation) else fail Mistake {
    message: "expected `states`, `product` or a step with -> or <-> before the colon",
  }

  (left, some(right)) = equation.cut_text(arrow.text) else panic("the arrow was just found")
  if find_arrow(left) is not none or find_arrow(right) is not none {
    fail Mistake { message: "a step has one arrow, so give each step a line of its own" }
  }

  rates = constants.split(',').map(rate => parse_rate(rate))
  if arrow.is_reversible and rates.size != 2 {
    fail Mistake { message: "a reversible step takes two rate constants, as in `: k1, k-1`" }
  }

  if not arrow.is_reversible and rates.size != 1 {
    fail Mistake { message: "a one-way step takes one rate constant, as in `: k2`" }
  }

  Reaction {
    left: parse_side(left),
    right: parse_side(right),
    forward: rates[0],
    backward: rates.get(1),
  }
}

fn find_arrow(text: Str) -> Arrow? { Arrow.all.first_where(arrow => text.contains(arrow.text)) }

// A plus sign that no name follows is a charge, as in `NAD+ + E`.
fn parse_side(side: Str) -> List<Text> {
  var names = List<Text>()
  for piece in side.split('+') {
    if unicode.trim(piece).is_empty() and not names.is_empty() {
      names[names.size - 1].add("+{piece}")
    } else {
      names.push(piece)
    }
  }

  names.map(name => parse_name(name))
}

// Reads the name of a state or a substance, such as `ES`, `E*`, `E-P` or `Ca2+`.
fn parse_name(text: Str) -> Text {
  name = unicode.trim(text)
  first = name.chars.first() else fail Mistake { message: "a name is missing" }
  if first.is_digit() {
    fail Mistake { message: "`{name}` starts with a digit. For two molecules of S, write `S + S`" }
  }

  (uncharged, charge) = unicode.split_suffix_where(name, c => c == '+')
  is_name = unicode.is_letter(first)
    and uncharged.chars.all(c => is_word_char(c) or c is '*' | '.' | '·' | '-')
  if not is_name {
    fail Mistake { message: "`{name}` isn't the name of a state or a substance" }
  }

  uncharged + charge
}

fn parse_rate(text: Str) -> Rate {
  var rate = Rate { multiplier: Integer.from_int(1), constants: [] }
  for piece in text.split('*') {
    factor = unicode.trim(piece)
    if factor.is_empty() { fail Mistake { message: "a rate constant is missing" } }

    if is_constant_name(factor) {
      rate.constants.push(factor)
    } else if big.Nat.parse_decimal(factor, system.no_limit) is some(n) and not n.is_zero() {
      rate.multiplier = rate.multiplier.mul(n.to_integer())
    } else {
      fail not_a_constant(factor)
    }
  }

  rate
}

fn not_a_constant(factor: Str) -> Mistake {
  var message = "`{factor}` isn't a rate constant, such as `k1`, `k-1` or `2*k1`"
  could_be_sum = factor.trim_chars(signs).find_in(signs) is not none
  if could_be_sum {
    message.add(". A sum is written as two steps, one for each term")
  }

  Mistake { message }
}

const signs = ascii_set("+-")

// A sign may only stand between the first letter, with its marks, and a number, as in `k'-1`. That
// keeps a sum such as `ka+2kb` from being taken for one name.
fn is_constant_name(name: Str) -> Bool {
  chars = name.char_list()
  for at, c in chars {
    is_allowed = if at == 0 {
      unicode.is_letter(c)
    } else if c is '-' | '+' {
      chars[1..at].all(is_mark) and chars.get(at + 1) is some(next) and next.is_digit()
    } else {
      is_word_char(c)
    }

    if not is_allowed { return false }
  }

  true
}

fn is_word_char(c: Char) -> Bool { unicode.is_letter(c) or c.is_digit() or is_mark(c) }

fn is_mark(c: Char) -> Bool { c is '_' | '\'' }
