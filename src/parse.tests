import ./mechanisms { michaelis_menten }
import ./samples { symbol }

fn error_in(text: Str) -> Text {
  _ = parse(text) catch e { return e.text() }
  "no error"
}

test "reads the Michaelis-Menten mechanism" {
  expect parse(michaelis_menten) == Mechanism {
    states: ["E", "ES"],
    symbols: [
      :concentration("S"),
      :constant("k1"),
      :constant("k-1"),
      :concentration("P"),
      :constant("k2"),
    ],
    steps: [
      Step { from: 0, to: 1, rate: symbol(1).times(symbol(0)), bound: [0], released: [] },
      Step { from: 1, to: 0, rate: symbol(2), bound: [], released: [0] },
      Step { from: 1, to: 0, rate: symbol(4), bound: [], released: [3] },
    ],
    product: 3,
  }
}

test "the states may come last, on several lines, in a file from Windows" {
  text = "\u{feff}E + S <-> ES : k1, k-1\r\n\r\nES -> E + P : k2\r\nstates: E\r\nstates: ES"
  expect parse(text) == parse(michaelis_menten)
}

test "a name is the same symbol wherever it's used, and case matters" {
  steps = parse("states: E\nE + S + S -> E + P : 2*k\nE + s -> E + P : k*K").steps
  (big_s, k, small_s, big_k) = (symbol(0), symbol(2), symbol(3), symbol(4))
  expect steps[0].rate == Polynomial.number(2).times(k).times(big_s).times(big_s)
  expect steps[1].rate == k.times(big_k).times(small_s)
}

test "the product has to be named if there's a choice" {
  two_products = michaelis_menten + "ES -> E + Q : k3\n"
  expect error_in(two_products) == "the product could be P or Q, so add a line such as `product: P`"
  expect error_in("states: E\nE + S -> E + P + Q : k").starts_with("the product could be P or Q")
  mechanism = parse("product: Q\n" + two_products)
  expect mechanism.symbols[mechanism.product] == :concentration("Q")
}

test "a product that's only released backward has to be named, and the message says so" {
  text = "states: E, X\nE + S <-> X : k1, k-1\nE + P <-> X : k2, k-2\n"
  expect error_in(text)
    == "no substance stands to the right of an arrow, so name the product, "
      + "as in `product: P`, or release one, as in `ES -> E + P : k2`"
  mechanism = parse(text + "product: P")
  expect mechanism.symbols[mechanism.product] == :concentration("P")
}

test "says which line is wrong" {
  expect error_in("states: E\n\n# A comment\nE ->").starts_with("line 4: expected a colon")
  expect error_in("states: E, ES, E") == "line 1: the state E is listed twice"
  expect error_in("states: E, ES\nE + S -> SE : k1")
    == "line 2: each side needs one of the listed states, but `SE` has none"
  expect error_in("states: E, E2\nE + E -> E2 : k1")
    == "line 2: each side needs one of the listed states, but `E + E` has more than one"
  name = each("Q", "ES", "k2")
  expect error_in("{michaelis_menten}product: {name}")
    == "line 4: {name} isn't a substance in any step"
  expect error_in("{michaelis_menten}product: P\nproduct: S")
    == "line 5: the product is named twice"
}

test "says what's missing" {
  expect error_in(each("", "E -> F + P : k")).starts_with("list the states")
  expect error_in(each("states: E", "states: E, F\nE -> F : k"))
    .starts_with("no substance stands to the right of an arrow")
}

test "damaged text is read or refused, without a panic" (
  position: u8,
  inserted: Text,
  removed: u8,
) {
  at = Int(position) % michaelis_menten.size
  rest = michaelis_menten[min(at + removed % 8, michaelis_menten.size)..]
  _ = error_in("{michaelis_menten[..at]}{inserted}{rest}")
}

// These are all the ways to end a line that Unicode has.
table LineEnd         | text: Str  | is_ordinary: Bool {
  lf                  | "\n"       | true
  cr_lf               | "\r\n"     | true
  cr                  | "\r"       | false
  vertical_tab        | "\u{b}"    | false
  form_feed           | "\u{c}"    | false
  next_line           | "\u{85}"   | false
  line_separator      | "\u{2028}" | false
  paragraph_separator | "\u{2029}" | false
}

// What follows a step, as far as the next one.
data Gap { has_comment: Bool, end: LineEnd }

test "every step is read or the text is refused, however its lines end" (gaps: [Gap; 2]) {
  var text: Text = michaelis_menten, plain: Text = michaelis_menten
  for n, gap in gaps {
    step = "ES -> E + P : j{n}"
    text.add("{step}{if gap.has_comment { " # a note" } else { "" }}{gap.end.text}")
    plain.add("{step}\n")
  }

  mechanism = parse(text) catch _ {
    // A last line has nothing after it to hide, so only the first gap can be a reason to refuse.
    expect not gaps[0].end.is_ordinary
    return
  }

  expect mechanism == parse(plain)
}
