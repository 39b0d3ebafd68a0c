fn reaction(line: Str) -> Reaction {
  :reaction(found) = parse_line(line) else panic("not a step")
  found
}

fn named(constant: Str) -> Rate {
  Rate { multiplier: Integer.from_int(1), constants: [constant] }
}

fn mistake_in(line: Str) -> Text {
  _ = parse_line(line) catch mistake { return mistake.message }
  "no mistake"
}

test "reads comments, states and the product" {
  expect parse_line(each("", " \t", "# E -> ES : k1")) == :blank
  expect parse_line("states: E, E*, E-P , E·NAD+ # four") == :states(["E", "E*", "E-P", "E·NAD+"])
  expect parse_line("states: E.P # one # E, F") == :states(["E.P"])
  expect parse_line(" product : P") == :product("P")
}

test "reads a step with any arrow, with or without spaces" {
  expect reaction(each("E + S <-> ES : k1, k-1", "E+S<=>ES:k1,k-1", "E + S ⇌ ES : k1, k-1"))
    == Reaction { left: ["E", "S"], right: ["ES"], forward: named("k1"), backward: named("k-1") }
  expect reaction(each("ES -> E + P : k+2", "ES→E+P:k+2"))
    == Reaction { left: ["ES"], right: ["E", "P"], forward: named("k+2"), backward: none }
}

test "tells a charge from the plus between two names" {
  expect reaction("NAD+ + E + Mg++ + Cl- + H+-> X : k").left == ["NAD+", "E", "Mg++", "Cl-", "H+"]
  expect reaction("NAD++E -> X : k").left == ["NAD+", "E"]
}

test "a long arrow isn't taken for a charge" {
  expect mistake_in(each("E + S--> ES : k", "E + S <--> ES : k, j"))
    .starts_with("an arrow has one dash")
  expect reaction("E + Cl- -> X : k").left == ["E", "Cl-"]
}

test "a rate constant can be a product" {
  expect reaction("E -> F : 2 * α*k_off' * 3").forward
    == Rate { multiplier: Integer.from_int(6), constants: ["α", "k_off'"] }
  expect reaction("E -> F : a*a*k").forward.constants == ["a", "a", "k"]
}

test "says what's wrong with a line" {
  expect mistake_in("E -> ES").starts_with("expected a colon")
  expect mistake_in(each("E = ES : k1", "E <- ES : k1", "state: E"))
    .starts_with("expected `states`")
  expect mistake_in(each("A -> B -> C : k", "A -> B <-> C : k, j"))
    .starts_with("a step has one arrow")
  expect mistake_in(each("E <-> ES : k1", "E <-> ES : k1, k2, k3"))
    .starts_with("a reversible step takes two")
  expect mistake_in("E -> ES : k1, k2").starts_with("a one-way step takes one")
  expect mistake_in(each("E -> ES :", "E -> ES : 2*")) == "a rate constant is missing"
  expect mistake_in(each("-> ES : k", "+ E -> ES : k", "states: E,", "product:"))
    == "a name is missing"
  expect mistake_in("E + 2 S -> ES : k").starts_with("`2 S` starts with a digit")
}

test "refuses a name that could be misread" {
  side = each("E S", "E +", "E + + S", "[S]", "E --", "_E", "'E")
  expect mistake_in("{side} -> X : k").ends_with("isn't the name of a state or a substance")
  expect mistake_in(each("states: E+S", "states: E : F", "product: P, Q"))
    .ends_with("isn't the name of a state or a substance")
}

test "a sum gets advice, and a stray sign doesn't" {
  expect mistake_in("E -> X : {each("a+b", "k1+k2", "ka + kb", "1+2")}").contains("two steps")
  expect mistake_in("E -> X : {each("-1", "k-", "k^2")}").ends_with("`2*k1`")
}

test "refuses a rate constant that could be misread" {
  rate = each("0", "-1", "1.5", "2k1", "k 1", "k1+k2", "k1-2", "k-", "k1[S]", "k^2", "_k", "k : j")
  expect mistake_in("E -> X : {rate}").starts_with("`{rate}` isn't a rate constant")
}

// Each kind of character that a name can have, apart from a sign.
table NameChar | text: Str | is_mark: Bool {
  latin        | "a"       | false
  greek        | "α"       | false
  digit        | "2"       | false
  underscore   | "_"       | true
  prime        | "'"       | true
}

type Stem = List<NameChar> where it.size <= 3

test "only one letter and its marks can stand before a sign, in any factor" (stem: Stem) {
  (letter, sign, number) = (each("k", "κ"), each("+", "-"), each("2", "10kb"))
  name = "{letter}{stem.map(c => c.text).join("")}{sign}{number}"
  line = each("E -> X : {name}", "E -> X : 2*{name}*kb", "E <-> X : k, {name}")
  if stem.all(c => c.is_mark) {
    step = reaction(line)
    expect (step.backward else step.forward).constants[0] == name
  } else {
    expect mistake_in(line).starts_with("`{name}` isn't a rate constant")
    expect mistake_in(line).contains("A sum is written as two steps")
  }

  // A name that has a sign can't go on to another.
  expect mistake_in("E -> X : {name}{sign}1").starts_with("`{name}{sign}1` isn't a rate constant")
}
