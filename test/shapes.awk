# Prints a mechanism of some `shape` and size `n`, for `mechanism` in limits.inc. Its states are E0,
# E1 and so on. By `naming`, its constants are all `distinct`, the `same` for each kind of step, or
# all `ones`.

BEGIN {
  print "product: P"
  if (shape == "complete") complete()
  else if (shape == "grid") grid()
  else if (shape == "ring") ring()
  else if (shape == "cycle") cycle()
  else if (shape == "drain") drain()
  else if (shape == "star") star()
  else if (shape == "sites") sites()
  else if (shape == "row") row()
  else if (shape == "twins") twins()
  else if (shape == "substances") substances()
  else if (shape == "inhibitors") inhibitors()
  else if (shape == "activators") activators()
  else if (shape == "displacers") displacers()
  else if (shape == "byproducts") byproducts()
  else if (shape == "substrates") substrates()
  else if (shape == "mixtures") mixtures()
  else if (shape == "powers") powers()
  else if (shape == "digits") digits()
  else exit 1
}

# Helpers. In awk, the parameters after a wide gap are local variables.

function k(kind, number) { return naming == "ones" ? 1 : naming == "same" ? kind : kind number }

function states(count,   s) { for (s = 0; s < count; s++) print "states: E" s }

# Gives a shape a substrate and a product, without changing its shares.
function turnover() { print "E0 + S -> E0 + P : k" }

function link(from, to) {
  links++
  print "E" from " <-> E" to " : " k("a", links) ", " k("b", links)
}

function repeat(text, count,   all) {
  for (; count >= 1; count = int(count / 2)) {
    if (count % 2) all = all text
    text = text text
  }
  return all
}

# Shapes with many states.

# n states that all lead to each other.
function complete(   i, j) {
  turnover()
  states(n)
  for (i = 0; i < n; i++) for (j = 0; j < i; j++) link(j, i)
}

# An n by n square of states, with reversible steps between neighbors.
function grid(   i) {
  turnover()
  states(n * n)
  for (i = 0; i < n * n; i++) {
    if (i % n > 0) link(i - 1, i)
    if (i >= n) link(i - n, i)
  }
}

# A loop of n reversible steps.
function ring(   i) {
  turnover()
  states(n)
  for (i = 0; i < n; i++) link(i, (i + 1) % n)
}

# A loop of n one-way steps.
function cycle(   i) {
  turnover()
  states(n)
  for (i = 0; i < n; i++) print "E" i " -> E" (i + 1) % n " : " k("a", i)
}

# A line of n states that drains into E0, which ends up with all of the enzyme.
function drain(   i) {
  turnover()
  states(n)
  for (i = 1; i < n; i++) print "E" i " -> E" (i + 1) % n " : " k("a", i)
}

# n states, with a reversible step between E0 and each of the others.
function star(   i) {
  turnover()
  states(n)
  for (i = 1; i < n; i++) link(0, i)
}

# n sites that each make the product, with a state for each way to fill them.
function sites(   s, i) {
  states(2 ^ n)
  for (s = 0; s < 2 ^ n; s++) for (i = 0; i < n; i++) if (int(s / 2 ^ i) % 2 == 0) {
    print "E" s " + S <-> E" s + 2 ^ i " : " k("a", i) ", " k("b", i)
    print "E" s + 2 ^ i " -> E" s " + P : " k("c", i)
  }
}

# n identical sites, with a state for each number that's filled.
function row(   i) {
  # The middle state is first, since that's a hard order. The solver leaves out one state's
  # equation, and if it took the first and not an end's, it would cut the row in two.
  print "states: E" int(n / 2)
  for (i = 0; i <= n; i++) if (i != int(n / 2)) print "states: E" i
  for (i = 0; i < n; i++) {
    print "E" i " + S <-> E" i + 1 " : " n - i "*a, " i + 1 "*b"
    print "E" i + 1 " -> E" i " + P : " i + 1 "*c"
  }
}

# Two identical branches of n states, which leave E0 and come back to it, and cross over on the way.
function twins(   own, i, from) {
  states(2 * n + 1)
  for (own = 1; own <= 2; own++) {
    print "E0 + S <-> E" own " : a0, b0"
    print "E" 2 * (n - 1) + own " <-> E0 + P : a1, b1"
    for (i = 0; i < n - 1; i++) {
      from = "E" 2 * i + own
      print from repeat(" + S", i % 2) " <-> E" 2 * (i + 1) + own " : a" i % 2 ", b" i % 2
      if (i % 2 == 0 && i < n - 2) print from " <-> E" 2 * (i + 2) + 3 - own " + P : a1, b0"
    }
  }
}

# Shapes with many substances.

# Two states, with n rival substrates S0, S1... for the step out, and n more, T0, T1..., for the
# step back.
function substances(   i) {
  turnover()
  states(2)
  for (i = 0; i < n; i++) {
    print "E0 + S" i " -> E1 : " k("a", i)
    print "E1 + T" i " -> E0 + P : " k("b", i)
  }
}

# n competitive inhibitors I0, I1..., each with a state of its own.
function inhibitors(   i) {
  states(n + 2)
  print "E0 + S -> E1 : k\nE1 -> E0 + P : j"
  for (i = 0; i < n; i++) print "E0 + I" i " <-> E" i + 2 " : " k("a", i) ", 1"
}

# The product is only released by one of n substances A0, A1...
function activators(   i) {
  states(2)
  print "E0 + S -> E1 : k"
  for (i = 0; i < n; i++) print "E1 + A" i " -> E0 + P : " k("a", i)
}

# n inhibitors I0, I1... that free the enzyme before it makes the product.
function displacers(   i) {
  states(2)
  print "E0 + S -> E1 : 1\nE1 -> E0 + P : 1"
  for (i = 0; i < n; i++) print "E1 + I" i " -> E0 : " k("a", i)
}

# One state, which releases n substances Q0, Q1... that don't affect the rate.
function byproducts(   i) {
  turnover()
  states(1)
  for (i = 0; i < n; i++) print "E0 -> E0 + Q" i " : " k("a", i)
}

# n substrates S0, S1... that bind in order.
function substrates(   i) {
  states(n + 1)
  for (i = 0; i < n; i++) print "E" i " + S" i " <-> E" i + 1 " : " k("a", i) ", " k("b", i)
  print "E" n " -> E0 + P : k"
}

# One state with n steps, each of which binds a random mixture of S0 to S39.
function mixtures(   i, j, bound) {
  turnover()
  states(1)
  srand(1)
  for (i = 0; i < n; i++) {
    bound = ""
    for (j = 0; j < 40; j++) bound = bound repeat(" + S" j, int(4 * rand()))
    print "E0" bound " -> E0 + P : " k("a", i)
  }
}

# Shapes with long terms.

# A ring of four states, whose rates have powers of up to about n.
function powers(   i) {
  turnover()
  states(4)
  for (i = 0; i < 4; i++) {
    print "E" i repeat(" + S", n + i) " <-> E" (i + 1) % 4 " + P : " \
      "a" repeat("*a", int(n * i / 3)) ", b" repeat("*b", int(n / (i + 1)))
  }
}

# A ring of eight states, whose multipliers have about 3n digits.
function digits(   i) {
  turnover()
  states(8)
  for (i = 0; i < 8; i++) {
    print "E" i " + S <-> E" (i + 1) % 8 " + P : " \
      repeat(173 + i, n) "1*" k("a", i) ", " repeat(619 + i, n) "7*" k("b", i)
  }
}
