// Rate laws that are known from textbooks, as the command prints them.
import ./mechanisms {
  competitive_inhibition, michaelis_menten, ordered_bi_bi, ping_pong, two_sites,
}
import ./printout { derive }

// Puts the output on one line, with a slash for each fraction's bar.
fn on_one_line(printed: Str) -> Text {
  lines = printed.lines().map(line => if line.ends_with("-") { "/" } else { line })
  lines.join(" ").words().list().join(" ")
}

test "Vmax is the rate when both substrates are plentiful" {
  expect on_one_line(derive(ordered_bi_bi, ["A,B"]))
    .ends_with("when A and B are plentiful k3 k4 / (k3 + k4) + k-3 [P]")
}

test "enough substrate overcomes a competitive inhibitor" {
  text = on_one_line(derive(competitive_inhibition))
  expect text.contains("k1 k2 k-3 [S] / k-3 (k-1 + k2) + k1 k-3 [S] + k3 (k-1 + k2) [I] Share")
  expect text.contains("S is plentiful v/[E]t -> k2 Limiting")
  expect text.ends_with("I is plentiful v/[E]t -> 0")
}

test "an uncompetitive inhibitor lowers the limiting rate" {
  text = on_one_line(derive(michaelis_menten + "states: ESI\nES + I <-> ESI : k3, k-3"))
  expect text.contains("S is plentiful k2 k-3 / k-3 + k3 [I] Limiting")
}

test "too much substrate stops an enzyme that binds it twice" {
  text = on_one_line(derive(michaelis_menten + "states: ESS\nES + S <-> ESS : k3, k-3"))
  expect text.contains("/ k-3 (k-1 + k2) + k1 k-3 [S] + k1 k3 [S]^2 Share")
  expect text.ends_with("v/[E]t -> 0")
}

test "a rival substrate's constants cancel from the limit" {
  text =
    on_one_line(derive(michaelis_menten + "states: ET\nE + T <-> ET : k3, k-3\nET -> E + P : k4"))
  expect text.contains("S is plentiful v/[E]t -> k2 Limiting")
  expect text.ends_with("T is plentiful v/[E]t -> k4")
}

test "an enzyme that's trapped for good makes nothing" {
  text = on_one_line(derive(michaelis_menten + "states: X\nES -> X : k3"))
  expect text.contains("v/[E]t = 0 Share of the enzyme in each state E = 0 ES = 0 X = 1 / D D = 1 ")
}

test "the ordered bi bi law has Cleland's eleven terms" {
  expect on_one_line(derive(ordered_bi_bi)).contains(
    "k1 k2 k3 k4 [A] [B] - k-1 k-2 k-3 k-4 [P] [Q] / k-1 k4 (k-2 + k3) + k1 k4 (k-2 + k3) [A]"
      + " + k2 k3 k4 [B] + k-1 k-2 k-3 [P] + k-1 k-4 (k-2 + k3) [Q] + k1 k2 (k3 + k4) [A] [B]"
      + " + k1 k-2 k-3 [A] [P] + k2 k3 k-4 [B] [Q] + k-3 k-4 (k-1 + k-2) [P] [Q]"
      + " + k1 k2 k-3 [A] [B] [P] + k2 k-3 k-4 [B] [P] [Q] Share"
  )
}

test "the ping-pong law has no constant term" {
  expect on_one_line(derive(ping_pong)).contains(
    "k1 k2 k3 k4 [A] [B] / k1 k2 (k-3 + k4) [A] + k3 k4 (k-1 + k2) [B] + k1 k3 (k2 + k4) [A] [B] Share"
  )
}

test "two independent sites act as twice one site" {
  expect on_one_line(derive(two_sites)).contains("enzyme) 2 k1 k2 [S] / (k-1 + k2) + k1 [S] Share")
}

test "every molecule that a step releases or binds counts toward the rate" {
  expect on_one_line(derive("states: E, ES\nE + S -> ES : k1\nES -> E + P + P : k2"))
    .contains("enzyme) 2 k1 k2 [S] / k2 + k1 [S] Share")
  expect on_one_line(derive("states: E\nE + S <-> E + P + P : k, j"))
    .contains("v/[E]t = 2 k [S] - 2 j [P]^2 Share")
  expect on_one_line(derive("states: E\nE + P + P -> E + P : k"))
    .contains("v/[E]t = - k [P]^2 Share")
}

test "a constant that's written twice is squared" {
  expect on_one_line(derive("states: E\nE + S -> E + P : a*a*k"))
    .contains("v/[E]t = a^2 k [S] Share")
}

test "a rate with no limit grows as the right power, in lowest terms" {
  expect on_one_line(derive("states: E\nE + S + S -> E + P : k")).ends_with("v/[E]t ~ k [S]^2")
  expect on_one_line(derive(michaelis_menten + "ES + S -> ES + P : k3"))
    .ends_with("v/[E]t ~ k3 [S]")
}

test "a number of any size is printed in full" {
  expect on_one_line(
    derive("states: E\nE + S -> E + P : 18446744073709551616*k*100000000000000000000")
  ).contains("v/[E]t = 1844674407370955161600000000000000000000 k [S] Share")
}

test "two independent sites have twice one site's kcat, and the same Km" {
  expect on_one_line(derive(two_sites, vary: ["S"]))
    .contains("kcat = 2 k2 (k-1 + k2) / k1 2 k1 k2 / (k-1 + k2)")
}

test "an enzyme that's inhibited by its substrate has no kcat or Km" {
  mechanism = michaelis_menten + "states: ESS\nES + S <-> ESS : k3, k-3"
  expect on_one_line(derive(mechanism, vary: ["S"]))
    .ends_with("for S There are none, since the rate isn't kcat [S] / (Km + [S]).")
}

test "an inhibitor is noncompetitive if its constants are the same in lowest terms" {
  lines = "states: ESI\nES + I <-> ESI : "
  expect on_one_line(derive(competitive_inhibition + "{lines}2*a*k3, 2*a*k-3", vary: ["S"]))
    .ends_with("I is a noncompetitive inhibitor k-3 / k3 k-3 / k3")
  expect on_one_line(derive(competitive_inhibition + "{lines}2*k3, k-3", vary: ["S"]))
    .ends_with("I is a mixed inhibitor k-3 / k3 k-3 / 2 k3")
}

test "a partial inhibitor, one that binds twice and an activator aren't linear inhibitors" {
  lines = each(
    "states: ESI\nES + I <-> ESI : k3, k-3\nESI -> E + P + I : k4",
    "states: EI, EII\nE + I <-> EI : k3, k-3\nEI + I <-> EII : k4, k-4",
    "ES + I -> E + P + I : k3",
  )

  expect on_one_line(derive(michaelis_menten + "product: P\n{lines}", vary: ["S"]))
    .ends_with("I affects the rate, but isn't a linear inhibitor")
}

test "a substance that binds but cancels from the rate isn't listed" {
  expect on_one_line(derive(michaelis_menten + "E + I -> E : k3", vary: ["S"]))
    .ends_with("k1 k2 / (k-1 + k2)")
}
