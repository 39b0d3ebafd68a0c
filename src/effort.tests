// A small mechanism takes little work, however it's written and whatever numbers it has.
import big { Integer }
import random { Rng }
import ./budget { Allowance, Budget }
import ./cases { case }
import ./printout { derive }

data Derived { text: Text, steps: Int }

// This is a fiftieth of the real limits or less, so a derivation that fits is nowhere near them.
const small = Allowance { bytes: 20_000_000, steps: 1_000_000_000 }

// Fails unless the derivation fits in that.
fn measure(text: Str, plentiful: [Text] = [], vary: [Text] = []) -> Derived {
  var allowance = small
  printed = with Budget = edit allowance { derive(text, plentiful, vary) }
  Derived { text: printed, steps: small.steps - allowance.steps }
}

const large_constant = case("large-constant.txt")

test "seven states with the largest 32-bit integer as a constant are derived" {
  expect measure(large_constant).text == case("large-constant.out")
}

fn steps_with(number: Integer) -> Int {
  measure(large_constant.replace("2147483647", "{number}")).steps
}

fn expect_like_its_neighbor(number: Integer) {
  (own, next) = (steps_with(number), steps_with(number.add_int(1)))
  expect own <= 2 * next and next <= 2 * own
}

type Multiplier = Int where it >= 1

test "no number takes far more work than its neighbor" (number: Multiplier) {
  expect_like_its_neighbor(Integer.from_int(number))
}

// These are the numbers that both programs and people tend to choose.
test "no number next to a power of two takes far more work than its neighbor" {
  expect_like_its_neighbor(Integer.from_int(2).pow(each(1..=65)).sub_int(1))
}

const dimer = case("dimer.txt")
const shuffled_dimer = case("shuffled-dimer.txt")
const branches = case("branches.txt")

test "a concerted dimer is derived with the steps between R and T last" {
  expect measure(dimer).text == case("dimer.out")
}

test "a shuffled dimer has its symbols and shares printed in the input's order" {
  expect measure(shuffled_dimer, plentiful: ["S"], vary: ["S"]).text == case("shuffled-dimer.out")
}

test "seven states with four constants and two identical branches are derived" {
  expect measure(branches).text == case("branches.out")
}

data Written { states: List<Text>, steps: List<Text> = [] }

fn Written.text(self) -> Text {
  "states: {@states.join(", ")}\nproduct: P\n{@steps.join("\n")}"
}

fn Written.shuffled(take self, edit rng: Rng) -> Written {
  rng.shuffle(edit @states)
  rng.shuffle(edit @steps)
  self
}

// A factor that's canceled in one order and missed in another would change the count of constants.
fn expect_derived_in_any_order(written: Written, edit rng: Rng) {
  expect measure(written.shuffled(edit rng).text()).text.count("k")
    == measure(written.text()).text.count("k")
}

test "each of those mechanisms is derived in any order" (seed: u64) {
  var rng = random.new(seed)
  lines = each(branches, dimer, large_constant).lines().map(line => copy line)
  states = lines[0].trim_prefix("states: ").split_text(", ").map(state => copy state)
  expect_derived_in_any_order(Written { states, steps: lines[2..] }, edit rng)
}

const factors: List<Text> = ["", "", "", "", "c*", "c*", "c*c*", "d*", "2*"]

// Both constants of a reversible step, each of which may have a factor.
fn constants(number: Int, edit rng: Rng) -> Text {
  "{factors[rng.below(factors.size)]}k{number}, {factors[rng.below(factors.size)]}k-{number}"
}

test "a concerted dimer is derived in any order, whichever constants have factors" (seed: u64) {
  var rng = random.new(seed)
  var written = Written { states: ["R", "Ra", "Rb", "Rab", "T", "Ta", "Tb", "Tab"] }
  for form in ["R", "T"] {
    (binding, release) = (constants(1, edit rng), constants(2, edit rng))
    for (empty, filled) in [("", "a"), ("", "b"), ("a", "ab"), ("b", "ab")] {
      written.steps.push("{form}{empty} + S <-> {form}{filled} : {binding}")
      written.steps.push("{form}{filled} <-> {form}{empty} + P : {release}")
    }
  }

  switches = List.filled_by(3, _ => constants(3, edit rng))
  for filled in ["", "a", "b", "ab"] {
    written.steps.push("R{filled} <-> T{filled} : {switches[filled.size]}")
  }

  expect_derived_in_any_order(written, edit rng)
}

// Each site is empty, or has the substrate or the product, and the other site affects its
// constants.
test "a dimer of nine states is derived in any order, whichever constants have factors" (
  seed: u64,
) {
  var rng = random.new(seed)
  sites = ["e", "s", "p"]
  var written = Written { states: sites.flat_map(left => sites.map(right => "{left}{right}")) }
  for number, (from, binds, to, leaves) in [
    ("e", "+ S", "s", ""),
    ("s", "", "p", ""),
    ("p", "", "e", "+ P"),
  ] {
    for other in sites {
      both = constants(number + 1, edit rng)
      written.steps.push("{from}{other} {binds} <-> {to}{other} {leaves} : {both}")
      written.steps.push("{other}{from} {binds} <-> {other}{to} {leaves} : {both}")
    }
  }

  expect_derived_in_any_order(written, edit rng)
}

test "two identical branches are derived in any order, however they're linked" (seed: u64) {
  var rng = random.new(seed)
  var written = Written { states: ["E", "Xa", "Xb", "Ya", "Yb", "Za", "Zb"] }
  twins = [
    ("E", "E"),
    ("Xa", "Xb"),
    ("Ya", "Yb"),
    ("Za", "Zb"),
    ("Xb", "Xa"),
    ("Yb", "Ya"),
    ("Zb", "Za"),
  ]
  for link in 0..7 {
    // The first links join each pair of twins to the rest.
    (from, to) = if link < 3 {
      (twins[link], twins[link + 1])
    } else {
      (twins[rng.below(7)], twins[rng.below(7)])
    }

    binds = ["+ S", "+ S", "+ B"][rng.below(3)]
    leaves = if link == 0 or rng.chance(0.2) { "+ P" } else { "" }
    both = constants(rng.between(1, 2), edit rng)
    written.steps.push("{from.0} {binds} <-> {to.0} {leaves} : {both}")
    written.steps.push("{from.1} {binds} <-> {to.1} {leaves} : {both}")
  }

  expect_derived_in_any_order(written, edit rng)
}

type SiteCount = Int where 1 <= it <= 24

test "a row of states takes about the same work in any order" (sites: SiteCount, seed: u64) {
  var written = Written { states: List.filled_by(sites + 1, filled => "E{filled}") }
  for filled in 1..=sites {
    written.steps.push("E{filled - 1} + S <-> E{filled} : {sites - filled + 1}*a, {filled}*b")
    written.steps.push("E{filled} -> E{filled - 1} + P : {filled}*c")
  }

  var rng = random.new(seed)
  expect 2 * measure(written.shuffled(edit rng).text()).steps <= 3 * measure(written.text()).steps
}
