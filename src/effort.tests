// A small mechanism takes little work, however it's written and whatever numbers it has.
import big { Integer }
import ./budget { Allowance, Budget }
import ./parse { parse }
import ./report

data Derived { text: Text, steps: Int }

// This is a fiftieth of the real limits or less, so a derivation that fits is nowhere near them.
const small = Allowance { bytes: 20_000_000, steps: 1_000_000_000 }

// Each substance in `asked` is both plentiful and varied.
fn derive(text: Str, asked: [Text] = []) -> Derived {
  mechanism = parse(text)
  substances = asked.map(name => mechanism.substance_named(name) else panic("no such substance"))
  var allowance = small
  printed = with Budget = edit allowance {
    report.derivation(mechanism, report.each_alone(substances), substances)
  }

  Derived { text: printed, steps: small.steps - allowance.steps }
}

const large_constant: Str = embed "cases/large-constant.txt"
const large_constant_output: Str = embed "cases/large-constant.out"

test "seven states with the largest 32-bit integer as a constant are derived" {
  expect derive(large_constant).text == large_constant_output
}

fn steps_with(number: Integer) -> Int {
  derive(large_constant.replace("2147483647", "{number}")).steps
}

fn expect_like_its_neighbor(number: Integer) {
  (own, next) = (steps_with(number), steps_with(number.add_int(1)))
  expect own <= 2 * next and next <= 2 * own
}

type Multiplier = Int where it >= 1

test "no number takes far more work than its neighbor" (number: Multiplier) {
  expect_like_its_neighbor(Integer.from_int(number))
}

// These are the numbers that both programs and people tend to choose.
test "nor does one that's next to a power of two" {
  expect_like_its_neighbor(Integer.from_int(2).pow(each(1..=65)).sub_int(1))
}

const dimer: Str = embed "cases/dimer.txt"
const dimer_output: Str = embed "cases/dimer.out"
const shuffled_dimer: Str = embed "cases/shuffled-dimer.txt"
const shuffled_dimer_output: Str = embed "cases/shuffled-dimer.out"
const branches: Str = embed "cases/branches.txt"
const branches_output: Str = embed "cases/branches.out"

test "a concerted dimer is derived with the steps between R and T last" {
  expect derive(dimer).text == dimer_output
}

test "and with its steps and states shuffled, which only changes the order of what's printed" {
  expect derive(shuffled_dimer, ["S"]).text == shuffled_dimer_output
}

test "seven states with four constants and two identical branches are derived" {
  expect derive(branches).text == branches_output
}
