// A small mechanism takes little work, however it's written and whatever numbers it has.
import big { Integer }
import ./budget { Allowance, Budget }
import ./parse { parse }
import ./report

data Derived { text: Text, steps: Int }

// This is about a hundredth of the real limits, so a derivation that passes is nowhere near them.
const small = Allowance { bytes: 20_000_000, steps: 1_000_000_000 }

fn derive(text: Str) -> Derived {
  var allowance = small
  printed = with Budget = edit allowance { report.derivation(parse(text), []) }
  Derived { text: printed, steps: small.steps - allowance.steps }
}

const large_constant: Str = embed "cases/large-constant.txt"
const large_constant_output: Str = embed "cases/large-constant.out"

test "seven states with the largest 32-bit integer as a constant are derived" {
  expect derive(large_constant).text == large_constant_output
}

fn steps_with(number: Integer) -> Int {
  derive(large_constant.replace("2147483647", "{number}")).steps
}

fn expect_like_its_neighbor(number: Integer) {
  (own, next) = (steps_with(number), steps_with(number.add_int(1)))
  expect own <= 2 * next and next <= 2 * own
}

type Multiplier = Int where it >= 1

test "no number takes far more work than its neighbor" (number: Multiplier) {
  expect_like_its_neighbor(Integer.from_int(number))
}

// These are the numbers that both programs and people tend to choose.
test "nor does one that's next to a power of two" {
  expect_like_its_neighbor(Integer.from_int(2).pow(each(1..=65)).sub_int(1))
}
