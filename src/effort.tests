// A small mechanism takes little work, however it's written and whatever numbers it has.
import ./budget { Allowance, Budget }
import ./parse { parse }
import ./report

data Derived { text: Text, steps: Int }

// This is about a hundredth of the real limits, so a derivation that passes is nowhere near them.
const small = Allowance { bytes: 20_000_000, steps: 1_000_000_000 }

fn derive(text: Str) -> Derived {
  var allowance = small
  printed = with Budget = edit allowance { report.derivation(parse(text), []) }
  Derived { text: printed, steps: small.steps - allowance.steps }
}

const large_constant: Str = embed "cases/large-constant.txt"
const large_constant_output: Str = embed "cases/large-constant.out"

test "seven states with the largest 32-bit integer as a constant are derived" {
  expect derive(large_constant).text == large_constant_output
}
