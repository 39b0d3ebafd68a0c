import random

test "tells primes as trial division does" {
  for number in 2..5000 {
    var has_divisor = false
    for divisor in 2..=number.isqrt() {
      if number % divisor == 0 { has_divisor = true }
    }

    expect is_prime(number) == not has_divisor
  }
}

// The composite ones pass for the first four, six and eleven witnesses.
test is_prime {
  2_147_483_647             => true
  2_305_843_009_213_693_951 => true
  3_215_031_751             => false
  3_474_749_660_383         => false
  3_825_123_056_546_413_051 => false
}

test "arithmetic agrees with that of whole numbers" (
  seed: u64,
  prime_bits: PrimeBits,
  limbs: [List<u64>; 2],
  is_negative: Bool,
  exponent: u8,
) {
  var dice = Dice { rng: random.new(seed), prime_bits }
  field = dice.field()
  expect field.prime.bit_width() == prime_bits

  a = big.Nat.from_limbs(limbs[0]).to_integer().mul_int(if is_negative { -1 } else { 1 })
  b = big.Nat.from_limbs(limbs[1]).to_integer()
  (of_a, of_b) = (field.residue_of(a), field.residue_of(b))
  expect of_a == remainder(a, field) and of_b == remainder(b, field)
  expect field.plus(of_a, of_b) == remainder(a.add(b), field)
  expect field.minus(of_a, of_b) == remainder(a.sub(b), field)
  expect field.times(of_a, of_b) == remainder(a.mul(b), field)
  expect field.power(of_a, Int(exponent) + 1)
    == remainder(Integer.from_int(Int(of_a)).pow(Int(exponent) + 1), field)

  match field.reciprocal(of_a) {
    some(reciprocal) => expect field.times(of_a, reciprocal) == 1
    none => expect of_a == 0
  }
}

fn remainder(number: Integer, field: Field) -> Residue {
  division = number.div_rem_floor(Integer.from_int(Int(field.prime))) else panic("it isn't zero")
  u64(division.remainder.to_int() else panic("it's less than the prime"))
}
