import random
import ./modular { Dice }

// A different exponent of `base` for each ratio, in ascending order, and an amount for each.
data Mixture { field: Field, base: Residue, exponents: List<Size>, amounts: List<Residue> }

type Exponent = Int where 0 <= it <= 300
type Exponents = List<Exponent> where it.size <= 12

fn Mixture.of(chosen: Exponents, seed: u64) -> Mixture {
  var dice = Dice { rng: random.new(seed) }
  field = dice.field()
  exponents = Set.of(chosen.map(exponent => Size(exponent))).keys().sorted()
  Mixture {
    field,
    base: dice.residue(field),
    exponents,
    amounts: exponents.map(_ => dice.residue(field)),
  }
}

fn Mixture.ratios(self) -> List<Residue> {
  @exponents.map(exponent => if exponent == 0 { 1 } else { @field.power(@base, exponent) })
}

fn Mixture.sums(self, count: Size) -> List<Residue> {
  ratios = @ratios()
  List.filled_by(count, before => {
    var sum: Residue = 0
    for at, ratio in ratios {
      sum = @field.plus(sum, @field.times(@amounts[at], @field.power(ratio, before + 1)))
    }

    sum
  })
}

test "finds the amounts, unless a sum doesn't fit" (chosen: Exponents, seed: u64, wrong: u8) {
  mixture = Mixture.of(chosen, seed)
  var sums = mixture.sums(mixture.amounts.size + 1)
  expect amounts(mixture.ratios(), sums, mixture.field) == mixture.amounts

  edit changed = sums[Int(wrong) % sums.size]
  changed = mixture.field.plus(changed, 1)
  expect amounts(mixture.ratios(), sums, mixture.field) is none
}

test "the amounts of equal ratios can't be told apart, and a zero ratio's can't be seen" {
  field = Mixture.of([], 1).field
  expect amounts([2, 2], [2, 4, 8], field) is none
  expect amounts([0, 2], [2, 4, 8], field) is none
}

test "finds the exponents just when there are enough sums" (chosen: Exponents, seed: u64) {
  mixture = Mixture.of(chosen, seed)
  needed = 2 * mixture.exponents.size + 1
  for count in 0..needed + 2 {
    found = exponents(mixture.base, 300, mixture.sums(count), mixture.field)
    if count < needed { expect found is none } else { expect found == mixture.exponents }
  }
}

test "an exponent above the highest isn't passed over" {
  mixture = Mixture.of([1, 9], 1)
  expect exponents(mixture.base, 8, mixture.sums(5), mixture.field) is none
}
