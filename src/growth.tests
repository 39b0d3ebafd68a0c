import random
import ./budget { Allowance }

// Symbol 0 has the first power, and so on.
fn product_of(powers: [Int]) -> Monomial {
  var factors = List<Symbol>()
  for symbol, power in powers { factors.grow_by(power, symbol) }
  Monomial.of(factors)
}

fn outgrow(rivals: [List<Int>], powers: [Int]) -> Bool {
  Rivals.of(rivals.map(rival => product_of(rival))).outgrow(product_of(powers))
}

test "a product is outgrown by a multiple of it, and not by itself or by nothing" {
  expect outgrow([[1, 1]], [1, 0]) and outgrow([[0, 1]], [0, 0])
  expect not outgrow([[1, 1]], [1, 1]) and not outgrow([], [0, 0])
}

test "more factors don't outgrow a substance that they lack" {
  expect not outgrow([[0, 100]], [1, 0])
}

test "rivals may outgrow together what neither does alone" {
  expect outgrow([[2, 0], [0, 3]], [1, 1])
  expect not outgrow([each([2, 0], [0, 3])], [1, 1])
}

test "a product that only keeps up at one ratio of speeds isn't outgrown" {
  expect not outgrow([[2000, 0], [0, 2002]], [1000, 1001])
  expect outgrow([[2000, 0], [0, 2003]], [1000, 1001])
}

test "the search counts against the budget" {
  ones = List.filled(100, 1)
  rivals = List.filled_by(100, at => List.filled_by(100, each => if each == at { 101 } else { 0 }))
  expect outgrow(rivals, ones)
  with Budget = Allowance { bytes: 100_000 } { expect outgrow(rivals, ones) fails :memory }
  with Budget = Allowance { steps: 10_000_000 } { expect outgrow(rivals, ones) fails :work }
}

type Power = Int where 0 <= it <= 3
type Products = List<[Power; 3]> where it.size <= 8

// The speeds that matter are where rivals tie, or between those, so small ones are enough.
fn is_outgrown_at_small_speeds(powers: [Power; 3], rivals: Products) -> Bool {
  for a in 1..=40 {
    for b in 1..=40 {
      for c in 1..=40 {
        own = a * powers[0] + b * powers[1] + c * powers[2]
        if rivals.all(rival => a * rival[0] + b * rival[1] + c * rival[2] <= own) { return false }
      }
    }
  }

  true
}

test "agrees with trying the speeds one by one" (powers: [Power; 3], rivals: Products) {
  expect outgrow(
    rivals.map(rival => rival.map(power => Int(power))),
    powers.map(power => Int(power)),
  ) == is_outgrown_at_small_speeds(powers, rivals)
}

test "the search ends with an answer that passes its check, in many substances" (seed: u64) {
  var rng = random.new(seed)
  (substances, highest) = (rng.between(2, 9), rng.between(1, 6))
  products =
    List.filled_by(40, _ => product_of(List.filled_by(substances, _ => rng.between(0, highest))))
  for product in products[..5] {
    expect match simplex.search(product, products) {
      :keeps_up(speeds) => keeps_up(product, products, speeds)
      :outgrown(parts) => is_below_average(product, products, parts)
    }
  }
}
