// Takes apart sums of powers, modulo a prime.
//
// Some ratios each have an amount. The first sum adds up each amount times its ratio, the second
// each amount times its ratio's square, and so on.
import ../budget { Budget }
import ./modular { Field, Residue, product_steps }

// The coefficients of a polynomial, from the highest power down. The first is 1. If its roots are
// the ratios, then it gives each sum from those just before it.
type Recurrence = List<Residue>

// Finds each ratio's amount, given one more sum than there are ratios. Returns none if no amounts
// give those sums, or if a ratio is zero or is repeated.
internal fn amounts(ratios: [Residue], sums: [Residue], field: Field) -> List<Residue>? {
  require sums.size == ratios.size + 1

  Budget.spend(3 * product_steps * sums.size * sums.size)
  rule = with_roots(ratios, field)
  if misfit(rule, sums, field) != 0 { return none }

  // Dividing one root out of the recurrence leaves one that cancels every ratio but that.
  var found = List<Residue>()
  for ratio in ratios {
    var coefficient: Residue = 0, left: Residue = 0, scale: Residue = 0
    for at in 0..ratios.size {
      coefficient = field.plus(field.times(coefficient, ratio), rule[at])
      left = field.plus(left, field.times(coefficient, sums[ratios.size - 1 - at]))
      scale = field.times(field.plus(scale, coefficient), ratio)
    }

    found.push(field.times(left, try field.reciprocal(scale)))
  }

  found
}

// The ratios are powers of `base`, up to the `highest`, and this finds which. For n of them, it
// takes 2n + 1 sums to tell, and with fewer it returns none.
internal fn exponents(base: Residue, highest: Size, sums: [Residue], field: Field) -> List<Size>? {
  rule = shortest_recurrence(sums, field)
  count = rule.size - 1
  if sums.size <= 2 * count { return none }

  var found = List<Size>(), ratio: Residue = 1
  for exponent in 0..=highest {
    if found.size == count { break }
    Budget.spend(2 * product_steps * rule.size)
    var value: Residue = 0
    for coefficient in rule { value = field.plus(field.times(value, ratio), coefficient) }
    if value == 0 { found.push(exponent) }
    ratio = field.times(ratio, base)
  }

  if found.size == count { found } else { none }
}

fn with_roots(roots: [Residue], field: Field) -> Recurrence {
  var rule: Recurrence = [1]
  for root in roots {
    rule.push(0)
    for at in reverse 1..rule.size {
      rule[at] = field.minus(rule[at], field.times(root, rule[at - 1]))
    }
  }

  rule
}

// How far the last sum is from what the recurrence gives for it.
fn misfit(rule: Recurrence, sums: [Residue], field: Field) -> Residue {
  var total: Residue = 0
  for back, coefficient in rule {
    total = field.plus(total, field.times(coefficient, sums[sums.size - 1 - back]))
  }

  total
}

// Berlekamp and Massey's algorithm.
fn shortest_recurrence(sums: [Residue], field: Field) -> Recurrence {
  Budget.spend(100 + sums.size * (50 + product_steps * sums.size))

  // `correction` is an earlier rule, moved and scaled to miss the newest sum by 1 and fit the rest.
  var rule: Recurrence = [1], correction: List<Residue> = [1]
  for newest in 0..sums.size {
    correction.insert(0, 0)
    error = misfit(rule, sums[..=newest], field)
    if error == 0 { continue }

    var corrected = copy rule
    corrected.grow_to(correction.size, 0)
    for at, coefficient in correction {
      corrected[at] = field.minus(corrected[at], field.times(error, coefficient))
    }

    if corrected.size > rule.size {
      scale = field.reciprocal(error) else panic("it isn't zero")
      correction = rule.map(coefficient => field.times(coefficient, scale))
    }

    rule = corrected
  }

  rule
}
