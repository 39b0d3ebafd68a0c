// Why an average of the rivals that leads a product shows that some rival does, at any speeds.
part of growth

spec fn rival_of(part: Part, rivals: [Monomial], product: Monomial) -> Monomial {
  rivals.get(part.rival) else product
}

spec fn exact_count(product: Monomial, symbol: Symbol?) -> Int {
  if symbol is some(counted) { product.factors.count_of(counted) } else { product.factors.size }
}

spec fn exact_lead(parts: [Part], rivals: [Monomial], product: Monomial, symbol: Symbol?) -> Int {
  parts.sum(part => {
    part.weight.value()
      * (exact_count(rival_of(part, rivals, product), symbol) - exact_count(product, symbol))
  })
}

spec fn boosted_lead(parts: [Part], rivals: [Monomial], product: Monomial, boosts: [Boost]) -> Int {
  parts.sum(part => {
    part.weight.value()
      * (boosted(boosts, rival_of(part, rivals, product)) - boosted(boosts, product))
  })
}

// With equal speeds, a product's order goes by its number of factors.
proof fn longest_keeps_up(product: Monomial, rivals: [Monomial]) {
  require every rival in rivals { rival.factors.size <= product.factors.size }
  claim not is_outgrown(product, rivals)

  equal = Speeds { base: Integer.from_int(1), boosts: [] }
  prove equal.are_positive() and not is_overtaken(product, rivals, equal)
}

proof fn one_more_boost(
  parts: [Part],
  rivals: [Monomial],
  product: Monomial,
  boosts: [Boost],
  last: Boost,
) {
  claim boosted_lead(parts, rivals, product, boosts + [last])
    == boosted_lead(parts, rivals, product, boosts)
      + last.amount.value() * exact_lead(parts, rivals, product, last.symbol)

  if parts.size > 0 {
    one_more_boost(parts[..parts.size - 1], rivals, product, boosts, last)
  }
}

proof fn boosts_keep_lead(parts: [Part], rivals: [Monomial], product: Monomial, boosts: [Boost]) {
  require every part in parts { part.weight.value() >= 0 }
  require every boost in boosts { boost.amount.value() >= 0 }
  require every symbol in product.factors { exact_lead(parts, rivals, product, symbol) >= 0 }
  claim boosted_lead(parts, rivals, product, boosts) >= 0

  if boosts.last() is some(last) {
    earlier = boosts[..boosts.size - 1]
    boosts_keep_lead(parts, rivals, product, earlier)
    one_more_boost(parts, rivals, product, earlier, last)
    prove exact_lead(parts, rivals, product, last.symbol) >= 0 by {
      cases product.factors.has(last.symbol)
    }
  }
}

proof fn no_lead_unless_overtaken(
  parts: [Part],
  rivals: [Monomial],
  product: Monomial,
  speeds: Speeds,
) {
  require every part in parts { part.weight.value() >= 0 }
  require not is_overtaken(product, rivals, speeds)
  claim speeds.base.value() * exact_lead(parts, rivals, product, none)
      + boosted_lead(parts, rivals, product, speeds.boosts)
    <= 0

  if parts.last() is some(last) {
    no_lead_unless_overtaken(parts[..parts.size - 1], rivals, product, speeds)
    mul_monotonic(
      speeds.exact_order(rival_of(last, rivals, product)),
      speeds.exact_order(product),
      last.weight.value(),
    )
  }
}

proof fn average_outgrows(product: Monomial, rivals: [Monomial], parts: [Part]) {
  require every part in parts { part.weight.value() >= 0 }
  require exact_lead(parts, rivals, product, none) > 0
  require every symbol in product.factors { exact_lead(parts, rivals, product, symbol) >= 0 }
  claim is_outgrown(product, rivals)

  prove every speeds: Speeds {
    if speeds.are_positive() { is_overtaken(product, rivals, speeds) }
  } by {
    boosts_keep_lead(parts, rivals, product, speeds.boosts)
    if not is_overtaken(product, rivals, speeds) {
      no_lead_unless_overtaken(parts, rivals, product, speeds)
    }
  }
}
