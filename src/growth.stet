// Compares products of concentrations, as all of the concentrations grow at any speeds.
//
// A product is outgrown if some rival grows faster, whatever the speeds are. It needn't always be
// the same rival: [A] [B] is outgrown by [A]^2 and [B]^3 together, and by neither alone.
part proofs/growth

import big { Integer }
import ./budget { Budget }
import ./monomial { Monomial, Symbol }
import ./simplex

// Each concentration grows as t to the power of `base`, plus any boosts that it has.
pub data Speeds { base: Integer, boosts: List<Boost> }
pub data Boost { symbol: Symbol, amount: Integer }

spec fn Speeds.are_positive(self) -> Bool {
  @base.value() > 0 and every boost in @boosts { boost.amount.value() >= 0 }
}

spec fn Speeds.exact_order(self, product: Monomial) -> Int {
  @base.value() * product.factors.size + boosted(@boosts, product)
}

spec fn boosted(boosts: [Boost], product: Monomial) -> Int {
  boosts.sum(boost => boost.amount.value() * product.factors.count_of(boost.symbol))
}

spec fn is_overtaken(product: Monomial, rivals: [Monomial], speeds: Speeds) -> Bool {
  any rival in rivals { speeds.exact_order(rival) > speeds.exact_order(product) }
}

spec fn is_outgrown(product: Monomial, rivals: [Monomial]) -> Bool {
  every speeds: Speeds {
    if speeds.are_positive() { is_overtaken(product, rivals, speeds) }
  }
}

fn Speeds.all_grow(self) -> Bool {
  @base.sign() > 0 and @boosts.all(boost => boost.amount.sign() >= 0)
}

// The product grows as t to this power.
pub fn Speeds.order(self, product: Monomial) -> Integer {
  claim if succeeds { result.value() == @exact_order(product) }

  Budget.spend(
    (1 + @boosts.size) * (35 + product.factors.size / 4 + 2 * @base.magnitude.limbs.size)
  )
  var order = @base.mul_int(product.factors.size)
  for boost in @boosts {
    order = order.add(boost.amount.mul_int(product.power_of(boost.symbol)))
  }

  order
}

// One of the rivals, by its position, and its weight in an average of them.
pub data Part { rival: Size, weight: Integer }

// What settles whether a product is outgrown.
pub type Evidence =
  | keeps_up(Speeds)      // At these speeds, no rival grows faster.
  | outgrown(List<Part>)  // On average, these have at least its powers, and more factors in all.

pub type Rivals { pub readonly products: List<Monomial>, most_factors: Size }
  claim every product in @products { product.factors.size <= @most_factors }

pub fn Rivals.of(take products: List<Monomial>) -> Rivals {
  var most_factors = 0
  for product in products { most_factors = max(most_factors, product.factors.size) }
  Rivals { products, most_factors }
}

pub fn Rivals.outgrow(self, product: Monomial) -> Bool {
  claim if succeeds { result == is_outgrown(product, @products) }

  if product.factors.size >= @most_factors {
    proof longest_keeps_up(product, @products)
    return false
  }

  match evidence(product, @products) {
    :keeps_up(speeds) => {
      if not keeps_up(product, @products, speeds) { panic("the speeds are wrong") }
      false
    }
    :outgrown(parts) => {
      if not is_below_average(product, @products, parts) { panic("the average is wrong") }
      true
    }
  }
}

// Usually one rival is enough, which is far quicker to find.
fn evidence(product: Monomial, rivals: [Monomial]) -> Evidence {
  for position, rival in reverse rivals {
    Budget.spend(1)
    if rival.factors.size <= product.factors.size { continue }
    Budget.spend(15 + rival.factors.size)
    if rival.over(product) is not none {
      return :outgrown([Part { rival: position, weight: Integer.from_int(1) }])
    }
  }

  simplex.search(product, rivals)
}

fn keeps_up(product: Monomial, rivals: [Monomial], speeds: Speeds) -> Bool {
  claim if succeeds and result {
    speeds.are_positive() and not is_overtaken(product, rivals, speeds)
  }

  order = speeds.order(product)
  speeds.all_grow() and rivals.all(rival => speeds.order(rival).compare(order) <= 0)
}

fn is_below_average(product: Monomial, rivals: [Monomial], parts: [Part]) -> Bool {
  claim if succeeds and result { is_outgrown(product, rivals) } by {
    average_outgrows(product, rivals, parts)
  }

  parts.all(part => part.weight.sign() >= 0 and part.rival < rivals.size)
    and lead(parts, rivals, product, none).sign() > 0
    and product.symbols().all(symbol => lead(parts, rivals, product, symbol).sign() >= 0)
}

// How many more of this symbol the rivals have than the product, each times its weight. With no
// symbol, all factors count.
fn lead(parts: [Part], rivals: [Monomial], product: Monomial, symbol: Symbol?) -> Integer {
  claim if succeeds { result.value() == exact_lead(parts, rivals, product, symbol) }

  var total = Integer.from_int(0)
  for part in parts {
    rival = rivals[part.rival]
    Budget.spend(100 + rival.factors.size + product.factors.size)
    total = total.add(part.weight.mul_int(count(rival, symbol) - count(product, symbol)))
  }

  total
}

fn count(product: Monomial, symbol: Symbol?) -> Size {
  if symbol is some(counted) { product.power_of(counted) } else { product.factors.size }
}
