// Looks for speeds at which a product keeps up with its rivals, by the revised simplex method.
//
// The linear program weights the rivals, so that they lead by as many factors as they can without
// falling behind in any one symbol. Either that's unbounded, and the weights show that the product
// is outgrown, or the best lead is zero, and the symbols' prices are the boosts that it needs.
import big { Integer }
import ./budget { Budget }
import ./growth { Boost, Evidence, Part, Speeds }
import ./monomial { Monomial, Symbol }

// A row of the basis's inverse. Its variable is a rival's weight, or else a symbol's slack.
data Row { rival: Size?, entries: List<Integer> }

// A variable that would add `gain` to the lead, and use up this much of each symbol.
data Column { rival: Size?, gain: Integer, usage: List<Int> }

// There's a row and a boost for each of the product's symbols. To avoid fractions, all are kept
// multiplied by the basis's determinant, which is the base speed.
data Basis { rows: List<Row>, speeds: Speeds }

pub fn search(product: Monomial, rivals: [Monomial]) -> Evidence {
  symbols = product.symbols()
  var basis = Basis.of_slacks(symbols)
  loop {
    column = basis.entering(product, rivals) else return :keeps_up(basis.speeds)
    basis.pay_for_pivot()
    rates = basis.rows.map(row => row.times(column.usage))
    leaving = basis.leaving(rates) else return :outgrown(basis.weights(column, rates))
    basis.pivot(column, rates, leaving)
  }
}

const bytes_of_bare_entry = 64

fn Basis.of_slacks(symbols: [Symbol]) -> Basis {
  budget.need_room(bytes_of_bare_entry * symbols.size * symbols.size)
  Budget.spend(200 + 20 * symbols.size * symbols.size)
  Basis {
    rows: List.filled_by(symbols.size, at => Row {
      rival: none,
      entries: unit(symbols.size, at).map(entry => Integer.from_int(entry)),
    }),
    speeds: Speeds {
      base: Integer.from_int(1),
      boosts: symbols.map(symbol => Boost { symbol, amount: Integer.from_int(0) }),
    },
  }
}

fn unit(size: Size, at: Size) -> List<Int> { List.filled_by(size, each => Int(each == at)) }

// The slack of a symbol whose boost is negative, or else the fastest rival, if that's ahead.
fn Basis.entering(self, product: Monomial, rivals: [Monomial]) -> Column? {
  boosts = @speeds.boosts
  if boosts.find_where(boost => boost.amount.negative) is some(at) {
    return Column { rival: none, gain: boosts[at].amount.neg(), usage: unit(boosts.size, at) }
  }

  own = @speeds.order(product)
  var fastest: Size? = none, highest = own
  for position, rival in rivals {
    order = @speeds.order(rival)
    if order.compare(highest) > 0 {
      fastest = position
      highest = order
    }
  }

  rival = rivals[try fastest]
  Column {
    rival: fastest,
    gain: highest.sub(own),
    usage: boosts.map(boost => product.power_of(boost.symbol) - rival.power_of(boost.symbol)),
  }
}

fn Basis.pay_for_pivot(self) {
  entries = (@rows.size + 1) * (@rows.size + 1)
  limbs = @rows.sum(row => row.entries.sum(entry => entry.magnitude.limbs.size))
  budget.need_room(bytes_of_bare_entry * entries + 8 * limbs)
  Budget.spend(150 * entries + limbs * @speeds.base.magnitude.limbs.size)
}

fn Row.times(self, usage: [Int]) -> Integer {
  var total = Integer.from_int(0)
  for at, entry in @entries { total = total.add(entry.mul_int(usage[at])) }
  total
}

// `rates` says how fast each row's variable falls as the entering one rises. They're all at zero,
// so those that fall are tied. Taking the row that's least over its rate rules out a cycle.
fn Basis.leaving(self, rates: [Integer]) -> Size? {
  var least: Size? = none
  for at, rate in rates {
    if rate.sign() <= 0 { continue }
    if least is some(other) and is_less(@rows[other], rates[other], @rows[at], rate) { continue }
    least = at
  }

  least
}

fn is_less(row: Row, rate: Integer, other: Row, other_rate: Integer) -> Bool {
  for at, entry in row.entries {
    order = entry.mul(other_rate).compare(other.entries[at].mul(rate))
    if order != 0 { return order < 0 }
  }

  panic("no row of an inverse is a multiple of another")
}

// The rivals' weights, if no variable falls as the entering one rises.
fn Basis.weights(self, column: Column, rates: [Integer]) -> List<Part> {
  var parts = List<Part>()
  if column.rival is some(rival) { parts.push(Part { rival, weight: @speeds.base }) }
  for at, row in @rows {
    if row.rival is some(rival) { parts.push(Part { rival, weight: rates[at].neg() }) }
  }

  parts
}

fn Basis.pivot(edit self, column: Column, rates: [Integer], leaving: Size) {
  (pivot, base) = (rates[leaving], @speeds.base)
  pivot_row = copy @rows[leaving].entries
  for position, edit row in @rows {
    if position == leaving { continue }
    for at, edit entry in row.entries {
      entry = exactly_over(entry.mul(pivot).sub(rates[position].mul(pivot_row[at])), base)
    }
  }

  for at, edit boost in @speeds.boosts {
    boost.amount = exactly_over(boost.amount.mul(pivot).add(column.gain.mul(pivot_row[at])), base)
  }

  @rows[leaving].rival = column.rival
  @speeds.base = pivot
}

fn exactly_over(dividend: Integer, determinant: Integer) -> Integer {
  (dividend.div_rem_truncated(determinant) else panic("a basis has an inverse")).quotient
}
