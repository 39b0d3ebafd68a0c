// Products of symbols, such as k1 k2 [S]^2.

// The number of a rate constant or a concentration. Its name is kept elsewhere.
pub type Symbol = Size

// A symbol is repeated as many times as its power. The highest symbol comes first, so that equal
// products are `==`, and `<` is an order that multiplying both sides preserves. Long division
// depends on that.
pub type Monomial { pub readonly factors: List<Symbol> }
  claim every i in 0..@factors.size {
    every j in 0..i { @factors[j] >= @factors[i] }
  }

pub Monomial is Ordered

// A whole number of any size for each symbol. An equation between polynomials that holds for all of
// these is an identity.
pub spec data Values { numbers: List<Int> }

pub spec fn Values.of(self, symbol: Symbol) -> Int { @numbers.get(symbol) else 0 }

pub spec fn Values.differs_only_in(self, other: Values, symbol: Symbol) -> Bool {
  every each: Symbol { each == symbol or @of(each) == other.of(each) }
}

pub spec fn Monomial.value(self, at: Values) -> Int { product(@factors, at) }

pub spec fn product(symbols: [Symbol], at: Values) -> Int {
  last = symbols.last() else return 1
  product(symbols[..symbols.size - 1], at) * at.of(last)
}

// The value of all the factors other than `symbol`.
pub spec fn Monomial.value_without(self, symbol: Symbol, at: Values) -> Int {
  product(@factors.filter(factor => factor != symbol), at)
}

pub proof fn product_of_repeats(symbols: [Symbol], symbol: Symbol, at: Values) {
  require every each in symbols { each == symbol }
  claim product(symbols, at) == at.of(symbol).power(symbols.size)
}

pub proof fn product_splits(symbols: [Symbol], symbol: Symbol, at: Values, other: Values) {
  require other.differs_only_in(at, symbol)
  claim product(symbols, other)
    == product(symbols.filter(factor => factor != symbol), at)
      * other.of(symbol).power(symbols.count_of(symbol))

  if symbols.size > 0 {
    product_splits(symbols[..symbols.size - 1], symbol, at, other)
  }
}

proof fn factor_comes_out(symbols: [Symbol], position: Int, at: Values) {
  require 0 <= position < symbols.size
  claim product(symbols, at) == product(symbols.without(position), at) * at.of(symbols[position])

  if position < symbols.size - 1 { factor_comes_out(symbols[..symbols.size - 1], position, at) }
}

proof fn order_is_ignored(a: [Symbol], b: [Symbol], at: Values) {
  require is_permutation(a, b)
  claim product(a, at) == product(b, at)

  if a.last() is some(last) {
    if b.find(last) is some(position) {
      order_is_ignored(a[..a.size - 1], b.without(position), at)
      factor_comes_out(b, position, at)
    }
  }
}

pub fn Monomial.one() -> Monomial { Monomial { factors: [] } }

pub fn Monomial.of(symbols: [Symbol]) -> Monomial {
  claim is_permutation(result.factors, symbols)
  claim every at: Values { result.value(at) == product(symbols, at) } by {
    order_is_ignored(result.factors, symbols, at)
  }

  Monomial { factors: symbols.sorted_by(symbol => -symbol) }
}

pub fn Monomial.times(self, other: Monomial) -> Monomial {
  claim every at: Values { result.value(at) == @value(at) * other.value(at) }

  var factors = List<Symbol>(), mine = 0, theirs = 0
  factors.reserve(@factors.size + other.factors.size)
  while mine < @factors.size or theirs < other.factors.size {
    invariant 0 <= mine <= @factors.size and 0 <= theirs <= other.factors.size
    invariant every at: Values {
      product(factors, at) == product(@factors[..mine], at) * product(other.factors[..theirs], at)
    }

    if theirs == other.factors.size
        or (mine < @factors.size and @factors[mine] >= other.factors[theirs]) {
      factors.push(@factors[mine])
      mine += 1
    } else {
      factors.push(other.factors[theirs])
      theirs += 1
    }
  }

  Monomial { factors }
}

// Returns none unless `divisor` divides this exactly.
pub fn Monomial.over(self, divisor: Monomial) -> Monomial? {
  var factors = List<Symbol>(), matched = 0
  factors.reserve(max(@factors.size - divisor.factors.size, 0))
  for symbol in @factors {
    if divisor.factors.get(matched) == symbol { matched += 1 } else { factors.push(symbol) }
  }

  if matched < divisor.factors.size { return none }
  Monomial { factors }
}

// The largest monomial that divides both.
pub fn Monomial.shared_with(self, other: Monomial) -> Monomial {
  var factors = List<Symbol>(), theirs = 0
  for symbol in @factors {
    while theirs < other.factors.size and other.factors[theirs] > symbol { theirs += 1 }
    if other.factors.get(theirs) == symbol {
      factors.push(symbol)
      theirs += 1
    }
  }

  Monomial.of(factors)
}

pub fn Monomial.only(self, is_kept: fn(Symbol) -> Bool) -> Monomial {
  Monomial { factors: @factors.filter(is_kept) }
}

pub fn Monomial.power_of(self, symbol: Symbol) -> Size {
  claim result == @factors.count_of(symbol)

  @factors.count(factor => factor == symbol)
}

// Each of its symbols, once.
pub fn Monomial.symbols(self) -> List<Symbol> {
  claim every symbol in @factors { result.has(symbol) }

  Set.of(@factors).keys()
}
