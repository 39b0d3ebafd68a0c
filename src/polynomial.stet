// Exact polynomials in many symbols, with whole coefficients of any size.
import big { Integer }
import ./budget { Budget }
import ./monomial { Monomial, Symbol, Values, product_of_repeats }

pub data Term { coefficient: Integer, monomial: Monomial }

pub spec fn Term.value(self, at: Values) -> Int { @coefficient.value() * @monomial.value(at) }

pub spec fn Term.power(self, symbol: Symbol) -> Int { @monomial.factors.count_of(symbol) }

pub spec fn Term.value_without(self, symbol: Symbol, at: Values) -> Int {
  @coefficient.value() * @monomial.value_without(symbol, at)
}

// The 64-bit words in the coefficient.
pub fn Term.limbs(self) -> Int { @coefficient.magnitude.limbs.size }

// Those, and a word for each factor.
pub fn Term.words(self) -> Int { @limbs() + @monomial.factors.size }

// Roughly the memory that it takes.
pub fn Term.bytes(self) -> Int { bytes_of_bare_term + 8 * @words() }

const bytes_of_bare_term = 72

pub fn Term.times(self, other: Term) -> Term {
  claim every at: Values { result.value(at) == @value(at) * other.value(at) }

  Term {
    coefficient: @coefficient.mul(other.coefficient),
    monomial: @monomial.times(other.monomial),
  }
}

// Returns none unless `divisor` divides this exactly.
pub fn Term.over(self, divisor: Term) -> Term? {
  Budget.spend(@bytes() + division_steps(@limbs(), divisor.limbs()))
  division = try @coefficient.div_rem_truncated(divisor.coefficient)
  if not division.remainder.is_zero() { return none }
  Term { coefficient: division.quotient, monomial: try @monomial.over(divisor.monomial) }
}

fn division_steps(dividend_limbs: Int, divisor_limbs: Int) -> Int {
  max(dividend_limbs - divisor_limbs, 0) * divisor_limbs / 6
}

// The largest positive term that divides all of these.
pub fn common_term(terms: [Term]) -> Term {
  require not terms.is_empty()

  var magnitude = big.Nat.zero(), monomial = terms[0].monomial
  for term in terms {
    Budget.spend(term.bytes())
    magnitude = common_divisor(magnitude, term.coefficient.magnitude)
    monomial = monomial.shared_with(term.monomial)
  }

  Term { coefficient: magnitude.to_integer(), monomial }
}

// Usually `so_far` divides `next`, which is far quicker to find out than a new divisor is.
fn common_divisor(take so_far: big.Nat, next: big.Nat) -> big.Nat {
  limbs = so_far.limbs.size
  Budget.spend(division_steps(next.limbs.size, limbs))
  division = next.div_rem(so_far) else return next
  if division.remainder.is_zero() { return so_far }

  // The work is done a limb at a time, and ends early if the divisor is long.
  steps_per_limb = 150 + 3 * limbs / 2
  Budget.spend(steps_per_limb * division.remainder.limbs.size)
  divisor = so_far.gcd(division.remainder)
  Budget.refund(steps_per_limb * (divisor.limbs.size - 1))
  divisor
}

// The terms are in ascending order of their monomials, and none is zero, so equal polynomials are
// `==`.
pub type Polynomial { pub readonly terms: List<Term> }
  claim is_collected(@terms)

spec fn is_collected(terms: [Term]) -> Bool {
  (every i in 1..terms.size { terms[i - 1].monomial < terms[i].monomial })
    and (every term in terms { term.coefficient.value() != 0 })
}

pub spec fn Polynomial.value(self, at: Values) -> Int { total_value(@terms, at) }

pub spec fn total_value(terms: [Term], at: Values) -> Int { terms.sum(term => term.value(at)) }

// The sum of the coefficients of the terms that have exactly these symbols and powers.
pub spec fn total_coefficient(terms: [Term], monomial: Monomial) -> Int {
  terms.sum(term => if term.monomial == monomial { term.coefficient.value() } else { 0 })
}

// The value of what `symbol` to this power is multiplied by.
pub spec fn multiplier_of(terms: [Term], symbol: Symbol, power: Int, at: Values) -> Int {
  terms.sum(term => if term.power(symbol) == power { term.value_without(symbol, at) } else { 0 })
}

pub fn Polynomial.words(self) -> Int { @terms.sum(term => term.words()) }

pub fn Polynomial.bytes(self) -> Int { @terms.sum(term => term.bytes()) }

// Counts this against the budget while it's kept. Returns the bytes to release afterward.
pub fn Polynomial.hold(self) -> Int {
  bytes = @bytes()
  Budget.hold(bytes)
  bytes
}

// Adds up the terms.
pub fn Polynomial.of(take terms: List<Term>) -> Polynomial {
  // Terms combine or cancel only with those whose symbols and powers match.
  claim if succeeds {
    every monomial: Monomial {
      total_coefficient(result.terms, monomial) == total_coefficient(old terms, monomial)
    }
  }

  claim if succeeds {
    every at: Values { result.value(at) == total_value(old terms, at) }
  }

  // Sorting and collecting move the terms to another list.
  words = terms.sum(term => term.words())
  budget.need_room(2 * bytes_of_bare_term * terms.size + 8 * words)
  depth = 64 - u64(terms.size).leading_zeros()  // This is how often a term is compared.
  Budget.spend(20 + words + depth * (4 * terms.size + words / 10))
  terms.sort_with((a, b) => a.monomial < b.monomial)

  var collected = List<Term>()
  spec ordered = terms
  prove every i in 1..ordered.size { ordered[i - 1].monomial <= ordered[i].monomial }
  for done, term in take terms {
    invariant done == ordered.size or ends_by(collected, ordered[done].monomial)
    invariant every monomial: Monomial {
      total_coefficient(collected, monomial) == total_coefficient(ordered[..done], monomial)
    }

    invariant every at: Values {
      total_value(collected, at) == total_value(ordered[..done], at)
    }

    add_highest(edit collected, term)
    prove done + 1 == ordered.size or ordered[done].monomial <= ordered[done + 1].monomial
  }

  Polynomial { terms: collected }
}

spec fn ends_by(terms: [Term], bound: Monomial) -> Bool {
  terms.size == 0 or terms[terms.size - 1].monomial <= bound
}

// Adds a term that's at least as high as any that the list has.
fn add_highest(edit terms: List<Term>, take term: Term) {
  proved require is_collected(terms), ends_by(terms, term.monomial)
  claim is_collected(terms), ends_by(terms, (old term).monomial)
  claim every monomial: Monomial {
    total_coefficient(terms, monomial) == total_coefficient(old terms + [old term], monomial)
  }

  claim every at: Values {
    total_value(terms, at) == total_value(old terms, at) + (old term).value(at)
  }

  if terms.last() is some(last) and last.monomial == term.monomial {
    term.coefficient = last.coefficient.add(term.coefficient)
    _ = terms.pop()
  }

  if not term.coefficient.is_zero() { terms.push(term) }
}

pub fn Polynomial.zero() -> Polynomial { Polynomial { terms: [] } }

// Unlike arithmetic, this never fails, so a mechanism of any size can be read.
pub fn Polynomial.of_term(take term: Term) -> Polynomial {
  claim every at: Values { result.value(at) == (old term).value(at) }

  if term.coefficient.is_zero() { Polynomial.zero() } else { Polynomial { terms: [term] } }
}

pub fn Polynomial.number(n: Int) -> Polynomial {
  claim every at: Values { result.value(at) == n }

  Polynomial.of_term(Term { coefficient: Integer.from_int(n), monomial: Monomial.one() })
}

pub fn Polynomial.power(symbol: Symbol, exponent: Size) -> Polynomial {
  claim every at: Values { result.value(at) == at.of(symbol).power(exponent) }

  monomial = Monomial.of(List.filled(exponent, symbol))
  prove every at: Values { monomial.value(at) == at.of(symbol).power(exponent) } by {
    product_of_repeats(monomial.factors, symbol, at)
  }

  Polynomial.of_term(Term { coefficient: Integer.from_int(1), monomial })
}

pub fn Polynomial.sum(parts: [Polynomial]) -> Polynomial {
  claim if succeeds {
    every at: Values { result.value(at) == parts.sum(part => part.value(at)) }
  }

  budget.need_room(parts.sum(part => part.bytes()))
  var terms = List<Term>()
  for part in parts { terms.extend(part.terms) }

  Polynomial.of(terms)
}

pub fn Polynomial.is_zero(self) -> Bool { @terms.is_empty() }

pub fn Polynomial.plus(take self, take other: Polynomial) -> Polynomial {
  claim if succeeds {
    every at: Values {
      result.value(at) == (old self).value(at) + (old other).value(at)
    }
  }

  if @is_zero() { return other }

  var terms = take @terms
  terms.append(take other.terms)
  Polynomial.of(terms)
}

pub fn Polynomial.minus(take self, other: Polynomial) -> Polynomial { @plus(other.negated()) }

pub fn Polynomial.negated(self) -> Polynomial { @times(Polynomial.number(-1)) }

pub fn Polynomial.times(self, other: Polynomial) -> Polynomial {
  claim if succeeds {
    every at: Values { result.value(at) == @value(at) * other.value(at) }
  }

  // Each product has the factors and the digits of both of its terms.
  (columns, rows) = (@terms.size, other.terms.size)
  words = rows * @words() + columns * other.words()
  budget.need_room(bytes_of_bare_term * rows * columns + 8 * words)
  limb_pairs = @terms.sum(term => term.limbs()) * other.terms.sum(term => term.limbs())
  Budget.spend(110 * rows * columns + (words + limb_pairs) / 4)

  var products = List<Term>()
  for row, factor in other.terms {
    for column, term in @terms {
      invariant every at: Values {
        total_value(products, at)
          == @value(at) * total_value(other.terms[..row], at)
            + total_value(@terms[..column], at) * factor.value(at)
      }

      products.push(term.times(factor))
    }
  }

  Polynomial.of(products)
}

// Takes out a term that divides every one of this polynomial's.
pub fn Polynomial.without_factor(self, factor: Term) -> Polynomial {
  Polynomial.of(@terms.map(term => term.over(factor) else panic("it isn't a common factor")))
}

// Collects terms by their powers of the chosen symbols. Each key is a product of chosen symbols,
// and its value is what that product is multiplied by.
pub fn Polynomial.collect(self, is_chosen: fn(Symbol) -> Bool) -> Map<Monomial, Polynomial> {
  Budget.spend(@bytes())
  var groups = Map<Monomial, Polynomial>()
  for powers, terms in @terms.group_by(term => term.monomial.only(is_chosen)) {
    groups[powers] = Polynomial.of(terms.map(term => Term {
      ..term,
      monomial: term.monomial.only(symbol => not is_chosen(symbol)),
    }))
  }

  groups
}

pub fn Polynomial.symbols(self) -> Set<Symbol> {
  Budget.spend(4 * @words())
  var symbols = Set<Symbol>()
  for term in @terms { symbols.extend(term.monomial.factors) }
  symbols
}

// The highest power of `symbol` in any term.
pub fn Polynomial.degree(self, symbol: Symbol) -> Size {
  claim every term in @terms { term.power(symbol) <= result }
  claim result == 0 or any term in @terms { term.power(symbol) == result }

  var highest = 0
  for term in @terms { highest = max(highest, term.monomial.power_of(symbol)) }
  highest
}

// What `symbol` to this power is multiplied by.
pub fn Polynomial.coefficient(self, symbol: Symbol, power: Size) -> Polynomial {
  claim if succeeds {
    every at: Values { result.value(at) == multiplier_of(@terms, symbol, power, at) }
  }

  Budget.spend(5 * budget.scan_steps(@terms.size) + @words())
  terms = @terms.filter(term => term.monomial.power_of(symbol) == power)
  Polynomial.of(terms.map(term => Term {
    ..term,
    monomial: term.monomial.only(other => other != symbol),
  }))
}
