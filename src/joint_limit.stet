// What a rate tends to as several concentrations grow together, whatever their speeds.
//
// Taking them one at a time won't do, even in every order: [A] [B] / ([A]^2 + [B]^2) then gives 0,
// though it's 1/2 wherever [A] = [B]. So only the terms that are outgrown at all speeds are
// dropped. That's safe for a law's denominator, which divides a sum of positive terms, so that its
// leading terms never cancel.
import ./budget { Budget }
import ./growth { Rivals }
import ./monomial { Monomial, Symbol }
import ./polynomial { Polynomial, Term }
import ./rate_law { Ratio, lowest_terms }

// What a rate comes to when some substances are plentiful.
pub type Outcome =
  | finite(Ratio)
  | unbounded(growth: Ratio?)  // What it grows as can be long, so that's dropped once it's written.
  | depends_on_speeds          // It depends on how the concentrations compare as they grow.

// What each product of the plentiful concentrations is multiplied by.
type Collected = Map<Monomial, Polynomial>

pub fn limit(law: Ratio, substances: [Symbol]) -> Outcome {
  // Collecting copies the terms twice.
  held = 2 * (law.numerator.bytes() + law.denominator.bytes())
  Budget.hold(held)

  plentiful = Set.of(substances)
  found = limit_of_collected(
    law.numerator.collect(symbol => plentiful.has(symbol)),
    law.denominator.collect(symbol => plentiful.has(symbol)),
  )

  Budget.release(held)
  found
}

fn limit_of_collected(take above: Collected, take below: Collected) -> Outcome {
  Budget.spend(500 * (above.size + below.size))
  denominator = Rivals.of(below.keys())
  below.retain((product, _) => not denominator.outgrow(product))
  above.retain((product, _) => not denominator.outgrow(product))
  if above.is_empty() {
    return :finite(Ratio { numerator: Polynomial.zero(), denominator: Polynomial.number(1) })
  }

  if common_ratio(above, below) is some(ratio) { return :finite(ratio) }

  // There's no finite limit. The rate is unbounded only if it is at all speeds.
  numerator = Rivals.of(above.keys())
  if not below.all((product, _) => numerator.outgrow(product)) { return :depends_on_speeds }

  above.retain((product, _) => not numerator.outgrow(product))
  if pulls_both_ways(above) { return :depends_on_speeds }
  :unbounded(lowest_terms(expanded(above), expanded(below)))
}

// Returns none unless each product has the same ratio of its multipliers.
fn common_ratio(above: Collected, below: Collected) -> Ratio? {
  if above.size != below.size { return none }
  if not below.all((product, _) => above.has(product)) { return none }

  // The highest product's multiplier is positive, as a denominator should be.
  highest = try below.keys().max()
  ratio = try ratio_at(highest, above, below)
  held = ratio.hold()
  is_common = below.all((product, _) => {
    product == highest or (ratio_at(product, above, below) is some(own) and is_same(own, ratio))
  })

  Budget.release(held)
  if is_common { ratio } else { none }
}

fn ratio_at(product: Monomial, above: Collected, below: Collected) -> Ratio? {
  lowest_terms(try above.get(product), try below.get(product))
}

// In lowest terms, equal ratios can only differ in the sign of both sides.
fn is_same(a: Ratio, b: Ratio) -> Bool {
  a == b or (a.numerator.negated() == b.numerator and a.denominator.negated() == b.denominator)
}

// One product makes the rate positive and another makes it negative, whatever the other values are.
fn pulls_both_ways(side: Collected) -> Bool {
  side.any((_, multiplier) => multiplier.terms.all(term => term.coefficient.negative))
    and side.any((_, multiplier) => multiplier.terms.all(term => not term.coefficient.negative))
}

fn expanded(side: Collected) -> Polynomial {
  var terms = List<Term>()
  for product, multiplier in side {
    terms.extend(multiplier.terms.map(term => Term {
      ..term,
      monomial: term.monomial.times(product),
    }))
  }

  Polynomial.of(terms)
}
