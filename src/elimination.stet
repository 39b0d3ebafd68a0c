// Solves linear equations over polynomials, without dividing.
//
// By Cramer's rule, each unknown is proportional to a determinant. The equations are taken one at a
// time, and each extends the determinants of the earlier ones by a row. Unlike in Gaussian
// elimination, a large polynomial is only ever multiplied by one of the equations' small ones.
import ./polynomial { Polynomial }

// A position in the list of unknowns.
pub type Unknown = Size

// Says that the sum of each unknown times its coefficient is zero. Most unknowns are left out.
pub type Equation = Map<Unknown, Polynomial>

// The determinants of the equations so far, for each ascending list of that many unknowns. Those
// that are left out are zero, or of no further use.
type Minors = Map<List<Unknown>, Polynomial>

// Returns a value for each unknown, of which there's one more than there are equations. The values
// are all zero unless the equations are independent.
pub fn solve(equations: [Equation]) -> List<Polynomial> {
  unknowns = List<Unknown>.filled_by(equations.size + 1, unknown => unknown)
  var minors: Minors = Map.of_pairs([(List<Unknown>(), Polynomial.number(1))])
  var waiting = copy equations, seen = Set<Unknown>()
  while waiting.find_min_by(equation => new_unknown_count(equation, seen)) is some(next) {
    equation = waiting.remove(next)
    seen.extend(equation.keys())
    eliminated = unknowns.filter(unknown => not waiting.any(later => later.has(unknown)))
    minors = extend(minors, equation, eliminated)
  }

  unknowns.map(unknown => {
    minor = minors.swap_remove(unknowns.filter(other => other != unknown)) else Polynomial.zero()
    if unknown % 2 == 0 { minor } else { minor.negated() }
  })
}

// Taking the equation with the fewest new unknowns first keeps the number of minors small.
fn new_unknown_count(equation: Equation, seen: Set<Unknown>) -> Int {
  equation.count((unknown, _) => not seen.has(unknown))
}

// Expands each determinant that's one size larger along its last row, which is `equation`. No later
// equation mentions the unknowns in `eliminated`.
fn extend(take minors: Minors, equation: Equation, eliminated: [Unknown]) -> Minors {
  var extended: Minors = Map()
  for columns, minor in take minors {
    for unknown, coefficient in equation {
      if columns.has(unknown) { continue }
      position = columns.partition_point(column => column < unknown)
      var wider = copy columns
      wider.insert(position, unknown)

      // A final determinant lacks only one unknown, and an eliminated one can't be added later.
      if eliminated.count(gone => not wider.has(gone)) > 1 { continue }

      signed = if (columns.size + position) % 2 == 0 { coefficient } else { coefficient.negated() }
      sum = (extended.swap_remove(wider) else Polynomial.zero()).plus(minor.times(signed))
      if not sum.is_zero() { extended[wider] = sum }
    }
  }

  extended
}
