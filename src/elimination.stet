// Solves linear equations over polynomials, without dividing.
//
// By Cramer's rule, each unknown is proportional to a determinant. The equations are taken one at a
// time, and each extends the determinants of the earlier ones by a row. Unlike in Gaussian
// elimination, a large polynomial is only ever multiplied by one of the equations' small ones.
import ./budget { Budget }
import ./polynomial { Polynomial }

// A position in the list of unknowns.
pub type Unknown = Size

// Says that the sum of each unknown times its coefficient is zero. Most unknowns are left out.
pub type Equation = Map<Unknown, Polynomial>

// The determinants of the equations so far. Each has a column for all but a few of the unknowns
// that have been seen, and its key is the ascending list of those spare ones. A determinant that's
// left out is zero, or of no further use.
type Minors = Map<List<Unknown>, Polynomial>

// Each entry is held against the budget for as long as it's in a Minors.
fn bytes_of_entry(spare: [Unknown], minor: Polynomial) -> Int {
  300 + 8 * spare.size + minor.bytes()
}

fn put(edit minors: Minors, take spare: List<Unknown>, take minor: Polynomial) {
  Budget.hold(bytes_of_entry(spare, minor))
  minors[spare] = minor
}

fn remove(edit minors: Minors, spare: [Unknown]) -> Polynomial {
  minor = minors.swap_remove(spare) else return Polynomial.zero()
  Budget.release(bytes_of_entry(spare, minor))
  minor
}

// Returns a value for each unknown, of which there's one more than there are equations. The values
// are all zero unless the equations are independent.
pub fn solve(equations: [Equation]) -> List<Polynomial> {
  unknowns = List<Unknown>.filled_by(equations.size + 1, unknown => unknown)
  var minors: Minors = Map()
  put(edit minors, [], Polynomial.number(1))

  var waiting = copy equations, seen = Set<Unknown>()
  var mentions_left = List.filled(unknowns.size, 0)
  for equation in equations {
    for unknown, _ in equation { mentions_left[unknown] += 1 }
  }

  while waiting.find_min_by(equation => new_unknown_count(equation, seen)) is some(next) {
    Budget.spend(5 * waiting.sum(later => later.size + 1))
    equation = waiting.remove(next)
    fresh = equation.keys().filter(unknown => not seen.has(unknown))
    seen.extend(fresh)
    for unknown, _ in equation { mentions_left[unknown] -= 1 }
    minors = extend(minors, equation, fresh, seen.keys().sorted(), mentions_left)
  }

  // Each final determinant lacks one unknown, which is either spare or in no equation.
  unseen = unknowns.filter(unknown => not seen.has(unknown))
  var values = List.filled(unknowns.size, Polynomial.zero())
  for spare, minor in take minors {
    Budget.release(bytes_of_entry(spare, minor))
    unknown = spare.first() else unseen[0]
    values[unknown] = if unknown % 2 == 0 { minor } else { minor.negated() }
  }

  values
}

// Taking the equation with the fewest new unknowns first keeps the number of minors small.
fn new_unknown_count(equation: Equation, seen: Set<Unknown>) -> Int {
  equation.count((unknown, _) => not seen.has(unknown))
}

// Expands each determinant that's one size larger along its last row, which is `equation`. That's
// the first to have the `fresh` unknowns, and `seen` has those too, in ascending order.
// `mentions_left` says how many of the later equations have each unknown.
fn extend(
  take minors: Minors,
  equation: Equation,
  fresh: [Unknown],
  seen: [Unknown],
  mentions_left: [Int],
) -> Minors {
  var extended: Minors = Map()
  for earlier_spare, minor in take minors {
    spare = (earlier_spare + fresh).sorted()
    finished = spare.count(unknown => mentions_left[unknown] == 0)
    Budget.spend(50 + 5 * spare.size + 15 * equation.size)
    for unknown, coefficient in equation {
      at = spare.partition_point(other => other < unknown)
      if spare.get(at) != unknown { continue }

      // A final determinant lacks only one unknown, and a finished one can't be added later.
      if finished - Int(mentions_left[unknown] == 0) > 1 { continue }

      var still_spare = copy spare
      _ = still_spare.remove(at)

      // A lookup is slower once the map no longer fits in the processor's cache.
      Budget.spend(2 * spare.size + min(extended.size, 50_000) / 80)

      row = seen.size - spare.size
      column = seen.partition_point(other => other < unknown) - at
      signed = if (row + column) % 2 == 0 { coefficient } else { coefficient.negated() }
      sum = remove(edit extended, still_spare).plus(minor.times(signed))
      if not sum.is_zero() { put(edit extended, still_spare, sum) }
    }

    Budget.release(bytes_of_entry(earlier_spare, minor))
  }

  extended
}
