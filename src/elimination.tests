import ./samples { symbol }

fn equation_of(coefficients: [Int]) -> Equation {
  var equation: Equation = Map()
  for unknown, n in coefficients {
    if n != 0 { equation[unknown] = Polynomial.number(n) }
  }

  equation
}

test "with no equations, the one unknown is 1" { expect solve([]) == [Polynomial.number(1)] }

test "solves a x + b y = 0" {
  (a, b) = (symbol(0), symbol(1))
  expect solve([Map.of_pairs([(0, a), (1, b)])]) == [b, a.negated()]
}

test "equations that say the same thing give zeros" {
  expect solve([equation_of([1, 2, 3]), equation_of([2, 4, 6])]).all(value => value.is_zero())
}

// The determinant by its definition, along the first row.
fn determinant(rows: [List<Int>]) -> Int {
  first = rows.first() else return 1
  var total = 0
  for column, entry in first {
    sign = if column % 2 == 0 { 1 } else { -1 }
    total += sign * entry * determinant(without_column(rows[1..], column))
  }

  total
}

fn without_column(rows: [List<Int>], column: Int) -> List<List<Int>> {
  rows.map(row => row[..column] + row[column + 1..])
}

type Entry = Int where -2 <= it <= 2

test "follows Cramer's rule, apart from one overall sign" (matrix: [[Entry; 5]; 4]) {
  rows = matrix.map(row => row.map(entry => Int(entry)))
  expected = List.filled_by(5, column => {
    Polynomial.number(determinant(without_column(rows, column)) * (1 - 2 * (column % 2)))
  })

  found = solve(rows.map(row => equation_of(row)))
  expect found == expected or found == expected.map(value => value.negated())
}
