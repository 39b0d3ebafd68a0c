import ./readback { evaluate_text }
import ./samples { Sample, evaluate, polynomial_of, symbol }

const symbols: List<Quantity> = [
  :concentration("S"),
  :constant("k1"),
  :constant("k2"),
  :concentration("P"),
]

fn written(polynomial: Polynomial, width: Int = 80) -> Text {
  Formula.of(polynomial, symbols).lines(width).join("\n")
}

test "writes numbers, signs and powers" {
  (s, k1) = (symbol(0), symbol(1))
  expect written(Polynomial.zero()) == "0"
  expect written(Polynomial.number(1)) == "1"
  expect written(Polynomial.number(-2).times(s).times(s).times(k1)) == "- 2 k1 [S]^2"
  expect written(s.minus(Polynomial.number(1))) == "- 1 + [S]"
}

test "collects terms by concentration, and puts what a group shares in front" {
  (s, k1, k2, p) = (symbol(0), symbol(1), symbol(2), symbol(3))
  sum = k2.plus(k1)
  polynomial = Polynomial.sum([
    sum.times(s).times(p),
    sum.times(k2).times(p).negated(),
    k2.minus(k1).times(s),
    sum,
  ])
  expect written(polynomial) == "(k1 + k2) + (k2 - k1) [S] - k2 (k1 + k2) [P] + (k1 + k2) [S] [P]"
  expect written(polynomial, 17)
    == "(k1 + k2)\n+ (k2 - k1) [S]\n- k2 (k1\n    + k2) [P]\n+ (k1\n    + k2) [S] [P]"
}

test "a sum of groups is put in parentheses before it's divided" {
  (s, k1, k2) = (symbol(0), symbol(1), symbol(2))
  expect Formula.of(k1.plus(s), symbols).over("D").lines(80) == ["(k1 + [S]) / D"]
  expect Formula.of(k1.plus(k2), symbols).over("D").lines(80) == ["(k1 + k2) / D"]
  expect Formula.of(k1.plus(s).plus(s.times(s)), symbols).over("D").lines(80)
    == ["(k1 + [S] + [S]^2) / D"]
}

test "what's written has the polynomial's value" (sample: Sample, numbers: [Int; 3], width: u8) {
  values = numbers.map(number => Integer.from_int(number))
  polynomial = polynomial_of(sample)
  value = evaluate_text(written(polynomial, width), name => {
    values[symbols.find_where(quantity => quantity.label() == name) else panic("unknown name")]
  })

  expect value == evaluate(polynomial, values)
}
