// Works out the value of a printed formula, as a student with a calculator would.
import big { Integer }
import system

// `value_of` is given each name, without its brackets.
pub fn evaluate_text(formula: Str, value_of: fn(Str) -> Integer) -> Integer {
  spaced = formula.replace("(", " ( ").replace(")", " ) ")
  var tokens = spaced.words().map(word => copy word).reversed()
  value = read_sum(edit tokens, value_of)
  expect tokens.is_empty()
  value
}

// Reads as far as the end, or a closing parenthesis. The next token is the last in the list.
fn read_sum(edit tokens: List<Text>, value_of: fn(Str) -> Integer) -> Integer {
  var total = Integer.from_int(0)
  var product = Integer.from_int(if tokens.last() == "-" { 0 } else { 1 })
  while tokens.pop() is some(token) and token != ")" {
    if token is "+" | "-" {
      total = total.add(product)
      product = Integer.from_int(if token == "-" { -1 } else { 1 })
    } else if token == "(" {
      product = product.mul(read_sum(edit tokens, value_of))
    } else {
      (base, power) = token.cut('^')
      value = Integer.parse_decimal(base, system.no_limit)
        else value_of(base.trim_prefix("[").trim_suffix("]"))
      product = product.mul(value.pow((power else "1").to_int() else panic("not a power")))
    }
  }

  total.add(product)
}
