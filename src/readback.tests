// Works out the value of a printed formula, as a student with a calculator would.
import big { Integer }
import system
import ./model { Fraction }

// Reads a paragraph that has a label and one formula, or two with a bar between them.
pub fn evaluate_fraction(paragraph: Str, value_of: fn(Str) -> Integer) -> Fraction {
  lines = paragraph.lines().map(line => {
    line.cut_text(" = ").1 else line.cut_text(" -> ").1 else line.cut_text(" ~ ").1 else line
  })

  match lines.split_where(line => line.trim().trim_chars("-").is_empty()) {
    [above] => Fraction {
      top: evaluate_text(above.join(" "), value_of),
      bottom: Integer.from_int(1),
    }
    [above, below] => Fraction {
      top: evaluate_text(above.join(" "), value_of),
      bottom: evaluate_text(below.join(" "), value_of),
    }
    else => panic("too many bars")
  }
}

// `value_of` is given each name, without its brackets.
pub fn evaluate_text(formula: Str, value_of: fn(Str) -> Integer) -> Integer {
  spaced = formula.replace("(", " ( ").replace(")", " ) ")
  var tokens = spaced.words().map(word => copy word).reversed()
  value = read_sum(edit tokens, value_of)
  expect tokens.is_empty()
  value
}

// Reads as far as the end, or a closing parenthesis. The next token is the last in the list.
fn read_sum(edit tokens: List<Text>, value_of: fn(Str) -> Integer) -> Integer {
  var total = Integer.from_int(0)
  var product = Integer.from_int(if tokens.last() == "-" { 0 } else { 1 })
  while tokens.pop() is some(token) and token != ")" {
    if token is "+" | "-" {
      total = total.add(product)
      product = Integer.from_int(if token == "-" { -1 } else { 1 })
    } else if token == "(" {
      product = product.mul(read_sum(edit tokens, value_of))
    } else {
      (base, power) = token.cut('^')
      value = Integer.parse_decimal(base, system.no_limit)
        else value_of(base.trim_prefix("[").trim_suffix("]"))
      product = product.mul(value.pow((power else "1").to_int() else panic("not a power")))
    }
  }

  total.add(product)
}
