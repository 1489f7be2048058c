// How an expression is written out, with just the parentheses that it needs.

part of expression

fn Expression.written(self) -> Text {
  match self {
    :number(value) => number_text(value)
    :quantity(value, dimension) => "{number_text(value)} [{dimension}]"
    :variable(name) => name
    :sum(terms) => terms_text(terms)
    :negate(inner) => "-{inner.text_at(:sign)}"
    :product(factors) => factors_text(factors)
    :reciprocal(inner) => "1 / {inner.text_at(:sign)}"
    :power(base, exponent) => "{base.text_at(:atom)}^{exponent.text_at(:sign)}"
    :compare(relation, left, right) => {
      "{left.text_at(:sum)} {relation.symbol} {right.text_at(:sum)}"
    }
    :call(name, arguments) => "{name}({arguments.map(argument => "{argument}").join(", ")})"
  }
}

// How tightly an expression's text holds together, loosest first.
type Binding = comparison | sum | product | sign | power | atom

fn Expression.binding(self) -> Binding {
  match self {
    :compare(_, _, _) => :comparison
    :sum(_) => :sum
    :product(_) | :reciprocal(_) => :product
    :negate(_) => :sign
    :number(value) | :quantity(value, _) => if value.is_negative() { :sign } else { :atom }
    :power(_, _) => :power
    :variable(_) | :call(_, _) => :atom
  }
}

fn Expression.text_at(self, needed: Binding) -> Text {
  if Int(@binding()) < Int(needed) { "({self})" } else { "{self}" }
}

fn terms_text(terms: [Expression]) -> Text {
  [first, ..] = terms else return "0"
  var text = first.text_at(:product)
  for term in terms[1..] {
    text.add(match term {
      :negate(inner) => " - {inner.text_at(:product)}"
      else => " + {term.text_at(:product)}"
    })
  }

  text
}

fn factors_text(factors: [Expression]) -> Text {
  [first, ..] = factors else return "1"
  var text = first.text_at(:sign)
  for factor in factors[1..] {
    text.add(match factor {
      :reciprocal(inner) => " / {inner.text_at(:sign)}"
      else => " * {factor.text_at(:sign)}"
    })
  }

  text
}

// Writes a decimal where there's an exact one, since that's how the number was most likely typed.
fn number_text(value: Fraction) -> Text {
  if value.is_whole() { return "{value}" }

  // A denominator of 2^a * 5^b has more than a bits, and more than b.
  places = value.denominator.magnitude.bit_length()
  shifted = value.times(Fraction.from_big(Integer.from_int(10).pow(places), Integer.from_int(1)))
  if not shifted.is_whole() { return "({value})" }
  digits = shifted.numerator.magnitude.decimal().pad_start(places + 1, '0')
  var text = "{digits[..digits.size - places]}.{digits[digits.size - places..]}"
  while text.ends_with("0") { _ = text.pop() }
  if value.is_negative() { "-{text}" } else { text }
}
