// Reads formulas and dimensions from text, by recursive descent.

import big { Integer }
import scan { ParseError, Scanner }
import unicode
import ./constant { NumberError, constant_value, whole_power, within_limit }
import ./dimension { Dimension, Power }
import ./expression { Expression, Relation }
import ./fraction { Fraction }

// Deeper text is refused, so that it can't overflow the stack.
const max_nesting = 256

const digits = ascii_set("0123456789")

// Reads a whole formula.
pub fn parse_expression(text: Str) -> Expression fails ParseError {
  parse_all(text, (edit input) => formula(edit input))
}

// Reads a helper's body, which can't be a flag.
pub fn parse_body(text: Str) -> Expression fails ParseError {
  parse_all(text, (edit input) => comparison(edit input))
}

pub fn parse_dimension(text: Str) -> Dimension fails ParseError {
  parse_all(text, (edit input) => dimension(edit input))
}

fn parse_all<T: Owned>(
  text: Str,
  parse: fn(edit Scanner) -> T fails ParseError | NumberError | TooDeep,
) -> T fails ParseError {
  var input = scan.new(text)
  parsed = parse(edit input) catch e {
    fail match e {
      ParseError(error) => error
      NumberError(error) => input.error("{error}")
      TooDeep(_) => input.error("this is nested more than {max_nesting} deep")
    }
  }

  input.expect_end()
  parsed
}

// A flag, such as `ok = a > b`, is the one chain that has a meaning: `ok = (a > b)`.
fn formula(edit input: Scanner) -> Expression {
  var ahead = copy input
  if eat_name(edit ahead) is none or not is_at_single_equals(edit ahead) {
    return comparison(edit input)
  }

  variable = atom(edit input)
  input.expect_token("=")
  first = sum(edit input)
  if is_at_single_equals(edit input) { refuse_chain(edit input) }
  :compare(:equal, variable, comparison_after(first, edit input))
}

fn is_at_single_equals(edit input: Scanner) -> Bool {
  input.skip_to_token() == '=' and not input.rest.starts_with("==")
}

fn comparison(edit input: Scanner) -> Expression {
  left = sum(edit input)
  comparison_after(left, edit input)
}

fn comparison_after(take left: Expression, edit input: Scanner) -> Expression {
  relation = eat_relation(edit input) else return left
  right = sum(edit input)
  refuse_chain(edit input)
  :compare(relation, left, right)
}

// Fails if a comparison comes next.
fn refuse_chain(edit input: Scanner) {
  _ = input.skip_to_token()
  start = input.offset()
  if eat_relation(edit input) is not none { fail input.error_at(start, "comparisons don't chain") }
}

fn eat_relation(edit input: Scanner) -> Relation? {
  if input.eat_token("==") { return :equal }

  // Those with two characters go first, or `<=` would be read as `<`.
  for relation in Relation.all.sorted_by(relation => -relation.symbol.size) {
    if input.eat_token(relation.symbol) { return relation }
  }

  none
}

fn sum(edit input: Scanner) -> Expression {
  var terms: List<Expression> = [product(edit input)]
  while input.skip_to_token() is some('+' | '-') {
    is_subtracted = input.next() == '-'
    term = product(edit input)
    terms.push(if is_subtracted { :negate(term) } else { term })
  }

  if terms.size == 1 { terms.remove(0) } else { :sum(terms) }
}

fn product(edit input: Scanner) -> Expression {
  var factors: List<Expression> = [factor(edit input)]
  while input.skip_to_token() is some('*' | '/') {
    is_divisor = input.next() == '/'
    next = factor(edit input)
    factors.push(if is_divisor { :reciprocal(next) } else { next })
  }

  if factors.size == 1 { factors.remove(0) } else { :product(factors) }
}

// As in mathematics, `-a^b` is `-(a^b)`, and `a^b^c` is `a^(b^c)`.
fn factor(edit input: Scanner) -> Expression {
  max_depth max_nesting

  if input.eat_token("-") { return :negate(factor(edit input)) }
  if input.eat_token("+") { return factor(edit input) }
  base = atom(edit input)
  if input.eat_token("^") { :power(base, factor(edit input)) } else { base }
}

fn atom(edit input: Scanner) -> Expression {
  if input.eat_token("(") {
    inner = comparison(edit input)
    input.expect_token(")")
    return inner
  }

  if input.skip_to_token() is some('0'..='9' | '.') {
    value = number(edit input)
    if not input.eat_token("[") { return :number(value) }
    written = dimension(edit input)
    input.expect_token("]")
    return :quantity(value, written)
  }

  word = eat_name(edit input) else fail input.error("expected a number, a name or a (")
  if not input.eat_token("(") { return :variable(word) }
  var arguments = List<Expression>()
  while not input.eat_token(")") {
    if not arguments.is_empty() and not input.eat_token(",") {
      fail input.error("expected a , or a )")
    }

    arguments.push(comparison(edit input))
  }

  :call(word, arguments)
}

fn eat_name(edit input: Scanner) -> Text? {
  _ = input.skip_to_token()
  first = try input.peek()
  if not unicode.is_letter(first) and first != '_' { return none }
  input.eat_chars_while(c => unicode.is_letter(c) or unicode.is_digit(c) or c is '_' | '.')
}

// Reads a decimal such as `6.67e-11` exactly, without going through a float.
fn number(edit input: Scanner) -> Fraction {
  whole = input.eat_while(digits)
  decimals = if input.eat(".") { input.eat_while(digits) } else { "" }
  significand = integer("{whole}{decimals}", input)
  var exponent = Integer.from_int(-decimals.size)
  if input.eat("e") or input.eat("E") {
    is_negative = not input.eat("+") and input.eat("-")
    written = input.eat_while(digits)
    size = integer(written, input)
    exponent = if is_negative { exponent.sub(size) } else { exponent.add(size) }
  }

  if significand.is_zero() { return Fraction(0) }
  Fraction.from_big(significand, Integer.from_int(1)).times(whole_power(Fraction(10), exponent))
}

fn integer(text: Str, input: Scanner) -> Integer {
  if text.is_empty() { fail input.error("expected a digit") }
  Integer.parse_decimal(text) else fail NumberError.too_large
}

fn dimension(edit input: Scanner) -> Dimension {
  _ = input.skip_to_token()
  start = input.offset()
  var exponents = Map<Text, Fraction>()
  if not add_exponents(edit exponents, product(edit input), Fraction(1)) {
    fail input.error_at(start, "expected a dimension, such as length / time^2")
  }

  Dimension.product(exponents.map((name, exponent) => Power { name, exponent }))
}

// Adds the exponent of each base in `expression^scale`. Returns false if that isn't a dimension.
// The scale is passed down, so that each power is worked out once, however many bases are under it.
fn add_exponents(
  edit exponents: Map<Text, Fraction>,
  expression: Expression,
  scale: Fraction,
) -> Bool {
  match expression {
    :variable(name) => {
      edit exponent = exponents.get_or_insert(name, Fraction(0))
      exponent = within_limit(exponent.plus(scale))
      true
    }
    :number(value) => value == Fraction(1)
    :product(factors) => {
      for each in factors {
        if not add_exponents(edit exponents, each, scale) { return false }
      }

      true
    }
    :reciprocal(inner) => add_exponents(edit exponents, inner, scale.negated())
    :power(base, exponent) => {
      power = constant_value(exponent) else return false
      add_exponents(edit exponents, base, within_limit(scale.times(power)))
    }
    else => false
  }
}
