// The expression tree of a formula, and how it's written out.

import big { Integer }
import ./dimension { Dimension }
import ./fraction { Fraction }

pub table Relation | symbol: Str {
  equal            | "="
  unequal          | "!="
  less             | "<"
  at_most          | "<="
  greater          | ">"
  at_least         | ">="
}

// Sums and products are lists, so that a long one isn't a deep tree. `a - b` is the sum of a and
// `negate(b)`, and `a / b` is the product of a and `reciprocal(b)`.
pub type Expression =
  | number(Fraction)
  | quantity(Fraction, Dimension)
  | variable(Text)
  | sum(List<Expression>)
  | negate(Expression)
  | product(List<Expression>)
  | reciprocal(Expression)
  | power(Expression, Expression)
  | compare(Relation, Expression, Expression)
  | call(Text, List<Expression>)

pub Expression is Shown {
  fn text(self) -> Text {
    match self {
      :number(value) => number_text(value)
      :quantity(value, dimension) => "{number_text(value)} [{dimension}]"
      :variable(name) => name
      :sum(terms) => terms_text(terms)
      :negate(inner) => "-{inner.text_at(:sign)}"
      :product(factors) => factors_text(factors)
      :reciprocal(inner) => "1 / {inner.text_at(:sign)}"
      :power(base, exponent) => "{base.text_at(:atom)}^{exponent.text_at(:sign)}"
      :compare(relation, left, right) => {
        "{left.text_at(:sum)} {relation.symbol} {right.text_at(:sum)}"
      }
      :call(name, arguments) => "{name}({arguments.map(argument => "{argument}").join(", ")})"
    }
  }
}

// How many expressions are directly inside this one.
pub fn Expression.child_count(self) -> Size {
  match self {
    :number(_) | :quantity(_, _) | :variable(_) => 0
    :negate(_) | :reciprocal(_) => 1
    :power(_, _) | :compare(_, _, _) => 2
    :sum(children) | :product(children) | :call(_, children) => children.size
  }
}

// Children are counted from 0, left to right.
pub fn Expression.child(self, at: Size) -> read Expression {
  require at < @child_count()

  match self {
    :number(_) | :quantity(_, _) | :variable(_) => panic("a leaf has no children")
    :negate(inner) | :reciprocal(inner) => inner
    :power(left, right) | :compare(_, left, right) => if at == 0 { left } else { right }
    :sum(children) | :product(children) | :call(_, children) => children[at]
  }
}

// Calls `visit` on this expression and on each one inside it.
internal fn Expression.each_subexpression(self, visit: fn(Expression)) {
  visit(self)
  for at in 0..@child_count() { @child(at).each_subexpression(visit) }
}

// Whether a whole formula, such as `price = 12`, just gives an input its value.
internal fn Expression.gives_value(self) -> Bool {
  self is :compare(:equal, :variable(_), value) and value.is_plain_numbers()
}

fn Expression.is_plain_numbers(self) -> Bool {
  match self {
    :number(_) => true
    :negate(inner) | :reciprocal(inner) => inner.is_plain_numbers()
    :power(base, exponent) => base.is_plain_numbers() and exponent.is_plain_numbers()
    :sum(children) | :product(children) => children.all(child => child.is_plain_numbers())
    :quantity(_, _) | :variable(_) | :compare(_, _, _) | :call(_, _) => false
  }
}

// Returns the subexpression that's reached by taking each of these children in turn.
internal fn Expression.subexpression_at(self, path: [Size]) -> Expression {
  [at, ..] = path else return self
  @child(at).subexpression_at(path[1..])
}

// Which occurrence of its expression the path leads to, counting from 1 and from left to right.
// Returns none if it's the only one.
internal fn Expression.occurrence_at(self, path: [Size]) -> Size? {
  sought = @subexpression_at(path)
  if @count_of(sought) == 1 { none } else { @count_before(path, sought) + 1 }
}

fn Expression.count_of(self, sought: Expression) -> Size {
  if @reads_as(sought) { return 1 }
  var count: Size = 0
  for at in 0..@child_count() { count += @child(at).count_of(sought) }
  count
}

fn Expression.count_before(self, path: [Size], sought: Expression) -> Size {
  [at, ..] = path else return 0
  var count = @child(at).count_before(path[1..], sought)
  for earlier in 0..at { count += @child(earlier).count_of(sought) }
  count
}

// A caller's trees may differ in ways that don't show in their text, as a sum of one term does from
// that term, or an empty sum from 0.
fn Expression.reads_as(self, other: Expression) -> Bool {
  if self is :sum([only]) | :product([only]) { return only.reads_as(other) }
  if other is :sum([only]) | :product([only]) { return @reads_as(only) }
  if @is_one_number() and other.is_one_number() { return "{self}" == "{other}" }
  @child_count() == other.child_count()
    and @heading() == other.heading()
    and every at in 0..@child_count() { @child(at).reads_as(other.child(at)) }
}

fn Expression.is_one_number(self) -> Bool {
  self is :number(_) | :negate(:number(_)) | :sum([]) | :product([])
}

// Multiplies whatever is at the end of this path by a number of the given dimension.
internal fn Expression.multiply_at(edit self, path: [Size], factor: Dimension) {
  [at, ..] = path else {
    self = :product([:quantity(Fraction(1), copy factor), self])
    return
  }

  match edit self {
    :number(_) | :quantity(_, _) | :variable(_) => panic("a leaf has no children")
    :negate(inner) | :reciprocal(inner) => inner.multiply_at(path[1..], factor)
    :power(left, right) | :compare(_, left, right) => if at == 0 {
      left.multiply_at(path[1..], factor)
    } else {
      right.multiply_at(path[1..], factor)
    }
    :sum(children) | :product(children) | :call(_, children) =>
      children[at].multiply_at(path[1..], factor)
  }
}

// A key to put expressions in order by. Unlike their text, it tells apart trees such as a sum of
// one term and that term.
internal fn Expression.sort_key(self) -> List<(Text, Size)> {
  var key = List<(Text, Size)>()
  @each_subexpression(each => key.push((each.heading(), each.child_count())))
  key
}

// What an expression is, apart from its children.
fn Expression.heading(self) -> Text {
  match self {
    :number(value) => "number {value}"
    :quantity(value, dimension) => "quantity {value} {dimension}"
    :variable(name) => "variable {name}"
    :sum(_) => "sum"
    :negate(_) => "negate"
    :product(_) => "product"
    :reciprocal(_) => "reciprocal"
    :power(_, _) => "power"
    :compare(relation, _, _) => "compare {relation.symbol}"
    :call(name, _) => "call {name}"
  }
}

// How tightly an expression's text holds together, loosest first.
type Binding = comparison | sum | product | sign | power | atom

fn Expression.binding(self) -> Binding {
  match self {
    :compare(_, _, _) => :comparison
    :sum(_) => :sum
    :product(_) | :reciprocal(_) => :product
    :negate(_) => :sign
    :number(value) | :quantity(value, _) => if value.is_negative() { :sign } else { :atom }
    :power(_, _) => :power
    :variable(_) | :call(_, _) => :atom
  }
}

fn Expression.text_at(self, needed: Binding) -> Text {
  if Int(@binding()) < Int(needed) { "({self})" } else { "{self}" }
}

fn terms_text(terms: [Expression]) -> Text {
  [first, ..] = terms else return "0"
  var text = first.text_at(:product)
  for term in terms[1..] {
    text.add(match term {
      :negate(inner) => " - {inner.text_at(:product)}"
      else => " + {term.text_at(:product)}"
    })
  }

  text
}

fn factors_text(factors: [Expression]) -> Text {
  [first, ..] = factors else return "1"
  var text = first.text_at(:sign)
  for factor in factors[1..] {
    text.add(match factor {
      :reciprocal(inner) => " / {inner.text_at(:sign)}"
      else => " * {factor.text_at(:sign)}"
    })
  }

  text
}

// Writes a decimal where there's an exact one, since that's how the number was most likely typed.
fn number_text(value: Fraction) -> Text {
  if value.is_whole() { return "{value}" }

  // A denominator of 2^a * 5^b has more than a bits, and more than b.
  places = value.denominator.magnitude.bit_length()
  shifted = value.times(Fraction.from_big(Integer.from_int(10).pow(places), Integer.from_int(1)))
  if not shifted.is_whole() { return "({value})" }
  digits = shifted.numerator.magnitude.decimal().pad_start(places + 1, '0')
  var text = "{digits[..digits.size - places]}.{digits[digits.size - places..]}"
  while text.ends_with("0") { _ = text.pop() }
  if value.is_negative() { "-{text}" } else { text }
}
