// The expression tree of a formula, and how to get around in one.

part printing

import big { Integer }
import ./dimension { Dimension }
import ./fraction { Fraction }

pub table Relation | symbol: Str {
  equal            | "="
  unequal          | "!="
  less             | "<"
  at_most          | "<="
  greater          | ">"
  at_least         | ">="
}

// Sums and products are lists, so that a long one isn't a deep tree. `a - b` is the sum of a and
// `negate(b)`, and `a / b` is the product of a and `reciprocal(b)`.
pub type Expression =
  | number(Fraction)
  | quantity(Fraction, Dimension)
  | variable(Text)
  | sum(List<Expression>)
  | negate(Expression)
  | product(List<Expression>)
  | reciprocal(Expression)
  | power(Expression, Expression)
  | compare(Relation, Expression, Expression)
  | call(Text, List<Expression>)

pub Expression is Shown {
  fn text(self) -> Text { @written() }
}

// How many expressions are directly inside this one.
pub fn Expression.child_count(self) -> Size {
  match self {
    :number(_) | :quantity(_, _) | :variable(_) => 0
    :negate(_) | :reciprocal(_) => 1
    :power(_, _) | :compare(_, _, _) => 2
    :sum(children) | :product(children) | :call(_, children) => children.size
  }
}

// Children are counted from 0, left to right.
pub fn Expression.child(self, at: Size) -> read Expression {
  require at < @child_count()

  match self {
    :number(_) | :quantity(_, _) | :variable(_) => panic("a leaf has no children")
    :negate(inner) | :reciprocal(inner) => inner
    :power(left, right) | :compare(_, left, right) => if at == 0 { left } else { right }
    :sum(children) | :product(children) | :call(_, children) => children[at]
  }
}

// Calls `visit` on this expression and on each one inside it.
internal fn Expression.each_subexpression(self, visit: fn(Expression)) {
  visit(self)
  for at in 0..@child_count() { @child(at).each_subexpression(visit) }
}

// Returns the subexpression that's reached by taking each of these children in turn.
internal fn Expression.subexpression_at(self, path: [Size]) -> Expression {
  [at, ..] = path else return self
  @child(at).subexpression_at(path[1..])
}

// A key to put expressions in order by. Unlike their text, it tells apart trees such as a sum of
// one term and that term.
internal fn Expression.sort_key(self) -> List<(Text, Size)> {
  var key = List<(Text, Size)>()
  @each_subexpression(each => key.push((each.heading(), each.child_count())))
  key
}

// What an expression is, apart from its children.
internal fn Expression.heading(self) -> Text {
  match self {
    :number(value) => "number {value}"
    :quantity(value, dimension) => "quantity {value} {dimension}"
    :variable(name) => "variable {name}"
    :sum(_) => "sum"
    :negate(_) => "negate"
    :product(_) => "product"
    :reciprocal(_) => "reciprocal"
    :power(_, _) => "power"
    :compare(relation, _, _) => "compare {relation.symbol}"
    :call(name, _) => "call {name}"
  }
}
