// Tells which formulas just give an input its value, and so say nothing of its dimension.

import ./expression { Expression }

// Whether a whole formula, such as `price = 12`, just gives an input its value.
pub fn gives_value(formula: Expression) -> Bool {
  formula is :compare(:equal, :variable(_), value) and is_plain_numbers(value)
}

fn is_plain_numbers(tree: Expression) -> Bool {
  match tree {
    :number(_) => true
    :negate(inner) | :reciprocal(inner) => is_plain_numbers(inner)
    :power(base, exponent) => is_plain_numbers(base) and is_plain_numbers(exponent)
    :sum(children) | :product(children) => children.all(child => is_plain_numbers(child))
    :quantity(_, _) | :variable(_) | :compare(_, _, _) | :call(_, _) => false
  }
}
