fn number(n: Int) -> Expression { :number(Fraction(n)) }

test "arithmetic on numbers has an exact value" {
  third = Expression.product([number(1), :reciprocal(number(3))])
  expect constant_value(:sum([number(1), :negate(third)])) == Fraction(2, 3)
  expect constant_value(:power(third, number(-2))) == Fraction(9)
}

test "a variable or a root has no value" {
  expect constant_value(:sum([number(1), :variable("n")])) is none
  expect constant_value(:power(number(2), :number(Fraction(1, 2)))) is none
}

test "a value that doesn't exist, or wouldn't fit in memory, is refused" {
  expect constant_value(:reciprocal(number(0))) fails :division_by_zero
  expect constant_value(:power(number(0), number(-1))) fails :division_by_zero
  expect constant_value(:power(number(9), :power(number(9), number(9)))) fails :too_large
}
