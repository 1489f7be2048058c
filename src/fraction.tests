test "a fraction is kept in lowest terms, with its sign on top" (
  top: i16,
  bottom: i16,
  scale: i16,
) {
  if bottom == 0 or scale == 0 { return }
  fraction = Fraction(top, bottom)
  expect Fraction(Int(top) * scale, Int(bottom) * scale) == fraction
  expect not fraction.denominator.negative
}

test "it prints as a whole number where it can" {
  expect "{Fraction(6, -4)} {Fraction(6, 3)} {Fraction(0, -7)}" == "-3/2 2 0"
}

test "arithmetic is exact" {
  expect Fraction(1, 10).plus(Fraction(2, 10)) == Fraction(3, 10)
  expect Fraction(1, 3).times(Fraction(3)) == Fraction(1)
  expect Fraction(-2, 3).reciprocal() == Fraction(-3, 2)
  expect Fraction(0).reciprocal() is none
  expect Fraction(0).negated() == Fraction(0)
}

test "numbers outgrow an Int" {
  large = Fraction(Int.min_value()).negated()
  expect "{large.times(large).plus(Fraction(1, 2))}" == "170141183460469231731687303715884105729/2"
}
