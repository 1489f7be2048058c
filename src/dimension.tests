test "multiplied dimensions combine their exponents" {
  length = Dimension.base("length")
  time = Dimension.base("time")
  acceleration = length.per(time).per(time)
  expect acceleration.exponent_of("time") == Fraction(-2)
  expect acceleration.exponent_of("money") == Fraction(0)
  expect length.times(time) == time.times(length)
  expect length.per(acceleration).pow(Fraction(1, 2)) == time
  expect length.per(length).is_pure() and length.pow(Fraction(0)) == Dimension.pure()
}

test "a dimension prints as people write it" {
  time = Dimension.base("time")
  expect "{Dimension.pure()}" == "1"
  expect "{time.pow(Fraction(-1, 2))}" == "1 / time^(1/2)"
  force = Dimension.base("mass").times(Dimension.base("length")).per(time.times(time))
  expect "{force}" == "length * mass / time^2"
}
