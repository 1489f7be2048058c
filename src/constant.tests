import random

fn number(n: Int) -> Expression { :number(Fraction(n)) }

test "arithmetic on numbers has an exact value" {
  third = Expression.product([number(1), :reciprocal(number(3))])
  expect constant_value(:sum([number(1), :negate(third)])) == Fraction(2, 3)
  expect constant_value(:power(third, number(-2))) == Fraction(9)
}

test "a variable or a root has no value" {
  expect constant_value(:sum([number(1), :variable("n")])) is none
  expect constant_value(:power(number(2), :number(Fraction(1, 2)))) is none
}

test "a value that doesn't exist, or wouldn't fit in memory, is refused" {
  expect constant_value(:reciprocal(number(0))) fails :division_by_zero
  expect constant_value(:power(number(0), number(-1))) fails :division_by_zero
  expect constant_value(:power(number(9), :power(number(9), number(9)))) fails :too_large
}

// A constant expression, with its exact value and the most digits that any step of it has.
data Worked { tree: Expression, value: Fraction, most_digits: Size }

fn worked(take tree: Expression, take value: Fraction, children: [Worked]) -> Worked {
  digits = [value.numerator, value.denominator].map(each => each.magnitude.decimal().size)
  most_digits = (digits + children.map(child => child.most_digits)).max() else 0
  Worked { tree, value, most_digits }
}

fn random_power(edit rng: random.Rng) -> Worked {
  (base, count) = (2 + rng.below(6), rng.below(7000))
  value = Fraction.from_big(big.Integer.from_int(base).pow(count), big.Integer.from_int(1))
  if rng.below(2) == 0 {
    return worked(:power(number(base), number(count)), value, [])
  }

  flipped = value.reciprocal() else panic("a power of the base isn't 0")
  worked(:power(number(base), number(-count)), flipped, [])
}

fn random_constant(edit rng: random.Rng, depth: Int) -> Worked {
  if depth == 0 { return random_power(edit rng) }
  a = random_constant(edit rng, depth - 1)
  b = random_power(edit rng)
  match rng.below(3) {
    0 => worked(:sum([a.tree, b.tree]), a.value.plus(b.value), [a, b])
    1 => worked(:product([a.tree, b.tree]), a.value.times(b.value), [a, b])
    else => worked(:power(a.tree, number(2)), a.value.times(a.value), [a])
  }
}

test "a constant has its exact value, unless some step has too many digits" (seed: u64) {
  var rng = random.new(seed)
  constant = random_constant(edit rng, rng.below(3))

  // The limit is counted in bits, and comes to 5,013 digits.
  if constant.most_digits <= 5000 { expect constant_value(constant.tree) == constant.value }
  if constant.most_digits > 5013 { expect constant_value(constant.tree) fails :too_large }
}
