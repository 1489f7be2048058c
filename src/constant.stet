// The exact value of an exponent such as `-1/2`.

import big
import ./expression { Expression }
import ./fraction { Fraction }

// The limit that the library puts on a number that's read from text. Without one, a few characters
// such as `1e9999999999` or `x^9^9^9` would ask for gigabytes.
pub const max_digits = big.max_decimal_digits

// 2^3.33 is just over 10.
const max_bits = max_digits * 333 / 100

pub type NumberError = division_by_zero | too_large

pub NumberError is Shown {
  fn text(self) -> Text {
    match self {
      :division_by_zero => "an exponent divides by zero"
      :too_large => "a number has more than {max_digits} digits"
    }
  }
}

// Returns none unless the expression is just numbers, joined by + - * / and whole powers.
pub fn constant_value(expression: Expression) -> Fraction? fails NumberError {
  if is_constant(expression) { value_of(expression) } else { none }
}

// This works out nothing but the constant exponents inside it, which have to have values anyway.
fn is_constant(expression: Expression) -> Bool fails NumberError {
  match expression {
    :number(_) => true
    :sum(children) | :product(children) => {
      for child in children {
        if not is_constant(child) { return false }
      }

      true
    }
    :negate(inner) | :reciprocal(inner) => is_constant(inner)
    :power(base, exponent) =>
      is_constant(base) and is_constant(exponent) and value_of(exponent).is_whole()
    :quantity(_, _) | :variable(_) | :compare(_, _, _) | :call(_, _) => false
  }
}

fn value_of(constant: Expression) -> Fraction fails NumberError {
  match constant {
    :number(value) => value
    :sum(terms) => {
      var total = Fraction(0)
      for term in terms { total = within_limit(total.plus(value_of(term))) }
      total
    }
    :product(factors) => {
      var total = Fraction(1)
      for factor in factors { total = within_limit(total.times(value_of(factor))) }
      total
    }
    :negate(inner) => value_of(inner).negated()
    :reciprocal(inner) => reciprocal(value_of(inner))
    :power(base, exponent) => {
      count = value_of(exponent).numerator
      within_limit(whole_power(value_of(base), count))
    }
    :quantity(_, _) | :variable(_) | :compare(_, _, _) | :call(_, _) => panic("it isn't constant")
  }
}

// Numbers that are each within the limit can add or multiply to far more, so each step is checked.
pub fn within_limit(take value: Fraction) -> Fraction fails NumberError {
  if bit_length(value) > max_bits { fail NumberError.too_large }
  value
}

fn bit_length(value: Fraction) -> Int {
  max(value.numerator.magnitude.bit_length(), value.denominator.magnitude.bit_length())
}

fn reciprocal(value: Fraction) -> Fraction fails NumberError {
  value.reciprocal() else fail NumberError.division_by_zero
}

pub fn whole_power(base: Fraction, exponent: big.Integer) -> Fraction fails NumberError {
  count = factors_needed(base, exponent.abs())
  raised = Fraction.from_big(base.numerator.pow(count), base.denominator.pow(count))
  if exponent.negative { reciprocal(raised) } else { raised }
}

// How many factors of the base give the same product as `count` of them.
fn factors_needed(base: Fraction, count: big.Integer) -> Int fails NumberError {
  // The product has at least this many bits for each factor.
  bits = bit_length(base) - 1

  // The powers of 0, 1 and -1 repeat, and never grow.
  if bits == 0 and not count.is_zero() {
    return if count.magnitude.is_odd() { 1 } else { 2 }
  }

  needed = count.to_int() else fail NumberError.too_large
  if needed > max_bits / max(bits, 1) { fail NumberError.too_large }
  needed
}
