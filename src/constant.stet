// The exact value of an exponent such as `-1/2`.

import big
import ./expression { Expression }
import ./fraction { Fraction }

// The limit that the library puts on a number that's read from text. Without one, a few characters
// such as `1e9999999999` or `x^9^9^9` would ask for gigabytes.
pub const max_digits = big.max_decimal_digits

// 2^3.33 is just over 10.
const max_bits = max_digits * 333 / 100

pub type NumberError = division_by_zero | too_large

pub NumberError is Shown {
  fn text(self) -> Text {
    match self {
      :division_by_zero => "an exponent divides by zero"
      :too_large => "a number has more than {max_digits} digits"
    }
  }
}

// Returns none unless the expression is just numbers, joined by + - * / and whole powers.
pub fn constant_value(expression: Expression) -> Fraction? fails NumberError {
  match expression {
    :number(value) => value
    :sum(terms) => {
      var total = Fraction(0)
      for term in terms { total = within_limit(total.plus(try constant_value(term))) }
      total
    }
    :product(factors) => {
      var total = Fraction(1)
      for factor in factors {
        total = within_limit(total.times(try constant_value(factor)))
      }

      total
    }
    :negate(inner) => (try constant_value(inner)).negated()
    :reciprocal(inner) => reciprocal(try constant_value(inner))
    :power(base, exponent) => {
      count = try constant_value(exponent)
      if not count.is_whole() { return none }
      within_limit(whole_power(try constant_value(base), count.numerator))
    }
    :quantity(_, _) | :variable(_) | :compare(_, _, _) | :call(_, _) => none
  }
}

// Numbers that are each within the limit can add or multiply to far more, so each step is checked.
pub fn within_limit(take value: Fraction) -> Fraction fails NumberError {
  if bit_length(value) > max_bits { fail NumberError.too_large }
  value
}

fn bit_length(value: Fraction) -> Int {
  max(value.numerator.magnitude.bit_length(), value.denominator.magnitude.bit_length())
}

fn reciprocal(value: Fraction) -> Fraction fails NumberError {
  value.reciprocal() else fail NumberError.division_by_zero
}

pub fn whole_power(base: Fraction, exponent: big.Integer) -> Fraction fails NumberError {
  // The result has at least this many bits for each factor.
  bits = bit_length(base) - 1
  count = exponent.abs().to_int() else fail NumberError.too_large
  if count > max_bits / max(bits, 1) { fail NumberError.too_large }
  raised = Fraction.from_big(base.numerator.pow(count), base.denominator.pow(count))
  if exponent.negative { reciprocal(raised) } else { raised }
}
