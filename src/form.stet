// The dimension of an expression, in terms of numbered base dimensions and unknowns.

import big { Integer }
import ./fraction { Fraction, divide_exactly }
import ./vector { Vector, combine, common_divisor, divide, unit }

// Each index is raised to its factor divided by the denominator, which is never 0.
pub data Form { terms: Vector, denominator: Integer }

pub fn Form.pure() -> Form { Form { terms: [], denominator: Integer.from_int(1) } }

pub fn Form.of_index(index: Size) -> Form {
  Form { terms: unit(index), denominator: Integer.from_int(1) }
}

pub fn Form.times(self, other: Form) -> Form {
  reduced(
    combine(other.denominator, @terms, @denominator, other.terms),
    @denominator.mul(other.denominator),
  )
}

pub fn Form.pow(self, exponent: Fraction) -> Form {
  reduced(
    combine(exponent.numerator, @terms, Integer.from_int(0), []),
    @denominator.mul(exponent.denominator),
  )
}

// The equation which says that two forms are the same dimension.
pub fn Form.equation_with(self, other: Form) -> Vector {
  combine(other.denominator, @terms, @denominator.neg(), other.terms)
}

pub fn Form.exponents(self) -> List<(Size, Fraction)> {
  @terms.map(entry => (entry.index, Fraction.from_big(entry.factor, @denominator)))
}

// Puts a form in place of each index.
pub fn Form.substitute(self, form_of: fn(Size) -> Form) -> Form {
  var product = Form.pure()
  for (index, exponent) in @exponents() { product = product.times(form_of(index).pow(exponent)) }
  product
}

fn reduced(take terms: Vector, denominator: Integer) -> Form {
  divisor = common_divisor(terms, denominator.magnitude).to_integer()
  divide(edit terms, divisor)
  Form { terms, denominator: divide_exactly(denominator, divisor) }
}
