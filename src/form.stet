// The dimension of an expression, in terms of numbered base dimensions and unknowns.

import big { Integer }
import ./fraction { Fraction, divide_exactly }
import ./vector { Values, Vector, combine, common_divisor, divide, is_sparse, total, unit }

// Each index is raised to its factor divided by the denominator.
pub type Form { pub readonly terms: Vector, pub readonly denominator: Integer }
  claim is_sparse(@terms) and @denominator.value() != 0

// Whether the form comes to `top / bottom`, when each index stands for its value.
pub spec fn Form.comes_to(self, values: Values, top: Int, bottom: Int) -> Bool {
  total(@terms, values) * bottom == top * @denominator.value()
}

pub fn Form.new(take terms: Vector, take denominator: Integer) -> Form {
  proved require is_sparse(terms) and denominator.value() != 0

  Form { terms, denominator }
}

pub fn Form.pure() -> Form { Form { terms: [], denominator: Integer.from_int(1) } }

pub fn Form.of_index(index: Size) -> Form {
  Form { terms: unit(index), denominator: Integer.from_int(1) }
}

pub fn Form.times(self, other: Form) -> Form {
  claim every values: Values {
    result.comes_to(
      values,
      other.denominator.value() * total(@terms, values)
        + @denominator.value() * total(other.terms, values),
      @denominator.value() * other.denominator.value(),
    )
  }

  reduced(
    combine(other.denominator, @terms, @denominator, other.terms),
    @denominator.mul(other.denominator),
  )
}

pub fn Form.pow(self, exponent: Fraction) -> Form {
  claim every values: Values {
    result.comes_to(
      values,
      exponent.numerator.value() * total(@terms, values),
      @denominator.value() * exponent.denominator.value(),
    )
  }

  reduced(
    combine(exponent.numerator, @terms, Integer.from_int(0), []),
    @denominator.mul(exponent.denominator),
  )
}

// The equation which says that two forms are the same dimension.
pub fn Form.equation_with(self, other: Form) -> Vector {
  claim is_sparse(result)
  claim every values: Values {
    (total(result, values) == 0)
      == @comes_to(values, total(other.terms, values), other.denominator.value())
  }

  combine(other.denominator, @terms, @denominator.neg(), other.terms)
}

pub fn Form.exponents(self) -> List<(Size, Fraction)> {
  claim result.size == @terms.size and every at, entry in @terms {
    result[at].0 == entry.index
      and result[at].1.is_ratio(entry.factor.value(), @denominator.value())
  }

  @terms.map(entry => (entry.index, Fraction.from_big(entry.factor, @denominator)))
}

// Puts a form in place of each index.
pub fn Form.substitute(self, form_of: fn(Size) -> Form) -> Form {
  var product = Form.pure()
  for (index, exponent) in @exponents() { product = product.times(form_of(index).pow(exponent)) }
  product
}

fn reduced(take terms: Vector, denominator: Integer) -> Form {
  proved require is_sparse(terms) and denominator.value() != 0
  claim every values: Values {
    result.comes_to(values, total(old terms, values), denominator.value())
  }

  divisor = common_divisor(terms, denominator.magnitude).to_integer()
  divide(edit terms, divisor)
  Form { terms, denominator: divide_exactly(denominator, divisor) }
}
