// A dimension, such as `length / time^2`, as a product of powers of base dimensions.

import ./fraction { Fraction }

pub data Power { name: Text, exponent: Fraction }

// The powers are sorted by name and none has the exponent 0, so `==` compares dimensions.
pub type Dimension { pub readonly powers: List<Power> }
  claim are_in_order(@powers) and every power in @powers { power.exponent.numerator.value() != 0 }

pub spec fn are_in_order(powers: [Power]) -> Bool {
  every at, power in powers {
    every earlier in 0..at { powers[earlier].name < power.name }
  }
}

// Whether this base's exponent is `top / bottom`. A base that isn't listed has the exponent 0.
pub spec fn Dimension.has_exponent(self, base: Str, top: Int, bottom: Int) -> Bool {
  (top == 0 or any power in @powers { power.name == base }) and every power in @powers {
    if power.name == base { power.exponent.is_ratio(top, bottom) }
  }
}

pub Dimension is Equal

pub Dimension is Shown {
  fn text(self) -> Text { product_text(@powers) }
}

// The dimension of a pure number.
pub fn Dimension.pure() -> Dimension { Dimension { powers: [] } }

pub fn Dimension.base(name: Str) -> Dimension {
  Dimension { powers: [Power { name, exponent: Fraction(1) }] }
}

// Multiplies some powers, which may be in any order and may repeat a name.
pub fn Dimension.product(powers: [Power]) -> Dimension {
  claim if are_in_order(powers) and powers.all(power => not power.exponent.is_zero()) {
    result.powers == powers
  }

  sorted = powers.sorted_by(power => power.name[..])
  prove if are_in_order(powers) { sorted == powers }
  var merged = List<Power>()
  for at, power in sorted {
    invariant are_in_order(merged)
    invariant if at == 0 {
      merged.is_empty()
    } else {
      merged.size > 0 and merged[merged.size - 1].name == sorted[at - 1].name
    }

    invariant if are_in_order(powers) { merged == sorted[..at] }

    if edit merged.last() is some(last) and last.name == power.name {
      last.exponent = last.exponent.plus(power.exponent)
    } else {
      merged.push(power)
    }
  }

  prove if are_in_order(powers) { merged == powers }
  merged.retain(power => not power.exponent.is_zero())
  Dimension { powers: merged }
}

pub fn Dimension.is_pure(self) -> Bool { @powers.is_empty() }

pub fn Dimension.exponent_of(self, base: Str) -> Fraction {
  claim @has_exponent(base, result.numerator.value(), result.denominator.value())

  @powers.first_where(power => power.name == base)?.exponent else Fraction(0)
}

pub fn Dimension.times(take self, other: Dimension) -> Dimension {
  Dimension.product(@powers + other.powers)
}

pub fn Dimension.per(take self, other: Dimension) -> Dimension { @times(other.pow(Fraction(-1))) }

pub fn Dimension.pow(self, exponent: Fraction) -> Dimension {
  Dimension.product(@powers.map(power => Power {
    name: power.name,
    exponent: power.exponent.times(exponent),
  }))
}

// Writes a product as people do, as in `mass * length^(1/2) / time^2`.
pub fn product_text(powers: [Power]) -> Text {
  above = powers.filter(power => not power.exponent.is_negative())
  var text = above.map(power => power_text(power.name, power.exponent)).join(" * ")
  if above.is_empty() { text.add("1") }
  for power in powers {
    if power.exponent.is_negative() {
      text.add(" / {power_text(power.name, power.exponent.negated())}")
    }
  }

  text
}

fn power_text(name: Str, exponent: Fraction) -> Text {
  if exponent == Fraction(1) {
    name
  } else if exponent.is_whole() {
    "{name}^{exponent}"
  } else {
    "{name}^({exponent})"
  }
}
