// Why a settled form gives a variable's only dimension.

part of verdicts

// A form with only bases in it is the same in every solution.
proof fn settled_dimension(
  system: System,
  set_aside: [Source],
  variable: Int,
  form: Form,
  dimension: Dimension,
) {
  require forces(system, set_aside, variable, form)
  require every term in form.terms { term.index < system.base_count }
  require lists(system, dimension.powers, form, 0, system.base_count)
  claim is_only_dimension(system, set_aside, variable, dimension)

  prove every base in 0..system.base_count {
    every values: Values {
      if is_along(values, base, system.base_count)
          and form.comes_to(values, value_at(values, variable), 1) {
        dimension.has_exponent(
          system.names[base],
          value_at(values, variable),
          value_at(values, base),
        )
      }
    }
  } by {
    exponent_along(system, form, dimension, base, values, value_at(values, variable))
  }
}

// Seen along one base, such a form comes to its own exponent of that base.
proof fn exponent_along(
  system: System,
  form: Form,
  dimension: Dimension,
  base: Int,
  values: Values,
  top: Int,
) {
  require 0 <= base < system.base_count and is_along(values, base, system.base_count)
  require every term in form.terms { term.index < system.base_count }
  require lists(system, dimension.powers, form, 0, system.base_count)
  require form.comes_to(values, top, 1)
  claim dimension.has_exponent(system.names[base], top, value_at(values, base))

  lone_term(form.terms, values, base)
  if form.terms.first_where(term => term.index == base) is some(term) {
    prove every power in dimension.powers {
      if power.name == system.names[base] { power.exponent.is_ratio(top, value_at(values, base)) }
    }
  }
}

proof fn lone_term(vector: [Entry], values: Values, index: Int) {
  require is_sparse(vector)
  require every entry in vector { entry.index == index or value_at(values, entry.index) == 0 }
  claim mentions(vector, index) or total(vector, values) == 0
  claim every entry in vector {
    if entry.index == index {
      total(vector, values) == entry.factor.value() * value_at(values, index)
    }
  }
}
