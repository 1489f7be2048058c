// Finds the parts of a formula or helper that would remove a contradiction if they were multiplied
// by some dimension.
//
// One solution serves for all of them. Each part is multiplied by an unknown factor, and one more
// equation says that the factor is 1. A part would do if leaving out its equation would.

import ./builtins { builtin }
import ./constant { constant_value }
import ./constraints { System, scaled_system }
import ./advice { Mismatch, Part }
import ./dimension { Dimension, Power }
import ./elimination { Echelon, Row, eliminate_all }
import ./expression { Expression }
import ./form { Form }
import ./fraction { Fraction }
import ./model { Location, Model, Source }
import ./occurrences { occurrence_at }
import ./vector { Entry, factor_at, unit }

// The model has to have a contradiction.
pub fn parts_to_multiply(model: Model, source: Source) -> List<Part> {
  tree = model.expression_at(Location { source })
  var locations = List<Location>()
  if source is :helper(_) { locations.push(Location { source }) }
  add_parts(edit locations, model, tree, Location { source })

  (system, scaling) = scaled_system(model, locations)
  equations = system.equations + locations.map(location => unit(scaling.factor_indexes[location]))
  echelon = eliminate_all(equations, system.base_count)
  contradiction = echelon.dependencies.first_where(row => row.is_contradiction())
    else panic("an explanation needs each of its statements")

  var parts = List<Part>()
  for at, location in locations {
    equation = system.equations.size + at
    weight = factor_at(contradiction.weights, equation) else continue
    mend = Mend { contradiction, weight: Entry { index: equation, factor: weight } }
    if not mend.works(echelon) { continue }
    factor = mend.dimension_of(Form.of_index(scaling.factor_indexes[location]), system, echelon)
      else panic("if two factors would do then any would, and 1 doesn't")

    now = mend.dimension_of(scaling.unscaled_forms[location], system, echelon)
    parts.push(Part {
      path: location.path,
      expression: tree.subexpression_at(location.path),
      occurrence: occurrence_at(tree, location.path),
      factor,
      mismatch: now.map(has => Mismatch { has, needs: has.times(factor) }),
    })
  }

  parts
}

// Adds the parts inside an expression, each before those inside it.
fn add_parts(edit parts: List<Location>, model: Model, expression: Expression, location: Location) {
  has_constant_exponent = raises_to_constant(model, expression)
  for at in 0..if has_constant_exponent { 1 } else { expression.child_count() } {
    is_part = match expression {
      :sum(_) | :call(_, _) => true
      :compare(_, _, _) => at == 1
      :power(_, _) => not has_constant_exponent
      :number(_) | :quantity(_, _) | :variable(_) | :negate(_) | :product(_) | :reciprocal(_) =>
        false
    }

    if is_part { parts.push(location.child(at)) }
    add_parts(edit parts, model, expression.child(at), location.child(at))
  }
}

// Whether the expression is `a^b` or `pow(a, b)`, and b is constant.
fn raises_to_constant(model: Model, expression: Expression) -> Bool {
  is_power = if expression is :call(name, _) {
    not model.helpers.has(name) and builtin(name)?.behavior == :power
  } else {
    expression is :power(_, _)
  }

  if not is_power { return false }
  value = constant_value(expression.child(1)) catch _ {
    panic("a model with a bad exponent was refused")
  }

  value is not none
}

// Leaving out one equation, by using a contradiction to cancel it from every other row. The weight
// is that equation's, in the contradiction.
data Mend { contradiction: read Row, weight: Entry }

fn Mend.works(self, echelon: Echelon) -> Bool {
  not echelon.dependencies.any(row => @applied_to(row).is_contradiction())
}

fn Mend.applied_to(self, row: Row) -> Row { row.cancel_equation(@weight, @contradiction) else row }

// Returns none unless the form has just one dimension once the equation is left out.
fn Mend.dimension_of(self, form: Form, system: System, echelon: Echelon) -> Dimension? {
  // The form is weighed like one more equation, to tell how many times over the row has it. Its
  // position is clear of the real ones.
  own = Size.largest()
  row = @applied_to(echelon.reduce(Row { terms: form.terms, weights: unit(own) }))
  if row.terms.any(entry => entry.index >= system.base_count) { return none }
  times = factor_at(row.weights, own) else panic("no other row has the form's weight")
  denominator = times.mul(form.denominator)
  Dimension.product(row.terms.map(entry => Power {
    name: system.names[entry.index],
    exponent: Fraction.from_big(entry.factor, denominator),
  }))
}
