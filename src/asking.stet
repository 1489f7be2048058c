// Decides which variables a user is asked for. Elimination leaves the earliest unknowns free, so
// that comes down to the order in which the variables are numbered.

import ./inputs { gives_value }
import ./model { Model }

// A user would rather declare an input than any other variable, and would rather not declare one
// that a formula `x = ...` works out.
pub fn variables_to_leave_free_first(model: Model) -> List<Text> {
  claim result.all_distinct(name => name)

  var variables = Set.of(model.declarations.keys()), inputs = Set<Text>(), outputs = Set<Text>()
  for _, formula in model.formulas {
    if formula is :compare(:equal, :variable(name), _) {
      if gives_value(formula) { inputs.add(name) } else { outputs.add(name) }
    }

    formula.each_subexpression(each => if each is :variable(name) { variables.add(name) })
  }

  for _, helper in model.helpers {
    helper.body.each_subexpression(each => {
      if each is :variable(name) and not helper.parameters.has(name) { variables.add(name) }
    })
  }

  variables.keys().sorted_by(name => (not inputs.has(name), outputs.has(name), name[..]))
}
