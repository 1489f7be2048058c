// A helper function's body is solved once, into a scheme that each call applies to its own
// arguments.

import graph
import ./certificate { forced_solution }
import ./elimination { eliminate_all }
import ./form { Form }
import ./model { Model, ModelError }
import ./vector { Vector, is_sparse }

// What a body requires of the parameters and gives as the result, in terms of earlier parameters,
// the model's variables and base dimensions. None means that any dimension will do.
pub data Scheme {
  first_parameter: Size,
  parameters: List<Form?>,
  result: Form?,

  // For each parameter and then the result, which of the body's equations its form was drawn from.
  grounds: List<List<Size>>,

  // Whether the body also requires something that no choice of arguments can supply.
  leaves_out_requirements: Bool,
}

// The result's index has to follow the parameters', and come before the body's other unknowns. The
// last equation just gives the result that index, and the others are the body's own.
pub fn Scheme.of_body(
  equations: [Vector],
  first_parameter: Size,
  count: Size,
  base_count: Size,
) -> Scheme {
  proved require every equation in equations { is_sparse(equation) }

  var echelon = eliminate_all(equations, base_count)
  echelon.solve_below(first_parameter + count + 1)
  var forms = List<Form?>(), grounds = List<List<Size>>()
  for index in first_parameter..=first_parameter + count {
    used = echelon.pivots.get(index)?.weights.map(weight => weight.index) else []
    grounds.push(used.filter(position => position < equations.size - 1))
    forms.push(echelon.pivots.get(index).map(row => {
      solution = forced_solution(equations, row.weights, index, base_count)
        else panic("a pivot's weights give an equation for its unknown")

      solution.form
    }))
  }

  returned = forms.remove(count)
  Scheme {
    first_parameter,
    parameters: forms,
    result: returned,
    grounds,
    leaves_out_requirements: echelon.has_contradiction()
      or echelon.pivots.any((unknown, _) => unknown < first_parameter),
  }
}

// Puts a call's arguments in place of the parameters in one of the scheme's forms.
pub fn Scheme.apply(self, form: Form, arguments: [Form]) -> Form {
  form.substitute(index => {
    if index >= @first_parameter {
      arguments[index - @first_parameter]
    } else {
      Form.of_index(index)
    }
  })
}

// Returns the helpers' names, each after those that it calls.
pub fn callees_first(model: Model) -> List<Text> fails ModelError {
  names = model.helpers.keys().sorted()
  var calls = List<(Text, Text)>()
  for caller in names {
    model.helpers[caller].body.each_subexpression(each => {
      if each is :call(callee, _) and model.helpers.has(callee) { calls.push((caller, callee)) }
    })
  }

  match graph.dependency_order(names, calls) {
    :sorted(order) => order
    :cycle(cycle) => fail ModelError { source: :helper(cycle[0]), problem: :recursive }
  }
}
