// From a model to its report.
//
// The whole system is solved once, to find its contradictions and which variables it leaves free.
// If there are contradictions, it's solved again without the statements that they involve, and only
// that solution gives dimensions.

import ./certificate { Solution, forced_solution, unbalanced_base }
import ./constraints { Origin, System }
import ./contradictions { Contradiction, disputed_equations, isolate }
import ./dimension { Dimension, Power }
import ./elimination { Echelon, eliminate }
import ./expression { Expression }
import ./form { Form }
import ./helpers { Scheme }
import ./model { Model, ModelError, Source }
import ./report { Conflict, GeneralDimension, Place, Report, Signature, Verdict }

pub fn infer(model: Model) -> Report fails ModelError {
  system = System.of_model(model)
  positions = List<Size>.filled_by(system.equations.size, position => position)
  var echelon = eliminate(system.equations, positions, system.base_count)
  free = Set.of(variable_indexes(system).filter(index => echelon.is_free(index)))
  contradictions = isolate(echelon.dependencies, system.declaration_count)
  set_aside = disputed_sources(system, echelon)
  if not set_aside.is_empty() {
    believed = positions.filter(position => not set_aside.has(system.origins[position].source))
    echelon = eliminate(system.equations, believed, system.base_count)
  }

  if echelon.dependencies.any(row => not row.terms.is_empty()) {
    panic("every contradiction involves a statement that was set aside")
  }

  echelon.solve_below(system.names.size)
  solutions = Map.of(variable_indexes(system), index => (index, solution(system, echelon, index)))
  by_name = variable_indexes(system).sorted_by(index => system.names[index][..])
  helpers = model.helpers.keys().filter(name => not set_aside.has(:helper(name))).sorted()
  Report {
    variables: Map.of(
      by_name,
      index => (system.names[index], verdict(system, solutions[index], free)),
    ),
    signatures: Map.of(helpers, name => {
      (name, signature(system, system.schemes[name], model.helpers[name].parameters, solutions))
    }),
    needs_declaration: by_name.filter(index => free.has(index)).map(index => system.names[index]),
    conflicts: contradictions.map(contradiction => conflict(model, system, contradiction)),
    set_aside: set_aside.keys().sorted_by(source => "{source}"),
  }
}

fn variable_indexes(system: System) -> List<Size> {
  List.filled_by(system.names.size - system.base_count, at => system.base_count + at)
}

fn disputed_sources(system: System, echelon: Echelon) -> Set<Source> {
  disputed = disputed_equations(echelon.dependencies, system.declaration_count)
  var sources = Set.of(disputed.map(position => system.origins[position].source))
  for (caller, helper) in system.calls {
    if sources.has(:helper(helper)) { sources.add(caller) }
  }

  sources
}

fn solution(system: System, echelon: Echelon, index: Size) -> Solution {
  row = echelon.pivots.get(index)
    else return Solution { form: Form.of_index(index), is_settled: false }
  forced_solution(system.equations, row.weights, index, system.base_count)
    else panic("a pivot's weights give an equation for its unknown")
}

// `free` has the variables that the whole model leaves free. Any other variable in a solution is
// there because statements were set aside.
fn verdict(system: System, solution: Solution, free: Set<Size>) -> Verdict {
  general = general_dimension(system, solution.form, Map())
  if solution.is_settled { return :known(general.fixed) }
  if solution.form.terms.all(entry => entry.index < system.base_count or free.has(entry.index)) {
    :undetermined(general)
  } else {
    :disputed
  }
}

// The scheme, with what's known about the model's variables filled in.
fn signature(
  system: System,
  scheme: Scheme,
  names: [Text],
  solutions: Map<Size, Solution>,
) -> Signature {
  var parameter_names = Map<Size, Text>()
  for at, name in names { parameter_names[scheme.first_parameter + at] = name }
  parameters = List.filled_by(names.size, at => {
    scheme.parameters[at] else Form.of_index(scheme.first_parameter + at)
  })

  Signature {
    parameters: parameters.map(
      form => general_dimension(system, filled_in(form, solutions), parameter_names)
    ),
    result: scheme.result.map(
      form => general_dimension(system, filled_in(form, solutions), parameter_names)
    ),
  }
}

fn filled_in(form: Form, solutions: Map<Size, Solution>) -> Form {
  form.substitute(index => solutions.get(index)?.form else Form.of_index(index))
}

fn general_dimension(
  system: System,
  form: Form,
  parameter_names: Map<Size, Text>,
) -> GeneralDimension {
  var bases = List<Power>(), variables = List<Power>(), parameters = List<Power>()
  for (index, exponent) in form.exponents() {
    if index < system.base_count {
      bases.push(Power { name: system.names[index], exponent })
    } else if index < system.names.size {
      variables.push(Power { name: system.names[index], exponent })
    } else {
      parameters.push(Power { name: parameter_names[index], exponent })
    }
  }

  variables.sort_by(power => power.name[..])
  GeneralDimension { parameters, variables, fixed: Dimension.product(bases) }
}

fn conflict(model: Model, system: System, contradiction: Contradiction) -> Conflict {
  if unbalanced_base(system.equations, contradiction.weights, system.base_count) is none {
    panic("a contradiction's weights cancel every unknown, and leave a base dimension")
  }

  places = contradiction.weights.map(weight => {
    place(model, system.origins[weight.index], contradiction.suspects.has(weight.index))
  })

  Conflict { helpers: helpers_behind(system, places), places }
}

fn helpers_behind(system: System, places: [Place]) -> List<Text> {
  var helpers = Set<Text>()
  for each in places {
    if each.rule is :fits_helper(name) | :returned_by_helper(name) { helpers.add(name) }
  }

  for _, (caller, callee) in reverse system.calls {
    if caller is :helper(name) and helpers.has(name) { helpers.add(callee) }
  }

  helpers.keys().sorted()
}

fn place(model: Model, origin: Origin, is_suspect: Bool) -> Place {
  expression: Expression = match origin.source {
    :declaration(variable) => :variable(variable)
    :formula(label) => model.formulas[label].part_at(origin.path)
    :helper(name) => model.helpers[name].body.part_at(origin.path)
  }

  Place { source: origin.source, path: origin.path, expression, rule: origin.rule, is_suspect }
}
