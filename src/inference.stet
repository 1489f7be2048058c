// From a model to its report.
//
// The whole system is solved once, to find its contradictions and which variables it leaves free.
// If there are contradictions, it's solved again without the statements that they involve, and only
// that solution gives dimensions.

import ./certificate { Solution, satisfies, unbalanced_base }
import ./constraints { Origin, System }
import ./contradictions { Contradiction, disputed_equations, isolate }
import ./elimination { Echelon, eliminate }
import ./expression { Expression }
import ./form { Form }
import ./guarantees { are_contradictory, are_sound, hold_at, is_at }
import ./helpers { Scheme }
import ./model { Model, ModelError, Source }
import ./report { Conflict, Place, Report, Signature }
import ./vector { Values }
import ./verdicts { avoids, general_dimension, solve_variables, variable_indexes, verdicts }

pub fn infer(model: Model) -> Report fails ModelError {
  claim if System.of_model(model) returns walked {
    succeeds
      and are_sound(walked, result.set_aside, result.variables)
      and every each in result.conflicts { are_contradictory(walked, each.places) }
  }

  system = System.of_model(model)
  positions = List<Size>.filled_by(system.equations.size, position => position)
  var echelon = eliminate(system.equations, positions, system.base_count)
  free = Set.of(variable_indexes(system).filter(index => echelon.is_free(index)))
  contradictions = isolate(echelon.dependencies, system.declaration_count)
  set_aside = disputed_sources(system, echelon)
  if not set_aside.is_empty() {
    believed = positions.filter(position => not set_aside.has(system.origins[position].source))
    echelon = eliminate(system.equations, believed, system.base_count)
  }

  if echelon.dependencies.any(row => not row.terms.is_empty()) {
    panic("every contradiction involves a statement that was set aside")
  }

  echelon.solve_below(system.names.size)
  listed = set_aside.keys().sorted_by(source => "{source}")
  prove every source: Source { listed.has(source) == set_aside.has(source) }
  prove avoids(system, echelon, listed)
  solutions = solve_variables(system, echelon)
  helpers = model.helpers.keys().filter(name => not set_aside.has(:helper(name))).sorted()
  Report {
    variables: verdicts(system, solutions, free),
    signatures: Map.of(helpers, name => {
      (name, signature(system, system.schemes[name], model.helpers[name].parameters, solutions))
    }),
    needs_declaration: free.map(index => system.names[index]).sorted(),
    conflicts: contradictions.map(contradiction => conflict(model, system, contradiction)),
    set_aside: listed,
  }
}

fn disputed_sources(system: System, echelon: Echelon) -> Set<Source> {
  disputed = disputed_equations(echelon.dependencies, system.declaration_count)
  var sources = Set.of(disputed.map(position => system.origins[position].source))
  for (caller, helper) in system.calls {
    if sources.has(:helper(helper)) { sources.add(caller) }
  }

  sources
}

// The scheme, with what's known about the model's variables filled in.
fn signature(
  system: System,
  scheme: Scheme,
  names: [Text],
  solutions: Map<Size, Solution>,
) -> Signature {
  var parameter_names = Map<Size, Text>()
  for at, name in names { parameter_names[scheme.first_parameter + at] = name }
  parameters = List.filled_by(names.size, at => {
    scheme.parameters[at] else Form.of_index(scheme.first_parameter + at)
  })

  Signature {
    parameters: parameters.map(
      form => general_dimension(system, filled_in(form, solutions), parameter_names)
    ),
    result: scheme.result.map(
      form => general_dimension(system, filled_in(form, solutions), parameter_names)
    ),
  }
}

fn filled_in(form: Form, solutions: Map<Size, Solution>) -> Form {
  form.substitute(index => solutions.get(index)?.form else Form.of_index(index))
}

fn conflict(model: Model, system: System, contradiction: Contradiction) -> Conflict {
  claim are_contradictory(system, result.places)

  if unbalanced_base(system.equations, contradiction.weights, system.base_count) is none {
    panic("a contradiction's weights cancel every unknown, and leave a base dimension")
  }

  places = contradiction.weights.map(weight => {
    place(model, system.origins[weight.index], contradiction.suspects.has(weight.index))
  })

  prove every at, weight in contradiction.weights {
    weight.index < system.origins.size and is_at(places[at], system.origins[weight.index])
  }

  prove every values: Values {
    if hold_at(system, places, values) {
      satisfies(values, system.equations, contradiction.weights)
    }
  }

  Conflict { helpers: helpers_behind(system, places), places }
}

fn helpers_behind(system: System, places: [Place]) -> List<Text> {
  var helpers = Set<Text>()
  for each in places {
    if each.rule is :fits_helper(name) | :returned_by_helper(name) { helpers.add(name) }
  }

  for _, (caller, callee) in reverse system.calls {
    if caller is :helper(name) and helpers.has(name) { helpers.add(callee) }
  }

  helpers.keys().sorted()
}

fn place(model: Model, origin: Origin, is_suspect: Bool) -> Place {
  claim is_at(result, origin)

  expression: Expression = match origin.source {
    :declaration(variable) => :variable(variable)
    :formula(label) => model.formulas[label].part_at(origin.path)
    :helper(name) => model.helpers[name].body.part_at(origin.path)
  }

  Place { source: origin.source, path: origin.path, expression, rule: origin.rule, is_suspect }
}
