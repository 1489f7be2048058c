// From a model to its report.
//
// The whole system is solved once, to find its contradictions and which variables it leaves free.
// If there are contradictions, it's solved again without the statements that they count against,
// and only that solution gives dimensions.

import ./blame { Blame, assign_blame }
import ./certificate { Solution, unbalanced_base }
import ./constraints { Origin, System }
import ./contradictions { Contradiction }
import ./elimination { Echelon, eliminate }
import ./form { Form }
import ./guarantees { are_contradictory, is_at, is_right, is_solvable, lists_no_value }
import ./helpers { Scheme }
import ./model { Model, ModelError, Source }
import ./ordering { nearest_first }
import ./report { Conflict, Place, Report, Signature }
import ./verdicts {
  are_named, avoids, general_dimension, solve_variables, variable_indexes, verdicts,
}

pub fn infer(model: Model) -> Report fails ModelError {
  claim if System.of_model(model) returns walked { succeeds and is_right(walked, result) }
  claim if succeeds { lists_no_value(model, result) }

  system = System.of_model(model)
  var echelon = eliminate_without(system, [])
  free = Set.of(variables_to_ask_for(system, echelon))
  needs_declaration = free.map(index => system.names[index]).sorted()
  prove leaves_free(system, echelon, needs_declaration)
  Blame { contradictions, set_aside } = assign_blame(system, echelon)
  if contradictions.is_empty() and echelon.has_contradiction() {
    panic("calls go unchecked only because of a contradiction that doesn't need them")
  }

  if not set_aside.is_empty() { echelon = eliminate_without(system, set_aside) }
  if echelon.has_contradiction() {
    panic("every contradiction involves a statement that was set aside")
  }

  // That check is why the statements that are left can all hold.
  prove is_solvable(system, set_aside, [])
  echelon.solve_below(system.names.size)
  prove avoids(system, echelon, set_aside)
  solutions = solve_variables(system, echelon)
  prove are_named(system, free, needs_declaration)
  variables = verdicts(system, solutions, free)
  if contradictions.is_empty() and variables.any((_, verdict) => verdict is :disputed) {
    panic("only a contradiction leaves a variable disputed")
  }

  helpers = model.helpers.keys().filter(name => not set_aside.has(:helper(name))).sorted()
  Report {
    variables,
    signatures: Map.of(helpers, name => {
      (name, signature(system, system.schemes[name], model.helpers[name].parameters, solutions))
    }),
    needs_declaration,
    conflicts: contradictions.map(contradiction => conflict(model, system, contradiction)),
    set_aside,
  }
}

// Whether the model has no contradiction, which is quicker to find than its report.
pub fn can_hold(model: Model) -> Bool {
  claim if result {
    System.of_model(model) returns walked and is_solvable(walked, [], [])
  }

  system = System.of_model(model) catch _ { return false }
  not eliminate_without(system, []).has_contradiction()
}

fn eliminate_without(system: System, set_aside: [Source]) -> Echelon {
  claim avoids(system, result, set_aside) and leaves_free(system, result, [])
  claim every open: List<Text> {
    if result.dependencies.all(row => row.terms.is_empty()) and leaves_free(system, result, open) {
      is_solvable(system, set_aside, open)
    }
  }

  ignored = Set.of(set_aside)
  positions = List<Size>.filled_by(system.equations.size, position => position)
  chosen = positions.filter(position => not ignored.has(system.source_of(position)))
  prove every at, origin in system.origins {
    positions[at] == at and (set_aside.has(origin.location.source) or chosen.has(at))
  }

  ordered = nearest_first(system.equations, chosen, system.base_count)
  eliminate(system.equations, ordered, system.base_count)
}

// Whether the echelon solves for no base, and for none of the `open` variables.
spec fn leaves_free(system: System, echelon: Echelon, open: [Text]) -> Bool {
  every index, name in system.names {
    if index < system.base_count or open.has(name) { not echelon.pivots.has(index) }
  }
}

// The echelon has every call in it, even those that go unchecked. So nobody is asked for a variable
// that such a call should settle once its helper is mended.
fn variables_to_ask_for(system: System, echelon: Echelon) -> List<Size> {
  claim every index in result {
    system.base_count <= index < system.names.size and echelon.is_free(index)
  }

  variable_indexes(system).filter(index => echelon.is_free(index))
}

// The scheme, with what's known about the model's variables filled in.
fn signature(
  system: System,
  scheme: Scheme,
  names: [Text],
  solutions: Map<Size, Solution>,
) -> Signature {
  var parameter_names = Map<Size, Text>()
  for at, name in names { parameter_names[scheme.first_parameter + at] = name }
  parameters = List.filled_by(names.size, at => {
    scheme.parameters[at] else Form.of_index(scheme.first_parameter + at)
  })

  Signature {
    parameters: parameters.map(
      form => general_dimension(system, filled_in(form, solutions), parameter_names)
    ),
    result: scheme.result.map(
      form => general_dimension(system, filled_in(form, solutions), parameter_names)
    ),
  }
}

fn filled_in(form: Form, solutions: Map<Size, Solution>) -> Form {
  form.substitute(index => solutions.get(index)?.form else Form.of_index(index))
}

fn conflict(model: Model, system: System, contradiction: Contradiction) -> Conflict {
  claim are_contradictory(system, result.places)

  weights = contradiction.weights.sorted_by(weight => listing_key(system.origins[weight.index]))
  if unbalanced_base(system.equations, weights, system.base_count) is none {
    panic("a contradiction's weights cancel every unknown, and leave a base dimension")
  }

  places = weights.map(weight => {
    place(model, system.origins[weight.index], contradiction.suspects.has(weight.index))
  })

  Conflict { helpers: helpers_behind(system, places), places }
}

// A conflict lists its formulas last, in order of label.
fn listing_key(origin: Origin) -> (Bool, Str) {
  if origin.location.source is :formula(label) { (true, label[..]) } else { (false, "") }
}

fn helpers_behind(system: System, places: [Place]) -> List<Text> {
  var helpers = Set<Text>()
  for each in places {
    if each.rule.called_helper() is some(name) { helpers.add(name) }
  }

  for _, (caller, callee) in reverse system.calls {
    if caller is :helper(name) and helpers.has(name) { helpers.add(callee) }
  }

  helpers.keys().sorted()
}

fn place(model: Model, origin: Origin, is_suspect: Bool) -> Place {
  claim is_at(result, origin)

  Place {
    source: origin.location.source,
    path: origin.location.path,
    expression: model.expression_at(origin.location),
    rule: origin.rule,
    is_suspect,
  }
}
