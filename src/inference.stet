// From a model to its report.
//
// The whole system is solved once, to find its contradictions and which variables it leaves free.
// If there are contradictions, it's solved again without the statements that they involve, and only
// that solution gives dimensions.

part proofs/inference

import ./certificate { Solution, forced_solution, is_along, satisfies, unbalanced_base }
import ./constraints { Origin, System }
import ./contradictions { Contradiction, disputed_equations, isolate }
import ./dimension { Dimension, Power, are_in_order }
import ./elimination { Echelon, eliminate }
import ./expression { Expression }
import ./form { Form }
import ./fraction { Fraction }
import ./guarantees {
  are_contradictory, are_sound, forces, hold_at, is_at, is_only_dimension, is_sound, is_term, lists,
  spells,
}
import ./helpers { Scheme }
import ./model { Model, ModelError, Source }
import ./report { Conflict, GeneralDimension, Place, Report, Signature, Verdict }
import ./vector { Entry, Values, is_sparse, mentions, total, value_at }

pub fn infer(model: Model) -> Report fails ModelError {
  claim if System.of_model(model) returns walked {
    succeeds
      and are_sound(walked, result.set_aside, result.variables)
      and every each in result.conflicts { are_contradictory(walked, each.places) }
  }

  system = System.of_model(model)
  positions = List<Size>.filled_by(system.equations.size, position => position)
  var echelon = eliminate(system.equations, positions, system.base_count)
  free = Set.of(variable_indexes(system).filter(index => echelon.is_free(index)))
  contradictions = isolate(echelon.dependencies, system.declaration_count)
  set_aside = disputed_sources(system, echelon)
  if not set_aside.is_empty() {
    believed = positions.filter(position => not set_aside.has(system.origins[position].source))
    echelon = eliminate(system.equations, believed, system.base_count)
  }

  if echelon.dependencies.any(row => not row.terms.is_empty()) {
    panic("every contradiction involves a statement that was set aside")
  }

  echelon.solve_below(system.names.size)
  listed = set_aside.keys().sorted_by(source => "{source}")
  prove every source: Source { listed.has(source) == set_aside.has(source) }
  prove avoids(system, echelon, listed)
  solutions = solve_variables(system, echelon)
  helpers = model.helpers.keys().filter(name => not set_aside.has(:helper(name))).sorted()
  Report {
    variables: verdicts(system, solutions, free),
    signatures: Map.of(helpers, name => {
      (name, signature(system, system.schemes[name], model.helpers[name].parameters, solutions))
    }),
    needs_declaration: free.map(index => system.names[index]).sorted(),
    conflicts: contradictions.map(contradiction => conflict(model, system, contradiction)),
    set_aside: listed,
  }
}

fn variable_indexes(system: System) -> List<Size> {
  claim result == range_list(system.base_count, system.names.size)

  List.filled_by(system.names.size - system.base_count, at => system.base_count + at)
}

fn disputed_sources(system: System, echelon: Echelon) -> Set<Source> {
  disputed = disputed_equations(echelon.dependencies, system.declaration_count)
  var sources = Set.of(disputed.map(position => system.origins[position].source))
  for (caller, helper) in system.calls {
    if sources.has(:helper(helper)) { sources.add(caller) }
  }

  sources
}

fn solve_variables(system: System, echelon: Echelon) -> Map<Size, Solution> {
  claim every set_aside: List<Source> {
    if avoids(system, echelon, set_aside) { solve_all(system, set_aside, result) }
  }

  var solutions = Map<Size, Solution>()
  for variable in system.base_count..system.names.size {
    invariant every set_aside: List<Source> {
      if avoids(system, echelon, set_aside) {
        every done in system.base_count..variable {
          solutions.get(done) is some(found) and solves(system, set_aside, done, found)
        }
      }
    }

    solutions[variable] = solution(system, echelon, variable)
  }

  solutions
}

fn solution(system: System, echelon: Echelon, index: Size) -> Solution {
  claim every set_aside: List<Source> {
    if index >= system.base_count and avoids(system, echelon, set_aside) {
      solves(system, set_aside, index, result)
    }
  }

  row = echelon.pivots.get(index)
    else return Solution { form: Form.of_index(index), is_settled: false }
  forced_solution(system.equations, row.weights, index, system.base_count)
    else panic("a pivot's weights give an equation for its unknown")
}

fn verdicts(system: System, solutions: Map<Size, Solution>, free: Set<Size>) -> Map<Text, Verdict> {
  claim every set_aside: List<Source> {
    if solve_all(system, set_aside, solutions) { are_sound(system, set_aside, result) }
  }

  by_name = variable_indexes(system).sorted_by(index => system.names[index][..])
  prove every variable in system.base_count..system.names.size { by_name.has(variable) } by {
    prove variable_indexes(system)[variable - system.base_count] == variable
  }

  var found = Map<Text, Verdict>()
  for at, variable in by_name {
    invariant every name, _ in found { system.names[system.base_count..].has(name) }
    invariant every set_aside: List<Source> {
      if solve_all(system, set_aside, solutions) {
        every done in by_name[..at] {
          found.get(system.names[done]) is some(each) and is_sound(system, set_aside, done, each)
        }
      }
    }

    prove system.base_count <= variable < system.names.size
    prove system.names[system.base_count..][variable - system.base_count] == system.names[variable]
    found[system.names[variable]] = verdict(system, solutions[variable], free)
  }

  found
}

// `free` has the variables that the whole model leaves free. Any other variable in a solution is
// there because statements were set aside.
fn verdict(system: System, solution: Solution, free: Set<Size>) -> Verdict {
  claim every set_aside: List<Source> {
    every variable: Size {
      if solves(system, set_aside, variable, solution) {
        is_sound(system, set_aside, variable, result)
      }
    }
  }

  general = general_dimension(system, solution.form, Map())
  prove every set_aside: List<Source> {
    every variable: Size {
      if solves(system, set_aside, variable, solution) and solution.is_settled {
        is_only_dimension(system, set_aside, variable, general.fixed)
      }
    }
  } by {
    settled_dimension(system, set_aside, variable, solution.form, general.fixed)
  }

  if solution.is_settled { return :known(general.fixed) }
  if solution.form.terms.all(entry => entry.index < system.base_count or free.has(entry.index)) {
    :undetermined(general)
  } else {
    :disputed
  }
}

// The scheme, with what's known about the model's variables filled in.
fn signature(
  system: System,
  scheme: Scheme,
  names: [Text],
  solutions: Map<Size, Solution>,
) -> Signature {
  var parameter_names = Map<Size, Text>()
  for at, name in names { parameter_names[scheme.first_parameter + at] = name }
  parameters = List.filled_by(names.size, at => {
    scheme.parameters[at] else Form.of_index(scheme.first_parameter + at)
  })

  Signature {
    parameters: parameters.map(
      form => general_dimension(system, filled_in(form, solutions), parameter_names)
    ),
    result: scheme.result.map(
      form => general_dimension(system, filled_in(form, solutions), parameter_names)
    ),
  }
}

fn filled_in(form: Form, solutions: Map<Size, Solution>) -> Form {
  form.substitute(index => solutions.get(index)?.form else Form.of_index(index))
}

fn general_dimension(
  system: System,
  form: Form,
  parameter_names: Map<Size, Text>,
) -> GeneralDimension {
  claim lists(system, result.fixed.powers, form, 0, system.base_count)
  claim if parameter_names.is_empty() { spells(system, result, form) }

  var bases = List<Power>(), variables = List<Power>(), parameters = List<Power>()
  for at, (index, exponent) in form.exponents() {
    spec end = if at == form.terms.size {
      system.names.size
    } else {
      min(form.terms[at].index, system.names.size)
    }

    invariant lists(system, bases, form, 0, min(end, system.base_count))
    invariant lists(system, variables, form, system.base_count, end)
    invariant if parameter_names.is_empty() {
      parameters.is_empty() and form.terms[..at].all(term => term.index < system.names.size)
    }

    invariant are_in_order(bases) and every power in bases { power.exponent.numerator.value() != 0 }

    if index < system.base_count {
      bases.push(Power { name: system.names[index], exponent })
    } else if index < system.names.size {
      variables.push(Power { name: system.names[index], exponent })
    } else {
      parameters.push(Power { name: parameter_names[index], exponent })
    }
  }

  variables.sort_by(power => power.name[..])
  GeneralDimension { parameters, variables, fixed: Dimension.product(bases) }
}

fn conflict(model: Model, system: System, contradiction: Contradiction) -> Conflict {
  claim are_contradictory(system, result.places)

  if unbalanced_base(system.equations, contradiction.weights, system.base_count) is none {
    panic("a contradiction's weights cancel every unknown, and leave a base dimension")
  }

  places = contradiction.weights.map(weight => {
    place(model, system.origins[weight.index], contradiction.suspects.has(weight.index))
  })

  prove every at, weight in contradiction.weights {
    weight.index < system.origins.size and is_at(places[at], system.origins[weight.index])
  }

  prove every values: Values {
    if hold_at(system, places, values) {
      satisfies(values, system.equations, contradiction.weights)
    }
  }

  Conflict { helpers: helpers_behind(system, places), places }
}

fn helpers_behind(system: System, places: [Place]) -> List<Text> {
  var helpers = Set<Text>()
  for each in places {
    if each.rule is :fits_helper(name) | :returned_by_helper(name) { helpers.add(name) }
  }

  for _, (caller, callee) in reverse system.calls {
    if caller is :helper(name) and helpers.has(name) { helpers.add(callee) }
  }

  helpers.keys().sorted()
}

fn place(model: Model, origin: Origin, is_suspect: Bool) -> Place {
  claim is_at(result, origin)

  expression: Expression = match origin.source {
    :declaration(variable) => :variable(variable)
    :formula(label) => model.formulas[label].part_at(origin.path)
    :helper(name) => model.helpers[name].body.part_at(origin.path)
  }

  Place { source: origin.source, path: origin.path, expression, rule: origin.rule, is_suspect }
}
