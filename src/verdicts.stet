// From a solved echelon to each variable's verdict, with names in place of indexes.

part proofs/verdicts

import ./certificate { Solution, forced_solution, is_along }
import ./constraints { System }
import ./dimension { Dimension, Power, are_in_order }
import ./elimination { Echelon }
import ./form { Form }
import ./guarantees {
  are_sound, forces, is_only_dimension, is_sound, is_term, lists, spells, waits_only_for,
}
import ./model { Source }
import ./report { GeneralDimension, Verdict }
import ./vector { Entry, Values, is_sparse, mentions, total, value_at }

pub fn variable_indexes(system: System) -> List<Size> {
  claim result == range_list(system.base_count, system.names.size)

  List.filled_by(system.names.size - system.base_count, at => system.base_count + at)
}

// Whether no pivot draws on a statement that's set aside.
pub spec fn avoids(system: System, echelon: Echelon, set_aside: [Source]) -> Bool {
  every _, row in echelon.pivots {
    every weight in row.weights {
      weight.index < system.origins.size
        and not set_aside.has(system.origins[weight.index].location.source)
    }
  }
}

// Whether the solution follows from the statements that aren't set aside, and is called settled
// just when it has only bases in it.
pub spec fn solves(system: System, set_aside: [Source], variable: Int, solution: Solution) -> Bool {
  opaque

  forces(system, set_aside, variable, solution.form)
    and solution.is_settled == solution.form.terms.all(term => term.index < system.base_count)
}

pub spec fn solves_all(
  system: System,
  set_aside: [Source],
  solutions: Map<Size, Solution>,
) -> Bool {
  every variable in system.base_count..system.names.size {
    solutions.get(variable) is some(solution) and solves(system, set_aside, variable, solution)
  }
}

pub spec fn are_named(system: System, indexes: Set<Size>, names: [Text]) -> Bool {
  every index in indexes { index < system.names.size and names.has(system.names[index]) }
}

pub fn solve_variables(system: System, echelon: Echelon) -> Map<Size, Solution> {
  claim every set_aside: List<Source> {
    if avoids(system, echelon, set_aside) { solves_all(system, set_aside, result) }
  }

  var solutions = Map<Size, Solution>()
  for variable in system.base_count..system.names.size {
    invariant every set_aside: List<Source> {
      if avoids(system, echelon, set_aside) {
        every done in system.base_count..variable {
          solutions.get(done) is some(found) and solves(system, set_aside, done, found)
        }
      }
    }

    solutions[variable] = solution(system, echelon, variable)
  }

  solutions
}

fn solution(system: System, echelon: Echelon, index: Size) -> Solution {
  claim every set_aside: List<Source> {
    if index >= system.base_count and avoids(system, echelon, set_aside) {
      solves(system, set_aside, index, result)
    }
  }

  row = echelon.pivots.get(index)
    else return Solution { form: Form.of_index(index), is_settled: false }
  forced_solution(system.equations, row.weights, index, system.base_count)
    else panic("a pivot's weights give an equation for its unknown")
}

pub fn verdicts(
  system: System,
  solutions: Map<Size, Solution>,
  free: Set<Size>,
) -> Map<Text, Verdict> {
  claim every set_aside: List<Source> {
    if solves_all(system, set_aside, solutions) { are_sound(system, set_aside, result) }
  }

  claim every set_aside: List<Source> {
    every names: List<Text> {
      if solves_all(system, set_aside, solutions) and are_named(system, free, names) {
        every _, verdict in result { waits_only_for(verdict, names) }
      }
    }
  }

  by_name = variable_indexes(system).sorted_by(index => system.names[index][..])
  prove every variable in system.base_count..system.names.size { by_name.has(variable) } by {
    prove variable_indexes(system)[variable - system.base_count] == variable
  }

  var found = Map<Text, Verdict>()
  for at, variable in by_name {
    invariant every name, _ in found { system.names[system.base_count..].has(name) }
    invariant every set_aside: List<Source> {
      if solves_all(system, set_aside, solutions) {
        every done in by_name[..at] {
          found.get(system.names[done]) is some(each) and is_sound(system, set_aside, done, each)
        }
      }
    }

    invariant every set_aside: List<Source> {
      every names: List<Text> {
        if solves_all(system, set_aside, solutions) and are_named(system, free, names) {
          every _, each in found { waits_only_for(each, names) }
        }
      }
    }

    prove system.base_count <= variable < system.names.size
    prove system.names[system.base_count..][variable - system.base_count] == system.names[variable]
    found[system.names[variable]] = verdict(system, solutions[variable], free)
  }

  found
}

// `free` has the variables that need a declaration. Any other variable in a solution is there
// because statements were set aside.
fn verdict(system: System, solution: Solution, free: Set<Size>) -> Verdict {
  claim every set_aside: List<Source> {
    every variable: Size {
      if solves(system, set_aside, variable, solution) {
        is_sound(system, set_aside, variable, result)
      }
    }
  }

  claim every names: List<Text> {
    if solution.is_settled == solution.form.terms.all(term => term.index < system.base_count)
        and are_named(system, free, names) {
      waits_only_for(result, names)
    }
  }

  general = general_dimension(system, solution.form, Map())
  prove every set_aside: List<Source> {
    every variable: Size {
      if solves(system, set_aside, variable, solution) and solution.is_settled {
        is_only_dimension(system, set_aside, variable, general.fixed)
      }
    }
  } by {
    settled_dimension(system, set_aside, variable, solution.form, general.fixed)
  }

  if solution.is_settled { return :known(general.fixed) }
  if solution.form.terms.all(entry => entry.index < system.base_count or free.has(entry.index)) {
    :undetermined(general)
  } else {
    :disputed
  }
}

pub fn general_dimension(
  system: System,
  form: Form,
  parameter_names: Map<Size, Text>,
) -> GeneralDimension {
  claim lists(system, result.fixed.powers, form, 0, system.base_count)
  claim if parameter_names.is_empty() { spells(system, result, form) }

  var bases = List<Power>(), variables = List<Power>(), parameters = List<Power>()
  for at, (index, exponent) in form.exponents() {
    spec end = if at == form.terms.size {
      system.names.size
    } else {
      min(form.terms[at].index, system.names.size)
    }

    invariant lists(system, bases, form, 0, min(end, system.base_count))
    invariant lists(system, variables, form, system.base_count, end)
    invariant if parameter_names.is_empty() {
      parameters.is_empty() and form.terms[..at].all(term => term.index < system.names.size)
    }

    invariant are_in_order(bases) and every power in bases { power.exponent.numerator.value() != 0 }

    if index < system.base_count {
      bases.push(Power { name: system.names[index], exponent })
    } else if index < system.names.size {
      variables.push(Power { name: system.names[index], exponent })
    } else {
      parameters.push(Power { name: parameter_names[index], exponent })
    }
  }

  variables.sort_by(power => power.name[..])
  GeneralDimension { parameters, variables, fixed: Dimension.product(bases) }
}
