// What a report means, in terms of the model's equations. `infer` claims `is_right`, `diagnose`
// claims `settles`, and nothing here runs. certificate.stet says how `values` stands for a way to
// give dimensions to the unknowns.

import ./certificate { is_along }
import ./constraints { Origin, System }
import ./dimension { Dimension, Power }
import ./elimination { Scaled }
import ./form { Form }
import ./model { Model, Source }
import ./report { GeneralDimension, Place, Report, Verdict }
import ./vector { Entry, Values, total, value_at }

// Whether `infer` may return this report.
pub spec fn is_right(system: System, report: Report) -> Bool {
  // Each verdict follows from the statements that weren't set aside, and those can all hold.
  are_sound(system, report.set_aside, report.variables)
    and is_solvable(system, report.set_aside, [])
    // Each conflict is real.
    and (every conflict in report.conflicts { are_contradictory(system, conflict.places) })
    // If there's none, the whole model can hold, however the variables asked for are declared.
    and (if report.conflicts.is_empty() { is_solvable(system, [], report.needs_declaration) })
    // A variable that isn't known depends on some that are asked for, unless there's a conflict.
    and every _, verdict in report.variables {
      waits_only_for(verdict, report.needs_declaration)
        and (verdict is not :disputed or not report.conflicts.is_empty())
    }
}

// Whether no conflict has a place in a formula that gives an input its value.
pub spec fn lists_no_value(model: Model, report: Report) -> Bool {
  every conflict in report.conflicts {
    every place in conflict.places { not model.gives_value_in(place.source) }
  }
}

// Whether an undetermined variable depends on at least one of these, and on no other.
pub spec fn waits_only_for(verdict: Verdict, names: [Text]) -> Bool {
  if verdict is :undetermined(general) {
    not general.variables.is_empty() and general.variables.all(power => names.has(power.name))
  }
}

// Whether the values satisfy every statement that isn't set aside.
pub spec fn allows(system: System, set_aside: [Source], values: Values) -> Bool {
  every at, origin in system.origins {
    set_aside.has(origin.location.source) or total(system.equations[at], values) == 0
  }
}

// Whether the statements that aren't set aside have a solution for any values of the bases and of
// the `open` variables.
pub spec fn is_solvable(system: System, set_aside: [Source], open: [Text]) -> Bool {
  opaque

  every given: Values {
    any found: Scaled {
      allows(system, set_aside, found.values) and keeps(system, open, given, found)
    }
  }
}

pub spec fn keeps(system: System, open: [Text], given: Values, found: Scaled) -> Bool {
  found.scale > 0 and every index, name in system.names {
    if index < system.base_count or open.has(name) {
      value_at(found.values, index) == found.scale * value_at(given, index)
    }
  }
}

// Whether there's a verdict for just the model's variables, and each follows from the statements
// that aren't set aside.
pub spec fn are_sound(system: System, set_aside: [Source], verdicts: Map<Text, Verdict>) -> Bool {
  (every name, _ in verdicts { system.names[system.base_count..].has(name) })
    and every variable in system.base_count..system.names.size {
      verdicts.get(system.names[variable]) is some(verdict)
        and is_sound(system, set_aside, variable, verdict)
    }
}

pub spec fn is_sound(system: System, set_aside: [Source], variable: Int, verdict: Verdict) -> Bool {
  opaque

  match verdict {
    :known(dimension) => is_only_dimension(system, set_aside, variable, dimension)
    :undetermined(general) => any form: Form {
      forces(system, set_aside, variable, form) and spells(system, general, form)
    }
    :disputed => true
  }
}

// Whether the dimension has only the model's bases, each to the power that the variable has in
// every solution.
pub spec fn is_only_dimension(
  system: System,
  set_aside: [Source],
  variable: Int,
  dimension: Dimension,
) -> Bool {
  (every power in dimension.powers { system.names[..system.base_count].has(power.name) })
    and every base in 0..system.base_count {
      every values: Values {
        if is_along(values, base, system.base_count) and allows(system, set_aside, values) {
          dimension.has_exponent(
            system.names[base],
            value_at(values, variable),
            value_at(values, base),
          )
        }
      }
    }
}

// Whether the whole system has a solution, and each of these variables has this dimension in every
// one.
pub spec fn settles(system: System, dimensions: Map<Text, Dimension>) -> Bool {
  is_solvable(system, [], []) and every name, dimension in dimensions {
    any variable in system.base_count..system.names.size {
      system.names[variable] == name and is_only_dimension(system, [], variable, dimension)
    }
  }
}

// Whether the variable equals the form in every solution.
pub spec fn forces(system: System, set_aside: [Source], variable: Int, form: Form) -> Bool {
  every values: Values {
    if allows(system, set_aside, values) { form.comes_to(values, value_at(values, variable), 1) }
  }
}

// Whether the form has only bases and variables, and `general` is that form with their names.
pub spec fn spells(system: System, general: GeneralDimension, form: Form) -> Bool {
  general.parameters.is_empty()
    and form.terms.all(term => term.index < system.names.size)
    and lists(system, general.fixed.powers, form, 0, system.base_count)
    and lists(system, general.variables, form, system.base_count, system.names.size)
}

// Whether the powers are the form's terms whose indexes are in `first..end`, each just once.
pub spec fn lists(system: System, powers: [Power], form: Form, first: Int, end: Int) -> Bool {
  powers.all_distinct(power => power.name)
    and (every term in form.terms {
      if first <= term.index < end {
        any power in powers { is_term(system, power, form, term) }
      }
    })
    and every power in powers {
      any term in form.terms {
        first <= term.index < end and is_term(system, power, form, term)
      }
    }
}

pub spec fn is_term(system: System, power: Power, form: Form, term: Entry) -> Bool {
  term.index < system.names.size
    and power.name == system.names[term.index]
    and power.exponent.is_ratio(term.factor.value(), form.denominator.value())
}

// Whether the places are all in the model, and there's a base whose exponents no choice of the
// unknowns can balance in just those places.
pub spec fn are_contradictory(system: System, places: [Place]) -> Bool {
  opaque

  (every place in places {
    any origin in system.origins { is_at(place, origin) }
  })
    and any base in 0..system.base_count {
      every values: Values {
        if is_along(values, base, system.base_count) { not hold_at(system, places, values) }
      }
    }
}

pub spec fn hold_at(system: System, places: [Place], values: Values) -> Bool {
  every at, origin in system.origins {
    if any place in places { is_at(place, origin) } { total(system.equations[at], values) == 0 }
  }
}

pub spec fn is_at(place: Place, origin: Origin) -> Bool {
  place.source == origin.location.source
    and place.path == origin.location.path
    and place.rule == origin.rule
}
