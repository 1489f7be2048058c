// Decides which helpers are taken as true, and so which statements a contradiction counts against.
//
// A binding helper's scheme is just one way to state it: if the body has `fee + tip`, a call may be
// compared with either variable. The ways only agree given the body. So a call is checked only once
// the body is taken as true, and that's what keeps names from deciding who's blamed.

import ./constraints { Origin, System }
import ./contradictions { Contradiction, disputed_equations, isolate }
import ./elimination { Echelon, Row, eliminate }
import ./model { Source }
import ./ordering { nearest_first }

pub data Blame { contradictions: List<Contradiction>, set_aside: List<Source> }

// `whole` is the echelon of all the system's equations.
pub fn assign_blame(system: System, whole: Echelon) -> Blame {
  positions = List<Size>.filled_by(system.origins.size, position => position)
  declarations = positions.filter(position => system.origins[position].source is :declaration(_))
  var findings = Findings(whole.dependencies, Set.of(declarations))

  // Leaving out or trusting some equations brings no others into dispute. So helpers need judging
  // only if they're disputed here, and the equations that aren't can be ignored.
  if findings.disputed.any(position => system.origins[position].source is :helper(_)) {
    findings = judge_helpers(system, declarations + findings.disputed.keys().sorted())
  }

  var sources = Set.of(findings.disputed.map(position => system.origins[position].source))
  for (caller, helper) in system.calls {
    if sources.has(:helper(helper)) { sources.add(caller) }
  }

  Blame {
    contradictions: isolate(findings.dependencies, findings.trusted),
    set_aside: sources.keys().sorted_by(source => "{source}"),
  }
}

// What some of the equations show, if the `trusted` ones are taken as true.
data Findings { dependencies: List<Row>, trusted: Set<Size>, disputed: Set<Size> }

fn Findings.new(take dependencies: List<Row>, take trusted: Set<Size>) -> Findings {
  disputed = disputed_equations(dependencies, trusted)
  Findings { dependencies, trusted, disputed }
}

// Takes helpers as true in rounds, from the inside out, and returns what the last round finds. The
// helpers that are left waiting are each disputed in that round, or call one that is.
fn judge_helpers(system: System, positions: [Size]) -> Findings {
  var waiting = copy system.binding_helpers
  var findings = examine(system, positions, waiting)
  in_doubt = helpers_of(findings.disputed.map(position => system.origins[position].source))
  loop {
    decreases waiting.size

    bad_calls = findings.disputed
      .map(position => system.origins[position])
      .filter(origin => origin.is_call_of(system.binding_helpers))

    unchecked_calls = system.calls.filter(((_, callee)) => waiting.has(callee))
    callers = bad_calls.map(origin => origin.source) + unchecked_calls.map(((caller, _)) => caller)
    still_waiting = in_doubt.union(helpers_of(callers))
    if still_waiting.size >= waiting.size { return findings }
    waiting = still_waiting
    findings = examine(system, positions, waiting)
  }
}

// Leaves the calls of the `waiting` helpers unchecked, and takes the other helpers as true.
fn examine(system: System, positions: [Size], waiting: Set<Text>) -> Findings {
  checked = positions.filter(position => not system.origins[position].is_call_of(waiting))
  trusted = Set.of(checked.filter(position => match system.origins[position].source {
    :declaration(_) => true
    :helper(name) => not waiting.has(name)
    :formula(_) => false
  }))

  ordered = nearest_first(system.equations, checked, system.base_count)
    .sorted_by(position => not trusted.has(position))

  Findings(eliminate(system.equations, ordered, system.base_count).dependencies, trusted)
}

fn helpers_of(sources: [Source]) -> Set<Text> {
  Set.of(sources.filter_map(source => if source is :helper(name) { some(name) } else { none }))
}
