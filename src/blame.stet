// Decides which helpers are taken as true, and so which statements a contradiction counts against.
//
// A binding helper's scheme is just one way to state it: if the body has `fee + tip`, a call may be
// compared with either variable. The ways only agree given the body. So a call is checked only once
// the body is taken as true, and that's what keeps names from deciding who's blamed.

import ./constraints { Origin, System }
import ./contradictions { Contradiction, disputed_equations, isolate }
import ./elimination { Echelon, Row, eliminate }
import ./model { Source }
import ./ordering { nearest_first }

pub data Blame { contradictions: List<Contradiction>, set_aside: List<Source> }

// `whole` is the echelon of all the system's equations.
pub fn assign_blame(system: System, whole: Echelon) -> Blame {
  positions = List<Size>.filled_by(system.origins.size, position => position)
  declarations = positions.filter(position => system.source_of(position) is :declaration(_))
  var findings = Findings(whole.dependencies, Set.of(declarations))

  // Leaving out or trusting some equations brings no others into dispute. So helpers need judging
  // only if they're disputed here, and the equations that aren't can be ignored.
  involved = findings.disputed.keys().sorted()
  if not helpers_at(system, involved).is_empty() {
    findings = judge_helpers(system, declarations + involved)
  }

  var sources = Set.of(findings.disputed.map(position => system.source_of(position)))
  for (caller, helper) in system.calls {
    if sources.has(:helper(helper)) { sources.add(caller) }
  }

  Blame {
    contradictions: isolate(findings.dependencies, findings.trusted),
    set_aside: sources.keys().sorted_by(source => "{source}"),
  }
}

// What some of the equations show, if the `trusted` ones are taken as true.
data Findings { dependencies: List<Row>, trusted: Set<Size>, disputed: Set<Size> }

fn Findings.new(take dependencies: List<Row>, take trusted: Set<Size>) -> Findings {
  disputed = disputed_equations(dependencies, trusted)
  Findings { dependencies, trusted, disputed }
}

// Takes helpers as true in rounds, from the inside out, and returns what's found after that. The
// helpers that are left waiting are each disputed there, or call one that is.
fn judge_helpers(system: System, positions: [Size]) -> Findings {
  var waiting = copy system.binding_helpers
  in_doubt = helpers_at(system, examine(system, positions, waiting).disputed.keys())
  calls = positions.filter(position => system.origins[position].is_call_of(system.binding_helpers))
  loop {
    decreases waiting.size

    var held = copy in_doubt
    for (caller, callee) in system.calls {
      if caller is :helper(name) and waiting.has(callee) { held.add(name) }
    }

    // Solving is slow, so it's skipped unless a helper that's ready could have a bad call.
    if helpers_at(system, calls).any(name => waiting.has(name) and not held.has(name)) {
      disputed = examine(system, positions, waiting).disputed
      held.add_all(helpers_at(system, calls.filter(position => disputed.has(position))))
    }

    if held.size >= waiting.size { return examine(system, positions, waiting) }
    waiting = held
  }
}

// Leaves the calls of the `waiting` helpers unchecked, and takes the other helpers as true.
fn examine(system: System, positions: [Size], waiting: Set<Text>) -> Findings {
  checked = positions.filter(position => not system.origins[position].is_call_of(waiting))
  trusted = Set.of(checked.filter(position => match system.source_of(position) {
    :declaration(_) => true
    :helper(name) => not waiting.has(name)
    :formula(_) => false
  }))

  ordered = nearest_first(system.equations, checked, system.base_count)
    .sorted_by(position => not trusted.has(position))

  Findings(eliminate(system.equations, ordered, system.base_count).dependencies, trusted)
}

// The helpers whose bodies have these equations.
fn helpers_at(system: System, positions: [Size]) -> Set<Text> {
  var helpers = Set<Text>()
  for position in positions {
    if system.source_of(position) is :helper(name) { helpers.add(name) }
  }

  helpers
}
