// From a model to its diagnosis.

import ./best { most_listed }
import ./constraints { System }
import ./advice { Change, Diagnosis, Explanation, Remedy }
import ./dimension { Dimension }
import ./explanations { explain }
import ./guarantees { is_right, settles }
import ./inference { can_hold, infer }
import ./model { Model, ModelError, Source }
import ./parts { parts_to_multiply }
import ./report { Report }

pub fn diagnose(model: Model, most_statements: Size) -> Diagnosis fails ModelError {
  claim if succeeds {
    every listed in result.explanations { works(model, listed) }
  }

  claim if succeeds and result.outcome is :nothing_to_change {
    if System.of_model(model) returns whole { settles(whole, result.likely) }
  }

  claim if succeeds and result.outcome is :explained {
    if System.of_model(model.without(result.involved)) returns rest { settles(rest, result.likely) }
  }

  report = infer(model)
  if report.conflicts.is_empty() {
    return Diagnosis { outcome: :nothing_to_change, likely: known_dimensions(report) }
  }

  best = explain(model, report.set_aside, most_statements)
    else return Diagnosis { outcome: :needs_more_than(most_statements) }

  sources = model.sources()
  involved = best.involved.keys().sorted().map(number => sources[number])
  Diagnosis {
    outcome: :explained,
    explanations: best.first.first_items(most_listed).map(ranked => {
      explanation(model, ranked.statements.map(number => sources[number]))
    }),
    has_more: best.first.size > most_listed,
    likely: known_dimensions(infer(model.without(involved))),
    involved,
  }
}

fn explanation(model: Model, sources: [Source]) -> Explanation {
  claim if succeeds { works(model, result) }

  found = Explanation {
    changes: sources.map(source => {
      rest = model.without(sources.filter(other => other != source))
      Change { source, remedy: remedy(rest, source) }
    }),
  }

  if not works(model, found) { panic("each explanation and change leaves no contradiction") }
  found
}

// Tries an explanation and each of its changes on the model itself, so nothing here trusts the
// search. Each change is made with the explanation's other statements left out.
pub fn works(model: Model, explanation: Explanation) -> Bool {
  sources = explanation.sources()
  can_hold(model.without(sources)) and explanation.changes.all(change => {
    rest = model.without(sources.filter(other => other != change.source))
    match (change.source, change.remedy) {
      (:declaration(variable), :declare(dimension)) =>
        can_hold(rest.redeclared(variable, dimension))
      (:formula(_) | :helper(_), :multiply(parts)) =>
        parts.all(part => can_hold(rest.multiplied(change.source, part.path, part.factor)))
      else => false
    }
  })
}

// The model has a contradiction, and leaving out this statement removes it.
fn remedy(model: Model, source: Source) -> Remedy {
  :declaration(variable) = source else return :multiply(parts_to_multiply(model, source))
  dimension = infer(model.without([source])).dimension_of(variable)
    else panic("only a variable that's settled can contradict its declaration")

  :declare(dimension)
}

fn known_dimensions(report: Report) -> Map<Text, Dimension> {
  claim every system: System {
    if is_right(system, report) { settles(system, result) }
  }

  if not report.conflicts.is_empty() or not report.set_aside.is_empty() {
    panic("leaving out an explanation leaves no contradiction")
  }

  var known = Map<Text, Dimension>()
  for name, verdict in report.variables {
    if verdict is :known(dimension) { known[name] = dimension }
  }

  known
}
