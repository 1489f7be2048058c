// From a model to its diagnosis.

import ./best { most_listed }
import ./diagnosis { Change, Diagnosis, Explanation, Remedy }
import ./dimension { Dimension }
import ./explanations { explain }
import ./inference { infer }
import ./model { Model, ModelError, Source }
import ./parts { parts_to_multiply }
import ./report { Report }

pub fn diagnose(model: Model, most_statements: Size) -> Diagnosis fails ModelError {
  report = infer(model)
  if report.conflicts.is_empty() {
    return Diagnosis { outcome: :nothing_to_change, likely: known_dimensions(report) }
  }

  best = explain(model, report.set_aside, most_statements)
    else return Diagnosis { outcome: :needs_more_than(most_statements) }

  sources = model.sources()
  involved = best.involved.keys().sorted().map(number => sources[number])
  Diagnosis {
    outcome: :explained,
    explanations: best.first.first_items(most_listed).map(ranked => {
      explanation(model, ranked.statements.map(number => sources[number]))
    }),
    has_more: best.first.size > most_listed,
    likely: known_dimensions(infer(model.without(involved))),
    involved,
  }
}

fn explanation(model: Model, sources: [Source]) -> Explanation {
  Explanation {
    changes: sources.map(source => {
      Change {
        source,
        remedy: remedy(model.without(sources.filter(other => other != source)), source),
      }
    }),
  }
}

// The model has a contradiction, and leaving out this statement removes it.
fn remedy(model: Model, source: Source) -> Remedy {
  :declaration(variable) = source else return :multiply(parts_to_multiply(model, source))
  dimension = infer(model.without([source])).dimension_of(variable)
    else panic("only a variable that's settled can contradict its declaration")

  :declare(dimension)
}

fn known_dimensions(report: Report) -> Map<Text, Dimension> {
  if not report.conflicts.is_empty() { panic("an explanation leaves no contradiction") }
  var known = Map<Text, Dimension>()
  for name, verdict in report.variables {
    if verdict is :known(dimension) { known[name] = dimension }
  }

  known
}
