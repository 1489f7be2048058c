// From a model to its diagnosis.

import ./best { most_listed }
import ./diagnosis { Change, Diagnosis, Explanation }
import ./explanations { explain }
import ./inference { infer }
import ./model { Model, ModelError }

pub fn diagnose(model: Model, most_statements: Size) -> Diagnosis fails ModelError {
  report = infer(model)
  if report.conflicts.is_empty() { return Diagnosis { outcome: :nothing_to_change } }
  best = explain(model, report.set_aside, most_statements)
    else return Diagnosis { outcome: :needs_more_than(most_statements) }

  sources = model.sources()
  Diagnosis {
    outcome: :explained,
    explanations: best.first.first_items(most_listed).map(ranked => {
      Explanation { changes: ranked.statements.map(number => Change { source: sources[number] }) }
    }),
    has_more: best.first.size > most_listed,
  }
}
