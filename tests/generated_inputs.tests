// Gives values to the variables of small random models, and checks that they do no harm.

import dimensions { Report, Source, diagnose, infer }
import random
import ./plain { Statement, input_of }
import ./samples { Kind, each_seed, model_from, random_value, value_statements, variables }

fn without_inputs(kind: Kind, seed: u64) -> List<Statement> {
  kind.statements(seed).filter(statement => input_of(statement) is none)
}

fn blamed(report: Report) -> List<Source> {
  report.set_aside + report.conflicts.flat_map(each => each.places.map(place => place.source))
}

test "values cause no conflict, give no dimension, and are never blamed" (batch: u64) {
  seed = each_seed(batch, at_least: 4000)
  (statements, values) = (without_inputs(each(Kind.all), seed), value_statements(seed))
  before = infer(model_from(statements))
  after = infer(model_from(statements + values))
  expect after.conflicts.is_empty() == before.conflicts.is_empty()
  expect after.set_aside == before.set_aside
  for name in variables { expect after.dimension_of(name) == before.dimension_of(name) }
  for value in values { expect not blamed(after).has(value.source) }
}

test "values change nothing in a diagnosis" (batch: u64) {
  seed = each_seed(batch, at_least: 1200)
  statements = without_inputs(each(Kind.all), seed)
  expect diagnose(model_from(statements + value_statements(seed)))
    == diagnose(model_from(statements))
}

test "other values give the same report" (batch: u64) {
  seed = each_seed(batch, at_least: 4000)
  (statements, values) = (without_inputs(each(Kind.all), seed), value_statements(seed))
  var rng = random.new(seed +% 1)
  others = values.map(each => Statement {
    ..each,
    tree: :compare(:equal, each.tree.child(0), random_value(edit rng)),
  })

  expect infer(model_from(statements + others)) == infer(model_from(statements + values))
}

test "declaring the inputs that are asked for settles every input" (batch: u64) {
  seed = each_seed(batch, at_least: 4000)
  values = value_statements(seed)
  inputs = values.filter_map(each => input_of(each))
  var model = model_from(without_inputs(each(Kind.all), seed) + values)
  report = infer(model)
  if not report.conflicts.is_empty() { return }
  for name in report.needs_declaration {
    if inputs.has(name) { model.declare(name, "time") }
  }

  settled = infer(model)
  for name in inputs { expect settled.dimension_of(name) is not none }
}
