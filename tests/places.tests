// Checks the conflicts that `infer` reports against the plain checker's list of a model's places.

import dimensions { Expression, Report, Source, infer }
import ./plain { Requirement, Statement, can_all_hold, check, requirements_of }
import ./plain_blame { plain_blame }
import ./samples { Kind, calls_broken_helper, each_seed, model_from }

// The requirements leave out the calls of helpers that are set aside.
data Case { statements: List<Statement>, requirements: List<Requirement>, report: Report }

// Returns the first model from this seed on that has a contradiction.
fn contradictory_case(kind: Kind, seed: u64) -> Case {
  var next = seed
  loop {
    statements = kind.statements(next)
    next = next +% 1
    report = infer(model_from(statements))
    requirements = requirements_of(statements, unchecked: report.set_aside)
    expect can_all_hold(requirements) == check(statements).is_solvable
    if not can_all_hold(requirements) { return Case { statements, requirements, report } }
  }
}

fn Case.takes_as_true(self, source: Source) -> Bool {
  match source {
    :declaration(_) => true
    :helper(_) => not @report.set_aside.has(source)
    :formula(_) => false
  }
}

fn without(requirements: [Requirement], left_out: Requirement) -> List<Requirement> {
  requirements.filter(each => each != left_out)
}

test "a conflict's places can't all hold, but all except any one of them can" (batch: u64) {
  seed = each_seed(batch, at_least: 4000)
  case = contradictory_case(each(Kind.all), seed)
  expect not case.report.conflicts.is_empty()
  for conflict in case.report.conflicts {
    listed = case.requirements.filter(each => conflict.places.any(place => each.is_at(place)))
    expect listed.size == conflict.places.size
    expect not can_all_hold(listed)
    for each in listed { expect can_all_hold(without(listed, each)) }
  }
}

test "leaving out the suspects leaves no contradiction, and spares what's true" (batch: u64) {
  seed = each_seed(batch, at_least: 4000)
  case = contradictory_case(each(Kind.all), seed)
  expect case.report.conflicts.all(conflict => conflict.places.any(place => place.is_suspect))
  suspects = case.report.conflicts.flat_map(each => each.places.filter(place => place.is_suspect))
  expect suspects.all(place => not case.takes_as_true(place.source))
  expect can_all_hold(case.requirements.filter(each => not suspects.any(it => each.is_at(it))))
}

test "if leaving out one place would mend the model, the suspects are all such places" (
  batch: u64,
) {
  seed = each_seed(batch, at_least: 4000)
  case = contradictory_case(each(Kind.all), seed)
  cures = case.requirements.filter(each => {
    not case.takes_as_true(each.source) and can_all_hold(without(case.requirements, each))
  })

  if cures.is_empty() {
    expect case.report.conflicts.size > 1
  } else {
    expect case.report.conflicts.size == 1
    suspects = case.report.conflicts[0].places.filter(place => place.is_suspect)
    expect suspects.size == cures.size
    expect cures.all(cure => suspects.any(place => cure.is_at(place)))
  }
}

test "a place shows the expression that its path leads to" (batch: u64) {
  seed = each_seed(batch, at_least: 4000)
  case = contradictory_case(each(Kind.all), seed)
  for place in case.report.conflicts.flat_map(conflict => conflict.places) {
    statement = case.statements.first_where(each => each.source == place.source)
      else panic("a place is in one of the statements")

    var reached = copy statement.tree
    for at in place.path { reached = reached.child(at) }
    expect place.expression
      == if place.source is :declaration(name) { Expression.variable(name) } else { reached }
  }
}

test "no conflict rests on the signature of a helper that's set aside" (batch: u64) {
  seed = each_seed(batch, at_least: 4000)
  report = contradictory_case(each(Kind.all), seed).report
  for name in report.conflicts.flat_map(conflict => conflict.helpers) {
    expect not report.set_aside.has(:helper(name))
  }
}

test "what's set aside is each statement that a contradiction counts against, and its callers" (
  batch: u64,
) {
  seed = each_seed(batch, at_least: 2000)
  case = contradictory_case(each(Kind.all), seed)
  expected = plain_blame(case.statements) else return
  expect case.report.set_aside == expected.set_aside
}

test "the contradictory models cover long conflicts, several at once, and helpers" {
  cases = List.filled_by(200, n => contradictory_case(:random, u64(n * 1000)))
  conflicts = cases.flat_map(case => case.report.conflicts)
  expect cases.count(case => case.report.conflicts.size > 2) > 5
  expect conflicts.count(conflict => conflict.places.size > 4) > 20
  expect conflicts.count(conflict => not conflict.helpers.is_empty()) > 10
  expect conflicts.count(each => each.places.any(place => place.source is :helper(_))) > 10
  expect cases.count(case => calls_broken_helper(case.statements)) > 5
  expect cases.count(case => plain_blame(case.statements) is not none) > 150
}

test "the models of binding helpers cover doubts, bad calls and helpers that are taken as true" {
  cases = List.filled_by(200, n => contradictory_case(:binding, u64(n * 1000)))
  blames = cases.filter_map(case => plain_blame(case.statements))
  expect blames.size > 150
  expect blames.count(blame => not blame.in_doubt.is_empty()) > 20
  expect blames.count(blame => not blame.making_bad_calls.is_empty()) > 10
  expect blames.count(blame => blame.cleared.size > 1) > 20
  expect cases.count(case => {
    places = case.report.conflicts.flat_map(conflict => conflict.places)
    places.any(place => place.source is :helper(_) and case.takes_as_true(place.source))
  }) > 10
}
