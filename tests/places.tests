// Checks the conflicts that `infer` reports against the plain checker's list of a model's places.

import dimensions { Expression, Report, Source, infer }
import ./plain { Checker, Requirement, Statement, calls, can_all_hold, check, requirements_of }
import ./samples { calls_broken_helper, model_from, random_statements }

data Case { statements: List<Statement>, requirements: List<Requirement>, report: Report }

// Returns the first model from this seed on that has a contradiction.
fn contradictory_case(seed: u64) -> Case {
  var next = seed
  loop {
    statements = random_statements(next)
    next = next +% 1
    requirements = requirements_of(statements)
    expect can_all_hold(requirements) == check(statements).is_solvable
    if not can_all_hold(requirements) {
      return Case { statements, requirements, report: infer(model_from(statements)) }
    }
  }
}

fn is_declared(requirement: Requirement) -> Bool { requirement.source is :declaration(_) }

fn without(requirements: [Requirement], left_out: Requirement) -> List<Requirement> {
  requirements.filter(each => each != left_out)
}

test "a conflict's places can't all hold, but all except any one of them can" (seed: u64) {
  case = contradictory_case(seed)
  expect not case.report.conflicts.is_empty()
  for conflict in case.report.conflicts {
    listed = case.requirements.filter(each => conflict.places.any(place => each.is_at(place)))
    expect listed.size == conflict.places.size
    expect not can_all_hold(listed)
    for each in listed { expect can_all_hold(without(listed, each)) }
  }
}

test "leaving out the suspects leaves no contradiction, and spares the declarations" (seed: u64) {
  case = contradictory_case(seed)
  expect case.report.conflicts.all(conflict => conflict.places.any(place => place.is_suspect))
  suspects = case.report.conflicts.flat_map(each => each.places.filter(place => place.is_suspect))
  expect suspects.all(place => place.source is not :declaration(_))
  expect can_all_hold(case.requirements.filter(each => not suspects.any(it => each.is_at(it))))
}

test "if leaving out one place would mend the model, the suspects are all such places" (seed: u64) {
  case = contradictory_case(seed)
  cures = case.requirements.filter(each => {
    not is_declared(each) and can_all_hold(without(case.requirements, each))
  })

  if cures.is_empty() {
    expect case.report.conflicts.size > 1
  } else {
    expect case.report.conflicts.size == 1
    suspects = case.report.conflicts[0].places.filter(place => place.is_suspect)
    expect suspects.size == cures.size
    expect cures.all(cure => suspects.any(place => cure.is_at(place)))
  }
}

test "a place shows the expression that its path leads to" (seed: u64) {
  case = contradictory_case(seed)
  for place in case.report.conflicts.flat_map(conflict => conflict.places) {
    statement = case.statements.first_where(each => each.source == place.source)
      else panic("a place is in one of the statements")

    var part = copy statement.tree
    for at in place.path { part = part.child(at) }
    expect place.expression
      == if place.source is :declaration(name) { Expression.variable(name) } else { part }
  }
}

// Tries each way to go on from `believed` with some of the `rest`, and notes each statement that
// has a place which contradicts one of those ways.
fn blame(edit blamed: Set<Source>, believed: Checker, all: [Requirement], rest: [Requirement]) {
  for each in all {
    var trial = copy believed
    _ = trial.equate(each.product, Map())
    if not trial.is_solvable { blamed.add(each.source) }
  }

  for at, each in rest {
    var longer = copy believed
    if longer.equate(each.product, Map()) and longer.is_solvable {
      blame(edit blamed, longer, all, rest[at + 1..])
    }
  }
}

// A place can only be in a minimal contradiction if the others confirm it or deny it.
fn is_linked(requirement: Requirement, requirements: [Requirement]) -> Bool {
  var others = check([])
  for each in without(requirements, requirement) { _ = others.equate(each.product, Map()) }
  others.simplify(requirement.product).all((name, _) => name.starts_with("~"))
}

// The search doubles with each linked place, so a few of the models are too large for it.
const most_linked_places = 9

test "what's set aside is each statement in a minimal contradiction, and its callers" (seed: u64) {
  case = contradictory_case(seed)
  linked = case.requirements.filter(each => {
    not is_declared(each) and is_linked(each, case.requirements)
  })

  if linked.size > most_linked_places { return }
  var blamed = Set<Source>()
  declarations = check(case.statements.filter(each => each.source is :declaration(_)))
  blame(edit blamed, declarations, linked, linked)

  // A sample's helpers come before their callers.
  for statement in case.statements {
    if blamed.any(source => source is :helper(name) and calls(statement.tree, name)) {
      blamed.add(statement.source)
    }
  }

  expect case.report.set_aside == blamed.keys().sorted_by(source => "{source}")
}

test "the contradictory models cover long conflicts, several at once, and helpers" {
  cases = List.filled_by(200, n => contradictory_case(u64(n * 1000)))
  conflicts = cases.flat_map(case => case.report.conflicts)
  expect cases.count(case => case.report.conflicts.size > 2) > 5
  expect conflicts.count(conflict => conflict.places.size > 4) > 20
  expect conflicts.count(conflict => not conflict.helpers.is_empty()) > 10
  expect conflicts.count(each => each.places.any(place => place.source is :helper(_))) > 10
  expect cases.count(case => calls_broken_helper(case.statements)) > 5
  expect cases.count(case => {
    case.requirements.count(each => is_linked(each, case.requirements)) <= most_linked_places
  }) > 150
}
