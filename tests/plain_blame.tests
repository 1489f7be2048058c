// What to set aside, by the words of README.md and NOTES.md, and a search through sets of places.
// Each function returns none if the model is too large for that search.

import dimensions { Source }
import ./plain { Checker, Requirement, Statement, calls, check, is_binding, requirements_of }

// The search doubles with each linked place.
const most_linked_places = 9

fn believing(requirements: [Requirement]) -> Checker {
  var checker = check([])
  for each in requirements { _ = checker.equate(each.product, Map()) }
  checker
}

// A place can only be in a minimal contradiction if the others confirm it or deny it.
fn is_linked(requirement: Requirement, requirements: [Requirement]) -> Bool {
  others = believing(requirements.filter(each => each != requirement))
  others.simplify(requirement.product).all((name, _) => name.starts_with("~"))
}

// Tries each way to go on from `believed` with some of the `rest`, and notes each place which
// contradicts one of those ways.
fn search(
  edit found: List<Requirement>,
  believed: Checker,
  all: [Requirement],
  rest: [Requirement],
) {
  for each in all {
    var trial = copy believed
    _ = trial.equate(each.product, Map())
    if not trial.is_solvable { found.push_unique(each) }
  }

  for at, each in rest {
    var longer = copy believed
    if longer.equate(each.product, Map()) and longer.is_solvable {
      search(edit found, longer, all, rest[at + 1..])
    }
  }
}

// The places that are part of a minimal contradiction, given the declarations and the true helpers.
fn contradictory_places(requirements: [Requirement], true_helpers: [Source]) -> List<Requirement>? {
  given =
    requirements.filter(each => each.source is :declaration(_) or true_helpers.has(each.source))
  believed = believing(given)
  expect believed.is_solvable
  if believing(requirements).is_solvable { return [] }
  linked = requirements.filter(each => {
    not believed.simplify(each.product).is_empty() and is_linked(each, requirements)
  })

  if linked.size > most_linked_places { return none }
  var found = List<Requirement>()
  search(edit found, believed, linked, linked)
  found
}

fn calls_any(statement: Statement, helpers: [Source]) -> Bool {
  helpers.any(helper => helper is :helper(name) and calls(statement.tree, name))
}

fn is_call_of(place: Requirement, helpers: [Source]) -> Bool {
  place.rule is :fits_helper(name) | :returned_by_helper(name) and helpers.has(:helper(name))
}

pub data PlainBlame {
  in_doubt: List<Source>,
  making_bad_calls: List<Source>,

  // The binding helpers that are taken as true.
  cleared: List<Source>,
  set_aside: List<Source>,
}

pub fn plain_blame(statements: [Statement]) -> PlainBlame? {
  helpers = statements.filter(each => each.source is :helper(_))
  binding = helpers.filter(each => is_binding(each, statements)).map(each => each.source)
  doubts = try contradictory_places(requirements_of(statements, unchecked: binding), [])
  in_doubt = binding.filter(helper => doubts.any(place => place.source == helper))
  var waiting = copy binding
  loop {
    true_helpers = helpers.map(each => each.source).filter(each => not waiting.has(each))
    places = try contradictory_places(requirements_of(statements, unchecked: waiting), true_helpers)
    making_bad_calls = waiting.filter(helper => {
      places.any(place => place.source == helper and is_call_of(place, binding))
    })

    callers = statements.filter(each => calls_any(each, waiting)).map(each => each.source)
    still_waiting = waiting.filter(each => (in_doubt + making_bad_calls + callers).has(each))
    if still_waiting == waiting {
      blamed = Set.of(waiting + callers + (doubts + places).map(place => place.source))
      return PlainBlame {
        in_doubt,
        making_bad_calls,
        cleared: binding.filter(each => not waiting.has(each)),
        set_aside: blamed.keys().sorted_by(source => "{source}"),
      }
    }

    waiting = still_waiting
  }
}
