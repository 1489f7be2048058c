// From a model to its best explanations.
//
// Leaving out a statement drops its equations, and leaving out a helper drops those of its calls
// too. But if another helper calls it, that one's scheme changes, which can't be said by dropping
// equations. So the search first drops all the calls of those callers, which excuses too much and
// so misses nothing. The model is walked again only for such helpers as it then finds.

import ./best { Best, keep_best }
import ./constraints { System }
import ./elimination { eliminate_all }
import ./model { Model, Source }
import ./search { Candidate, best_explanations }

// The statements are numbered as in `model.sources()`, and `set_aside` is from the model's report.
// Returns none if more than `most` statements would have to go.
pub fn explain(model: Model, set_aside: [Source], most: Size) -> Best? {
  var open = Map<Source, Ranking>()
  for number, source in model.sources() {
    is_true_helper = source is :helper(_) and not set_aside.has(source)
    open[source] = Ranking {
      number,
      alone: Best.just(number, source is :declaration(_), is_true_helper),
    }
  }

  explain_among(model, open, most)
}

data Ranking { number: Size, alone: Best }

// Only the `open` statements may be left out.
fn explain_among(model: Model, open: Map<Source, Ranking>, most: Size) -> Best? {
  system = System.of_model(model)
  dependencies = eliminate_all(system.equations, system.base_count).dependencies
  hopeful = try best_explanations(dependencies, candidates(system, open), most)
  called = Set.of(system.calls.filter_map(((caller, callee)) => {
    if caller is :helper(_) { Source.helper(callee) } else { none }
  }))

  unsure =
    called.filter(helper => open.get(helper) is some(each) and hopeful.involved.has(each.number))
  if unsure.is_empty() { return hopeful }

  // Each is left out in turn and then kept, and at last they're all kept.
  var found: Best? = none, rest = copy open
  for helper in unsure {
    ranking = rest.swap_remove(helper) else panic("an unsure helper is open")

    // allow(may-not-terminate): each call has fewer open statements than its caller.
    others = explain_among(model.without([helper]), rest, (found?.size else most) - 1) else continue
    keep_best(edit found, others.together_with(ranking.alone))
  }

  // allow(may-not-terminate): `unsure` isn't empty, so this one does too.
  if explain_among(model, rest, found?.size else most) is some(best) { keep_best(edit found, best) }
  found
}

fn candidates(system: System, open: Map<Source, Ranking>) -> Map<Size, Candidate> {
  var written = Map<Source, List<Size>>(), excused = Map<Source, Set<Size>>()
  for position, origin in system.origins {
    written.get_or_insert(origin.source, []).push(position)
    if origin.rule is :fits_helper(name) | :returned_by_helper(name) {
      excused.get_or_insert(:helper(name), Set()).add(position)
    }
  }

  // In this order, a helper has what all its callers excuse before it passes that on.
  for _, (caller, callee) in reverse system.calls {
    calls = copy (excused.get(caller) else continue)
    excused.get_or_insert(:helper(callee), Set()).add_all(calls)
  }

  var found = Map<Size, Candidate>()
  for source, ranking in open {
    var equations = excused.swap_remove(source) else Set()
    equations.extend(written.swap_remove(source) else [])
    found[ranking.number] = Candidate { equations, alone: ranking.alone }
  }

  found
}
