// From a model to its best explanations.
//
// Leaving out a statement drops its equations, and leaving out a helper drops those of its calls
// too. But if another helper's scheme was drawn from such a call, it may change, which can't be
// said by dropping equations. So the search first drops whatever was drawn from the call, which
// excuses too much and so misses nothing. The model is walked again only for such helpers as it
// then finds.

import ./best { Best, keep_best }
import ./constraints { Origin, System }
import ./elimination { eliminate_all }
import ./helpers { Scheme }
import ./model { Model, Source }
import ./puzzle { Candidate }
import ./search { best_explanations }

// The statements are numbered as in `model.sources()`, and `set_aside` is from the model's report.
// Returns none if more than `most` statements would have to go.
pub fn explain(model: Model, set_aside: [Source], most: Size) -> Best? {
  var open = Map<Source, Ranking>()
  for number, source in model.sources() {
    is_true_helper = source is :helper(_) and not set_aside.has(source)
    open[source] = Ranking {
      number,
      alone: Best.just(number, source is :declaration(_), is_true_helper),
    }
  }

  hope = try hope_for(model, open, most)
  if hope.unsure.is_empty() { return hope.best }

  // Small sizes go first, or helpers would be left out `most` at a time to no purpose.
  for size in hope.best.size..=min(most, open.size) {
    if try_helpers(model, open, hope.unsure, size) is some(best) { return best }
  }

  none
}

data Ranking { number: Size, alone: Best }

// No explanation is better than `best`. Those are the real ones, unless they have helpers that may
// have excused too much.
data Hope { best: Best, unsure: List<Source> }

// Only the `open` statements may be left out.
fn hope_for(model: Model, open: Map<Source, Ranking>, most: Size) -> Hope? {
  system = System.of_model(model)
  dependencies = eliminate_all(system.equations, system.base_count).dependencies
  reach = Reach(system, open)
  best = try best_explanations(dependencies, reach.candidates, most)
  unsure = system.schemes.map((name, _) => Source.helper(name)).filter(helper => {
    open.get(helper) is some(each)
      and reach.behind_schemes.has(each.number)
      and best.involved.has(each.number)
  })

  Hope { best, unsure }
}

fn explain_among(model: Model, open: Map<Source, Ranking>, most: Size) -> Best? {
  hope = try hope_for(model, open, most)

  // allow(may-not-terminate): it calls back with fewer open statements.
  if hope.unsure.is_empty() { hope.best } else { try_helpers(model, open, hope.unsure, most) }
}

// Each of the helpers is left out in turn and then kept, and at last they're all kept.
fn try_helpers(model: Model, open: Map<Source, Ranking>, helpers: [Source], most: Size) -> Best? {
  var found: Best? = none, rest = copy open
  for helper in helpers {
    ranking = rest.swap_remove(helper) else panic("an unsure helper is open")
    others = explain_among(model.without([helper]), rest, (found?.size else most) - 1) else continue
    keep_best(edit found, others.together_with(ranking.alone))
  }

  if explain_among(model, rest, found?.size else most) is some(best) { keep_best(edit found, best) }
  found
}

data Reach {
  // Each open statement, with the equations that might go with it.
  candidates: Map<Size, Candidate>,

  // The open helpers that some call relies on by way of another helper's scheme.
  behind_schemes: Set<Size> = Set(),
}

fn Reach.new(system: System, open: Map<Source, Ranking>) -> Reach {
  var reach = Reach {
    candidates: Map.of(open.values(), each => {
      (each.number, Candidate { equations: Set(), alone: each.alone })
    }),
  }

  // For each equation of each helper's body, the helpers that it relies on. A body comes before any
  // call of it.
  var bodies = Map.of(system.schemes.keys(), name => (name, List<Set<Size>>()))
  for position, origin in system.origins {
    var helpers = Set<Size>()
    if origin.rule.called_helper() is some(name) {
      for ground in grounds_of(origin, system.schemes[name]) {
        helpers.add_all(bodies[name][ground])
      }

      reach.behind_schemes.add_all(helpers)
      if open.get(:helper(name)) is some(called) { helpers.add(called.number) }
    }

    for helper in helpers { reach.candidates[helper].equations.add(position) }
    source = origin.location.source
    if open.get(source) is some(own) { reach.candidates[own.number].equations.add(position) }
    if source is :helper(name) { bodies[name].push(helpers) }
  }

  reach
}

// The equations of a helper's body that an equation of a call was drawn from.
fn grounds_of(origin: Origin, scheme: Scheme) -> [Size] {
  argument = if origin.rule is :fits_helper(_) { origin.location.path.last() } else { none }
  scheme.grounds[argument else scheme.parameters.size]
}
