// Compares diagnoses with the plain version, on small random models.

import dimensions { Change, Diagnosis, Dimension, Mismatch, Part, diagnose, infer }
import random
import ./plain { Statement, calls, exponents_of }
import ./plain_diagnosis {
  PlainPart, leaving_out, only_dimension, places_of, plain_explanations, plain_parts,
}
import ./renaming { renamed, renamed_source, renamed_tree, shuffled_names }
import ./samples {
  crowded_statements, each_seed, fractional_statements, layered_statements, model_from,
  statements_of_each_kind, variables,
}

test "the best explanations and likely dimensions are those of trying every set" (batch: u64) {
  seed = each_seed(batch, at_least: 400)
  statements = statements_of_each_kind(seed)
  model = model_from(statements)
  best = plain_explanations(statements, infer(model).set_aside, 4)
  for most in 0..=4 {
    diagnosis = diagnose(model, most)
    if best.is_empty() or best[0].size > most {
      expect diagnosis == Diagnosis { outcome: :needs_more_than(most) }
      continue
    }

    expect diagnosis.outcome == if best == [[]] { :nothing_to_change } else { :explained }
    expect diagnosis.explanations.map(each => each.sources())
      == best.first_items(20).filter(each => not each.is_empty())
    expect diagnosis.has_more == (best.size > 20)
    involved = Set.of(best.flat_map(each => each)).keys().sorted_by(source => "{source}")
    expect diagnosis.involved == involved
    rest = leaving_out(statements, involved)
    expect diagnosis.likely.map((name, dimension) => (name, exponents_of(dimension)))
      == variables.filter_map(name => only_dimension(rest, name).map(found => (name, found)))
  }
}

test "a helper that others call is in just the explanations that it should be" (seed: u64) {
  statements = layered_statements(seed)
  model = model_from(statements)
  best = plain_explanations(statements, infer(model).set_aside, 3)
  diagnosis = diagnose(model)
  expect diagnosis.explanations.map(each => each.sources())
    == best.first_items(20).filter(each => not each.is_empty())
  expect Set.of(diagnosis.involved) == Set.of(best.flat_map(each => each))
}

test "a likely dimension holds whichever best explanation is the right one" (batch: u64) {
  seed = each_seed(batch, at_least: 800)
  statements = statements_of_each_kind(seed)
  model = model_from(statements)
  likely = diagnose(model).likely
  for explanation in plain_explanations(statements, infer(model).set_aside, 3) {
    rest = leaving_out(statements, explanation)
    for name, dimension in likely { expect only_dimension(rest, name) == exponents_of(dimension) }
  }
}

test "the changes are those of trying every part" (batch: u64) {
  seed = each_seed(batch, at_least: 1000)
  statements = statements_of_each_kind(seed)
  for explanation in diagnose(model_from(statements)).explanations {
    for change in explanation.changes {
      others = explanation.sources().filter(source => source != change.source)
      match (change.source, change.remedy) {
        (:declaration(name), :declare(dimension)) => expect only_dimension(
          leaving_out(statements, explanation.sources()),
          name,
        ) == exponents_of(dimension)
        (:formula(_) | :helper(_), :multiply(parts)) => expect plain_parts(
          statements, change.source, others,
        )
          == parts.map(part => PlainPart {
            path: part.path,
            expression: part.expression,
            factor: exponents_of(part.factor),
            has: part.mismatch.map(each => exponents_of(each.has)),
            needs: part.mismatch.map(each => exponents_of(each.needs)),
          })
        else => panic("the remedy is for another kind of statement")
      }
    }
  }
}

test "a printed change names just one place, which is where it works" (batch: u64) {
  seed = each_seed(batch, at_least: 1600)
  statements = statements_of_each_kind(seed)
  for change in diagnose(model_from(statements)).explanations.flat_map(each => each.changes) {
    :multiply(parts) = change.remedy else continue
    statement = statements.first_where(each => each.source == change.source)
      else panic("it's one of the statements")

    for part in parts {
      places = places_of(part.expression, statement.tree)
      at = places.find_where(place => part.path.first_items(place.size) == place)
        else panic("a part is in its statement")

      ending = ["st", "nd", "rd"].get(at) else "th"
      which = if places.size == 1 { "" } else { "the {at + 1}{ending} " }
      expect "{part}".starts_with("multiply {which}`{part.expression}` by {part.factor}")
    }
  }
}

test "the order of the statements changes nothing in a diagnosis" (batch: u64) {
  seed = each_seed(batch, at_least: 1000)
  var statements = statements_of_each_kind(seed), rng = random.new(seed +% 1)
  diagnosis = diagnose(model_from(statements))
  rng.shuffle(edit statements)
  shuffled = diagnose(model_from(statements))
  expect shuffled == diagnosis and "{shuffled}" == "{diagnosis}"
}

fn renamed_change(change: Change, names: Map<Text, Text>) -> Change {
  source = renamed_source(change.source, names)
  :multiply(parts) = change.remedy else return Change { ..change, source }
  Change {
    source,
    remedy: :multiply(parts.map(part => Part {
      ..part,
      expression: renamed_tree(part.expression, names),
    })),
  }
}

test "names and labels change only the order of a diagnosis" (batch: u64) {
  seed = each_seed(batch, at_least: 1000)
  statements = statements_of_each_kind(seed)
  var rng = random.new(seed +% 1), names = shuffled_names(edit rng)
  labels = statements.filter_map(each => if each.source is :formula(label) { label } else { none })
  for label in labels { names[label] = "{rng.below(100)}.{label}" }
  diagnosis = diagnose(model_from(statements))
  other = diagnose(model_from(renamed(statements, names)))
  expect (other.outcome, other.has_more) == (diagnosis.outcome, diagnosis.has_more)
  expect other.likely == Map.of_pairs(diagnosis.likely.map((name, likely) => (names[name], likely)))
  expect Set.of(other.involved)
    == Set.of(diagnosis.involved.map(each => renamed_source(each, names)))
  expect other.explanations.size == diagnosis.explanations.size
  if diagnosis.has_more { return }
  for explanation in diagnosis.explanations {
    changes = explanation.changes.map(change => renamed_change(change, names))
    expect other.explanations.any(each => each.changes == changes.sorted_by(it => "{it.source}"))
  }
}

test "the crowded models cover every outcome and remedy, and helpers that helpers call" {
  samples = List.filled_by(200, seed => crowded_statements(u64(seed)))
  diagnoses = samples.map(statements => diagnose(model_from(statements), 2))
  expect diagnoses.count(each => each.outcome == :nothing_to_change) > 5
  expect diagnoses.count(each => each.outcome == :needs_more_than(2)) > 5
  expect diagnoses.count(each => each.explanations.any(it => it.changes.size == 2)) > 20
  changes = diagnoses.flat_map(each => each.explanations).flat_map(each => each.changes)
  expect changes.count(change => change.remedy is :declare(_)) > 20
  expect changes.count(change => change.remedy is :multiply([])) > 5
  expect changes.count(change => {
    change.source is :helper(_)
      and change.remedy is :multiply(parts)
      and parts.any(part => part.mismatch is none)
  }) > 5

  var inner_count = 0
  for at, statements in samples {
    inner_count += diagnoses[at].involved.count(source => {
      source is :helper(name)
        and statements.any(each => each.source is :helper(_) and calls(each.tree, name))
    })
  }

  expect inner_count > 10
}

fn has_fraction(dimension: Dimension) -> Bool {
  dimension.powers.any(power => not power.exponent.is_whole())
}

test "the fractional models cover roots that have and need fractions, in helpers too" {
  diagnoses = List.filled_by(400, seed => diagnose(model_from(fractional_statements(u64(seed)))))
  is_in_helper = each(false, true)
  var mismatches = List<Mismatch>()
  for change in diagnoses.flat_map(each => each.explanations).flat_map(each => each.changes) {
    :multiply(parts) = change.remedy else continue
    if (change.source is :helper(_)) != is_in_helper { continue }
    roots = parts.filter(part => part.expression is :call("sqrt" | "cbrt", _))
    mismatches += roots.filter_map(part => part.mismatch)
  }

  expect mismatches.count(each => has_fraction(each.has)) > 20
  expect mismatches.count(each => has_fraction(each.needs)) > 20
}
