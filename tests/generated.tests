// Compares the package with the plain checker, on small random models.

import dimensions { Dimension, Relation, Source, infer }
import random
import ./plain {
  PlainSignature, Statement, calls, check, exponents_of, general_exponents, is_broken,
  list_functions, pure_functions, symbol,
}
import ./renaming { renamed, renamed_source, shuffled_names }
import ./samples {
  binding_statements, calls_broken_helper, each_seed, model_from, random_dimension,
  random_statements, random_statements_where, statements_of_each_kind, variables,
}

test "there's a conflict exactly when the model has no solution" (batch: u64) {
  seed = each_seed(batch, at_least: 4000)
  statements = statements_of_each_kind(seed)
  report = infer(model_from(statements))
  expect report.conflicts.is_empty() == check(statements).is_solvable
  expect report.conflicts.is_empty() == report.set_aside.is_empty()
}

test "a conflict's places are contradictory without the rest of the model" (batch: u64) {
  seed = each_seed(batch, at_least: 4000)
  statements = statements_of_each_kind(seed)
  for conflict in infer(model_from(statements)).conflicts {
    sources =
      conflict.places.map(place => place.source) + conflict.helpers.map(name => Source.helper(name))
    listed = statements.filter(statement => sources.has(statement.source))
    expect not check(listed, conflict.places).is_solvable
  }
}

test "no conflict takes for granted a helper that has to be mended" (seed: u64) {
  statements = random_statements_where(seed, calls_broken_helper)
  report = infer(model_from(statements))
  for helper in statements {
    if helper.source is :helper(name) and is_broken(helper, statements) {
      expect report.set_aside.has(helper.source)
      expect report.conflicts.all(conflict => not conflict.helpers.has(name))
    }
  }
}

test "a sound model's variable is known exactly when it has one possible dimension" (batch: u64) {
  seed = each_seed(batch, at_least: 4000)
  statements = statements_of_each_kind(seed)
  checker = check(statements)
  if not checker.is_solvable { return }
  report = infer(model_from(statements))
  for name in variables {
    simplest = checker.simplify(symbol(name))
    is_settled = simplest.all((each, _) => each.starts_with("~"))
    expected = if is_settled { some(simplest) } else { none }
    expect report.dimension_of(name).map(dimension => exponents_of(dimension)) == expected
  }
}

test "every verdict is what the statements that weren't set aside imply" (batch: u64) {
  seed = each_seed(batch, at_least: 4000)
  statements = statements_of_each_kind(seed)
  report = infer(model_from(statements))
  whole = check(statements)
  believed = check(statements, ignoring: report.set_aside)
  expect believed.is_solvable
  expect report.variables.keys() == whole.variables
  free = whole.variables.filter(name => whole.simplify(symbol(name)) == symbol(name))
  expect report.needs_declaration == free
  for name, verdict in report.variables {
    simplest = believed.simplify(symbol(name))
    open = simplest.keys().filter(each => not each.starts_with("~"))
    match verdict {
      :known(dimension) => expect exponents_of(dimension) == simplest
      :undetermined(general) => {
        expect general_exponents(general) == simplest
        expect not open.is_empty() and open.all(each => free.has(each))
        expect general.variables.map(power => power.name) == open.sorted()
      }
      :disputed => expect open.any(each => not free.has(each))
    }
  }
}

test "every signature allows just the calls that the helper's body does" (batch: u64) {
  seed = each_seed(batch, at_least: 4000)
  statements = statements_of_each_kind(seed)
  report = infer(model_from(statements))
  believed = check(statements, ignoring: report.set_aside)
  var names = List<Text>()
  for helper in statements {
    :helper(name) = helper.source else continue
    if report.set_aside.has(helper.source) { continue }
    names.push(name)
    signature = report.signatures[name]
    expect believed.signature(helper) == PlainSignature {
      parameters: signature.parameters.map(each => general_exponents(each, helper.parameters)),
      result: signature.result.map(each => general_exponents(each, helper.parameters)),
    }
  }

  expect report.signatures.keys() == names
}

// The statements that are left if those in the mask are deleted. Returns none if that would delete
// a declaration, a helper that's taken as true, or a helper that's still called.
fn after_deleting(statements: [Statement], mask: Int, set_aside: [Source]) -> List<Statement>? {
  var kept = List<Statement>(), deleted = List<Source>()
  for at, statement in statements {
    if ((mask >> at) & 1) == 1 { deleted.push(statement.source) } else { kept.push(statement) }
  }

  for source in deleted {
    if source is :declaration(_) { return none }
    if source is :helper(_) and not set_aside.has(source) { return none }
    if source is :helper(name) and kept.any(each => calls(each.tree, name)) { return none }
  }

  kept
}

test "a known dimension holds whichever formulas turn out to be the wrong ones" (batch: u64) {
  seed = each_seed(batch, at_least: 2200)
  statements = statements_of_each_kind(seed)
  report = infer(model_from(statements))
  var repairs = List<Int>()
  for mask in 0..1 << statements.size {
    // Only repairs that delete no more than they have to.
    if repairs.any(smaller => (mask & smaller) == smaller) { continue }
    kept = after_deleting(statements, mask, report.set_aside) else continue
    checker = check(kept, unchecked: report.set_aside)
    if not checker.is_solvable { continue }
    repairs.push(mask)
    for name in variables {
      known = report.dimension_of(name) else continue
      expect checker.simplify(symbol(name)) == exponents_of(known)
    }
  }

  expect not repairs.is_empty()
}

test "any declarations of the variables that are asked for settle the rest, as foretold" (
  batch: u64,
) {
  seed = each_seed(batch, at_least: 4000)
  var model = model_from(statements_of_each_kind(seed)), rng = random.new(seed +% 1)
  report = infer(model)
  if not report.conflicts.is_empty() { return }
  var chosen = Map<Text, Dimension>()
  for name in report.needs_declaration {
    // It's still needed after the ones before it.
    expect infer(model).dimension_of(name) is none
    chosen[name] = random_dimension(edit rng)
    model.declare_dimension(name, chosen[name])
  }

  settled = infer(model)
  expect settled.conflicts.is_empty() and settled.needs_declaration.is_empty()
  for name, verdict in report.variables {
    :undetermined(general) = verdict else {
      expect verdict is :known(_) and settled.variables[name] == verdict
      continue
    }

    var foretold = general.fixed
    for power in general.variables {
      foretold = foretold.times(chosen[power.name].pow(power.exponent))
    }

    expect settled.dimension_of(name) == foretold
  }
}

test "the order of the statements changes nothing" (batch: u64) {
  seed = each_seed(batch, at_least: 4000)
  var statements = statements_of_each_kind(seed), rng = random.new(seed +% 1)
  report = infer(model_from(statements))
  rng.shuffle(edit statements)
  shuffled = infer(model_from(statements))
  expect shuffled == report and "{shuffled}" == "{report}"
}

// Shuffles the statements, and labels each formula by its new position.
fn relabeled(take statements: List<Statement>, edit rng: random.Rng) -> List<Statement> {
  rng.shuffle(edit statements)
  for at, edit statement in statements {
    if statement.source is :formula(_) { statement.source = :formula("{at}") }
  }

  statements
}

test "other labels give the same dimensions and signatures" (batch: u64) {
  seed = each_seed(batch, at_least: 4000)
  statements = statements_of_each_kind(seed)
  var rng = random.new(seed +% 1)
  report = infer(model_from(statements))
  other = infer(model_from(relabeled(statements, edit rng)))
  expect other.variables == report.variables and other.signatures == report.signatures
  expect other.needs_declaration == report.needs_declaration
}

// A report's conflicts and what it sets aside, with each formula called by its own text.
fn blame_without_labels(statements: [Statement]) -> List<List<Text>> {
  names = Map.of(
    statements,
    statement => (
      statement.source,
      if statement.source is :formula(_) { "{statement.tree}" } else { "{statement.source}" },
    ),
  )

  report = infer(model_from(statements))
  conflicts = report.conflicts.map(conflict => {
    places = conflict.places.map(place => {
      "{names[place.source]} {place.path} {place.rule} {place.is_suspect}"
    })

    places.sorted() + conflict.helpers
  })

  conflicts + [report.set_aside.map(source => names[source]).sorted()]
}

test "other labels give the same conflicts and suspects" (seed: u64) {
  var statements = random_statements(seed), rng = random.new(seed +% 1)

  // A second model's formulas make for several contradictions that overlap.
  for each in random_statements(seed +% 2) {
    if each.source is :formula(label)
        and not calls(each.tree, "f0")
        and not calls(each.tree, "f1") {
      statements.push(Statement { ..each, source: :formula("more {label}") })
    }
  }

  expect blame_without_labels(relabeled(statements, edit rng)) == blame_without_labels(statements)
}

test "other names give the same known dimensions, and set aside the same statements" (batch: u64) {
  seed = each_seed(batch, at_least: 2600)
  statements = statements_of_each_kind(seed)
  report = infer(model_from(statements))
  var rng = random.new(seed +% 1)
  for _ in 0..4 {
    names = shuffled_names(edit rng)
    other = infer(model_from(renamed(statements, names)))
    for name in variables {
      expect other.dimension_of(names[name]) == report.dimension_of(name)
    }

    expect Set.of(other.set_aside)
      == Set.of(report.set_aside.map(source => renamed_source(source, names)))
  }
}

test "no call, however bad, decides whether the helper that it calls is set aside" (seed: u64) {
  var statements = binding_statements(seed), rng = random.new(seed +% 1)
  before = infer(model_from(statements))
  name = "f{rng.below(statements.count(statement => statement.source is :helper(_)))}"
  (left, argument) = (variables[rng.below(variables.size)], variables[rng.below(variables.size)])
  statements.push(Statement {
    source: each(Source.formula("caller"), :helper("caller")),
    tree: :compare(:equal, :variable(left), :call(name, [:variable(argument)])),
  })

  after = infer(model_from(statements))
  expect after.set_aside.has(:helper(name)) == before.set_aside.has(:helper(name))
}

test "the random models cover sound, open and contradictory cases" {
  reports = List.filled_by(300, seed => infer(model_from(random_statements(u64(seed)))))
  expect reports.count(report => report.conflicts.is_empty()) > 100
  expect reports.count(report => not report.needs_declaration.is_empty()) > 100
  expect reports.count(report => report.conflicts.size > 1) > 10
  expect reports.count(report => report.conflicts.any(each => not each.helpers.is_empty())) > 10
  expect reports.any(report => report.set_aside.any(source => source is :helper(_)))
  signatures = reports.flat_map(report => report.signatures.values())
  parameters = signatures.flat_map(signature => signature.parameters)
  expect parameters.count(parameter => parameter.parameters.is_empty()) > 10
  expect parameters.any(parameter => not parameter.fixed.is_pure())
  expect parameters.any(parameter => not parameter.variables.is_empty())
  expect signatures.any(signature => signature.result is none)
}

test "the random models use every function and comparison, and helpers of every size" {
  statements = List.filled_by(300, seed => random_statements(u64(seed))).flat_map(each => each)
  others: List<Text> = [
    "abs", "floor", "ceil", "round", "sqrt", "cbrt", "pow", "mod", "atan2", "if", "sign", "not",
    "and", "or",
  ]

  for name in pure_functions + list_functions + others {
    expect statements.any(statement => calls(statement.tree, name))
  }

  for relation in Relation.all {
    expect statements.any(statement => statement.tree is :compare(used, _, _) and used == relation)
  }

  helpers = statements.filter(statement => statement.source is :helper(_))
  for count in 0..=3 {
    expect helpers.count(helper => helper.parameters.size == count) > 10
  }
}
