// Compares the package with the plain checker, on small random models.

import dimensions { Dimension, Expression, Fraction, Model, Report, Source, infer }
import random { Rng }
import ./plain { Statement, check, exponents_of, symbol }

const variables: List<Text> = ["a", "b", "c", "d", "e", "g"]

// The first parameter hides one of the variables.
const parameters: List<Text> = ["a", "p"]

fn random_fraction(edit rng: Rng) -> Fraction { Fraction(rng.below(6) - 2, 1 + rng.below(3)) }

fn random_dimension(edit rng: Rng) -> Dimension {
  length = Dimension.base("length").pow(Fraction(rng.below(2)))
  length.times(Dimension.base("time").pow(random_fraction(edit rng)))
}

fn random_tree(edit rng: Rng, depth: Int, names: [Text], helper_count: Int) -> Expression {
  if depth == 0 or rng.below(4) == 0 {
    return match rng.below(20) {
      0 => :number(Fraction(0))
      1 => :number(Fraction(2))
      2 => :quantity(Fraction(3), random_dimension(edit rng))
      else => :variable(names[rng.below(names.size)])
    }
  }

  left = random_tree(edit rng, depth - 1, names, helper_count)
  right = random_tree(edit rng, depth - 1, names, helper_count)
  match rng.below(16) {
    0 => :sum([left, right])
    1 => :sum([left, :negate(right), :variable(names[rng.below(names.size)])])
    2 => :call("max", [left, right])
    3 => :call("log", [left])
    4 => :call("sqrt", [left])
    5 => :power(left, :variable(names[rng.below(names.size)]))
    6 | 7 => :power(left, :number(random_fraction(edit rng)))
    8..=10 if helper_count > 0 => :call("f{rng.below(helper_count)}", [left, right])
    11 | 12 => :product([left, :reciprocal(right)])
    else => :product([left, right])
  }
}

fn random_statements(seed: u64) -> List<Statement> {
  var rng = random.new(seed), statements = List<Statement>()
  for name in variables {
    if rng.below(3) > 0 { continue }
    declared = Expression.quantity(Fraction(1), random_dimension(edit rng))
    statements.push(Statement {
      source: :declaration(name),
      tree: :compare(:equal, :variable(name), declared),
    })
  }

  helper_count = rng.below(3)
  for n in 0..helper_count {
    body = random_tree(edit rng, 2, parameters + parameters + ["g"], n)
    statements.push(Statement { source: :helper("f{n}"), parameters, tree: body })
  }

  for n in 0..1 + rng.below(4) {
    left = Expression.variable(variables[rng.below(variables.size)])
    right = random_tree(edit rng, 1 + rng.below(2), variables, helper_count)
    statements.push(Statement { source: :formula("{n}"), tree: :compare(:equal, left, right) })
  }

  statements
}

fn model_from(statements: [Statement]) -> Model {
  var model = Model(["time", "length"])
  for statement in statements {
    match (statement.source, statement.tree) {
      (:declaration(name), :compare(_, _, :quantity(_, declared))) =>
        model.declare_dimension(name, declared)
      (:declaration(_), _) => panic("a declaration compares its variable with a quantity")
      (:formula(label), tree) => model.add_formula_tree(label, tree)
      (:helper(name), tree) => model.add_helper_tree(name, parameters.map(each => each[..]), tree)
    }
  }

  model
}

test "there's a conflict exactly when the model has no solution" (seed: u64) {
  statements = random_statements(seed)
  report = infer(model_from(statements))
  expect report.conflicts.is_empty() == check(statements).is_solvable
  expect report.conflicts.is_empty() == report.set_aside.is_empty()
}

test "a conflict's places are contradictory without the rest of the model" (seed: u64) {
  statements = random_statements(seed)
  for conflict in infer(model_from(statements)).conflicts {
    sources =
      conflict.places.map(place => place.source) + conflict.helpers.map(name => Source.helper(name))
    listed = statements.filter(statement => sources.has(statement.source))
    expect not check(listed, conflict.places).is_solvable
  }
}

test "a sound model's variable is known exactly when it has one possible dimension" (seed: u64) {
  statements = random_statements(seed)
  checker = check(statements)
  if not checker.is_solvable { return }
  report = infer(model_from(statements))
  for name in variables {
    simplest = checker.simplify(symbol(name))
    is_settled = simplest.all((each, _) => each.starts_with("~"))
    expected = if is_settled { some(simplest) } else { none }
    expect report.dimension_of(name).map(dimension => exponents_of(dimension)) == expected
  }
}

fn calls(tree: Expression, helper: Str) -> Bool {
  if tree is :call(name, _) and name == helper { return true }
  List.filled_by(tree.child_count(), at => at).any(at => calls(tree.child(at), helper))
}

// The statements that are left if those in the mask are deleted. Returns none if that would delete
// a declaration, or a helper that's still called.
fn after_deleting(statements: [Statement], mask: Int) -> List<Statement>? {
  var kept = List<Statement>(), deleted = List<Source>()
  for at, statement in statements {
    if ((mask >> at) & 1) == 1 { deleted.push(statement.source) } else { kept.push(statement) }
  }

  for source in deleted {
    if source is :declaration(_) { return none }
    if source is :helper(name) and kept.any(each => calls(each.tree, name)) { return none }
  }

  kept
}

test "a known dimension holds whichever formulas turn out to be the wrong ones" (seed: u64) {
  statements = random_statements(seed)
  report = infer(model_from(statements))
  var repairs = List<Int>()
  for mask in 0..1 << statements.size {
    // Only repairs that delete no more than they have to.
    if repairs.any(smaller => (mask & smaller) == smaller) { continue }
    checker = check(after_deleting(statements, mask) else continue)
    if not checker.is_solvable { continue }
    repairs.push(mask)
    for name in variables {
      known = report.dimension_of(name) else continue
      expect checker.simplify(symbol(name)) == exponents_of(known)
    }
  }

  expect not repairs.is_empty()
}

test "any declarations of the variables that are asked for settle the rest, as foretold" (
  seed: u64,
) {
  var model = model_from(random_statements(seed)), rng = random.new(seed +% 1)
  report = infer(model)
  if not report.conflicts.is_empty() { return }
  var chosen = Map<Text, Dimension>()
  for name in report.needs_declaration {
    // It's still needed after the ones before it.
    expect infer(model).dimension_of(name) is none
    chosen[name] = random_dimension(edit rng)
    model.declare_dimension(name, chosen[name])
  }

  settled = infer(model)
  expect settled.conflicts.is_empty() and settled.needs_declaration.is_empty()
  for name, verdict in report.variables {
    :undetermined(general) = verdict else {
      expect verdict is :known(_) and settled.variables[name] == verdict
      continue
    }

    var foretold = general.fixed
    for power in general.variables {
      foretold = foretold.times(chosen[power.name].pow(power.exponent))
    }

    expect settled.dimension_of(name) == foretold
  }
}

test "the order of the statements changes nothing" (seed: u64) {
  var statements = random_statements(seed), rng = random.new(seed +% 1)
  report = infer(model_from(statements))
  rng.shuffle(edit statements)
  shuffled = infer(model_from(statements))
  expect shuffled == report and "{shuffled}" == "{report}"
}

// Labels set the order in which the solver sees the formulas.
test "other labels give the same dimensions and signatures" (seed: u64) {
  var statements = random_statements(seed), rng = random.new(seed +% 1)
  report = infer(model_from(statements))
  rng.shuffle(edit statements)
  for at, edit statement in statements {
    if statement.source is :formula(_) { statement.source = :formula("{at}") }
  }

  relabeled = infer(model_from(statements))
  expect relabeled.variables == report.variables and relabeled.signatures == report.signatures
  expect relabeled.needs_declaration == report.needs_declaration
}

test "the random models cover sound, open and contradictory cases" {
  reports = List.filled_by(300, seed => infer(model_from(random_statements(u64(seed)))))
  expect reports.count(report => report.conflicts.is_empty()) > 100
  expect reports.count(report => not report.needs_declaration.is_empty()) > 100
  expect reports.count(report => report.conflicts.size > 1) > 10
  expect reports.count(report => report.conflicts.any(each => not each.helpers.is_empty())) > 10
  expect reports.any(report => report.set_aside.any(source => source is :helper(_)))
}
