// Small random models, which use every operator and built-in function.

import dimensions { Dimension, Expression, Fraction, Model, Relation }
import random { Rng }
import ./plain { Statement, calls, is_broken, list_functions, pure_functions }

pub const variables: List<Text> = ["a", "b", "c", "d", "e", "g"]

// They aren't in order of name, and one of them hides a variable.
const parameter_names: List<Text> = ["p", "a", "q"]

fn pick(edit rng: Rng, names: [Text]) -> Text { names[rng.below(names.size)] }

fn random_fraction(edit rng: Rng) -> Fraction { Fraction(rng.below(6) - 2, 1 + rng.below(3)) }

fn random_relation(edit rng: Rng) -> Relation { Relation.all[rng.below(Relation.all.size)] }

pub fn random_dimension(edit rng: Rng) -> Dimension {
  length = Dimension.base("length").pow(Fraction(rng.below(2)))
  length.times(Dimension.base("time").pow(random_fraction(edit rng)))
}

// What a tree may mention: some names, and the helpers f0, f1 and so on, by how many parameters
// each has.
data Scope { names: List<Text>, helper_sizes: List<Size> }

fn random_leaf(edit rng: Rng, scope: Scope) -> Expression {
  match rng.below(20) {
    0 => :number(Fraction(0))
    1 => :number(Fraction(2))
    2 => :quantity(Fraction(3), random_dimension(edit rng))
    else => :variable(pick(edit rng, scope.names))
  }
}

fn random_exponent(edit rng: Rng, scope: Scope) -> Expression {
  number = Expression.number(random_fraction(edit rng))
  match rng.below(9) {
    0 | 1 => :variable(pick(edit rng, scope.names))
    2 => :product([number, :variable(pick(edit rng, scope.names))])
    3 => :sum([:number(Fraction(1)), :negate(number)])
    4 => :product([number, :reciprocal(:number(Fraction(3)))])
    else => number
  }
}

fn random_tree(edit rng: Rng, depth: Int, scope: Scope) -> Expression {
  if depth == 0 or rng.below(4) == 0 { return random_leaf(edit rng, scope) }
  left = random_tree(edit rng, depth - 1, scope)
  right = random_tree(edit rng, depth - 1, scope)
  children: List<Expression> = [left, right, random_leaf(edit rng, scope)]
  match rng.below(24) {
    0 => :sum([left, right])
    1 => :sum([left, :negate(right), children[2]])
    2 => :compare(random_relation(edit rng), left, right)
    3..=5 => :power(left, random_exponent(edit rng, scope))
    6 => :call("pow", [left, random_exponent(edit rng, scope)])
    7..=13 => random_builtin_call(edit rng, children)
    14..=18 if not scope.helper_sizes.is_empty() => {
      helper = rng.below(scope.helper_sizes.size)
      :call("f{helper}", children[..scope.helper_sizes[helper]])
    }
    19 | 20 => :product([left, :reciprocal(right)])
    21 => if rng.below(2) == 0 {
      :sum(children[..rng.below(2)])
    } else {
      :product(children[rng.below(4)..])
    }
    else => :product([left, right])
  }
}

fn random_builtin_call(edit rng: Rng, children: [Expression]) -> Expression {
  (name, count) = match rng.below(12) {
    0 | 1 => (pick(edit rng, pure_functions), 1)
    2 | 3 => (pick(edit rng, list_functions), 1 + rng.below(3))
    4 => (pick(edit rng, ["log", "round"]), 1 + rng.below(2))
    5 => (pick(edit rng, ["mod", "atan2"]), 2)
    6 => (pick(edit rng, ["and", "or"]), 1 + rng.below(3))
    7 => (pick(edit rng, ["if"]), 3)
    8 | 9 => (pick(edit rng, ["sqrt", "cbrt"]), 1)
    else => (pick(edit rng, ["abs", "floor", "ceil", "sign", "not"]), 1)
  }

  :call(name, children[..count])
}

fn declaration(name: Str, dimension: Dimension) -> Statement {
  Statement {
    source: :declaration(name),
    tree: :compare(:equal, :variable(name), :quantity(Fraction(1), dimension)),
  }
}

pub fn random_statements(seed: u64) -> List<Statement> {
  var rng = random.new(seed), statements = List<Statement>()
  for name in variables {
    if rng.below(3) > 0 { continue }
    statements.push(declaration(name, random_dimension(edit rng)))
  }

  var helper_sizes = List<Size>()
  for n in 0..rng.below(3) {
    parameters = copy parameter_names[..rng.below(4)]
    scope = Scope { names: parameters + parameters + ["g", "e"], helper_sizes }
    body = random_tree(edit rng, 2, scope)
    statements.push(Statement { source: :helper("f{n}"), parameters, tree: body })
    helper_sizes.push(parameters.size)
  }

  scope = Scope { names: variables, helper_sizes }
  for n in 0..1 + rng.below(4) {
    left = Expression.variable(pick(edit rng, variables))
    right = random_tree(edit rng, 1 + rng.below(2), scope)
    tree: Expression = match rng.below(8) {
      0 => right
      1 | 2 => :compare(random_relation(edit rng), right, left)
      else => :compare(:equal, left, right)
    }

    statements.push(Statement { source: :formula("{n}"), tree })
  }

  statements
}

// A name, or a call of one of the helpers on a name.
fn random_term(edit rng: Rng, names: [Text], helper_count: Size) -> Expression {
  name = Expression.variable(pick(edit rng, names))
  if helper_count == 0 or rng.below(2) == 0 { return name }
  :call("f{rng.below(helper_count)}", [name])
}

// A model whose helpers tie its variables together, and call one another. It has few dimensions and
// short formulas, so that its places often agree.
pub fn binding_statements(seed: u64) -> List<Statement> {
  var rng = random.new(seed)
  var statements: List<Statement> = [
    declaration("a", Dimension.base("length")),
    declaration("b", Dimension.base("time")),
  ]

  helper_count = 1 + rng.below(4)
  p = Expression.variable("p")
  for n in 0..helper_count {
    left = random_term(edit rng, variables, n)
    right = random_term(edit rng, variables + ["p"], n)
    body: Expression = match rng.below(5) {
      0 => :sum([p, left, right])
      1 | 2 => :product([p, :sum([left, right])])
      3 => :sum([p, left])
      else => :product([p, left])
    }

    statements.push(Statement { source: :helper("f{n}"), parameters: ["p"], tree: body })
  }

  for n in 0..1 + rng.below(3) {
    left = Expression.variable(pick(edit rng, variables))
    right = random_term(edit rng, variables, helper_count)
    statements.push(Statement { source: :formula("{n}"), tree: :compare(:equal, left, right) })
  }

  statements
}

// A product, a sum or a logarithm of two terms, or just the first.
fn random_pair(edit rng: Rng, names: [Text], helper_count: Size) -> Expression {
  left = random_term(edit rng, names, helper_count)
  right = random_term(edit rng, names, helper_count)
  match rng.below(8) {
    0 | 1 => :product([left, right])
    2 => :product([left, :reciprocal(right)])
    3 | 4 => :sum([left, right])
    5 => :product([left, :call("log", [right])])
    else => left
  }
}

// A model with more formulas than unknowns, so that it often takes several statements to explain.
// Its helpers call one another, and most of them aren't binding.
pub fn crowded_statements(seed: u64) -> List<Statement> {
  var rng = random.new(seed)
  var statements = variables[..2 + rng.below(2)].map(name => {
    declaration(name, Dimension.base(pick(edit rng, ["length", "time"])))
  })

  helper_count = rng.below(5)
  for n in 0..helper_count {
    body = random_pair(edit rng, ["p", "p", "p", "a", "d"], n)
    statements.push(Statement { source: :helper("f{n}"), parameters: ["p"], tree: body })
  }

  for n in 0..3 + rng.below(4) {
    left = Expression.variable(pick(edit rng, variables))
    right = random_pair(edit rng, variables, helper_count)
    statements.push(Statement { source: :formula("{n}"), tree: :compare(:equal, left, right) })
  }

  statements
}

// A model whose helpers have two parameters, and match up several calls of earlier ones. So what a
// helper requires or returns can often be drawn from more than one of those.
pub fn layered_statements(seed: u64) -> List<Statement> {
  var rng = random.new(seed)
  var statements: List<Statement> = [
    declaration("a", Dimension.base("length")),
    declaration("b", Dimension.base("time")),
  ]

  for n in 0..5 {
    terms = List.filled_by(1 + rng.below(3), _ => random_call(edit rng, ["p", "p", "q", "a"], n))
    body: Expression = if rng.below(4) == 0 { :product(terms) } else { :sum(terms) }
    statements.push(Statement { source: :helper("f{n}"), parameters: ["p", "q"], tree: body })
  }

  for n in 0..2 + rng.below(3) {
    left = Expression.variable(pick(edit rng, variables[..3]))
    right = random_call(edit rng, variables[..3], 5)
    statements.push(Statement { source: :formula("{n}"), tree: :compare(:equal, left, right) })
  }

  statements
}

// A call of one of the helpers on two names, or now and then a pair of names.
fn random_call(edit rng: Rng, names: [Text], helper_count: Size) -> Expression {
  if rng.below(helper_count + 1) == 0 { return random_pair(edit rng, names, 0) }
  arguments = List.filled_by(2, _ => Expression.variable(pick(edit rng, names)))
  :call("f{rng.below(helper_count)}", arguments)
}

// A model that's full of roots and fractional powers, so that many of the parts that a diagnosis
// offers have a fraction in their dimension. It may have a helper that nothing calls.
pub fn fractional_statements(seed: u64) -> List<Statement> {
  var rng = random.new(seed)
  var statements = variables[..3].map(name => declaration(name, random_dimension(edit rng)))
  helper_count = rng.below(3)
  for n in 0..helper_count {
    body = random_pair_of_roots(edit rng, ["p", "p", "a", "b"], n)
    statements.push(Statement { source: :helper("f{n}"), parameters: ["p"], tree: body })
  }

  for n in 0..1 + rng.below(3) {
    left = Expression.variable(pick(edit rng, variables))
    right = random_pair_of_roots(edit rng, variables[..4], helper_count)
    statements.push(Statement { source: :formula("{n}"), tree: :compare(:equal, left, right) })
  }

  statements
}

fn random_pair_of_roots(edit rng: Rng, names: [Text], helper_count: Size) -> Expression {
  left = random_root(edit rng, random_term(edit rng, names, helper_count))
  right = random_root(edit rng, random_term(edit rng, names, helper_count))
  match rng.below(6) {
    0 | 1 => :sum([left, right])
    2 => :product([left, :call("log", [right])])
    3 => :product([left, :quantity(Fraction(2), random_dimension(edit rng))])
    else => random_root(edit rng, :product([left, :reciprocal(right)]))
  }
}

// A root or a constant power of the expression, or now and then just the expression.
fn random_root(edit rng: Rng, base: Expression) -> Expression {
  exponent = Expression.number(random_fraction(edit rng))
  match rng.below(5) {
    0 => :call("sqrt", [base])
    1 => :call("cbrt", [base])
    2 => :call("pow", [base, exponent])
    3 => :power(base, exponent)
    else => base
  }
}

// Plain numbers, joined by any of the operators. No exponent divides by zero.
pub fn random_value(edit rng: Rng, depth: Int = 2) -> Expression {
  if depth == 0 or rng.below(3) == 0 { return :number(random_fraction(edit rng)) }
  (left, right) = (random_value(edit rng, depth - 1), random_value(edit rng, depth - 1))
  match rng.below(4) {
    0 => :sum([left, :negate(right)])
    1 => :product([left, :reciprocal(right)])
    2 => :power(left, :number(random_fraction(edit rng)))
    else => :negate(left)
  }
}

// A few formulas that give variables their values. A variable may get more than one.
pub fn value_statements(seed: u64) -> List<Statement> {
  var rng = random.new(~seed)
  List.filled_by(1 + rng.below(3), n => Statement {
    source: :formula("value {n}"),
    tree: :compare(:equal, :variable(pick(edit rng, variables)), random_value(edit rng)),
  })
}

// Each kind of model is drawn by the function above that has its name.
pub type Kind = random | binding | crowded | layered | fractional

pub fn Kind.statements(self, seed: u64) -> List<Statement> {
  match self {
    :random => random_statements(seed)
    :binding => binding_statements(seed)
    :crowded => crowded_statements(seed)
    :layered => layered_statements(seed)
    :fractional => fractional_statements(seed)
  }
}

// Stet gives a test fewer inputs the slower it is, so one slow kind of model would take runs from
// all the others. But a thorough test gets at least this many.
const fewest_batches = 200

// Makes a batch of seeds from a test's input, and runs the test on each of them. The batches are
// large enough for a thorough test to try `at_least` seeds, however slow it is.
pub fn each_seed(batch: u64, at_least: Size) -> u64 {
  var rng = random.stream(batch, each(0..at_least.ceil_div(fewest_batches)))
  rng.next()
}

// A test that calls this is run on a model of each kind, with and without values for its inputs.
pub fn statements_of_each_kind(seed: u64) -> List<Statement> {
  statements = each(Kind.all).statements(seed)
  if each(false, true) { statements + value_statements(seed) } else { statements }
}

pub fn calls_broken_helper(statements: [Statement]) -> Bool {
  statements.any(helper => {
    helper.source is :helper(name)
      and statements.any(each => calls(each.tree, name))
      and is_broken(helper, statements)
  })
}

// Returns the first model from this seed on that's of the wanted kind.
pub fn random_statements_where(seed: u64, is_wanted: fn([Statement]) -> Bool) -> List<Statement> {
  var next = seed
  loop {
    statements = random_statements(next)
    if is_wanted(statements) { return statements }
    next = next +% 1
  }
}

pub fn model_from(statements: [Statement]) -> Model {
  var model = Model(["time", "length"])
  for statement in statements {
    match (statement.source, statement.tree) {
      (:declaration(name), :compare(_, _, :quantity(_, declared))) =>
        model.declare_dimension(name, declared)
      (:declaration(_), _) => panic("a declaration compares its variable with a quantity")
      (:formula(label), tree) => model.add_formula_tree(label, tree)
      (:helper(name), tree) =>
        model.add_helper_tree(name, statement.parameters.map(each => each[..]), tree)
    }
  }

  model
}
