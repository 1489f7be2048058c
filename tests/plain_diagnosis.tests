// A diagnosis by the words of README.md and NOTES.md, from trying every set of statements and every
// part in turn.

import dimensions { Expression, Source }
import ./plain { Checker, Exponents, Statement, check, constant, symbol }

pub fn leaving_out(statements: [Statement], left_out: [Source]) -> Checker {
  check(statements, ignoring: left_out, unchecked: left_out)
}

// Returns none unless the variable has just one dimension.
pub fn only_dimension(checker: Checker, variable: Str) -> Exponents? {
  simplest = checker.simplify(symbol(variable))
  if simplest.all((name, _) => name.starts_with("~")) { simplest } else { none }
}

fn subsets(sources: [Source], size: Int) -> List<List<Source>> {
  if size == 0 { return [[]] }
  var found = List<List<Source>>()
  for at, first in sources {
    for rest in subsets(sources[at + 1..], size - 1) { found.push([first] + rest) }
  }

  found
}

// All of the best explanations, in order. There are none if they'd have more than `most`
// statements.
pub fn plain_explanations(
  statements: [Statement],
  set_aside: [Source],
  most: Int,
) -> List<List<Source>> {
  sources = statements.map(each => each.source).sorted_by(source => "{source}")
  for size in 0..=most {
    smallest = subsets(sources, size).filter(each => leaving_out(statements, each).is_solvable)
    fewest = smallest.map(each => true_helper_count(each, set_aside)).min() else continue
    return smallest.filter(each => true_helper_count(each, set_aside) == fewest).sorted_by(each => {
      (each.count(source => source is :declaration(_)), each.map(source => "{source}"))
    })
  }

  []
}

fn true_helper_count(sources: [Source], set_aside: [Source]) -> Int {
  sources.count(source => source is :helper(_) and not set_aside.has(source))
}

// The paths of the parts inside a tree.
fn paths_inside(tree: Expression) -> List<List<Size>> {
  (parts, visited): (List<Size>, Size) = match tree {
    :power(_, exponent) if constant(exponent) is not none => ([], 1)
    :call("pow", [_, exponent]) if constant(exponent) is not none => ([0], 1)
    :power(_, _) => ([0, 1], 2)
    :compare(_, _, _) => ([1], 2)
    :sum(children) | :call(_, children) =>
      (List<Size>.filled_by(children.size, at => at), children.size)
    else => ([], tree.child_count())
  }

  var paths = List<List<Size>>()
  for at in 0..visited {
    if parts.has(at) { paths.push([at]) }
    for path in paths_inside(tree.child(at)) { paths.push([at] + path) }
  }

  paths
}

pub fn with_children(tree: Expression, children: [Expression]) -> Expression {
  match tree {
    :number(_) | :quantity(_, _) | :variable(_) => tree
    :sum(_) => :sum(children)
    :negate(_) => :negate(children[0])
    :product(_) => :product(children)
    :reciprocal(_) => :reciprocal(children[0])
    :power(_, _) => :power(children[0], children[1])
    :compare(relation, _, _) => :compare(relation, children[0], children[1])
    :call(name, _) => :call(name, children)
  }
}

fn replaced(tree: Expression, path: [Size], part: Expression) -> Expression {
  [first, ..] = path else return part
  with_children(tree, List.filled_by(tree.child_count(), at => {
    if at == first { replaced(tree.child(at), path[1..], part) } else { tree.child(at) }
  }))
}

pub data PlainPart {
  path: List<Size>,
  expression: Expression,
  factor: Exponents?,
  has: Exponents?,
  needs: Exponents?,
}

// Multiplies each part by a new variable, and sees what that has to be.
pub fn plain_parts(statements: [Statement], source: Source, others: [Source]) -> List<PlainPart> {
  at = statements.find_where(each => each.source == source) else panic("it's one of the statements")
  statement = statements[at]
  var paths = paths_inside(statement.tree), found = List<PlainPart>()
  if source is :helper(_) { paths.insert(0, []) }
  for path in paths {
    var part = copy statement.tree, mended = copy statements
    for step in path { part = part.child(step) }
    mended[at].tree = replaced(statement.tree, path, :product([part, :variable("factor")]))
    if not leaving_out(mended, others).is_solvable { continue }

    // A copy that nothing calls matches the part with new variables, before and after it's mended.
    before = Expression.sum([part, :variable("has")])
    after = Expression.sum([:product([before, :variable("factor")]), :variable("needs")])
    mended.push(Statement {
      ..statement,
      source: :helper("copy"),
      tree: replaced(statement.tree, path, after),
    })

    checker = leaving_out(mended, others)
    found.push(PlainPart {
      path,
      expression: part,
      factor: only_dimension(checker, "factor"),
      has: only_dimension(checker, "has"),
      needs: only_dimension(checker, "needs"),
    })
  }

  found
}

// A sum or a product of one term is written just as that term.
fn as_written(tree: Expression) -> Expression {
  if tree is :sum([only]) | :product([only]) { return as_written(only) }
  with_children(tree, List.filled_by(tree.child_count(), at => as_written(tree.child(at))))
}

// The paths at which someone who reads the tree finds this expression, from left to right.
pub fn places_of(expression: Expression, tree: Expression) -> List<List<Size>> {
  if "{as_written(tree)}" == "{as_written(expression)}" { return [[]] }
  var paths = List<List<Size>>()
  for at in 0..tree.child_count() {
    // A divisor is written after its `/`, and not as `1 / b`.
    is_divisor = at > 0 and tree is :product(_) and tree.child(at) is :reciprocal(_)
    if is_divisor {
      for path in places_of(expression, tree.child(at).child(0)) { paths.push([at, 0] + path) }
    } else {
      for path in places_of(expression, tree.child(at)) { paths.push([at] + path) }
    }
  }

  paths
}
