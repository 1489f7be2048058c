// A slow, plain checker, written from the spec's words and sharing none of the package's logic. It
// does its algebra modulo a large prime.

import big { Integer }
import dimensions { Dimension, Expression, Fraction, GeneralDimension, Place, Rule, Source }

const prime = 2_147_483_647

// The README's table of comparisons and functions.
pub const relations: List<Text> = ["=", "==", "!=", "<", "<=", ">", ">="]

pub const pure_functions: List<Text> = [
  "log", "ln", "log2", "log10", "exp", "sin", "cos", "tan", "asin", "acos", "atan", "sinh", "cosh",
  "tanh",
]

pub const list_functions: List<Text> = ["min", "max", "sum", "mean", "hypot"]

pub data Statement { source: Source, parameters: List<Text> = [], tree: Expression }

// An exponent for each symbol. A variable's symbol is its name. The others start with "~" for a
// base, "'" for a parameter, "=" for a helper's result, and "#" for a subexpression.
pub type Exponents = Map<Text, Int>

fn inverse(n: Int) -> Int {
  var product = 1, square = n.floor_mod(prime)
  for bit in 0..31 {
    if (((prime - 2) >> bit) & 1) == 1 { product = product * square % prime }
    square = square * square % prime
  }

  product
}

fn remainder(n: Integer) -> Int {
  n.div_rem_floor(Integer.from_int(prime))?.remainder.to_int() else panic("it's below the prime")
}

fn residue(fraction: Fraction) -> Int {
  remainder(fraction.numerator) * inverse(remainder(fraction.denominator)) % prime
}

// The samples' constant exponents have no powers in them, and don't divide by zero.
pub fn constant(tree: Expression) -> Int? {
  var children = List<Int>()
  for at in 0..tree.child_count() { children.push(try constant(tree.child(at))) }
  match tree {
    :number(value) => residue(value)
    :sum(_) => children.sum() % prime
    :negate(_) => (-children[0]).floor_mod(prime)
    :reciprocal(_) => inverse(children[0])
    :product(_) => {
      var product = 1
      for child in children { product = product * child % prime }
      product
    }
    else => none
  }
}

// Returns a * b^n.
fn times_power(a: Exponents, b: Exponents, n: Int) -> Exponents {
  var product = copy a
  for name, exponent in b {
    product[name] = ((a.get(name) else 0) + exponent * n).floor_mod(prime)
  }

  product.retain((_, exponent) => exponent != 0)
  product
}

pub fn symbol(name: Str) -> Exponents { Map.of_pairs([("{name}", 1)]) }

pub fn exponents_of(dimension: Dimension) -> Exponents {
  Map.of(dimension.powers, power => ("~{power.name}", residue(power.exponent)))
}

// `parameters` has the names of the helper's parameters, if the dimension is from a signature.
pub fn general_exponents(general: GeneralDimension, parameters: [Text] = []) -> Exponents {
  var product = exponents_of(general.fixed)
  for power in general.variables {
    product = times_power(product, symbol(power.name), residue(power.exponent))
  }

  for power in general.parameters {
    at = parameters.find(power.name) else panic("{power.name} isn't a parameter")
    product = times_power(product, symbol("'{at}"), residue(power.exponent))
  }

  product
}

// One place of a model, which requires this product to be pure.
pub data Requirement { source: Source, path: List<Size>, rule: Rule, product: Exponents }

pub fn Requirement.is_at(self, place: Place) -> Bool {
  @source == place.source and @path == place.path and @rule == place.rule
}

pub type Checker {
  statements: List<Statement>,

  // A call of a helper is expanded, unless its arguments and result are to be places of their own.
  uses_signatures: Bool = false,
  requirements: List<Requirement> = [],

  // The helpers whose calls require nothing.
  unchecked: List<Source> = [],

  // If there are any, the statements' other places require nothing.
  only: List<Place> = [],

  // The model's variables, in order of name.
  pub variables: List<Text> = [],

  // Each solved symbol, with a product that has it to the first power and must be pure.
  solved: List<(Text, Exponents)> = [],
  unknown_count: Int = 0,
  pub is_solvable: Bool = true,
}

pub fn check(
  statements: [Statement],
  only: [Place] = [],
  ignoring: [Source] = [],
  unchecked: [Source] = [],
) -> Checker {
  var checker = Checker { statements, only, unchecked }
  for statement in statements {
    if not ignoring.has(statement.source) { checker.add(statement) }
  }

  checker.variables.sort()
  checker
}

// Lists every place of a model, apart from the calls of the `unchecked` helpers.
pub fn requirements_of(statements: [Statement], unchecked: [Source]) -> List<Requirement> {
  var checker = Checker { statements, uses_signatures: true, unchecked }
  for statement in statements { checker.add(statement) }
  checker.requirements
}

// Whether a helper has to be mended whatever the formulas say, or calls one that does.
pub fn is_broken(helper: Statement, statements: [Statement]) -> Bool {
  var alone = Checker { statements, uses_signatures: true }
  for each in statements {
    if each.source is :helper(name) and calls(helper.tree, name) and is_broken(each, statements) {
      return true
    }

    if each.source is :declaration(_) or each.source == helper.source { alone.add(each) }
  }

  not alone.is_solvable
}

// Whether a helper's body, with the helpers that it calls, requires something of the model's
// variables. One that contradicts itself allows them nothing.
pub fn is_binding(helper: Statement, statements: [Statement]) -> Bool {
  var alone = Checker { statements }
  alone.add(helper)
  not alone.is_solvable or alone.solved.any(((name, _)) => alone.variables.has(name))
}

pub fn calls(tree: Expression, function: Str) -> Bool {
  if tree is :call(name, _) and name == function { return true }
  List.filled_by(tree.child_count(), at => at).any(at => calls(tree.child(at), function))
}

// The variable that a statement gives a value, going by how its right side is written.
pub fn input_of(statement: Statement) -> Text? {
  (:formula(_), :compare(:equal, :variable(name), right)) =
    (statement.source, statement.tree) else return none

  if "{right}".bytes.all(byte => "0123456789.+-*/^() ".has(byte)) { name } else { none }
}

pub fn can_all_hold(requirements: [Requirement]) -> Bool {
  var checker = check([])
  for requirement in requirements { _ = checker.equate(requirement.product, Map()) }
  checker.is_solvable
}

fn Checker.add(edit self, statement: Statement) {
  if input_of(statement) is some(name) {
    @variables.push_unique(name)
    return
  }

  var arguments = Map<Text, Exponents>()
  for name in statement.parameters { arguments[name] = @unknown() }
  _ = @measure(statement.tree, Spot { source: statement.source }, arguments)
}

// A product is solved for its symbol that ranks highest. So what's left free is, by preference, an
// input, then a variable that no formula `x = ...` works out, and then the first by name or
// position.
fn Checker.rank(self, name: Str) -> (Int, Text) {
  is_input = @statements.any(each => input_of(each) is some(input) and input == name)
  is_output = @statements.any(each => {
    each.source is :formula(_)
      and each.tree is :compare(:equal, :variable(left), _)
      and left == name
      and input_of(each) is none
  })

  kind = match name[0] {
    '~' => 0
    '\'' => 5
    '=' => 6
    '#' => 7
    _ if is_input => if is_output { 2 } else { 1 }
    else => if is_output { 4 } else { 3 }
  }

  (kind, name)
}

// The result is none if it could be anything.
pub data PlainSignature { parameters: List<Exponents>, result: Exponents? }

// Calls a helper on arguments that could be anything, and sees what they have to be.
pub fn Checker.signature(self, helper: Statement) -> PlainSignature {
  var trial = copy self, arguments = Map<Text, Exponents>()
  for at, name in helper.parameters { arguments[name] = symbol("'{at}") }
  body = trial.measure(helper.tree, Spot { source: none }, arguments)
  _ = trial.equate(symbol("="), body)
  returned = trial.simplify(symbol("="))
  PlainSignature {
    parameters: arguments.map((_, argument) => trial.simplify(argument)),
    result: if returned.has("=") { none } else { returned },
  }
}

// Rewrites a product without any solved symbol.
pub fn Checker.simplify(self, product: Exponents) -> Exponents {
  var rest = copy product
  for (name, row) in @solved { rest = times_power(rest, row, -(rest.get(name) else 0)) }
  rest
}

// Requires two dimensions to be the same, and returns whether that says anything new.
pub fn Checker.equate(edit self, a: Exponents, b: Exponents) -> Bool {
  rest = @simplify(times_power(a, b, -1))
  names = rest.keys()
  first = names.max_by(name => @rank(name)) else return false
  if first.starts_with("~") {
    @is_solvable = false
  } else {
    @solved.push((first, times_power(Map(), rest, inverse(rest[first]))))
  }

  true
}

fn Checker.unknown(edit self) -> Exponents {
  @unknown_count += 1
  symbol("#{@unknown_count}")
}

// Inside an expanded call there's no source, and everything is required.
data Spot { source: Source?, path: List<Size> = [] }

fn Spot.child(self, at: Size) -> Spot { Spot { ..self, path: @path + [at] } }

fn Checker.require_at(edit self, spot: Spot, rule: Rule, a: Exponents, b: Exponents) {
  if spot.source is some(source) {
    requirement = Requirement { source, path: spot.path, rule, product: times_power(a, b, -1) }
    if not @only.is_empty() and not @only.any(place => requirement.is_at(place)) { return }
    @requirements.push(requirement)
  }

  _ = @equate(a, b)
}

fn Checker.measure(
  edit self,
  tree: Expression,
  spot: Spot,
  arguments: Map<Text, Exponents>,
) -> Exponents {
  var children = List<Exponents>()
  for at in 0..tree.child_count() {
    children.push(@measure(tree.child(at), spot.child(at), arguments))
  }

  match tree {
    :number(value) => if value.is_zero() { @unknown() } else { Map() }
    :quantity(_, dimension) => exponents_of(dimension)
    :variable(name) => arguments.get(name) else {
      @variables.push_unique(name)
      symbol(name)
    }
    :negate(_) => children[0]
    :reciprocal(_) => times_power(Map(), children[0], -1)
    :product(_) => {
      var product = Exponents()
      for child in children { product = times_power(product, child, 1) }
      product
    }
    :power(_, exponent) => @raise(children, exponent, spot)
    :sum(_) => @common(children, 0, spot, :matches_other_terms)
    :compare(_, _, right) => {
      rule: Rule = match (spot.source, right) {
        (some(:declaration(_)), :quantity(_, dimension)) => :declared(dimension)
        else => :sides_match
      }

      @require_at(spot, rule, children[0], children[1])
      Map()
    }
    :call(name, trees) => {
      helper = @statements.first_where(each => each.source == :helper(name))
        else return @call_builtin(name, trees, children, spot)

      if @unchecked.has(helper.source) { return @unknown() }
      if @uses_signatures { return @call_by_signature(name, helper, children, spot) }
      var passed = Map<Text, Exponents>()
      for at, parameter in helper.parameters { passed[parameter] = children[at] }
      @measure(helper.tree, Spot { source: none }, passed)
    }
  }
}

fn Checker.call_by_signature(
  edit self,
  name: Str,
  helper: Statement,
  children: [Exponents],
  spot: Spot,
) -> Exponents {
  signature = Checker { statements: @statements, uses_signatures: true }.signature(helper)
  for at, needed in signature.parameters {
    if needed == symbol("'{at}") { continue }
    @require_at(spot.child(at), :fits_helper(name), children[at], with_arguments(needed, children))
  }

  returned = @unknown()
  if signature.result is some(result) {
    @require_at(spot, :returned_by_helper(name), returned, with_arguments(result, children))
  }

  returned
}

fn with_arguments(general: Exponents, arguments: [Exponents]) -> Exponents {
  var product = Exponents()
  for name, exponent in general {
    factor = if name.strip_prefix("'")?.to_int() is some(at) { arguments[at] } else { symbol(name) }
    product = times_power(product, factor, exponent)
  }

  product
}

fn Checker.call_builtin(
  edit self,
  name: Str,
  trees: [Expression],
  children: [Exponents],
  spot: Spot,
) -> Exponents {
  matching = Rule.matches_other_arguments(name)
  pure = Rule.pure_argument(name)
  if list_functions.has(name) { return @common(children, 0, spot, matching) }
  if pure_functions.has(name) {
    for at, child in children { @require_at(spot.child(at), pure, child, Map()) }
    return Map()
  }

  match name {
    "abs" | "floor" | "ceil" => children[0]
    "sqrt" => times_power(Map(), children[0], inverse(2))
    "cbrt" => times_power(Map(), children[0], inverse(3))
    "pow" => @raise(children, trees[1], spot)
    "mod" => @common(children, 0, spot, matching)
    "if" => @common(children, 1, spot, matching)
    "sign" | "not" | "and" | "or" => Map()
    "atan2" => {
      _ = @common(children, 0, spot, matching)
      Map()
    }
    "round" => {
      if children.get(1) is some(digits) { @require_at(spot.child(1), pure, digits, Map()) }
      children[0]
    }

    // This is a helper that the test has left out.
    else => @unknown()
  }
}

fn Checker.raise(edit self, children: [Exponents], exponent: Expression, spot: Spot) -> Exponents {
  if constant(exponent) is some(n) { return times_power(Map(), children[0], n) }
  @require_at(spot.child(0), :pure_under_variable_exponent, children[0], Map())
  @require_at(spot.child(1), :pure_exponent, children[1], Map())
  Map()
}

// The one dimension that the children from `first` on must have.
fn Checker.common(
  edit self,
  children: [Exponents],
  first: Size,
  spot: Spot,
  rule: Rule,
) -> Exponents {
  if children.size == first + 1 { return children[first] }
  shared = @unknown()
  for at in first..children.size { @require_at(spot.child(at), rule, children[at], shared) }
  shared
}
