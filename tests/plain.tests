// A slow, plain checker, written from the spec's words and sharing none of the package's logic. It
// expands every call of a helper, and does its algebra modulo a large prime.

import dimensions { Dimension, Expression, Fraction, Place, Source }

const prime = 2_147_483_647

pub data Statement { source: Source, parameters: List<Text> = [], tree: Expression }

// An exponent for each symbol. A base's symbol starts with "~", so it sorts after every unknown.
pub type Exponents = Map<Text, Int>

fn inverse(n: Int) -> Int {
  var product = 1, square = n.floor_mod(prime)
  for bit in 0..31 {
    if (((prime - 2) >> bit) & 1) == 1 { product = product * square % prime }
    square = square * square % prime
  }

  product
}

fn residue(fraction: Fraction) -> Int {
  top = fraction.numerator.to_int() else panic("the samples' exponents are small")
  bottom = fraction.denominator.to_int() else panic("the samples' exponents are small")
  top.floor_mod(prime) * inverse(bottom) % prime
}

// Returns a * b^n.
fn times_power(a: Exponents, b: Exponents, n: Int) -> Exponents {
  var product = copy a
  for name, exponent in b {
    product[name] = ((a.get(name) else 0) + exponent * n).floor_mod(prime)
  }

  product.retain((_, exponent) => exponent != 0)
  product
}

pub fn symbol(name: Str) -> Exponents { Map.of_pairs([("{name}", 1)]) }

pub fn exponents_of(dimension: Dimension) -> Exponents {
  Map.of(dimension.powers, power => ("~{power.name}", residue(power.exponent)))
}

pub type Checker {
  statements: List<Statement>,

  // If there are any, the statements' other places require nothing.
  only: List<Place>,

  // Each solved symbol, with a product that has it to the first power and must be pure.
  solved: List<(Text, Exponents)> = [],
  unknown_count: Int = 0,
  pub is_solvable: Bool = true,
}

pub fn check(statements: [Statement], only: [Place] = []) -> Checker {
  var checker = Checker { statements, only }
  for statement in statements {
    var arguments = Map<Text, Exponents>()
    for name in statement.parameters { arguments[name] = checker.unknown() }
    _ = checker.measure(statement.tree, Spot { source: statement.source }, arguments)
  }

  checker
}

// Rewrites a product without any solved symbol.
pub fn Checker.simplify(self, product: Exponents) -> Exponents {
  var rest = copy product
  for (name, row) in @solved { rest = times_power(rest, row, -(rest.get(name) else 0)) }
  rest
}

// Requires two dimensions to be the same, and returns whether that says anything new.
pub fn Checker.equate(edit self, a: Exponents, b: Exponents) -> Bool {
  rest = @simplify(times_power(a, b, -1))
  first = rest.keys().min() else return false
  if first.starts_with("~") {
    @is_solvable = false
  } else {
    @solved.push((first, times_power(Map(), rest, inverse(rest[first]))))
  }

  true
}

fn Checker.unknown(edit self) -> Exponents {
  @unknown_count += 1
  symbol("#{@unknown_count}")
}

// Inside an expanded call there's no source, and everything is required.
data Spot { source: Source?, path: List<Size> = [] }

fn Spot.child(self, at: Size) -> Spot { Spot { ..self, path: @path + [at] } }

fn Checker.require_at(edit self, spot: Spot, a: Exponents, b: Exponents) {
  is_listed = @only.any(place => spot.source == place.source and spot.path == place.path)
  if is_listed or @only.is_empty() or spot.source is none { _ = @equate(a, b) }
}

fn Checker.measure(
  edit self,
  tree: Expression,
  spot: Spot,
  arguments: Map<Text, Exponents>,
) -> Exponents {
  var parts = List<Exponents>()
  for at in 0..tree.child_count() {
    parts.push(@measure(tree.child(at), spot.child(at), arguments))
  }

  match tree {
    :number(value) => if value.is_zero() { @unknown() } else { Map() }
    :quantity(_, dimension) => exponents_of(dimension)
    :variable(name) => arguments.get(name) else symbol(name)
    :negate(_) => parts[0]
    :reciprocal(_) => times_power(Map(), parts[0], -1)
    :product(_) => times_power(parts[0], parts[1], 1)
    :power(_, :number(exponent)) => times_power(Map(), parts[0], residue(exponent))
    :call("sqrt", _) => times_power(Map(), parts[0], inverse(2))
    :sum(_) | :call("max", _) => {
      common = @unknown()
      for at, each in parts { @require_at(spot.child(at), each, common) }
      common
    }
    :power(_, _) | :call("log", _) => {
      for at, each in parts { @require_at(spot.child(at), each, Map()) }
      Map()
    }
    :compare(_, _, _) => {
      @require_at(spot, parts[0], parts[1])
      Map()
    }
    :call(name, _) => {
      helper = @statements.first_where(each => each.source == :helper(name)) else return @unknown()
      var passed = Map<Text, Exponents>()
      for at, parameter in helper.parameters { passed[parameter] = parts[at] }
      @measure(helper.tree, Spot { source: none }, passed)
    }
  }
}
