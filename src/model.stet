// What the user has said: base dimensions, declarations, formulas and helper functions.

import scan { ParseError }
import ./constant { NumberError }
import ./dimension { Dimension }
import ./expression { Expression }
import ./fraction { Fraction }
import ./inputs { gives_value }
import ./parser { parse_body, parse_dimension, parse_expression }

// One statement of a model: a declaration by its variable, a formula by its label, or a helper by
// its name.
pub type Source = declaration(Text) | formula(Text) | helper(Text)

pub Source is Shown {
  fn text(self) -> Text {
    match self {
      :declaration(variable) => "declaration of {variable}"
      :formula(label) => "formula {label}"
      :helper(name) => "helper {name}"
    }
  }
}

// Where an expression is in a model. The path leads from the top of the statement's tree.
pub data Location { source: Source, path: List<Size> = [] }

pub fn Location.child(self, at: Size) -> Location { Location { ..self, path: @path + [at] } }

// A statement that has no meaning. One whose dimensions don't fit is a Conflict instead.
pub data ModelError { source: Source, problem: Problem }

pub type Problem =
  | syntax(ParseError)
  | name_taken
  | unknown_base(Text)
  | unknown_function(Text)
  | wrong_argument_count(Text)
  | bad_exponent(NumberError)
  | repeated_parameter(Text)
  | recursive

pub ModelError is Shown {
  fn text(self) -> Text {
    reason = match @problem {
      :syntax(error) => "{error}"
      :name_taken => "there's already a different one"
      :unknown_base(name) => "{name} isn't one of the model's base dimensions"
      :unknown_function(name) => "there's no function called {name}"
      :wrong_argument_count(name) => "{name} is given the wrong number of arguments"
      :bad_exponent(error) => "{error}"
      :repeated_parameter(name) => "it has two parameters called {name}"
      :recursive => "it calls itself, directly or through other helpers"
    }

    "{@source}: {reason}"
  }
}

// Every statement has a name of its own. Inference sorts the statements, so the order in which they
// were added makes no difference.
pub type Model {
  internal readonly bases: List<Text>,
  internal declarations: Map<Text, Dimension> = Map(),
  internal formulas: Map<Text, Expression> = Map(),
  internal helpers: Map<Text, Helper> = Map(),
}
  claim every at, base in @bases {
    every earlier in 0..at { @bases[earlier] < base }
  }

internal data Helper { parameters: List<Text>, body: Expression }

// Starts a model over the given base dimensions, such as length or money.
pub fn Model.new(bases: [Str]) -> Model {
  var names = bases.map(base => "{base}").sorted()
  names.dedup()
  Model { bases: names }
}

// Declares a variable's dimension, written as in `money / time`, or `1` for a pure number.
pub fn Model.declare(edit self, variable: Str, dimension: Str) fails ModelError {
  parsed = parse_dimension(dimension) catch e { fail syntax_error(:declaration(variable), e) }
  @declare_dimension(variable, parsed)
}

pub fn Model.declare_dimension(edit self, variable: Str, take dimension: Dimension)
    fails ModelError {
  add_named(edit @declarations, variable, dimension, :declaration(variable))
}

// Adds a formula such as `speed = distance / duration`. Reports call it by its label.
pub fn Model.add_formula(edit self, label: Str, formula: Str) fails ModelError {
  parsed = parse_expression(formula) catch e { fail syntax_error(:formula(label), e) }
  @add_formula_tree(label, parsed)
}

pub fn Model.add_formula_tree(edit self, label: Str, take formula: Expression) fails ModelError {
  add_named(edit @formulas, label, formula, :formula(label))
}

// Adds a function that formulas and other helpers can call, each at its own dimensions. A name in
// the body that isn't a parameter is one of the model's variables.
pub fn Model.add_helper(edit self, name: Str, parameters: [Str], body: Str) fails ModelError {
  parsed = parse_body(body) catch e { fail syntax_error(:helper(name), e) }
  @add_helper_tree(name, parameters, parsed)
}

pub fn Model.add_helper_tree(edit self, name: Str, parameters: [Str], take body: Expression)
    fails ModelError {
  var names = List<Text>()
  for parameter in parameters {
    if names.has(parameter) {
      fail ModelError { source: :helper(name), problem: :repeated_parameter(parameter) }
    }

    names.push(parameter)
  }

  add_named(edit @helpers, name, Helper { parameters: names, body }, :helper(name))
}

// Takes a statement out, to replace it or to see what the model says without it. Returns whether it
// was there.
pub fn Model.remove(edit self, source: Source) -> Bool {
  match source {
    :declaration(variable) => @declarations.swap_remove(variable) is not none
    :formula(label) => @formulas.swap_remove(label) is not none
    :helper(name) => @helpers.swap_remove(name) is not none
  }
}

// Every statement, in order of its printed name.
internal fn Model.sources(self) -> List<Source> {
  sources = @declarations.map((variable, _) => Source.declaration(variable))
    + @formulas.map((label, _) => Source.formula(label))
    + @helpers.map((name, _) => Source.helper(name))

  sources.sorted_by(source => "{source}")
}

// A helper's tree is its body, and a declaration's is just its variable. Only the expression is
// copied, and not the whole tree.
internal fn Model.expression_at(self, location: Location) -> Expression {
  match location.source {
    :declaration(variable) => :variable(variable)
    :formula(label) => @formulas[label].subexpression_at(location.path)
    :helper(name) => @helpers[name].body.subexpression_at(location.path)
  }
}

// Whether the statement is a formula that just gives an input its value.
internal spec fn Model.gives_value_in(self, source: Source) -> Bool {
  source is :formula(label) and @formulas.get(label) is some(formula) and gives_value(formula)
}

// The model with some of its statements left out. A helper can still be called, but its body is 0,
// which takes and gives any dimensions.
internal fn Model.without(self, left_out: [Source]) -> Model {
  var rest = copy self
  for source in left_out {
    match source {
      :helper(name) => rest.helpers[name].body = :number(Fraction(0))
      :declaration(_) | :formula(_) => _ = rest.remove(source)
    }
  }

  rest
}

// The model with a declaration changed.
internal fn Model.redeclared(self, variable: Str, dimension: Dimension) -> Model {
  var changed = copy self
  changed.declarations[variable] = dimension
  changed
}

// The model with one part of a formula or helper multiplied by a number of the given dimension.
internal fn Model.multiplied(self, source: Source, path: [Size], factor: Dimension) -> Model {
  var changed = copy self
  match source {
    :declaration(_) => panic("a declaration has no parts")
    :formula(label) => multiply_at(edit changed.formulas[label], path, factor)
    :helper(name) => multiply_at(edit changed.helpers[name].body, path, factor)
  }

  changed
}

// Multiplies whatever is at the end of this path by a number of the given dimension.
fn multiply_at(edit tree: Expression, path: [Size], factor: Dimension) {
  [at, ..] = path else {
    tree = :product([:quantity(Fraction(1), copy factor), tree])
    return
  }

  match edit tree {
    :number(_) | :quantity(_, _) | :variable(_) => panic("a leaf has no children")
    :negate(inner) | :reciprocal(inner) => multiply_at(edit inner, path[1..], factor)
    :power(left, right) | :compare(_, left, right) => if at == 0 {
      multiply_at(edit left, path[1..], factor)
    } else {
      multiply_at(edit right, path[1..], factor)
    }
    :sum(children) | :product(children) | :call(_, children) =>
      multiply_at(edit children[at], path[1..], factor)
  }
}

// Replacing a statement would let the order decide which one counts. Repeating one is harmless.
fn add_named<T: Equal + Owned>(
  edit statements: Map<Text, T>,
  name: Str,
  take statement: T,
  source: Source,
) fails ModelError {
  if statements.get(name) is some(earlier) and earlier != statement {
    fail ModelError { source, problem: :name_taken }
  }

  statements[name] = statement
}

fn syntax_error(source: Source, error: ParseError) -> ModelError {
  ModelError { source, problem: :syntax(error) }
}
