// Walks a model's expression trees, and writes one linear equation for each thing that they
// require.

import ./builtins { Behavior, builtin }
import ./constant { constant_value }
import ./dimension { Dimension }
import ./expression { Expression }
import ./form { Form }
import ./fraction { Fraction }
import ./helpers { Scheme, callees_first }
import ./inputs { gives_value }
import ./model { Helper, Location, Model, ModelError, Problem, Source }
import ./vector { Vector, is_sparse }

// What's required of the expression at a place.
pub type Rule =
  | declared(Dimension)
  | matches_other_terms
  | sides_match
  | matches_other_arguments(Text)
  | pure_argument(Text)
  | pure_exponent
  | pure_under_variable_exponent
  | fits_helper(Text)
  | returned_by_helper(Text)

// The helper whose scheme a call is held to, if that's what the rule does.
internal fn Rule.called_helper(self) -> Str? {
  if self is :fits_helper(name) | :returned_by_helper(name) { name } else { none }
}

// Where an equation came from.
pub data Origin { location: Location, rule: Rule }

// Whether the equation holds a call of one of these helpers to its scheme.
pub fn Origin.is_call_of(self, helpers: Set<Text>) -> Bool {
  @rule.called_helper() is some(name) and helpers.has(name)
}

// The equations' indexes are the bases, then the variables, then unknowns for subexpressions.
// An equation's *position* is its number in the list, and the declarations' come first.
pub type System {
  pub readonly names: List<Text>,
  pub readonly base_count: Size,
  pub readonly equations: List<Vector> = [],
  pub readonly origins: List<Origin> = [],
  pub readonly schemes: Map<Text, Scheme> = Map(),

  // Each call of a helper, with the statement that makes it. A helper's own calls come before any
  // call of it.
  pub readonly calls: List<(Source, Text)> = [],

  // The helpers whose bodies, with the helpers that they call, require something of the model's
  // variables or contradict themselves.
  pub readonly binding_helpers: Set<Text> = Set(),

  // For each location that's scaled, the unknown that it's multiplied by, and its form before that.
  // These unknowns come just after the variables, so that they're the same at every call.
  pub readonly factor_indexes: Map<Location, Size> = Map(),
  pub readonly unscaled_forms: Map<Location, Form> = Map(),

  // The formulas that just give an input its value. They require nothing, but are walked like any
  // other, since a bad exponent in one is still an error.
  pub readonly value_formulas: Set<Source>,

  // The parameters of the helper whose body is being walked.
  parameter_indexes: Map<Text, Size> = Map(),
  base_indexes: Map<Text, Size>,
  variable_indexes: Map<Text, Size>,
  next_index: Size,
}
  claim @origins.size == @equations.size and every equation in @equations { is_sparse(equation) }
  claim every origin in @origins { not @value_formulas.has(origin.location.source) }

  // The bases are in order of name, and no two variables share one.
  claim @base_count <= @names.size
    and (every base in 0..@base_count {
      every earlier in 0..base { @names[earlier] < @names[base] }
    })
    and @names[@base_count..].all_distinct(name => name)

// The statement that an equation came from.
pub fn System.source_of(self, position: Size) -> Source { @origins[position].location.source }

// The expression at each `scaled` location is multiplied by an unknown of its own.
pub fn System.of_model(model: Model, scaled: [Location] = []) -> System fails ModelError {
  // An input's value says nothing about any dimension.
  claim if succeeds {
    every origin in result.origins { not model.gives_value_in(origin.location.source) }
  }

  variables = variables_to_leave_free_first(model)
  var system = System {
    names: model.bases + variables,
    base_count: model.bases.size,
    value_formulas: value_formulas(model),
    base_indexes: numbered(model.bases, 0),
    variable_indexes: numbered(variables, model.bases.size),
    next_index: model.bases.size + variables.size,
  }

  for location in scaled {
    system.factor_indexes[location] = system.next_index
    system.next_index += 1
  }

  for variable in model.declarations.keys().sorted() {
    location = Location { source: :declaration(variable) }
    dimension = model.declarations[variable]
    declared = system.dimension_form(dimension, location)
    system.equate(system.variable_form(variable), declared, location, :declared(dimension))
  }

  for name in callees_first(model) { system.add_helper(name, model.helpers[name]) }
  for label in labels_by_content(model) {
    _ = system.walk(model.formulas[label], Location { source: :formula(label) })
  }

  system
}

fn value_formulas(model: Model) -> Set<Source> {
  claim every source: Source { result.has(source) == model.gives_value_in(source) }

  var sources = Set<Source>()
  for label, formula in model.formulas {
    invariant every source: Source {
      sources.has(source)
        == (model.gives_value_in(source) and source is :formula(done) and not _rest.has(done))
    }

    if gives_value(formula) { sources.add(:formula(label)) }
  }

  sources
}

// The order of the equations decides which conflicts are listed. So it comes from what the formulas
// say, since a label may be no more than a line number.
fn labels_by_content(model: Model) -> List<Text> {
  model.formulas.map((label, formula) => (formula.sort_key(), label)).sorted().map(each => each.1)
}

// A user would rather declare an input than any other variable, and would rather not declare one
// that a formula `x = ...` works out.
fn variables_to_leave_free_first(model: Model) -> List<Text> {
  claim result.all_distinct(name => name)

  var variables = Set.of(model.declarations.keys()), inputs = Set<Text>(), outputs = Set<Text>()
  for _, formula in model.formulas {
    if formula is :compare(:equal, :variable(name), _) {
      if gives_value(formula) { inputs.add(name) } else { outputs.add(name) }
    }

    formula.each_subexpression(each => if each is :variable(name) { variables.add(name) })
  }

  for _, helper in model.helpers {
    helper.body.each_subexpression(each => {
      if each is :variable(name) and not helper.parameters.has(name) { variables.add(name) }
    })
  }

  variables.keys().sorted_by(name => (not inputs.has(name), outputs.has(name), name[..]))
}

fn numbered(names: [Text], first: Size) -> Map<Text, Size> {
  var indexes = Map<Text, Size>()
  for at, name in names { indexes[name] = first + at }
  indexes
}

// The body's equations stay in the system, since they may also say something about the model's
// variables, or contradict one another.
fn System.add_helper(edit self, name: Str, helper: Helper) {
  (first_equation, first_call) = (@equations.size, @calls.size)
  first_parameter = @next_index
  count = helper.parameters.size
  @parameter_indexes = numbered(helper.parameters, first_parameter)
  @next_index += count
  returned = @fresh_unknown()
  body = @walk_scaled(helper.body, Location { source: :helper(name) })
  @parameter_indexes.clear()
  equations = @equations[first_equation..] + [returned.equation_with(body)]
  @schemes[name] = Scheme.of_body(equations, first_parameter, count, @base_count)
  if @schemes[name].leaves_out_requirements
      or @calls[first_call..].any(((_, callee)) => @binding_helpers.has(callee)) {
    @binding_helpers.add(name)
  }
}

fn error_at(location: Location, take problem: Problem) -> ModelError {
  ModelError { source: location.source, problem }
}

// Returns the expression's dimension, and adds the equations that it needs in order to have one.
fn System.walk(edit self, expression: Expression, location: Location) -> Form fails ModelError {
  match expression {
    // Zero is the same in every unit, so it fits any dimension.
    :number(value) => if value.is_zero() { @fresh_unknown() } else { Form.pure() }
    :quantity(_, dimension) => @dimension_form(dimension, location)
    :variable(name) => @variable_form(name)
    :sum(_) => @walk_matching(expression, 0, location, :matches_other_terms)
    :negate(_) => @walk_child(expression, 0, location)
    :product(factors) => {
      var product = Form.pure()
      for at in 0..factors.size {
        product = product.times(@walk_child(expression, at, location))
      }

      product
    }
    :reciprocal(_) => @walk_child(expression, 0, location).pow(Fraction(-1))
    :power(_, _) => @walk_power(expression, location)
    :compare(_, _, _) => {
      left = @walk_child(expression, 0, location)
      right = @walk_child(expression, 1, location)
      @equate(left, right, location, :sides_match)
      Form.pure()
    }
    :call(name, _) if @schemes.has(name) => @walk_helper_call(name, expression, location)
    :call(name, arguments) => {
      function = builtin(name) else fail error_at(location, :unknown_function(name))
      if not function.accepts(arguments.size) {
        fail error_at(location, :wrong_argument_count(name))
      }

      @walk_builtin(name, function.behavior, expression, location)
    }
  }
}

fn System.walk_child(edit self, parent: Expression, at: Size, location: Location) -> Form {
  @walk_scaled(parent.child(at), location.child(at))
}

fn System.walk_scaled(edit self, expression: Expression, location: Location) -> Form {
  form = @walk(expression, location)
  factor = @factor_indexes.get(location) else return form
  @unscaled_forms[location] = form
  form.times(Form.of_index(factor))
}

// Requires one child to have the given dimension.
fn System.walk_as(
  edit self,
  needed: Form,
  parent: Expression,
  at: Size,
  location: Location,
  rule: Rule,
) {
  found = @walk_child(parent, at, location)
  @equate(found, needed, location.child(at), rule)
}

// Requires the children from `first` on to match. Each is compared with a new unknown, and not with
// its neighbor, so that one wrong term spoils one equation.
fn System.walk_matching(
  edit self,
  parent: Expression,
  first: Size,
  location: Location,
  rule: Rule,
) -> Form {
  if parent.child_count() == first + 1 { return @walk_child(parent, first, location) }
  common = @fresh_unknown()
  for at in first..parent.child_count() { @walk_as(common, parent, at, location, rule) }
  common
}

fn System.walk_power(edit self, power: Expression, location: Location) -> Form {
  constant = constant_value(power.child(1)) catch e { fail error_at(location, :bad_exponent(e)) }
  if constant is some(exponent) { return @walk_child(power, 0, location).pow(exponent) }
  @walk_as(Form.pure(), power, 0, location, :pure_under_variable_exponent)
  @walk_as(Form.pure(), power, 1, location, :pure_exponent)
  Form.pure()
}

fn System.walk_builtin(
  edit self,
  name: Str,
  behavior: Behavior,
  call: Expression,
  location: Location,
) -> Form {
  match behavior {
    :pure_numbers => {
      for at in 0..call.child_count() {
        @walk_as(Form.pure(), call, at, location, :pure_argument(name))
      }

      Form.pure()
    }
    :matching => @walk_matching(call, 0, location, :matches_other_arguments(name))
    :angle => {
      _ = @walk_matching(call, 0, location, :matches_other_arguments(name))
      Form.pure()
    }
    :logical => {
      for at in 0..call.child_count() { _ = @walk_child(call, at, location) }
      Form.pure()
    }
    :root(degree) => @walk_child(call, 0, location).pow(Fraction(1, degree))
    :power => @walk_power(call, location)
    :choice => {
      _ = @walk_child(call, 0, location)
      @walk_matching(call, 1, location, :matches_other_arguments(name))
    }
    :rounding => {
      if call.child_count() == 2 {
        @walk_as(Form.pure(), call, 1, location, :pure_argument(name))
      }

      @walk_child(call, 0, location)
    }
  }
}

fn System.walk_helper_call(edit self, name: Str, call: Expression, location: Location) -> Form {
  scheme = @schemes[name]
  if call.child_count() != scheme.parameters.size {
    fail error_at(location, :wrong_argument_count(name))
  }

  @calls.push((location.source, name))
  var arguments = List<Form>()
  for at, parameter in scheme.parameters {
    arguments.push(@walk_child(call, at, location))
    needed = parameter else continue
    fitting = scheme.apply(needed, arguments)
    @equate(arguments[at], fitting, location.child(at), :fits_helper(name))
  }

  // The result gets an equation of its own, so that a conflict which relies on it lists the call.
  returned = @fresh_unknown()
  if scheme.result is some(form) {
    given = scheme.apply(form, arguments)
    @equate(returned, given, location, :returned_by_helper(name))
  }

  returned
}

fn System.equate(edit self, left: Form, right: Form, location: Location, rule: Rule) {
  if @value_formulas.has(location.source) { return }
  @equations.push(left.equation_with(right))
  @origins.push(Origin { location, rule })
}

fn System.fresh_unknown(edit self) -> Form {
  @next_index += 1
  Form.of_index(@next_index - 1)
}

fn System.variable_form(self, name: Str) -> Form {
  Form.of_index(@parameter_indexes.get(name) else @variable_indexes[name])
}

fn System.dimension_form(self, dimension: Dimension, location: Location) -> Form {
  var form = Form.pure()
  for power in dimension.powers {
    index = @base_indexes.get(power.name) else fail error_at(location, :unknown_base(power.name))
    form = form.times(Form.of_index(index).pow(power.exponent))
  }

  form
}
