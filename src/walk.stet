// Walks a model's expression trees, and writes one linear equation for each thing that they
// require.

part of constraints

// A system that's being written, and what's needed only until it's finished.
type Walk {
  system: System,
  scaling: Scaling,

  // The formulas that just give an input its value. They require nothing, but are walked like any
  // other, since a bad exponent in one is still an error.
  value_formulas: Set<Source>,

  // The parameters of the helper whose body is being walked.
  parameter_indexes: Map<Text, Size> = Map(),
  base_indexes: Map<Text, Size>,
  variable_indexes: Map<Text, Size>,
  next_index: Size,
}
  claim every origin in @system.origins { not @value_formulas.has(origin.location.source) }

fn walk_model(model: Model, scaled: [Location]) -> Walk fails ModelError {
  claim if succeeds {
    every origin in result.system.origins { not model.gives_value_in(origin.location.source) }
  }

  variables = variables_to_leave_free_first(model)
  name_count = model.bases.size + variables.size
  var walk = Walk {
    system: System { names: model.bases + variables, base_count: model.bases.size },

    // The factors come just after the variables, so that they're the same at every call.
    scaling: Scaling(scaled, name_count),
    value_formulas: value_formulas(model),
    base_indexes: numbered(model.bases, 0),
    variable_indexes: numbered(variables, model.bases.size),
    next_index: name_count + scaled.size,
  }

  for variable in model.declarations.keys().sorted() {
    location = Location { source: :declaration(variable) }
    dimension = model.declarations[variable]
    declared = walk.dimension_form(dimension, location)
    walk.equate(walk.variable_form(variable), declared, location, :declared(dimension))
  }

  for name in callees_first(model) { walk.add_helper(name, model.helpers[name]) }
  for label in labels_by_content(model) {
    _ = walk.form_of(model.formulas[label], Location { source: :formula(label) })
  }

  walk
}

fn value_formulas(model: Model) -> Set<Source> {
  claim every source: Source { result.has(source) == model.gives_value_in(source) }

  var sources = Set<Source>()
  for label, formula in model.formulas {
    invariant every source: Source {
      sources.has(source)
        == (model.gives_value_in(source) and source is :formula(done) and not _rest.has(done))
    }

    if gives_value(formula) { sources.add(:formula(label)) }
  }

  sources
}

// The order of the equations decides which conflicts are listed. So it comes from what the formulas
// say, since a label may be no more than a line number.
fn labels_by_content(model: Model) -> List<Text> {
  model.formulas.map((label, formula) => (formula.sort_key(), label)).sorted().map(each => each.1)
}

fn numbered(names: [Text], first: Size) -> Map<Text, Size> {
  var indexes = Map<Text, Size>()
  for at, name in names { indexes[name] = first + at }
  indexes
}

// The body's equations stay in the system, since they may also say something about the model's
// variables, or contradict one another.
fn Walk.add_helper(edit self, name: Str, helper: Helper) {
  (first_equation, first_call) = (@system.equations.size, @system.calls.size)
  first_parameter = @next_index
  count = helper.parameters.size
  @parameter_indexes = numbered(helper.parameters, first_parameter)
  @next_index += count
  returned = @fresh_unknown()
  body = @scaled_form(helper.body, Location { source: :helper(name) })
  @parameter_indexes.clear()
  equations = @system.equations[first_equation..] + [returned.equation_with(body)]
  @system.schemes[name] = Scheme.of_body(equations, first_parameter, count, @system.base_count)
  if @system.schemes[name].leaves_out_requirements
      or @system.calls[first_call..].any(((_, callee)) => @system.binding_helpers.has(callee)) {
    @system.binding_helpers.add(name)
  }
}

// Returns the expression's dimension, and adds the equations that it needs in order to have one.
fn Walk.form_of(edit self, expression: Expression, location: Location) -> Form fails ModelError {
  match expression {
    // Zero is the same in every unit, so it fits any dimension.
    :number(value) => if value.is_zero() { @fresh_unknown() } else { Form.pure() }
    :quantity(_, dimension) => @dimension_form(dimension, location)
    :variable(name) => @variable_form(name)
    :sum(_) => @matching_form(expression, 0, location, :matches_other_terms)
    :negate(_) => @child_form(expression, 0, location)
    :product(factors) => {
      var product = Form.pure()
      for at in 0..factors.size {
        product = product.times(@child_form(expression, at, location))
      }

      product
    }
    :reciprocal(_) => @child_form(expression, 0, location).pow(Fraction(-1))
    :power(_, _) => @power_form(expression, location)
    :compare(_, _, _) => {
      left = @child_form(expression, 0, location)
      right = @child_form(expression, 1, location)
      @equate(left, right, location, :sides_match)
      Form.pure()
    }
    :call(name, _) if @system.schemes.has(name) => @helper_call_form(name, expression, location)
    :call(name, arguments) => {
      function = builtin(name) else fail error_at(location, :unknown_function(name))
      if not function.accepts(arguments.size) {
        fail error_at(location, :wrong_argument_count(name))
      }

      @builtin_form(name, function.behavior, expression, location)
    }
  }
}

fn Walk.child_form(edit self, parent: Expression, at: Size, location: Location) -> Form {
  @scaled_form(parent.child(at), location.child(at))
}

fn Walk.scaled_form(edit self, expression: Expression, location: Location) -> Form {
  form = @form_of(expression, location)
  @scaling.apply(location, form)
}

// Requires one child to have the given dimension.
fn Walk.require_child(
  edit self,
  needed: Form,
  parent: Expression,
  at: Size,
  location: Location,
  rule: Rule,
) {
  found = @child_form(parent, at, location)
  @equate(found, needed, location.child(at), rule)
}

// Requires the children from `first` on to match. Each is compared with a new unknown, and not with
// its neighbor, so that one wrong term spoils one equation.
fn Walk.matching_form(
  edit self,
  parent: Expression,
  first: Size,
  location: Location,
  rule: Rule,
) -> Form {
  if parent.child_count() == first + 1 { return @child_form(parent, first, location) }
  common = @fresh_unknown()
  for at in first..parent.child_count() { @require_child(common, parent, at, location, rule) }
  common
}

fn Walk.power_form(edit self, power: Expression, location: Location) -> Form {
  constant = constant_value(power.child(1)) catch e { fail error_at(location, :bad_exponent(e)) }
  if constant is some(exponent) { return @child_form(power, 0, location).pow(exponent) }
  @require_child(Form.pure(), power, 0, location, :pure_under_variable_exponent)
  @require_child(Form.pure(), power, 1, location, :pure_exponent)
  Form.pure()
}

fn Walk.builtin_form(
  edit self,
  name: Str,
  behavior: Behavior,
  call: Expression,
  location: Location,
) -> Form {
  match behavior {
    :pure_numbers => {
      for at in 0..call.child_count() {
        @require_child(Form.pure(), call, at, location, :pure_argument(name))
      }

      Form.pure()
    }
    :matching => @matching_form(call, 0, location, :matches_other_arguments(name))
    :angle => {
      _ = @matching_form(call, 0, location, :matches_other_arguments(name))
      Form.pure()
    }
    :logical => {
      for at in 0..call.child_count() { _ = @child_form(call, at, location) }
      Form.pure()
    }
    :root(degree) => @child_form(call, 0, location).pow(Fraction(1, degree))
    :power => @power_form(call, location)
    :choice => {
      _ = @child_form(call, 0, location)
      @matching_form(call, 1, location, :matches_other_arguments(name))
    }
    :rounding => {
      if call.child_count() == 2 {
        @require_child(Form.pure(), call, 1, location, :pure_argument(name))
      }

      @child_form(call, 0, location)
    }
  }
}

fn Walk.helper_call_form(edit self, name: Str, call: Expression, location: Location) -> Form {
  scheme = @system.schemes[name]
  if call.child_count() != scheme.parameters.size {
    fail error_at(location, :wrong_argument_count(name))
  }

  @system.calls.push((location.source, name))
  var arguments = List<Form>()
  for at, parameter in scheme.parameters {
    arguments.push(@child_form(call, at, location))
    needed = parameter else continue
    fitting = scheme.apply(needed, arguments)
    @equate(arguments[at], fitting, location.child(at), :fits_helper(name))
  }

  // The result gets an equation of its own, so that a conflict which relies on it lists the call.
  returned = @fresh_unknown()
  if scheme.result is some(form) {
    given = scheme.apply(form, arguments)
    @equate(returned, given, location, :returned_by_helper(name))
  }

  returned
}

fn Walk.equate(edit self, left: Form, right: Form, location: Location, rule: Rule) {
  if @value_formulas.has(location.source) { return }
  @system.add(left.equation_with(right), Origin { location, rule })
}

fn Walk.fresh_unknown(edit self) -> Form {
  @next_index += 1
  Form.of_index(@next_index - 1)
}

fn Walk.variable_form(self, name: Str) -> Form {
  Form.of_index(@parameter_indexes.get(name) else @variable_indexes[name])
}

fn Walk.dimension_form(self, dimension: Dimension, location: Location) -> Form {
  var form = Form.pure()
  for power in dimension.powers {
    index = @base_indexes.get(power.name) else fail error_at(location, :unknown_base(power.name))
    form = form.times(Form.of_index(index).pow(power.exponent))
  }

  form
}

fn error_at(location: Location, take problem: Problem) -> ModelError {
  ModelError { source: location.source, problem }
}
