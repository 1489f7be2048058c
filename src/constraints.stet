// A model as linear equations, one for each thing that it requires.

part walk

import ./asking { variables_to_leave_free_first }
import ./builtins { Behavior, builtin }
import ./constant { constant_value }
import ./dimension { Dimension }
import ./expression { Expression }
import ./form { Form }
import ./fraction { Fraction }
import ./helpers { Scheme, callees_first }
import ./inputs { gives_value }
import ./model { Helper, Location, Model, ModelError, Problem, Source }
import ./scaling { Scaling }
import ./vector { Vector, is_sparse }

// What's required of the expression at a place.
pub type Rule =
  | declared(Dimension)
  | matches_other_terms
  | sides_match
  | matches_other_arguments(Text)
  | pure_argument(Text)
  | pure_exponent
  | pure_under_variable_exponent
  | fits_helper(Text)
  | returned_by_helper(Text)

// The helper whose scheme a call is held to, if that's what the rule does.
internal fn Rule.called_helper(self) -> Str? {
  if self is :fits_helper(name) | :returned_by_helper(name) { name } else { none }
}

// Where an equation came from.
pub data Origin { location: Location, rule: Rule }

// Whether the equation holds a call of one of these helpers to its scheme.
pub fn Origin.is_call_of(self, helpers: Set<Text>) -> Bool {
  @rule.called_helper() is some(name) and helpers.has(name)
}

// The equations' indexes are the bases, then the variables, then unknowns for subexpressions.
// An equation's *position* is its number in the list, and the declarations' come first.
pub type System {
  pub readonly names: List<Text>,
  pub readonly base_count: Size,
  pub readonly equations: List<Vector> = [],
  pub readonly origins: List<Origin> = [],
  pub readonly schemes: Map<Text, Scheme> = Map(),

  // Each call of a helper, with the statement that makes it. A helper's own calls come before any
  // call of it.
  pub readonly calls: List<(Source, Text)> = [],

  // The helpers whose bodies, with the helpers that they call, require something of the model's
  // variables or contradict themselves.
  pub readonly binding_helpers: Set<Text> = Set(),
}
  claim @origins.size == @equations.size and every equation in @equations { is_sparse(equation) }

  // The bases are in order of name, and no two variables share one.
  claim @base_count <= @names.size
    and (every base in 0..@base_count {
      every earlier in 0..base { @names[earlier] < @names[base] }
    })
    and @names[@base_count..].all_distinct(name => name)

pub fn System.of_model(model: Model) -> System fails ModelError {
  // An input's value says nothing about any dimension.
  claim if succeeds {
    every origin in result.origins { not model.gives_value_in(origin.location.source) }
  }

  walk_model(model, []).system
}

// The model's system, with the expression at each location multiplied by an unknown of its own.
pub fn scaled_system(model: Model, locations: [Location]) -> (System, Scaling) fails ModelError {
  walk = walk_model(model, locations)
  (walk.system, walk.scaling)
}

// The statement that an equation came from.
pub fn System.source_of(self, position: Size) -> Source { @origins[position].location.source }

fn System.add(edit self, take equation: Vector, take origin: Origin) {
  proved require is_sparse(equation)
  claim @origins == old @origins + [old origin]

  @equations.push(equation)
  @origins.push(origin)
}
