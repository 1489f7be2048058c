// What inference returns, and how it reads as text.

import ./constraints { Rule }
import ./dimension { Dimension, Power, product_text }
import ./expression { Expression }
import ./model { Source }

pub data Report {
  // Every variable that's declared or used, in order of name.
  variables: Map<Text, Verdict>,

  // Each helper that wasn't set aside, in order of name.
  signatures: Map<Text, Signature>,

  // A smallest set of variables whose declarations would settle all the others, once any conflicts
  // are mended. Each of them may be given any dimension.
  needs_declaration: List<Text>,

  // This is empty only if the model has no contradiction.
  conflicts: List<Conflict>,

  // The statements that some contradiction involves, whether or not it's among the conflicts, and
  // those that call such a helper. No dimension is drawn from them. Declarations, and helpers that
  // are taken as true, are never among them.
  set_aside: List<Source>,
}

// Returns none unless the variable has just one possible dimension.
pub fn Report.dimension_of(self, variable: Str) -> Dimension? {
  claim match @variables.get(variable) {
    some(:known(dimension)) => result == dimension
    else => result is none
  }

  if @variables.get(variable) is some(:known(dimension)) { dimension } else { none }
}

pub type Verdict =
  | known(Dimension)

  // It follows from variables that need a declaration, of which it may be one.
  | undetermined(GeneralDimension)

  // It rests on a statement that was set aside.
  | disputed

// A fixed dimension, times powers of the dimensions of variables that aren't known and, in a
// signature, of the helper's parameters. In text, those are written `dim(price)` and `'x`.
pub data GeneralDimension { parameters: List<Power>, variables: List<Power>, fixed: Dimension }

// The most general way to call a helper. A parameter that accepts anything stands for itself, and
// any other is given in terms of earlier ones. The result is none if it fits anything, as 0 does.
pub data Signature { parameters: List<GeneralDimension>, result: GeneralDimension? }

// Places that can't all be satisfied, though all but any one of them can.
pub data Conflict {
  places: List<Place>,

  // The helpers whose definitions those places rely on, directly or through other helpers.
  helpers: List<Text>,
}

pub data Place {
  source: Source,

  // The children to take from the top of the statement's tree, to reach the expression.
  path: List<Size>,
  expression: Expression,
  rule: Rule,

  // Whether the rest of the model points to this place. It's a hint about where to look first.
  is_suspect: Bool,
}

pub Report is Shown {
  fn text(self) -> Text {
    var lines = @variables.map((name, verdict) => "{name}: {verdict}")
    for name, signature in @signatures { lines.push("{name}{signature}") }
    if not @needs_declaration.is_empty() {
      lines.push("needs a declaration: {@needs_declaration.join(", ")}")
    }

    for conflict in @conflicts { lines.push("{conflict}") }
    if not @set_aside.is_empty() {
      lines.push("set aside: {@set_aside.map(source => "{source}").join(", ")}")
    }

    lines.join("\n")
  }
}

pub Verdict is Shown {
  fn text(self) -> Text {
    match self {
      :known(dimension) => "{dimension}"
      :undetermined(general) => "undetermined, {general}"
      :disputed => "disputed"
    }
  }
}

pub GeneralDimension is Shown {
  fn text(self) -> Text {
    parameters = @parameters.map(power => Power { ..power, name: "'{power.name}" })
    variables = @variables.map(power => Power { ..power, name: "dim({power.name})" })
    product_text(parameters + variables + @fixed.powers)
  }
}

pub Signature is Shown {
  fn text(self) -> Text {
    returned = @result.map(dimension => "{dimension}") else "any"
    "({@parameters.map(parameter => "{parameter}").join(", ")}) -> {returned}"
  }
}

pub Conflict is Shown {
  fn text(self) -> Text {
    var text = "these can't all hold:"
    for place in @places {
      text.add("\n  {if place.is_suspect { "*" } else { "-" }} {place}")
    }

    if not @helpers.is_empty() {
      text.add("\n  given the definition of {@helpers.join(", ")}")
    }

    text
  }
}

pub Place is Shown {
  fn text(self) -> Text {
    quoted = "`{@expression}`"
    requirement = match @rule {
      :declared(dimension) => "{quoted} is {dimension}"
      :matches_other_terms => "{quoted} must match the other terms of its sum"
      :sides_match => "the sides of {quoted} must match"
      :matches_other_arguments(function) => "{quoted} must match the other values in {function}"
      :pure_argument(function) => "{quoted} must be a pure number, for {function}"
      :fits_helper(helper) => "{quoted} must fit the signature of {helper}"
      :returned_by_helper(helper) => "{quoted} has the dimension that {helper} returns"
      :pure_exponent => "{quoted} must be a pure number, as it's an exponent"
      :pure_under_variable_exponent =>
        "{quoted} must be a pure number, as its exponent isn't a constant"
    }

    "{@source}: {requirement}"
  }
}
