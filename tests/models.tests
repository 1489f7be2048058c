// Short ways to write a model in a test, and to read its report.

import dimensions { Model, Place, Report, infer }

// A line is a declaration such as `x: length`, a helper such as `f(a, b) := a * b`, or else a
// formula, which is its own label.
pub fn model_of(lines: [Str]) -> Model {
  var model = Model(["item", "length", "mass", "money", "time"])
  for line in lines {
    if line.cut_text(" := ") is (head, some(body)) {
      (name, rest) = head.trim_suffix(")").cut('(')
      parameters =
        (rest else "").split(',').map(word => "{word.trim()}").filter(word => not word.is_empty())
      model.add_helper(name, parameters.map(word => word[..]), body)
    } else if line.cut(':') is (variable, some(dimension)) {
      model.declare(variable, dimension)
    } else {
      model.add_formula(line, line)
    }
  }

  model
}

pub fn report_of(lines: [Str]) -> Report { infer(model_of(lines)) }

pub fn verdict_of(variable: Str, lines: [Str]) -> Text { "{report_of(lines).variables[variable]}" }

// The error that the model is refused with, or "accepted".
pub fn refusal(lines: [Str]) -> Text {
  _ = report_of(lines) catch e { return "{e}" }
  "accepted"
}

// The expressions at each conflict's suspects.
pub fn suspects(report: Report) -> List<List<Text>> {
  suspects_as(report, place => "{place.expression}")
}

pub fn suspects_with_sources(report: Report) -> List<List<Text>> {
  suspects_as(report, place => "{place.expression} in {place.source}")
}

fn suspects_as(report: Report, describe: fn(Place) -> Text) -> List<List<Text>> {
  report.conflicts.map(conflict => conflict.places.filter(place => place.is_suspect).map(describe))
}
