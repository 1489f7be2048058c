// Works out the dimensions of a model's variables from the formulas that use them, and isolates the
// formulas that contradict one another.
//
//     var model = Model(["length", "time"])
//     model.declare("distance", "length")
//     model.declare("duration", "time")
//     model.add_formula("speed", "speed = distance / duration")
//     expect infer(model).dimension_of("speed") == parse_dimension("length / time")

pub module

import scan { ParseError }
import ./src/constant
import ./src/constraints
import ./src/diagnosing
import ./src/advice
import ./src/dimension
import ./src/expression
import ./src/fraction
import ./src/guarantees
import ./src/inference
import ./src/model
import ./src/parser
import ./src/report

// What goes in.
pub type Model = model.Model
pub type Expression = expression.Expression
pub type Relation = expression.Relation
pub type Dimension = dimension.Dimension
pub type Power = dimension.Power
pub type Fraction = fraction.Fraction

// What comes out.
pub type Report = report.Report
pub type Verdict = report.Verdict
pub type GeneralDimension = report.GeneralDimension
pub type Signature = report.Signature
pub type Conflict = report.Conflict
pub type Place = report.Place
pub type Source = model.Source
pub type Rule = constraints.Rule

// What a diagnosis has.
pub type Diagnosis = advice.Diagnosis
pub type Outcome = advice.Outcome
pub type Explanation = advice.Explanation
pub type Change = advice.Change
pub type Remedy = advice.Remedy
pub type Part = advice.Part
pub type Mismatch = advice.Mismatch

// What a call fails with.
pub type ModelError = model.ModelError
pub type Problem = model.Problem
pub type NumberError = constant.NumberError

// Works out all that the model says about dimensions. A contradiction isn't a failure, and is
// listed in the report. This fails only for a statement that has no meaning, such as a call of a
// function that doesn't exist.
pub fn infer(statements: Model) -> Report fails ModelError {
  claim if constraints.System.of_model(statements) returns system {
    succeeds and guarantees.is_right(system, result)
  }

  claim if succeeds { guarantees.lists_no_value(statements, result) }

  inference.infer(statements)
}

// Finds the fewest statements that explain the model's contradictions, up to `most_statements` of
// them, and says how to change each and which dimensions are likely. It fails just as `infer` does.
pub fn diagnose(statements: Model, most_statements: Size = 3) -> Diagnosis fails ModelError {
  diagnosing.diagnose(statements, most_statements)
}

// Reads a formula, such as `energy = mass * speed^2 / 2`, as a tree.
pub fn parse_expression(text: Str) -> Expression fails ParseError { parser.parse_expression(text) }

// Reads a dimension, such as `money / time^(1/2)`, or `1` for a pure number.
pub fn parse_dimension(text: Str) -> Dimension fails ParseError { parser.parse_dimension(text) }
