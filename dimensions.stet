// Works out the dimensions of a model's variables from the formulas that use them, and isolates the
// formulas that contradict one another.

pub module

import ./src/constant
import ./src/dimension
import ./src/expression
import ./src/fraction
import ./src/model

pub type Fraction = fraction.Fraction
pub type Dimension = dimension.Dimension
pub type Power = dimension.Power
pub type Expression = expression.Expression
pub type Relation = expression.Relation
pub type Model = model.Model
pub type Source = model.Source
pub type ModelError = model.ModelError
pub type Problem = model.Problem
pub type NumberError = constant.NumberError
