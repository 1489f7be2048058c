// Works out the dimensions of a model's variables from the formulas that use them, and isolates the
// formulas that contradict one another.

pub module

import ./src/dimension
import ./src/expression
import ./src/fraction

pub type Fraction = fraction.Fraction
pub type Dimension = dimension.Dimension
pub type Power = dimension.Power
pub type Expression = expression.Expression
pub type Relation = expression.Relation
