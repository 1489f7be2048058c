// Short ways to add a formula and to read a diagnosis, for the scripts and the tests alike.

import dimensions { Diagnosis, Model }

// The formula's label is the variable on its left.
pub fn add_assignment(edit model: Model, formula: Str) {
  model.add_formula(formula.cut(' ').0, formula)
}

// The statements of each listed explanation.
pub fn listed(diagnosis: Diagnosis) -> List<Text> {
  diagnosis.explanations.map(each => each.sources().map(source => "{source}").join(", "))
}
