// Multiplies some of a model's expressions by unknown factors as it's walked, so that a diagnosis
// can solve for those.

import ./form { Form }
import ./model { Location }

// For each location that's scaled, the unknown that it's multiplied by, and its form before that.
pub type Scaling {
  pub readonly factor_indexes: Map<Location, Size> = Map(),
  pub readonly unscaled_forms: Map<Location, Form> = Map(),
}

pub fn Scaling.new(locations: [Location], first_index: Size) -> Scaling {
  var scaling = Scaling {}
  for at, location in locations { scaling.factor_indexes[location] = first_index + at }
  scaling
}

// Returns the form of the expression at this location, times its factor if it has one.
pub fn Scaling.apply(edit self, location: Location, take form: Form) -> Form {
  factor = @factor_indexes.get(location) else return form
  @unscaled_forms[location] = form
  form.times(Form.of_index(factor))
}
