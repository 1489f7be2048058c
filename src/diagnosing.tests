import ./advice { Part }
import ./parser { parse_dimension }

fn model_with_slip() -> Model {
  var model = Model(["money", "time"])
  model.declare("bill", "money")
  model.declare("hours", "time")
  model.add_formula("x", "x = bill + hours")
  model.add_formula("y", "y = bill")
  model
}

fn is_accepted(source: Source, remedy: Remedy) -> Bool {
  works(model_with_slip(), Explanation { changes: [Change { source, remedy }] })
}

fn multiply(path: [Size], factor: Str) -> Remedy {
  :multiply([
    Part { path, expression: :variable("bill"), factor: parse_dimension(factor), mismatch: none },
  ])
}

test "the check refuses a wrong statement, dimension, part or factor" {
  expect is_accepted(:formula("x"), :multiply([]))
  expect not is_accepted(:formula("y"), :multiply([]))
  expect is_accepted(:declaration("bill"), :declare(parse_dimension("time")))
  expect not is_accepted(:declaration("bill"), :declare(parse_dimension("time^2")))
  expect not is_accepted(:declaration("bill"), :multiply([]))
  expect is_accepted(:formula("x"), multiply([1, 0], "time / money"))
  expect not is_accepted(:formula("x"), multiply([1, 1], "time / money"))
  expect not is_accepted(:formula("x"), multiply([1, 0], "time"))
}
