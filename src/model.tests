import ./inference { infer }

test "a name can't be given two meanings, though a statement can be repeated" {
  var model = Model(["length", "time"])
  model.declare("x", "length")
  model.declare("x", "length^2 / length")
  model.add_formula("f", "y = x")
  model.add_formula("f", "y=(x)")
  before = model
  expect model.declare("x", "time") fails ModelError { problem: :name_taken, .. }
  expect model.add_formula("f", "y = 2 * x") fails ModelError { problem: :name_taken, .. }
  expect model == before
}

test "a syntax error names its statement" {
  var model = Model([]), message = ""
  model.add_formula("speed", "v = d /") catch e { message = "{e}" }
  expect message == "formula speed: expected a number, a name or a (, on line 1, column 8"
  expect model.declare("x", "2") fails ModelError { source: :declaration("x"), .. }
}

test "a statement that's removed leaves no trace, and frees its name" {
  var model = Model(["length"])
  model.declare("x", "length")
  model.add_formula("x", "y = x")
  model.add_helper("x", ["a"], "a")
  expect model.remove(:declaration("x")) and not model.remove(:declaration("x"))
  expect model.remove(:formula("x")) and model.remove(:helper("x"))
  expect model == Model(["length"])
  model.declare("x", "length^2")
}

test "the order of the bases doesn't matter, and nor does repeating one" {
  expect Model(["time", "length", "time"]) == Model(["length", "time"])
}

fn model_with_helper(name: Str) -> Model {
  var model = Model(["money", "time"])
  model.declare("hours", "time")
  model.declare("bill", "money")
  model.add_helper(name, ["p"], "p + bill + hours")
  model.add_helper("outer", ["p"], "{name}(p) * exp(p)")
  model.add_formula("call", "bill = {name}(hours)")
  model
}

test "the statements are listed in order of their printed names" {
  expect model_with_helper("total").sources() == [
    :declaration("bill"),
    :declaration("hours"),
    :formula("call"),
    :helper("outer"),
    :helper("total"),
  ]
}

test "a helper that's left out takes and gives anything, even with a built-in function's name" {
  name = each("total", "log")
  report = infer(model_with_helper(name).without([:helper(name)]))
  expect report.conflicts.is_empty()
  expect "{report.signatures[name]}" == "('p) -> any"
  expect "{report.signatures["outer"]}" == "(1) -> any"
}

test "a mistake in an argument of a helper that's left out still counts" {
  var model = model_with_helper("total")
  model.add_formula("slip", "total(bill + hours)")
  expect infer(model.without([:helper("total")])).conflicts.size == 1
  expect infer(model.without([:helper("total"), :formula("slip")])).conflicts.is_empty()
  expect infer(model.without([:helper("total"), :declaration("hours")])).conflicts.is_empty()
}
