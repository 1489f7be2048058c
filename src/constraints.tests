import ./fixtures { sparse }

fn system_of(formula: Str) -> System {
  var model = Model(["length"])
  model.add_formula("f", formula)
  System.of_model(model)
}

// The indexes are length, x, y, and then the sum's own unknown.
test "each term of a sum gives one equation, which knows its place" {
  system = system_of("y = x^(1/2) - 3 [length]")
  expect system.equations == [sparse([0, 1, 0, -2]), sparse([1, 0, 0, -1]), sparse([0, 0, 1, -1])]
  expect system.origins.map(origin => origin.location.path) == [[1, 0], [1, 1], []]
}

test "a logarithm needs a pure argument" {
  expect system_of("log(x / y)").equations == [sparse([0, 1, -1])]
}

test "the variables that formulas work out are numbered last" {
  expect system_of("a = c * b").names == ["length", "b", "c", "a"]
}

test "a formula with no meaning is refused" {
  expect system_of("y = lgo(x)") fails ModelError { problem: :unknown_function("lgo"), .. }
  expect system_of("y = 2 [lenght]") fails ModelError { problem: :unknown_base("lenght"), .. }
  expect system_of("y = x^(1/0)") fails ModelError { problem: :bad_exponent(:division_by_zero), .. }
  expect system_of(
    each("sqrt()", "sqrt(a, b)", "max()", "if(a, b)", "pow(a)", "round(a, b, c)")
  ) fails ModelError { problem: :wrong_argument_count(_), .. }
}
