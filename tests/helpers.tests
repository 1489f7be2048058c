import dimensions { ModelError, infer, parse_dimension }
import /test/support/shorthand { add_assignment }
import ./models { model_of, report_of, verdict_of }

test "each call of a helper has its own dimensions" {
  report = report_of([
    "a: length",
    "t: time",
    "square(a) := a * a",
    "norm(p, q) := sqrt(square(p) + square(q))",
    "x = square(a)",
    "square(y) = t",
    "z = norm(w, t)",
  ])

  expect report.dimension_of("x") == parse_dimension("length^2")
  expect report.dimension_of("y") == parse_dimension("time^(1/2)")
  expect report.dimension_of("z") == parse_dimension("time")
  expect report.dimension_of("w") == parse_dimension("time")
  expect report.variables.keys() == ["a", "t", "w", "x", "y", "z"] and report.conflicts.is_empty()
}

test "a variable in a helper's body is the same in every call" {
  weight = "weight(m) := m * g"
  lines = ["m: mass", "f: mass * length / time^2", weight, "f = weight(m)", "x = weight(1)"]
  expect verdict_of("g", lines) == "length / time^2" and verdict_of("x", lines) == "length / time^2"
  expect report_of(["m: mass", weight, "weight(m) = m", "weight(1) = m"]).conflicts.size == 1
}

test "a parameter doesn't capture a variable of the helper that it's passed to" {
  lines = ["g: length", "t: time", "inner(a) := a * g", "outer(g) := inner(g)", "x = outer(t)"]
  expect verdict_of("x", lines) == "length * time"
}

test "a helper that's never called still constrains the model's variables" {
  expect verdict_of("h", ["g: length", "f(a) := a * (g + h)"]) == "length"
}

test "a helper takes the place of a built-in function" {
  expect verdict_of("x", ["a: length", "log(n) := n * n", "x = log(a)"]) == "length^2"
}

test "removing a helper brings back the built-in function, if there is one" {
  var model = model_of(["bill: money", "sqrt(p) := p * p", "twice(p) := 2 * p"]), message = ""
  add_assignment(edit model, "x = twice(sqrt(bill))")
  expect infer(model).dimension_of("x") == parse_dimension("money^2")
  expect model.remove(:helper("sqrt"))
  expect infer(model).dimension_of("x") == parse_dimension("money^(1/2)")
  expect model.remove(:helper("twice"))
  _ = infer(model) catch e { message = "{e}" }
  expect message == "formula x: there's no function called twice"
}

test "a bad call is a conflict that names the helpers behind it, and spares other calls" {
  report = report_of([
    "a: length",
    "t: time",
    "add(p, q) := p + q",
    "twice(p, q) := 2 * add(p, q)",
    "x = twice(a, t)",
    "y = twice(a, a)",
  ])

  expect "{report.conflicts[0]}" == """
    these can't all hold:
      - declaration of a: `a` is length
      - declaration of t: `t` is time
      * formula x = twice(a, t): `t` must fit the signature of twice
      given the definition of add, twice
    """

  expect report.variables["x"] == :disputed
    and report.dimension_of("y") == parse_dimension("length")
}

test "nothing is drawn from a contradictory helper, or from its callers" {
  body = each("p + a + t", "p + 1 [length] + 1 [time]")
  report = report_of(["a: length", "t: time", "f(p) := {body}", "g(p) := f(p)", "x = g(y)"])
  expect report.conflicts.size == 1 and report.conflicts[0].places.last()?.source == :helper("f")
  expect report.variables["x"] == :disputed and report.variables["y"] == :disputed
  expect report.set_aside == [:formula("x = g(y)"), :helper("f"), :helper("g")]
}

test "a helper with no meaning is refused" {
  expect report_of(["f(a, a) := a"]) fails ModelError { problem: :repeated_parameter("a"), .. }
  expect report_of(["f(a) := a", "f(b) := 1"]) fails ModelError { problem: :name_taken, .. }
  expect report_of(["f(a) := a", "f(1, 2)"]) fails ModelError {
    problem: :wrong_argument_count("f"),
    ..,
  }

  expect report_of(["f(a) := f(a)"]) fails ModelError { problem: :recursive, source: :helper("f") }
  expect report_of(["f(a) := g(a)", "g(a) := f(a)"]) fails ModelError { problem: :recursive, .. }
}

test "helpers that each call the next twice aren't expanded" {
  var lines: List<Text> = ["a: length", "f0(p) := p", "x = f100(a)"]
  for n in 0..100 { lines.push("f{n + 1}(p) := f{n}(p) * f{n}(p)") }
  expect verdict_of("x", lines.map(line => line[..])) == "length^1267650600228229401496703205376"
}

test "a helper that contradicts itself gets one conflict, whichever term comes first" {
  body = each("1 [time] + 1 [length]", "1 [length] + 1 [time]")
  report = report_of(["t: time", "f(p) := p + {body}", "x = f(t)", "y = t"])
  expect report.conflicts.size == 1
  expect report.set_aside == [:formula("x = f(t)"), :helper("f")]
}

test "a helper that contradicts the declarations gets no sound formula blamed" {
  // One of these names comes before tip, and one after it.
  rate = each("fee", "wage")
  report = report_of([
    "{rate}: money / time",
    "tip: money",
    "price: money",
    "total(p) := p + {rate} + tip",
    "doubled(p) := 2 * total(p)",
    "net = price / 2",
    "a = total(price)",
    "b = doubled(net)",
  ])

  expect report.conflicts.size == 1 and report.conflicts[0].helpers.is_empty()
  expect report.conflicts[0].places.all(place => place.source is not :formula(_))
  expect report.dimension_of("net") == parse_dimension("money")
  expect report.variables["a"] == :disputed and report.variables["b"] == :disputed
  expect report.needs_declaration.is_empty()
}

test "a bad call spares its helper, whichever of the body's variables is declared" {
  report = report_of([each("g: length", "h: length"), "x: time", "f(p) := p * (g + h)", "x = f(1)"])
  expect report.conflicts.size == 1 and report.set_aside == [:formula("x = f(1)")]
}

test "a conflict names every helper that it relies on, however deep, and no other" {
  report = report_of([
    "t: time",
    "inner(p) := log(p)",
    "middle(p) := inner(p)",
    "outer(p) := middle(p)",
    "other(p) := spare(p)",
    "spare(p) := p",
    "other(t) * outer(t)",
  ])

  expect report.conflicts.map(conflict => conflict.helpers.join(" ")) == ["inner middle outer"]
}

test "the order of helpers that don't call each other changes nothing" {
  first = report_of(["f() := x + 1 [time]", "g() := x + 1 [mass]"])
  second = report_of(["g() := x + 1 [mass]", "f() := x + 1 [time]"])
  expect first.conflicts.size == 1 and "{first}" == "{second}"
}
