import dimensions { Dimension, Expression, Fraction, Model, ModelError, infer, parse_dimension }
import ./models { model_of, report_of, verdict_of }

test "dimensions flow forward, backward and through simultaneous formulas" {
  report = report_of([
    "energy: mass * length^2 / time^2",
    "m: mass",
    "t: time",
    "energy = m * v^2 / 2",
    "p * q = v",
    "p / q = t",
  ])

  expect report.dimension_of("v") == parse_dimension("length / time")
  expect report.dimension_of("p") == parse_dimension("length^(1/2)")
  expect report.dimension_of("q") == parse_dimension("length^(1/2) / time")
  expect report.dimension_of("missing") is none
  expect report.conflicts.is_empty() and report.needs_declaration.is_empty()
}

test "each operator and function has its rule" {
  (formula, expected) = each(
    ("x = -a - y", "length"),
    ("log(x / a, 2)", "length"),
    ("log(2, x)", "1"),
    ("exp(-x * t)", "1 / time"),
    ("x = sin(y)", "1"),
    ("x = sqrt(a) * cbrt(t)", "length^(1/2) * time^(1/3)"),
    ("x = pow(a, 1.5 - 1/3)", "length^(7/6)"),
    ("x = a^0", "1"),
    ("(x * t)^y", "1 / time"),
    ("2^(x / t)", "time"),
    ("max(0, x, abs(a))", "length"),
    ("x = mod(y, t)", "time"),
    ("atan2(x, a)", "length"),
    ("x = atan2(a, y) * sign(t) * and(a, t)", "1"),
    ("x = if(t, y, a)", "length"),
    ("if(x > t, a, a)", "time"),
    ("x = (a < y)", "1"),
    ("x = round(a, 2)", "length"),
    ("round(a, x)", "1"),
    ("x = 9.81 [length / time^2] * t", "length / time"),
    ("x + 1", "1"),
    ("x = x^2", "1"),
    ("x > 0", "undetermined, dim(x)"),
    ("x = 0 * a", "undetermined, dim(x)"),
    ("x / x = 1", "undetermined, dim(x)"),
  )

  lines = ["a: length", "t: time", formula]
  expect verdict_of("x", lines) == expected
  expect report_of(lines).conflicts.is_empty()
}

test "an undetermined variable says which declarations it's waiting for" {
  report = report_of(["t: time", "cost = price * units", "burn = cost / t", "units <= stock"])
  expect "{report}" == """
    burn: undetermined, dim(price) * dim(stock) / time
    cost: undetermined, dim(price) * dim(stock)
    price: undetermined, dim(price)
    stock: undetermined, dim(stock)
    t: time
    units: undetermined, dim(stock)
    needs a declaration: price, stock
    """
}

test "exponents neither round nor overflow" {
  var lines: List<Text> = ["x0: length"]
  for n in 0..50 { lines.push("x{n + 1} = x{n}^(7/3)") }
  expect verdict_of("x50", lines.map(line => line[..]))
    == "length^(1798465042647412146620280340569649349251249/717897987691852588770249)"

  expect report_of(["a: length", "a^0.3333333333333333333333 = cbrt(a)"]).conflicts.size == 1
  expect report_of(["a: length", "a^0.1 * a^0.2 = a^0.3"]).conflicts.is_empty()
}

test "a caller can pass its own trees, with any names" {
  var model = Model(["US$"])
  model.declare_dimension("Sheet 1!A1", Dimension.base("US$"))
  square = Expression.power(:variable("Sheet 1!A1"), :number(Fraction(2)))
  model.add_formula_tree("B1", :compare(:equal, :variable("Sheet 1!B1"), square))
  expect infer(model).dimension_of("Sheet 1!B1") == Dimension.base("US$").pow(Fraction(2))
}

test "a model may be empty, or have no base dimensions" {
  var model = Model([])
  expect "{infer(model)}" == ""
  model.add_formula("f", "y = log(x)")
  expect "{infer(model)}" == "x: 1\ny: 1"
}

test "a formula may be very long, or deep" {
  var tree = Expression.variable("x"), model = model_of(["a: length"])
  for _ in 0..1000 { tree = :sum([tree, :variable("a")]) }
  model.add_formula_tree("deep", tree)
  model.add_formula("long", "y{" + a".repeat(5000)}")
  expect "{infer(model)}" == "a: length\nx: length\ny: length"
}

test "a variable may have a base's name" {
  expect verdict_of("x", ["time: money", "x = time * 2 [time]"]) == "money * time"
}

test "a name with a combining mark needs a tree" {
  var model = model_of(["x̄: money"])
  expect model.add_formula("y", "y = x̄") fails ModelError { problem: :syntax(_), .. }
  model.add_formula_tree("y", :compare(:equal, :variable("y"), :variable("x̄")))
  expect infer(model).dimension_of("y") == parse_dimension("money")
}
