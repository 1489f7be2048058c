// Formulas such as `price = 12`, which give an input its value and say nothing of its dimension.

import dimensions { Expression, Fraction, ModelError, diagnose, infer, parse_dimension }
import ./models { model_of, report_of, verdict_of }

test "a declared input keeps its dimension" {
  model = model_of([
    "price: money / item",
    "sold: item",
    "price = 12",
    "sold == 300",
    "revenue = price * sold",
  ])

  expect "{infer(model)}" == "price: money / item\nrevenue: money\nsold: item"
  expect diagnose(model).outcome == :nothing_to_change
}

test "an input gets its dimension from the rest of the model" {
  report = report_of(["bill: money", "hours: time", "wage = 18.5", "bill = wage * hours"])
  expect "{report}" == "bill: money\nhours: time\nwage: money / time"
}

test "a value may be worked out from plain numbers" {
  report = report_of([
    "rate: 1 / time",
    "drift: money / time",
    "cap: money",
    "rate = 5 / 100 / 12",
    "drift = -0.5",
    "cap = 2 * (10^6 + 1)",
  ])

  expect report.conflicts.is_empty() and report.set_aside.is_empty()
}

test "an input that nothing settles isn't taken to be pure, whatever its value" {
  value = each("12", "0", "+6.67e-11", "-(1 - 2)", "2^0.5", "2^2^0.5", "1/0", "9^9^9")
  formula = each("x = {value}", "x == {value}", "((x) = ({value}))")
  expect "{report_of([formula])}" == "x: undetermined, dim(x)\nneeds a declaration: x"
}

test "a tree gives a value too" {
  two = Expression.number(Fraction(-2, 3))
  value = each(two, :reciprocal(two), :sum([two]), :sum([]), :product([]), :power(two, two))
  var model = model_of(["x: money"])
  model.add_formula_tree("value", :compare(:equal, :variable("x"), value))
  expect "{infer(model)}" == "x: money"
}

test "a sum or product of one variable isn't an input" {
  twelve = Expression.number(Fraction(12))
  var model = model_of([])
  model.add_formula_tree("x", :compare(:equal, :sum([:variable("x")]), twelve))
  model.add_formula_tree("y", :compare(:equal, :product([:variable("y")]), twelve))
  model.add_formula_tree("z", :compare(:equal, :variable("z"), twelve))
  expect "{infer(model)}" == "x: 1\ny: 1\nz: undetermined, dim(z)\nneeds a declaration: z"
}

test "a right side with a call or a written dimension isn't just a value" {
  lines = ["share = 0.2 [1]", "double = 2 * share", "root = sqrt(2)", "fee = 5 [money]"]
  expect "{report_of(lines)}" == "double: 1\nfee: money\nroot: 1\nshare: 1"
  expect report_of(lines + ["fee: time"]).conflicts.size == 1
}

test "one piece that isn't a plain number is enough, wherever it is" {
  piece = each("1 [1]", "abs(1)", "pow(2, 3)", "two()", "(1 < 2)", "(1 = 1)", "share")
  right = each("?", "-?", "1 + ?", "? - 1", "2 * ?", "2 / ?", "?^2", "2^?").replace("?", piece)
  expect verdict_of("x", ["share: 1", "two() := 2", "x = {right}"]) == "1"
}

test "a number anywhere else is pure" {
  formula = each(
    "total = bill + 12",
    "bill {each("!=", "<", "<=", ">", ">=")} 12",
    "12 = bill",
    "-bill = 12",
    "2 * bill = 12",
    "late = if(bill = 12, 1, 2)",
    "late = (bill = 12)",
    "x = dozen(bill)",
  )

  expect report_of(["bill: money", "dozen(p) := p = 12", formula]).conflicts.size == 1
}

test "a helper can't give a value" {
  expect report_of(["bill: money", "f() := bill = 12"]).conflicts.size == 1
}

test "a bad exponent in a value is an error" {
  expect report_of([
    each("x = 2^(1/0)", "x = 1 + 2^(0^-1)", "x = (2^(1/0))^2^0.5"),
  ]) fails ModelError { problem: :bad_exponent(:division_by_zero), .. }
  expect diagnose(model_of(["x = 2^2^2^99"])) fails ModelError {
    source: :formula("x = 2^2^2^99"),
    problem: :bad_exponent(:too_large),
  }
}

test "values are never set aside, and don't hide the one slip" {
  model = model_of([
    "bill: money",
    "hours: time",
    "wage: money / time",
    "bill = 40",
    "hours = 8",
    "wage = 18.5",
    "pay = wage / hours",
    "total = pay + bill",
    "cost = wage * hours + pay",
  ])

  expect infer(model).set_aside == [
    :formula("cost = wage * hours + pay"),
    :formula("pay = wage / hours"),
    :formula("total = pay + bill"),
  ]

  diagnosis = diagnose(model)
  expect diagnosis.explanations.map(each => "{each}") == [
    "formula pay = wage / hours: multiply `wage / hours` by time^2, "
      + "as it's money / time^2 and needs money",
  ]
  expect diagnosis.likely[each("pay", "total", "cost")] == parse_dimension("money")
}

test "a value is no part of an explanation, as a pure number would be" {
  lines = ["a: money", "b: time", "c: money", "d: time", "x = a", "x = b", "y = c", "y = d"]
  expect diagnose(model_of(lines + ["x = 1 [1]", "y = 1 [1]"])).outcome == :needs_more_than(3)
  diagnosis = diagnose(model_of(lines + ["x = 1", "y = 1"]))
  expect diagnosis.explanations.size == 16 and not diagnosis.has_more
  expect diagnosis.explanations.all(each => each.changes.size == 2)
  expect diagnosis == diagnose(model_of(lines))
}

test "the report asks for the inputs, and not for what's worked out from them" {
  expect "{report_of(["price = 12", "sold = 300", "amount = price * sold"])}" == """
    amount: undetermined, dim(price) * dim(sold)
    price: undetermined, dim(price)
    sold: undetermined, dim(sold)
    needs a declaration: price, sold
    """
}

fn asked_for(lines: [Str]) -> Text { report_of(lines).needs_declaration.join(", ") }

test asked_for {
  ["price = 12", "2 * price = amount"]                                => "price"
  ["price = 0", "amount <= price"]                                    => "price"
  ["price = 12", "price = 2 * cost"]                                  => "price"
  ["price = 12", "price = 13", "amount = price * count"]              => "count, price"
  ["amount = 0", "price = 12", "sold = 300", "amount = price * sold"] => "price, sold"
  ["fee = 5", "tip = 2", "total = fee + tip"]                         => "fee"
  ["bill: money", "price = 12", "sold = 300", "bill = price * sold"]  => "price"
}
