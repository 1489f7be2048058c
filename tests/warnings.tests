// The examples under "What could mislead you" in README.md.

import dimensions { diagnose, infer, parse_dimension }
import ./models { model_of, report_of, verdict_of }

test "a sound helper takes the blame for separate slips, which the report still shows" {
  (x, y) = ("x = taxed(bill) + hours", "y = taxed(hours) + bill * hours")
  model = model_of(["bill: money", "hours: time", "taxed(p) := 1.2 * p", x, y])
  diagnosis = diagnose(model)
  expect diagnosis.explanations.map(each => "{each}") == ["helper taxed: no one part would mend it"]
  expect diagnosis.likely["x"] == parse_dimension("time")
  expect infer(model).conflicts.size == 2 and infer(model).set_aside == [:formula(x), :formula(y)]
}

test "a wrong helper still gives a known dimension, and isn't blamed" {
  model = model_of([
    "m: mass",
    "v: length / time",
    "e: mass * length^2 / time^2",
    "kinetic(m, v) := m * v",
    "e = kinetic(m, v)",
    "e2 = kinetic(m, v)",
  ])

  report = infer(model)
  expect report.set_aside == [:formula("e = kinetic(m, v)")]
  expect report.conflicts.map(conflict => conflict.helpers.join(" ")) == ["kinetic"]
  expect "{report.variables["e2"]}" == "length * mass / time"
  expect not diagnose(model).involved.any(each => each is :helper(_))
}

test "a broken helper hides a slip" {
  lines = ["wage: money / time", "hours: time", "pay = wage / hours", "x = cost(pay, hours)"]
  expect verdict_of("pay", lines + ["cost(r, t) := r * t + 1 [money] + 1 [time]"])
    == "money / time^2"
  expect verdict_of("pay", lines + ["cost(r, t) := r * t + 1 [money]"]) == "disputed"
}

test "a slip can make an undeclared input pure" {
  lines = ["price: money / item", "sold = 300", "total = price * sold + price"]
  expect verdict_of("sold", lines) == "1" and report_of(lines).conflicts.is_empty()
  expect not report_of(lines + ["sold: item"]).conflicts.is_empty()
}

test "an input that's used as an exponent makes the base pure" {
  report = report_of(["n = 2", "area = side^n"])
  expect report.dimension_of(each("side", "area")) == parse_dimension("1")
  expect report.needs_declaration.is_empty()
}

test "a stray space makes a different name" {
  expect verdict_of("bill", ["bill : money", "x = bill + 1 [time]"]) == "time"
}

test "a parameter with a stray space isn't the name in the body" {
  var model = model_of(["bill: money", "x = f(bill)"])
  model.add_helper("f", [" v"], "2 * v")
  report = infer(model)
  expect "{report.variables["x"]}" == "undetermined, dim(v)" and report.needs_declaration == ["v"]
}
