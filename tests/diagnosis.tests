// Diagnoses of models that are written out.

import dimensions {
  Change, Diagnosis, Mismatch, Model, Part, diagnose, infer, parse_dimension, parse_expression,
}
import /test/support/shorthand { add_assignment, listed }
import ./models { model_of }

// Declares bill, hours and wage. The formulas are added by `add_assignment`.
fn shop(lines: [Str]) -> Model {
  var model = model_of(
    ["bill: money", "hours: time", "wage: money / time"]
      + lines.filter(line => not line.contains(" = "))
  )
  for line in lines {
    if line.contains(" = ") { add_assignment(edit model, line) }
  }

  model
}

// What each listed explanation says to change, line by line.
fn advice(diagnosis: Diagnosis) -> List<Text> {
  diagnosis.explanations.flat_map(each => "{each}".lines().map(line => "{line}"))
}

// The likely dimensions, leaving aside those that are as `shop` declares them.
fn likely_beyond_shop(diagnosis: Diagnosis) -> List<Text> {
  declared: List<Text> = ["bill: money", "hours: time", "wage: money / time"]
  expect declared.all(each => likely(diagnosis).has(each))
  likely(diagnosis).filter(each => not declared.has(each))
}

fn likely(diagnosis: Diagnosis) -> List<Text> {
  diagnosis.likely.map((name, dimension) => "{name}: {dimension}")
}

test "a slip that disputes every variable has one explanation" {
  model = shop([
    "pay = wage / hours",
    "total = pay + bill",
    "cost = wage * hours + pay",
    "tax = 0.2 * total",
  ])
  diagnosis = diagnose(model)
  expect diagnosis.outcome == :explained and not diagnosis.has_more
  expect listed(diagnosis) == ["formula pay"]
  expect diagnosis.explanations[0].changes[0].remedy == :multiply([
    Part {
      path: [1],
      expression: parse_expression("wage / hours"),
      factor: parse_dimension("time^2"),
      mismatch: Mismatch {
        has: parse_dimension("money / time^2"),
        needs: parse_dimension("money"),
      },
    },
  ])
  expect likely_beyond_shop(diagnosis)
    == ["cost: money", "pay: money", "tax: money", "total: money"]
  expect infer(model).variables.count((_, verdict) => verdict is :disputed) == 4
}

test "with no contradiction there's nothing to change, however few statements are allowed" {
  model = shop([
    "pay = wage * hours",
    "total = pay + bill",
    "cost = wage * hours + pay",
    "tax = 0.2 * total",
  ])
  diagnosis = diagnose(model, most_statements: each(0, 3))
  expect diagnosis.outcome == :nothing_to_change
  expect diagnosis.explanations.is_empty() and not diagnosis.has_more
  expect likely_beyond_shop(diagnosis)
    == ["cost: money", "pay: money", "tax: money", "total: money"]
  expect "{diagnose(shop(["y = 2 * x"]))}"
    == "nothing to change\nlikely dimensions:\n  bill: money\n  hours: time\n  wage: money / time"
}

test "declarations can be explanations, and are listed after formulas" {
  diagnosis = diagnose(shop(["x = bill + hours", "y = 2 * wage", "z = 2 * bill"]))
  expect listed(diagnosis) == ["formula x", "declaration of bill", "declaration of hours"]
  expect "{diagnosis}" == """
    explanation 1:
      formula x: do one of these
        - multiply `bill` by time / money, as it's money and needs time
        - multiply `hours` by money / time, as it's time and needs money
    explanation 2:
      declaration of bill: it should be time
    explanation 3:
      declaration of hours: it should be money
    likely dimensions:
      wage: money / time
      y: money / time
    """
  expect likely(diagnosis) == ["wage: money / time", "y: money / time"]
}

test "a wrong declaration explains the conflicts at all its uses" {
  model = shop([
    "rate: 1 / time",
    "up = bill * (1 + rate)",
    "down = bill * (1 - rate)",
    "half = rate / 2",
  ])
  diagnosis = diagnose(model)
  expect listed(diagnosis) == ["declaration of rate"]
  expect advice(diagnosis) == ["declaration of rate: it should be 1"]
  expect likely_beyond_shop(diagnosis) == ["down: money", "half: 1", "rate: 1", "up: money"]
  expect "{infer(model).variables[each("rate", "half")]}" == "1 / time"
}

fn costs() -> Model {
  shop([
    "rent: money / time",
    "days: time",
    "fee: money",
    "cost(r, t) := r / t",
    "bill = cost(wage, hours)",
    "fee = cost(rent, days)",
    "extra = cost(wage, days)",
  ])
}

test "a helper that's taken as true is the explanation if it takes fewer statements" {
  diagnosis = diagnose(costs())
  expect listed(diagnosis) == ["helper cost"]
  expect advice(diagnosis) == ["helper cost: multiply `r / t` by time^2"]
  expect likely_beyond_shop(diagnosis) == ["days: time", "fee: money", "rent: money / time"]
}

test "a helper that's taken as true isn't listed if anything else is as small" {
  var model = costs()
  expect model.remove(:formula("fee"))
  diagnosis = diagnose(model)
  expect listed(diagnosis)
    == ["formula bill", "declaration of bill", "declaration of hours", "declaration of wage"]
  expect advice(diagnosis) == [
    "formula bill: do one of these",
    "  - multiply `cost(wage, hours)` by time^2, as it's money / time^2 and needs money",
    "  - multiply `wage` by time^2, as it's money / time and needs money * time",
    "  - multiply `hours` by 1 / time^2, as it's time and needs 1 / time",
    "declaration of bill: it should be money / time^2",
    "declaration of hours: it should be 1 / time",
    "declaration of wage: it should be money * time",
  ]
}

test "a call that the report leaves unchecked is checked, and a helper in doubt is listed" {
  model = shop([
    "fee = 2 * wage",
    "tip = bill / 10",
    "total(p) := p + fee + tip",
    "lunch = total(bill)",
    "left = bill - wage * hours",
  ])

  diagnosis = diagnose(model)
  expect listed(diagnosis) == ["formula fee", "helper total"]
  expect advice(diagnosis) == [
    "formula fee: multiply `2 * wage` by time, as it's money / time and needs money",
    "helper total: multiply `fee` by time, as it's money / time and needs money",
  ]
  expect likely_beyond_shop(diagnosis) == ["left: money", "tip: money"]
  expect infer(model).conflicts[0].places
    .any(place => place.is_suspect and place.source == :formula("tip"))
}

fn two_slips() -> Model {
  shop(["left = bill - wage * hours", "due = bill * 1.05^hours", "odd = log(bill) + log(wage)"])
}

test "two slips are explained together" {
  diagnosis = diagnose(two_slips())
  expect listed(diagnosis) == ["formula due, formula odd"]
  expect advice(diagnosis) == [
    "formula due: multiply `hours` by 1 / time, as it's time and needs 1",
    "formula odd: no one part would mend it",
  ]
  expect likely_beyond_shop(diagnosis) == ["left: money"]
  expect "{diagnose(two_slips(), most_statements: 1)}" == "more than 1 statement must change"
}

test "four slips are too many, unless more statements are allowed" {
  var model = two_slips()
  model.add_formula("a", "a = exp(1 [money])")
  model.add_formula("b", "b = exp(1 [time])")
  expect diagnose(model) == Diagnosis { outcome: :needs_more_than(3) }
  expect "{diagnose(model)}" == "more than 3 statements must change"
  expect listed(diagnose(model, most_statements: each(4, 1_000_000)))
    == ["formula a, formula b, formula due, formula odd"]
}

// Adds `count` formulas that pass a dimension from one variable to another.
fn add_chain(edit model: Model, name: Str, count: Int, from: Str, to: Str) {
  for n in 1..=count {
    left = if n == count { "{to}" } else { "{name}{n.zero_pad(2)}" }
    right = if n == 1 { "{from}" } else { "{name}{(n - 1).zero_pad(2)}" }
    model.add_formula("{name}{n.zero_pad(2)}", "{left} = {right}")
  }
}

test "only the first 20 explanations are listed" {
  var model = shop(["y = 2 * wage"])
  add_chain(edit model, "x", 25, "bill", "hours")
  diagnosis = diagnose(model)
  expect listed(diagnosis) == List.filled_by(20, n => "formula x{(n + 1).zero_pad(2)}")
  expect diagnosis.has_more
  for n, line in advice(diagnosis) {
    right = if n == 0 { "bill" } else { "x{n.zero_pad(2)}" }
    expect line.ends_with(": multiply `{right}` by time / money, as it's money and needs time")
  }

  expect diagnosis.involved.size == 27
  expect likely(diagnosis) == ["wage: money / time", "y: money / time"]
  expect "{diagnosis}".contains("\nthere are more explanations that are just as good")
}

test "there are said to be more only if there are more than 20" {
  count = each(18, 19)
  var model = shop([])
  add_chain(edit model, "x", count, "bill", "hours")
  diagnosis = diagnose(model)
  expect diagnosis.explanations.size == 20 and diagnosis.has_more == (count == 19)
}

test "three long chains have some 300,000 explanations" {
  var model = shop([])
  for name in ["a", "b", "c"] {
    model.declare("{name}_start", "money")
    model.declare("{name}_end", "time")
    add_chain(edit model, name, 66, "{name}_start", "{name}_end")
  }

  diagnosis = diagnose(model)
  expect listed(diagnosis)
    == List.filled_by(20, n => "formula a01, formula b01, formula c{(n + 1).zero_pad(2)}")
  expect likely_beyond_shop(diagnosis).is_empty()
  expect diagnosis.has_more
}

test "leaving out a helper excuses its calls in another helper, and no more of that one" {
  lines = [
    "left = bill - wage * hours",
    "a = outer(hours)",
    "b = outer(wage)",
    "inner(p) := exp(p)",
  ]
  expect listed(diagnose(shop(lines + ["outer(p) := 2 * inner(p)"])))
    == ["helper inner", "helper outer"]
  expect listed(diagnose(shop(lines + ["outer(p) := inner(p) * log(p)"]))) == ["helper outer"]
}

test "calls are never expanded, however many there would be" {
  var model =
    shop(["left = bill - wage * hours", "f0(p) := exp(p)", "a = f40(hours)", "b = f40(wage)"])
  for n in 1..=40 {
    model.add_helper("f{n}", ["p"], "f{n - 1}(p) * f{n - 1}(p^2)")
  }

  diagnosis = diagnose(model)
  expect listed(diagnosis)[..3] == ["helper f0", "helper f1", "helper f10"] and diagnosis.has_more
}

test "a diagnosis refuses the models that a report does, with the same errors" {
  model = shop([
    "x = bill + hours",
    each("y: lenght", "y = lgo(x)", "y = sqrt()", "y = x^(1/0)", "f(a) := f(a)", "f(a) := g(a)"),
  ])

  var errors = List<Text>()
  _ = infer(model) catch e { errors.push("{e}") }
  _ = diagnose(model, most_statements: each(0, 3)) catch e { errors.push("{e}") }
  expect errors.size == 2 and errors[0] == errors[1]
}

// The parts of a formula that would make its right side money.
fn parts_of(right: Str) -> Text {
  model = shop(["left = bill - wage * hours", "bill = {right}"])
  parts = diagnose(model).explanations.filter_map(each => match each.changes {
    [Change { source: :formula("bill"), remedy: :multiply(found) }] => found
    else => none
  })

  parts[0].map(part => "{part.expression} at {part.path} by {part.factor}").join("; ")
}

test parts_of {
  "bill - wage"           => "-wage at [1, 1] by time"
  "sqrt(bill)"            => "sqrt(bill) at [1] by money^(1/2); bill at [1, 0] by money"
  "bill^(1 + 1)"          => "bill^(1 + 1) at [1] by 1 / money"
  "pow(bill, 1 + 1)"      => "pow(bill, 1 + 1) at [1] by 1 / money; bill at [1, 0] by 1 / money^(1/2)"
  "bill * hours^n"        => "hours at [1, 1, 0] by 1 / time"
  "bill * (wage < hours)" => "hours at [1, 1, 1] by money / time^2"
}

test "a helper called pow has two parts in a call, like any other" {
  model = shop(["left = bill - wage * hours", "pow(a, n) := a * n", "bill = pow(wage, 2)"])
  expect advice(diagnose(model)).has("  - multiply `2` by time, as it's 1 and needs time")
}

test "a part that could have several dimensions is given just its factor" {
  model = shop(["left = bill - wage * hours", "x = y + y * hours"])
  expect advice(diagnose(model)) == [
    "formula x: do one of these",
    "  - multiply the 1st `y` by time",
    "  - multiply `y * hours` by 1 / time",
  ]
}

test "a helper's factor has to suit every call" {
  lines = ["left = bill - wage * hours", "f(p) := exp(p)", "a = f(hours)", "b = f(2 * hours)"]
  expect advice(diagnose(shop(lines)))
    == ["helper f: multiply `p` by 1 / time, as it's time and needs 1"]
  expect advice(diagnose(shop(lines + ["c = f(bill)"]))) == ["helper f: no one part would mend it"]
}

test "two slips that agree are put down to a declaration" {
  expect listed(diagnose(shop(["x = bill + hours", "y = bill - hours"])))
    == ["declaration of bill", "declaration of hours"]
}

// A model whose declarations are borne out by another formula.
fn checked_shop(lines: [Str]) -> Model { shop(["fee = bill + wage * hours"] + lines) }

test "a change says which occurrence it means" {
  diagnosis = diagnose(checked_shop([
    "plan(h) := 1 [money / time] * h",
    "c = bill - plan(bill)",
    "d = bill - plan(hours)",
  ]))

  expect advice(diagnosis) == [
    "formula c: do one of these",
    "  - multiply the 1st `bill` by money / time, as it's money and needs money^2 / time",
    "  - multiply `-plan(bill)` by time / money, as it's money^2 / time and needs money",
    "  - multiply the 2nd `bill` by time / money, as it's money and needs time",
  ]
}

test "every occurrence in the statement counts, whether or not it's a part" {
  (lines, change): (List<Text>, Str) = each(
    (["left = bill - wage * max(hours, 0) / hours"], "multiply the 1st `hours` by time,"),
    (["up = bill * (1 + tax) * (1 + wage)"], "multiply the 2nd `1` by money / time,"),
    (["up = bill * (1 + tax) * (1 + wage)"], "multiply `wage` by time / money,"),
    (["hours = hours + bill"], "multiply `bill` by time / money,"),
    (["bill = hours * wage + bill * exp(bill)"], "multiply the 3rd `bill` by 1 / money,"),
    (["x = hours^2 + 2"], "multiply the 2nd `2` by time^2,"),
    (["x = 1 [money] / hours + 1 / hours"], "multiply `1 / hours` by money,"),
  )

  expect "{diagnose(checked_shop(lines.map(line => line[..])))}".contains(change)
}

test "a helper's occurrences are counted in its body" {
  model = checked_shop(["owed(p) := p + wage * hours + wage", "x = owed(bill)"])
  expect advice(diagnose(model))
    == ["helper owed: multiply the 2nd `wage` by time, as it's money / time and needs money"]
}

test "a flag is pure, and its comparison is checked" {
  sound = infer(checked_shop(["ok = bill > 3 * wage * hours", "same = bill == fee"]))
  expect sound.conflicts.is_empty()
  expect sound.dimension_of(each("ok", "same")) == parse_dimension("1")

  (bare, enclosed) =
    (checked_shop(["ok = bill > 3 * wage"]), checked_shop(["ok = (bill > 3 * wage)"]))
  expect advice(diagnose(bare))
    == ["formula ok: multiply `3 * wage` by time, as it's money / time and needs money"]
  expect infer(bare) == infer(enclosed) and diagnose(bare) == diagnose(enclosed)
}
