// Which statements a diagnosis blames, and which dimensions it then finds likely.

import dimensions {
  Diagnosis, Mismatch, Model, Part, diagnose, infer, parse_dimension, parse_expression,
}
import /test/support/shorthand { listed }
import ./shop { advice, likely_beyond_shop, shop }

test "a slip that disputes every variable has one explanation" {
  model = shop([
    "pay = wage / hours",
    "total = pay + bill",
    "cost = wage * hours + pay",
    "tax = 0.2 * total",
  ])
  diagnosis = diagnose(model)
  expect diagnosis.outcome == :explained and not diagnosis.has_more
  expect listed(diagnosis) == ["formula pay"]
  expect diagnosis.explanations[0].changes[0].remedy == :multiply([
    Part {
      path: [1],
      expression: parse_expression("wage / hours"),
      factor: parse_dimension("time^2"),
      mismatch: Mismatch {
        has: parse_dimension("money / time^2"),
        needs: parse_dimension("money"),
      },
    },
  ])
  expect likely_beyond_shop(diagnosis)
    == ["cost: money", "pay: money", "tax: money", "total: money"]
  expect infer(model).variables.count((_, verdict) => verdict is :disputed) == 4
}

test "with no contradiction there's nothing to change, however few statements are allowed" {
  model = shop([
    "pay = wage * hours",
    "total = pay + bill",
    "cost = wage * hours + pay",
    "tax = 0.2 * total",
  ])
  diagnosis = diagnose(model, most_statements: each(0, 3))
  expect diagnosis.outcome == :nothing_to_change
  expect diagnosis.explanations.is_empty() and not diagnosis.has_more
  expect likely_beyond_shop(diagnosis)
    == ["cost: money", "pay: money", "tax: money", "total: money"]
  expect "{diagnose(shop(["y = 2 * x"]))}"
    == "nothing to change\nlikely dimensions:\n  bill: money\n  hours: time\n  wage: money / time"
}

test "a wrong declaration explains the conflicts at all its uses" {
  model = shop([
    "rate: 1 / time",
    "up = bill * (1 + rate)",
    "down = bill * (1 - rate)",
    "half = rate / 2",
  ])
  diagnosis = diagnose(model)
  expect listed(diagnosis) == ["declaration of rate"]
  expect advice(diagnosis) == ["declaration of rate: it should be 1"]
  expect likely_beyond_shop(diagnosis) == ["down: money", "half: 1", "rate: 1", "up: money"]
  expect "{infer(model).variables[each("rate", "half")]}" == "1 / time"
}

fn two_slips() -> Model {
  shop(["left = bill - wage * hours", "due = bill * 1.05^hours", "odd = log(bill) + log(wage)"])
}

test "two slips are explained together" {
  diagnosis = diagnose(two_slips())
  expect listed(diagnosis) == ["formula due, formula odd"]
  expect advice(diagnosis) == [
    "formula due: multiply `hours` by 1 / time, as it's time and needs 1",
    "formula odd: no one part would mend it",
  ]
  expect likely_beyond_shop(diagnosis) == ["left: money"]
  expect "{diagnose(two_slips(), most_statements: 1)}" == "more than 1 statement must change"
}

test "two slips that agree are put down to a declaration" {
  expect listed(diagnose(shop(["x = bill + hours", "y = bill - hours"])))
    == ["declaration of bill", "declaration of hours"]
}

test "four slips are too many, unless more statements are allowed" {
  var model = two_slips()
  model.add_formula("a", "a = exp(1 [money])")
  model.add_formula("b", "b = exp(1 [time])")
  expect diagnose(model) == Diagnosis { outcome: :needs_more_than(3) }
  expect "{diagnose(model)}" == "more than 3 statements must change"
  expect listed(diagnose(model, most_statements: each(4, 1_000_000)))
    == ["formula a, formula b, formula due, formula odd"]
}
