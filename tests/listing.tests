// Which explanations a diagnosis lists when there are many, and in what order.

import dimensions { Model, diagnose }
import /test/support/shorthand { listed }
import ./shop { advice, likely, likely_beyond_shop, shop }

test "declarations can be explanations, and are listed after formulas" {
  diagnosis = diagnose(shop(["x = bill + hours", "y = 2 * wage", "z = 2 * bill"]))
  expect listed(diagnosis) == ["formula x", "declaration of bill", "declaration of hours"]
  expect "{diagnosis}" == """
    explanation 1:
      formula x: do one of these
        - multiply `bill` by time / money, as it's money and needs time
        - multiply `hours` by money / time, as it's time and needs money
    explanation 2:
      declaration of bill: it should be time
    explanation 3:
      declaration of hours: it should be money
    likely dimensions:
      wage: money / time
      y: money / time
    """
  expect likely(diagnosis) == ["wage: money / time", "y: money / time"]
}

test "labels are in order of their bytes, and not of their numbers" {
  var model = shop([])
  model.add_formula("9", "x = bill")
  model.add_formula("10", "x = hours")
  expect listed(diagnose(model))
    == ["formula 10", "formula 9", "declaration of bill", "declaration of hours"]
  expect "{diagnose(model, most_statements: 0)}" == "more than 0 statements must change"
}

// Adds `count` formulas that pass a dimension from one variable to another.
fn add_chain(edit model: Model, name: Str, count: Int, from: Str, to: Str) {
  for n in 1..=count {
    left = if n == count { "{to}" } else { "{name}{n.zero_pad(2)}" }
    right = if n == 1 { "{from}" } else { "{name}{(n - 1).zero_pad(2)}" }
    model.add_formula("{name}{n.zero_pad(2)}", "{left} = {right}")
  }
}

test "only the first 20 explanations are listed" {
  var model = shop(["y = 2 * wage"])
  add_chain(edit model, "x", 25, "bill", "hours")
  diagnosis = diagnose(model)
  expect listed(diagnosis) == List.filled_by(20, n => "formula x{(n + 1).zero_pad(2)}")
  expect diagnosis.has_more
  for n, line in advice(diagnosis) {
    right = if n == 0 { "bill" } else { "x{n.zero_pad(2)}" }
    expect line.ends_with(": multiply `{right}` by time / money, as it's money and needs time")
  }

  expect diagnosis.involved.size == 27
  expect likely(diagnosis) == ["wage: money / time", "y: money / time"]
  expect "{diagnosis}".contains("\nthere are more explanations that are just as good")
}

test "there are said to be more only if there are more than 20" {
  count = each(18, 19)
  var model = shop([])
  add_chain(edit model, "x", count, "bill", "hours")
  diagnosis = diagnose(model)
  expect diagnosis.explanations.size == 20 and diagnosis.has_more == (count == 19)
}

test "three long chains have some 300,000 explanations" {
  var model = shop([])
  for name in ["a", "b", "c"] {
    model.declare("{name}_start", "money")
    model.declare("{name}_end", "time")
    add_chain(edit model, name, 66, "{name}_start", "{name}_end")
  }

  diagnosis = diagnose(model)
  expect listed(diagnosis)
    == List.filled_by(20, n => "formula a01, formula b01, formula c{(n + 1).zero_pad(2)}")
  expect likely_beyond_shop(diagnosis).is_empty()
  expect diagnosis.has_more
}
