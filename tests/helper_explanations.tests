// When a diagnosis blames a helper, and what leaving one out excuses.

import dimensions { Model, diagnose, infer }
import /test/support/shorthand { listed }
import ./shop { advice, likely_beyond_shop, shop }

fn costs() -> Model {
  shop([
    "rent: money / time",
    "days: time",
    "fee: money",
    "cost(r, t) := r / t",
    "bill = cost(wage, hours)",
    "fee = cost(rent, days)",
    "extra = cost(wage, days)",
  ])
}

test "a helper that's taken as true is the explanation if it takes fewer statements" {
  diagnosis = diagnose(costs())
  expect listed(diagnosis) == ["helper cost"]
  expect advice(diagnosis) == ["helper cost: multiply `r / t` by time^2"]
  expect likely_beyond_shop(diagnosis) == ["days: time", "fee: money", "rent: money / time"]
}

test "a helper that's taken as true isn't listed if anything else is as small" {
  var model = costs()
  expect model.remove(:formula("fee"))
  diagnosis = diagnose(model)
  expect listed(diagnosis)
    == ["formula bill", "declaration of bill", "declaration of hours", "declaration of wage"]
  expect advice(diagnosis) == [
    "formula bill: do one of these",
    "  - multiply `cost(wage, hours)` by time^2, as it's money / time^2 and needs money",
    "  - multiply `wage` by time^2, as it's money / time and needs money * time",
    "  - multiply `hours` by 1 / time^2, as it's time and needs 1 / time",
    "declaration of bill: it should be money / time^2",
    "declaration of hours: it should be 1 / time",
    "declaration of wage: it should be money * time",
  ]
}

test "a call that the report leaves unchecked is checked, and a helper in doubt is listed" {
  model = shop([
    "fee = 2 * wage",
    "tip = bill / 10",
    "total(p) := p + fee + tip",
    "lunch = total(bill)",
    "left = bill - wage * hours",
  ])

  diagnosis = diagnose(model)
  expect listed(diagnosis) == ["formula fee", "helper total"]
  expect advice(diagnosis) == [
    "formula fee: multiply `2 * wage` by time, as it's money / time and needs money",
    "helper total: multiply `fee` by time, as it's money / time and needs money",
  ]
  expect likely_beyond_shop(diagnosis) == ["left: money", "tip: money"]
  expect infer(model).conflicts[0].places
    .any(place => place.is_suspect and place.source == :formula("tip"))
}

test "leaving out a helper excuses its calls in another helper, and no more of that one" {
  lines = [
    "left = bill - wage * hours",
    "a = outer(hours)",
    "b = outer(wage)",
    "inner(p) := exp(p)",
  ]
  expect listed(diagnose(shop(lines + ["outer(p) := 2 * inner(p)"])))
    == ["helper inner", "helper outer"]
  expect listed(diagnose(shop(lines + ["outer(p) := inner(p) * log(p)"]))) == ["helper outer"]
}

test "calls are never expanded, however many there would be" {
  var model =
    shop(["left = bill - wage * hours", "f0(p) := exp(p)", "a = f40(hours)", "b = f40(wage)"])
  for n in 1..=40 {
    model.add_helper("f{n}", ["p"], "f{n - 1}(p) * f{n - 1}(p^2)")
  }

  diagnosis = diagnose(model)
  expect listed(diagnosis)[..3] == ["helper f0", "helper f1", "helper f10"] and diagnosis.has_more
}
