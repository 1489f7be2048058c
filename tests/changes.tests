// Which parts of a statement a diagnosis offers to multiply, and by what.

import dimensions { Change, diagnose }
import ./shop { advice, shop }

// The parts of a formula that would make its right side money.
fn parts_of(right: Str) -> Text {
  model = shop(["left = bill - wage * hours", "bill = {right}"])
  parts = diagnose(model).explanations.filter_map(each => match each.changes {
    [Change { source: :formula("bill"), remedy: :multiply(found) }] => found
    else => none
  })

  parts[0].map(part => "{part.expression} at {part.path} by {part.factor}").join("; ")
}

test parts_of {
  "bill - wage"           => "-wage at [1, 1] by time"
  "sqrt(bill)"            => "sqrt(bill) at [1] by money^(1/2); bill at [1, 0] by money"
  "bill^(1 + 1)"          => "bill^(1 + 1) at [1] by 1 / money"
  "pow(bill, 1 + 1)"      => "pow(bill, 1 + 1) at [1] by 1 / money; bill at [1, 0] by 1 / money^(1/2)"
  "bill * hours^n"        => "hours at [1, 1, 0] by 1 / time"
  "bill * (wage < hours)" => "hours at [1, 1, 1] by money / time^2"
}

test "a helper called pow has two parts in a call, like any other" {
  model = shop(["left = bill - wage * hours", "pow(a, n) := a * n", "bill = pow(wage, 2)"])
  expect advice(diagnose(model)).has("  - multiply `2` by time, as it's 1 and needs time")
}

test "a part that could have several dimensions is given just its factor" {
  model = shop(["left = bill - wage * hours", "x = y + y * hours"])
  expect advice(diagnose(model)) == [
    "formula x: do one of these",
    "  - multiply the 1st `y` by time",
    "  - multiply `y * hours` by 1 / time",
  ]
}

test "a helper's factor has to suit every call" {
  lines = ["left = bill - wage * hours", "f(p) := exp(p)", "a = f(hours)", "b = f(2 * hours)"]
  expect advice(diagnose(shop(lines)))
    == ["helper f: multiply `p` by 1 / time, as it's time and needs 1"]
  expect advice(diagnose(shop(lines + ["c = f(bill)"]))) == ["helper f: no one part would mend it"]
}

// All the parts that are offered for one statement of the model, in order.
fn offered(statement: Str, line: Str) -> List<Text> {
  diagnosis = diagnose(shop(["variance: money^2 / time", line]))
  changes = diagnosis.explanations.flat_map(each => each.changes)
  changes.flat_map(change => match change.remedy {
    :multiply(parts) if "{change.source}" == statement => parts.map(part => "{part}")
    else => []
  })
}

test "what a root has and needs is exact, fractions included" {
  expect offered("formula x", "x = sqrt(bill) + hours") == [
    "multiply `sqrt(bill)` by time / money^(1/2), as it's money^(1/2) and needs time",
    "multiply `bill` by time^2 / money, as it's money and needs time^2",
    "multiply `hours` by money^(1/2) / time, as it's time and needs money^(1/2)",
  ]
}

test "a root of a ratio has a fraction of each base" {
  expect offered("formula x", "x = log(cbrt(bill / hours))") == [
    "multiply `cbrt(bill / hours)` by time^(1/3) / money^(1/3), as it's money^(1/3) / time^(1/3) and needs 1",
    "multiply `bill / hours` by time / money, as it's money / time and needs 1",
  ]
}

test "a part may have a whole power of one base, and a fraction of another" {
  expect offered("formula x", "x = bill + bill * hours^1.5") == [
    "multiply the 1st `bill` by time^(3/2), as it's money and needs money * time^(3/2)",
    "multiply `bill * hours^1.5` by 1 / time^(3/2), as it's money * time^(3/2) and needs money",
  ]
}

test "a root in a helper that nothing calls is exact too" {
  expect offered("helper padded", "padded(p) := p + bill + sqrt(variance)") == [
    "multiply `bill` by 1 / time^(1/2), as it's money and needs money / time^(1/2)",
    "multiply `sqrt(variance)` by time^(1/2), as it's money / time^(1/2) and needs money",
    "multiply `variance` by time, as it's money^2 / time and needs money^2",
  ]
}

test "a root times a written dimension is exact too" {
  expect offered("formula bill", "bill = sqrt(hours) * 2 [money]") == [
    "multiply `sqrt(hours) * 2 [money]` by 1 / time^(1/2), as it's money * time^(1/2) and needs money",
    "multiply `hours` by 1 / time, as it's time and needs 1",
  ]
}
