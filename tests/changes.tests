// Which parts of a statement a diagnosis offers to multiply, and by what.

import dimensions { Change, diagnose }
import ./shop { advice, shop }

// The parts of a formula that would make its right side money.
fn parts_of(right: Str) -> Text {
  model = shop(["left = bill - wage * hours", "bill = {right}"])
  parts = diagnose(model).explanations.filter_map(each => match each.changes {
    [Change { source: :formula("bill"), remedy: :multiply(found) }] => found
    else => none
  })

  parts[0].map(part => "{part.expression} at {part.path} by {part.factor}").join("; ")
}

test parts_of {
  "bill - wage"           => "-wage at [1, 1] by time"
  "sqrt(bill)"            => "sqrt(bill) at [1] by money^(1/2); bill at [1, 0] by money"
  "bill^(1 + 1)"          => "bill^(1 + 1) at [1] by 1 / money"
  "pow(bill, 1 + 1)"      => "pow(bill, 1 + 1) at [1] by 1 / money; bill at [1, 0] by 1 / money^(1/2)"
  "bill * hours^n"        => "hours at [1, 1, 0] by 1 / time"
  "bill * (wage < hours)" => "hours at [1, 1, 1] by money / time^2"
}

test "a helper called pow has two parts in a call, like any other" {
  model = shop(["left = bill - wage * hours", "pow(a, n) := a * n", "bill = pow(wage, 2)"])
  expect advice(diagnose(model)).has("  - multiply `2` by time, as it's 1 and needs time")
}

test "a part that could have several dimensions is given just its factor" {
  model = shop(["left = bill - wage * hours", "x = y + y * hours"])
  expect advice(diagnose(model)) == [
    "formula x: do one of these",
    "  - multiply the 1st `y` by time",
    "  - multiply `y * hours` by 1 / time",
  ]
}

test "a helper's factor has to suit every call" {
  lines = ["left = bill - wage * hours", "f(p) := exp(p)", "a = f(hours)", "b = f(2 * hours)"]
  expect advice(diagnose(shop(lines)))
    == ["helper f: multiply `p` by 1 / time, as it's time and needs 1"]
  expect advice(diagnose(shop(lines + ["c = f(bill)"]))) == ["helper f: no one part would mend it"]
}
