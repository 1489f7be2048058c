// Which occurrence a change means, where its statement has the same expression more than once.

import dimensions { diagnose }
import ./shop { advice, checked_shop }

test "a change says which occurrence it means" {
  diagnosis = diagnose(checked_shop([
    "plan(h) := 1 [money / time] * h",
    "c = bill - plan(bill)",
    "d = bill - plan(hours)",
  ]))

  expect advice(diagnosis) == [
    "formula c: do one of these",
    "  - multiply the 1st `bill` by money / time, as it's money and needs money^2 / time",
    "  - multiply `-plan(bill)` by time / money, as it's money^2 / time and needs money",
    "  - multiply the 2nd `bill` by time / money, as it's money and needs time",
  ]
}

test "every occurrence in the statement counts, whether or not it's a part" {
  (lines, change): (List<Text>, Str) = each(
    (["left = bill - wage * max(hours, 0) / hours"], "multiply the 1st `hours` by time,"),
    (["up = bill * (1 + tax) * (1 + wage)"], "multiply the 2nd `1` by money / time,"),
    (["up = bill * (1 + tax) * (1 + wage)"], "multiply `wage` by time / money,"),
    (["hours = hours + bill"], "multiply `bill` by time / money,"),
    (["bill = hours * wage + bill * exp(bill)"], "multiply the 3rd `bill` by 1 / money,"),
    (["x = hours^2 + 2"], "multiply the 2nd `2` by time^2,"),
    (["x = 1 [money] / hours + 1 / hours"], "multiply `1 / hours` by money,"),
  )

  expect "{diagnose(checked_shop(lines.map(line => line[..])))}".contains(change)
}

test "a helper's occurrences are counted in its body" {
  model = checked_shop(["owed(p) := p + wage * hours + wage", "x = owed(bill)"])
  expect advice(diagnose(model))
    == ["helper owed: multiply the 2nd `wage` by time, as it's money / time and needs money"]
}

test "a piece of a longer product isn't an occurrence" {
  expect advice(diagnose(checked_shop(["x = wage * hours * hours + wage * hours"]))) == [
    "formula x: do one of these",
    "  - multiply `wage * hours * hours` by 1 / time, as it's money * time and needs money",
    "  - multiply `wage * hours` by time, as it's money and needs money * time",
  ]
}

test "two ways to write one number are occurrences of it" {
  expect advice(diagnose(checked_shop(["x = 0.50 * bill * (0.5 + hours)"]))) == [
    "formula x: do one of these",
    "  - multiply the 2nd `0.5` by time, as it's 1 and needs time",
    "  - multiply `hours` by 1 / time, as it's time and needs 1",
  ]
}
