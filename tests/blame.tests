// Which of a helper and its callers gets the blame for a contradiction.

import dimensions { Report }
import ./models { report_of }

// A signature is stated in terms of whichever variable comes first by name, so each model is also
// tried with fee called wage, which comes after tip.
fn report_with(fee: Str, lines: [Str]) -> Report {
  renamed = lines.map(line => line.replace("fee", fee))
  report_of(["bill: money", "hours: time"] + renamed.map(line => line[..]))
}

// Each conflict's suspects, with the statements that they're in.
fn suspects_in(report: Report) -> List<List<Text>> {
  report.conflicts.map(conflict => {
    suspects = conflict.places.filter(place => place.is_suspect)
    suspects.map(place => "{place.expression} in {place.source}")
  })
}

fn verdicts(report: Report, names: [Str]) -> Text {
  names.map(name => "{report.variables[name]}").join(", ")
}

test "a bad call is blamed alone, whatever the helper's variables are called" {
  fee = each("fee", "wage")
  body = each(
    "p + fee + tip",
    "p + tip + fee",
    "fee + p + tip",
    "fee + tip + p",
    "tip + p + fee",
    "tip + fee + p",
  )

  report = report_with(fee, [
    "tip: money",
    "total(p) := {body}",
    "lunch = total(bill)",
    "wait = total(hours)",
  ])

  expect suspects_in(report) == [["hours in formula wait = total(hours)"]]
  expect report.set_aside == [:formula("wait = total(hours)")]
  expect verdicts(report, [fee, "lunch", "wait"]) == "money, money, disputed"
  expect "{report.signatures["total"]}" == "(money) -> money"
}

test "a call whose result doesn't fit is blamed alone" {
  fee = each("fee", "wage")
  report = report_with(fee, [
    "tip: money",
    "scaled(p) := p * (tip + fee)",
    "hours = scaled(1)",
    "y = scaled(hours)",
  ])

  expect suspects_in(report) == [
    ["scaled(1) in formula hours = scaled(1)", "hours = scaled(1) in formula hours = scaled(1)"],
  ]

  expect report.set_aside == [:formula("hours = scaled(1)")]
  expect verdicts(report, [fee, "y"]) == "money, money * time"
  expect "{report.signatures["scaled"]}" == "('p) -> 'p * money"
}

test "a bad call in a helper counts against that helper, and not the one that it calls" {
  fee = each("fee", "wage")
  report = report_with(fee, [
    "tip: money",
    "total(p) := p + fee + tip",
    "late(q) := q * total(hours)",
    "lunch = total(bill)",
    "x = late(2)",
  ])

  expect suspects_in(report) == [["hours in helper late"]]
  expect report.set_aside == [:formula("x = late(2)"), :helper("late")]
  expect verdicts(report, [fee, "lunch", "x"]) == "money, money, disputed"
  expect "{report.signatures["total"]}" == "(money) -> money"
}

test "a contradiction that needs a call of a binding helper puts no helper in doubt" {
  fee = each("fee", "wage")
  report = report_with(fee, [
    "tip: money",
    "total(p) := p + fee + tip",
    "grow(p) := p * (1 + rate)",
    "rate = total(bill)",
    "next = grow(bill)",
  ])

  expect suspects_in(report) == [
    [
      "total(bill) in formula rate = total(bill)",
      "rate = total(bill) in formula rate = total(bill)",
    ],
  ]

  expect report.set_aside == [:formula("rate = total(bill)")]
  expect verdicts(report, ["rate", fee, "next"]) == "1, money, money"
}
