// Which of a helper and its callers gets the blame for a contradiction.

import dimensions { Report, Source }
import ./models { report_of, suspects_with_sources }

// A signature is stated in terms of whichever variable comes first by name, so each model is also
// tried with fee called wage, which comes after tip.
fn report_with(fee: Str, lines: [Str]) -> Report {
  renamed = lines.map(line => line.replace("fee", fee))
  report_of(["bill: money", "hours: time"] + renamed.map(line => line[..]))
}

fn verdicts(report: Report, names: [Str]) -> Text {
  names.map(name => "{report.variables[name]}").join(", ")
}

test "a bad call is blamed alone, whatever the helper's variables are called" {
  fee = each("fee", "wage")
  body = each(
    "p + fee + tip",
    "p + tip + fee",
    "fee + p + tip",
    "fee + tip + p",
    "tip + p + fee",
    "tip + fee + p",
  )

  report = report_with(fee, [
    "tip: money",
    "total(p) := {body}",
    "lunch = total(bill)",
    "wait = total(hours)",
  ])

  expect suspects_with_sources(report) == [["hours in formula wait = total(hours)"]]
  expect report.set_aside == [:formula("wait = total(hours)")]
  expect verdicts(report, [fee, "lunch", "wait"]) == "money, money, disputed"
  expect "{report.signatures["total"]}" == "(money) -> money"
}

test "a call whose result doesn't fit is blamed alone" {
  fee = each("fee", "wage")
  report = report_with(fee, [
    "tip: money",
    "scaled(p) := p * (tip + fee)",
    "hours = scaled(1)",
    "y = scaled(hours)",
  ])

  expect suspects_with_sources(report) == [
    ["scaled(1) in formula hours = scaled(1)", "hours = scaled(1) in formula hours = scaled(1)"],
  ]

  expect report.set_aside == [:formula("hours = scaled(1)")]
  expect verdicts(report, [fee, "y"]) == "money, money * time"
  expect "{report.signatures["scaled"]}" == "('p) -> 'p * money"
}

test "a bad call in a helper counts against that helper, and not the one that it calls" {
  fee = each("fee", "wage")
  report = report_with(fee, [
    "tip: money",
    "total(p) := p + fee + tip",
    "late(q) := q * total(hours)",
    "lunch = total(bill)",
    "x = late(2)",
  ])

  expect suspects_with_sources(report) == [["hours in helper late"]]
  expect report.set_aside == [:formula("x = late(2)"), :helper("late")]
  expect verdicts(report, [fee, "lunch", "x"]) == "money, money, disputed"
  expect "{report.signatures["total"]}" == "(money) -> money"
}

test "a contradiction that needs a call of a binding helper puts no helper in doubt" {
  fee = each("fee", "wage")
  report = report_with(fee, [
    "tip: money",
    "total(p) := p + fee + tip",
    "grow(p) := p * (1 + rate)",
    "rate = total(bill)",
    "next = grow(bill)",
  ])

  expect suspects_with_sources(report) == [
    [
      "total(bill) in formula rate = total(bill)",
      "rate = total(bill) in formula rate = total(bill)",
    ],
  ]

  expect report.set_aside == [:formula("rate = total(bill)")]
  expect verdicts(report, ["rate", fee, "next"]) == "1, money, money"
}

// The statements that work out fee and tip, to go with a definition of total.
const derived: List<Text> = ["pay: money / time", "fee = 2 * pay", "tip = bill / 10"]

fn derived_report(fee: Str, lines: [Str]) -> Report {
  report_with(fee, derived.map(line => line[..]) + lines)
}

test "a slip in a helper that contradicts only formulas makes its places suspects" {
  fee = each("fee", "wage")
  report = derived_report(fee, ["total(p) := p + fee + tip", "lunch = total(bill)"])
  expect report.conflicts.size == 1
  expect report.conflicts[0].places.map(place => "{place}").sorted()
    == [
      "declaration of bill: `bill` is money",
      "declaration of pay: `pay` is money / time",
      "formula {fee} = 2 * pay: the sides of `{fee} = 2 * pay` must match",
      "formula tip = bill / 10: the sides of `tip = bill / 10` must match",
      "helper total: `{fee}` must match the other terms of its sum",
      "helper total: `tip` must match the other terms of its sum",
    ].sorted()

  expect report.conflicts[0].places.count(place => place.is_suspect) == 4
  expect Set.of(report.set_aside) == Set<Source>.of([
    :formula("{fee} = 2 * pay"),
    :formula("lunch = total(bill)"),
    :formula("tip = bill / 10"),
    :helper("total"),
  ])

  expect verdicts(report, [fee, "tip", "lunch"]) == "disputed, disputed, disputed"
  expect report.needs_declaration.is_empty()
}

test "a bad call of a helper in doubt shows up once the helper is mended" {
  fee = each("fee", "wage")
  (slip, mended) = ("total(p) := p + fee + tip", "total(p) := p + fee * hours + tip")
  (lunch, wait) = ("lunch = total(bill)", "wait = total(hours)")
  expect derived_report(fee, [slip, lunch, wait]).conflicts
    == derived_report(fee, [slip, lunch]).conflicts

  report = derived_report(fee, [mended, lunch, wait])
  expect suspects_with_sources(report) == [["hours in formula wait = total(hours)"]]
  expect not report.set_aside.has(:helper("total"))
}

test "a call of a helper that isn't binding can put another helper in doubt" {
  report = report_with("fee", [
    "hourly(r) := r / hours",
    "grow(p) := p * (1 + rate)",
    "rate = hourly(0.05)",
    "next = grow(bill)",
  ])

  expect report.conflicts.size == 1 and suspects_with_sources(report)[0].has("rate in helper grow")
  expect report.set_aside
    == [:formula("next = grow(bill)"), :formula("rate = hourly(0.05)"), :helper("grow")]

  expect verdicts(report, ["rate", "next"]) == "disputed, disputed"
  expect "{report.signatures["hourly"]}" == "('r) -> 'r / time"
}

test "a helper that only requires something of its parameters isn't binding" {
  report = report_with("fee", [
    each("after(t) := t + hours", "after(t) := t + 1 [time]"),
    "grow(p) := p * (1 + rate)",
    "x = after(rate)",
  ])

  expect report.set_aside == [:formula("x = after(rate)"), :helper("grow")]
}

fn report_with_total(fee: Str, lines: [Str]) -> Report {
  report_with(fee, ["tip: money", "total(p) := p + fee + tip"] + lines)
}

test "a helper's call is bad if it contradicts a formula, even through that formula's own call" {
  (fee, formula) = (each("fee", "wage"), each("cost = 2 * hours", "cost = total(bill) / hours"))
  report = report_with_total(fee, ["late(q) := q * total(cost)", formula, "x = late(2)"])
  expect report.conflicts.size == 1 and suspects_with_sources(report)[0].has("cost in helper late")
  expect report.set_aside == [:formula(formula), :formula("x = late(2)"), :helper("late")]
  expect verdicts(report, [fee, "cost", "x"]) == "money, disputed, disputed"
}

test "a contradiction that needs a call of a helper doesn't make that helper's own call bad" {
  fee = each("fee", "wage")
  report = report_with_total(fee, ["late(q) := q * total(cost)", "cost = late(hours)"])
  expect report.set_aside == [:formula("cost = late(hours)")]
  expect verdicts(report, ["cost"]) == "money"
}

test "a helper isn't put in doubt by calling a binding helper soundly" {
  report = report_with_total(each("fee", "wage"), [
    "grow(p) := total(p) * (1 + rate)",
    "rate = total(bill)",
  ])

  expect report.set_aside == [:formula("rate = total(bill)")]
  expect "{report.signatures["grow"]}" == "(money) -> money"
}

test "two helpers whose calls contradict each other are both set aside, and get a conflict" {
  report = report_with_total(each("fee", "wage"), [
    "late(q) := q * total(cost)",
    "early(q) := q * total(cost * hours)",
    "cost = late(hours)",
  ])

  expect suspects_with_sources(report) == [["cost * hours in helper early", "cost in helper late"]]
  expect report.set_aside == [:formula("cost = late(hours)"), :helper("early"), :helper("late")]
}

test "a helper's call isn't bad if a helper that's taken as true bears it out" {
  report = report_with_total(each("fee", "wage"), [
    "late(q) := q * total(cost)",
    "early(q) := q * total(cost * hours)",
    "gross(q) := total(q) * (cost + bill)",
  ])

  expect report.set_aside == [:helper("early")]
}
