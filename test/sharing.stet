// Diagnoses large models whose slips share something sound, and prints how long each takes. An
// argument sets how many are drawn at random.

import dimensions { Dimension, Model, diagnose }
import random
import ./support/shorthand { add_assignment, listed }
import ./support/timing { WrongAnswer, timed }

fn account_names(count: Size) -> List<Text> {
  List.filled_by(count, at => "{"abcdefghijkl"[at..at + 1]}")
}

// Each account grows month by month, by the formulas that `growth` gives, and ends in a slip.
fn accounts(count: Size, months: Size, growth: fn(Str, Size) -> List<Text>) -> Model {
  var model = Model(["money", "time"])
  for name in account_names(count) {
    model.declare("{name}0", "money")
    model.declare("{name}_pay", "money / time")
    for month in 1..=months {
      for formula in growth(name, month) { add_assignment(edit model, formula) }
    }

    add_assignment(edit model, "{name}_end = {name}{months} + {name}_pay")
  }

  model
}

type SharedRate = declared | undeclared | monthly

// Any one statement of each account would explain its slip.
fn run_accounts(count: Size, months: Size, rate: SharedRate) {
  var model = accounts(count, months, (name, month) => {
    suffix = if rate == :monthly { "{month}" } else { "" }
    ["{name}{month} = {name}{month - 1} * (1 + rate{suffix})"]
  })

  if rate == :declared { model.declare("rate", "1") }
  title = "{count} accounts of {months} months, {rate.name} rate"
  diagnosis = timed(title, () => diagnose(model, count))
  first = account_names(count).map(name => "formula {name}1").join(", ")
  if diagnosis.explanations.size != 20 or not diagnosis.has_more or listed(diagnosis)[0] != first {
    fail WrongAnswer { title, reason: "it lists {listed(diagnosis)}" }
  }

  if diagnosis.involved.size != count * (months + 3)
      or diagnosis.involved.has(:declaration("rate")) {
    fail WrongAnswer { title, reason: "it involves {diagnosis.involved}" }
  }

  var likely = Map<Text, Dimension>()
  if rate == :declared { likely["rate"] = Dimension.pure() }
  if diagnosis.likely != likely {
    fail WrongAnswer { title, reason: "it finds {diagnosis.likely} likely" }
  }
}

// Ways to work out a balance from the one before. Each needs the rate to be pure, and would carry
// the balance's dimension over whatever the rate's was. `@` is the account.
const growths: List<List<Text>> = [
  ["NEXT = LAST * (1 + RATE)"],
  ["NEXT = LAST + LAST * RATE"],
  ["NEXT = RATE * LAST + LAST"],
  ["NEXT = LAST * RATE + (LAST - @_fee * LAST)"],
  ["NEXT = LAST * exp(RATE)"],
  ["NEXT = @_grow(LAST, RATE)"],
  ["NEXT_gain = LAST * RATE", "NEXT = NEXT_gain + LAST"],
  ["NEXT_factor = 1 + RATE", "NEXT = LAST * NEXT_factor"],
]

// Each month of each account draws one of a few rates, and each rate is declared, worked out from
// another, or left open. The accounts share those rates, or else each has a copy of its own.
fn drawn_accounts(seed: u64, count: Size, months: Size, is_shared: Bool) -> Model {
  var rng = random.new(seed)
  rate_count = [1, 3, months][rng.below(3)]
  ways = List.filled_by(1 + rng.below(2), _ => growths[rng.below(growths.size)])
  var model = accounts(count, months, (name, month) => {
    owner = if is_shared { "" } else { name }
    ways[rng.below(ways.size)].map(formula => {
      formula
        .replace("NEXT", "{name}{month}")
        .replace("LAST", "{name}{month - 1}")
        .replace("RATE", "{owner}rate{rng.below(rate_count)}")
        .replace("@", name)
    })
  })

  for name in account_names(count) { model.add_helper("{name}_grow", ["p", "r"], "p * (1 + r)") }
  for n in 0..rate_count {
    (kind, other) = (rng.below(3), rng.below(n + 1))
    for owner in if is_shared { [""] } else { account_names(count) } {
      if kind == 0 { model.declare("{owner}rate{n}", "1") }
      if kind == 1 {
        add_assignment(edit model, "{owner}rate{n} = {owner}rate{other} / 12")
      }
    }
  }

  model
}

// Sharing sound rates should change no explanation, and cost little time.
fn run_drawn_accounts(seed: u64) {
  (count, months): (Size, Size) = [(3, 120), (5, 39), (8, 12), (12, 8)][Int(seed % 4)]
  title = "drawn accounts {seed}"
  model = drawn_accounts(seed, count, months, true)
  shared = timed(title, () => diagnose(model, count))
  apart = diagnose(drawn_accounts(seed, count, months, false), count)
  if not shared.has_more or listed(shared) != listed(apart) or shared.involved != apart.involved {
    fail WrongAnswer { title, reason: "sharing the rates changes the explanations" }
  }
}

// Three plans each have one slip in a call, and there are 197 sound calls. The plans are left to
// be added.
fn budgets() -> Model {
  var model = Model(["money", "time"])
  model.declare("budget", "money")
  model.declare("hours", "time")
  add_assignment(edit model, "a = budget - plan_a(hours) * hours")
  add_assignment(edit model, "b = budget - plan_b(hours) / hours")
  add_assignment(edit model, "c = budget - plan_c(budget)")
  for n in 4..=200 {
    add_assignment(edit model, "x{n} = budget - plan_{account_names(3)[n % 3]}(hours)")
  }

  model
}

// However the plans are written, no helper is to blame.
fn run_budgets(title: Str, model: Model, most: Size) {
  found = listed(timed(title, () => diagnose(model, most)))
  if found != [
    "formula a, formula b, formula c",
    "declaration of budget, declaration of hours, formula c",
  ] {
    fail WrongAnswer { title, reason: "it lists {found}" }
  }
}

fn run_shared_costs(count: Size, most: Size) {
  var model = budgets()
  for n in 1..=count { model.add_helper("cost{n}", ["h"], "{n} [money / time] * h") }
  total = List.filled_by(count, n => "cost{n + 1}(h)").join(" + ")
  for name in account_names(3) { model.add_helper("plan_{name}", ["h"], total) }
  run_budgets("{count} shared costs, {most} statements at most", model, most)
}

// Layers of sound helpers, each of which matches up a dozen or more from the layer below, in an
// order of its own. Any one of those is enough to give it its dimension.
fn run_drawn_helpers(seed: u64) {
  var rng = random.new(seed), model = budgets()
  var below = List.filled_by(20 + rng.below(60), n => "cost{n}")
  for n, name in below { model.add_helper(name, ["h"], "{n + 1} [money / time] * h") }
  layers = List.filled_by(rng.below(3), depth => List.filled_by(16, n => "part{depth}_{n}"))
  for layer in layers + [account_names(3).map(name => "plan_{name}")] {
    for name in layer {
      rng.shuffle(edit below)
      calls = below[..12 + rng.below(below.size - 11)].map(callee => "{callee}(h)")
      body = if rng.below(2) == 0 { calls.join(" + ") } else { "max({calls.join(", ")})" }
      model.add_helper(name, ["h"], body)
    }

    below = copy layer
  }

  run_budgets("drawn helpers {seed}", model, [3, 4, 10][rng.below(3)])
}

fn main() {
  draws = Env.args().first()?.to_int() else 20
  for seed in 0..draws {
    run_drawn_helpers(u64(seed))
    run_drawn_accounts(u64(seed))
  }

  for count in [40, 80] {
    for most in [3, 4, 10] { run_shared_costs(count, most) }
  }

  for rate in SharedRate.all {
    run_accounts(5, 39, rate)
    run_accounts(3, 360, rate)
    run_accounts(8, 12, rate)
  }
}
