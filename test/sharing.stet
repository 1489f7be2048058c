// Diagnoses large models whose slips share something sound, and prints how long each takes.

import dimensions { Diagnosis, Dimension, Model, diagnose }

const time_limit = 10s

data WrongAnswer { title: Text, reason: Text }

fn timed_diagnosis(title: Str, model: Model, most: Size) -> Diagnosis {
  start = Clock.monotonic()
  diagnosis = diagnose(model, most)
  elapsed = Clock.monotonic() - start
  if elapsed > time_limit { fail WrongAnswer { title, reason: "it took {elapsed}" } }
  Console.print("{title}: {elapsed.ms()} ms")
  diagnosis
}

fn listed(diagnosis: Diagnosis) -> List<Text> {
  diagnosis.explanations.map(each => each.sources().map(source => "{source}").join(", "))
}

// A formula's label is the variable on its left.
fn add_formula(edit model: Model, formula: Str) { model.add_formula(formula.cut(' ').0, formula) }

fn account_names(count: Size) -> List<Text> {
  List.filled_by(count, at => "{"abcdefghijkl"[at..at + 1]}")
}

// Each account grows month by month, by the formulas that `growth` gives, and ends in a slip.
fn accounts(count: Size, months: Size, growth: fn(Str, Size) -> List<Text>) -> Model {
  var model = Model(["money", "time"])
  for name in account_names(count) {
    model.declare("{name}0", "money")
    model.declare("{name}_pay", "money / time")
    for month in 1..=months {
      for formula in growth(name, month) { add_formula(edit model, formula) }
    }

    add_formula(edit model, "{name}_end = {name}{months} + {name}_pay")
  }

  model
}

type SharedRate = declared | undeclared | monthly

// Any one statement of each account would explain its slip.
fn run_accounts(count: Size, months: Size, rate: SharedRate) {
  var model = accounts(count, months, (name, month) => {
    suffix = if rate == :monthly { "{month}" } else { "" }
    ["{name}{month} = {name}{month - 1} * (1 + rate{suffix})"]
  })

  if rate == :declared { model.declare("rate", "1") }
  title = "{count} accounts of {months} months, {rate.name} rate"
  diagnosis = timed_diagnosis(title, model, count)
  first = account_names(count).map(name => "formula {name}1").join(", ")
  if diagnosis.explanations.size != 20 or not diagnosis.has_more or listed(diagnosis)[0] != first {
    fail WrongAnswer { title, reason: "it lists {listed(diagnosis)}" }
  }

  if diagnosis.involved.size != count * (months + 3)
      or diagnosis.involved.has(:declaration("rate")) {
    fail WrongAnswer { title, reason: "it involves {diagnosis.involved}" }
  }

  var likely = Map<Text, Dimension>()
  if rate == :declared { likely["rate"] = Dimension.pure() }
  if diagnosis.likely != likely {
    fail WrongAnswer { title, reason: "it finds {diagnosis.likely} likely" }
  }
}

fn main() {
  for rate in SharedRate.all {
    run_accounts(5, 39, rate)
    run_accounts(3, 360, rate)
    run_accounts(8, 12, rate)
  }
}
