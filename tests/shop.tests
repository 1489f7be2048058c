// The model that the written-out diagnoses start from, and short ways to read them.

import dimensions { Diagnosis, Model }
import /test/support/shorthand { add_assignment }
import ./models { model_of }

// Declares bill, hours and wage. The formulas are added by `add_assignment`.
pub fn shop(lines: [Str]) -> Model {
  var model = model_of(
    ["bill: money", "hours: time", "wage: money / time"]
      + lines.filter(line => not line.contains(" = "))
  )
  for line in lines {
    if line.contains(" = ") { add_assignment(edit model, line) }
  }

  model
}

// A model whose declarations are borne out by another formula.
pub fn checked_shop(lines: [Str]) -> Model { shop(["fee = bill + wage * hours"] + lines) }

// What each listed explanation says to change, line by line.
pub fn advice(diagnosis: Diagnosis) -> List<Text> {
  diagnosis.explanations.flat_map(each => "{each}".lines().map(line => "{line}"))
}

pub fn likely(diagnosis: Diagnosis) -> List<Text> {
  diagnosis.likely.map((name, dimension) => "{name}: {dimension}")
}

// The likely dimensions, leaving aside those that are as `shop` declares them.
pub fn likely_beyond_shop(diagnosis: Diagnosis) -> List<Text> {
  declared: List<Text> = ["bill: money", "hours: time", "wage: money / time"]
  expect declared.all(each => likely(diagnosis).has(each))
  likely(diagnosis).filter(each => not declared.has(each))
}
