import random

// Ways to add a term `T` to what a formula has so far, `S`.
const nestings: List<Text> = [
  "S + T", "(S + T)", "(T - S)", "max(S, T)", "if(k, S, T)", "add(S, T)", "(S + add(T, 0))",
]

const term_count = 5

// Time, memory and the length of a conflict all grow with the equations that a row is made from.
test "a row is short if every formula has a declared term, however many there are" (seed: u64) {
  var rng = random.new(seed), model = Model(["money"])
  model.declare("v0", "money")
  model.add_helper("add", ["p", "q"], "p + q")
  for n in 1..60 {
    var terms = List.filled_by(term_count, _ => "v{n - 1}")
    terms[rng.below(term_count)] = "v0"
    var sum = copy terms[0]
    for term in terms[1..] {
      sum = nestings[rng.below(nestings.size)].replace("S", sum).replace("T", term)
    }

    model.add_formula("{n}", "v{n} = {sum}")
  }

  // A row needs at most two ways from a declaration through one formula, in which each term has at
  // most two equations of its own.
  rows = eliminate_without(System.of_model(model), []).dependencies
  expect not rows.is_empty()
  for row in rows { expect row.weights.size <= 2 * (2 * term_count + 2) }
}
