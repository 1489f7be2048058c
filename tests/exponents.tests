// Which exponents are constant, which are accepted, and which are refused for their size or for
// dividing by zero.

import dimensions { ModelError, diagnose, infer, parse_expression }
import random { Rng }
import /test/support/shorthand { add_assignment }
import ./models { model_of, refusal, report_of, verdict_of }
import ./shop { advice }

test "a helper's parameter isn't a constant exponent, even if it's only passed a number" {
  var model = model_of(["power(p, n) := p^n"])
  add_assignment(edit model, "area = power(side, 2)")
  expect "{infer(model).variables[each("area", "side")]}" == "1"

  model.declare("side", "length")
  expect infer(model).conflicts.size == 1
  expect advice(diagnose(model)) == [
    "formula area: multiply `side` by 1 / length, as it's length and needs 1",
    "declaration of side: it should be 1",
  ]
}

test "a sum in a constant exponent is held to 5,000 digits at each step" {
  // The second sum is too large only on its way to a value that would fit.
  exponent =
    each("1/(1e4000 + 1) + 1/(1e4000 + 3)", "1/(1e4000 + 1) + 1/(1e4000 + 3) - 1/(1e4000 + 3)")

  expect refusal(["a: money", "x = a^({exponent})"])
    == "formula x = a^({exponent}): a number has more than 5000 digits"
}

test "a power in a constant exponent is held to 5,000 digits" {
  // These have 4,772 digits and 7,634.
  expect refusal(["x = a^(3^10000)"]) == "accepted"
  expect refusal([each("x = a^(3^16000)", "x = a^(3^-16000)")]).ends_with("more than 5000 digits")
}

test "a number that's just 1 or 0 is never too large" {
  expect verdict_of("y", ["a: money", each("y = a^(1^20000)", "y = a + 0e99999")]) == "money"
}

test "a power of 0, 1 or -1 has its value, however many factors it has" (count: u64) {
  sign = each("", "-")
  by_parity = if count % 2 == 1 { "1 / money" } else { "money" }
  for factors in ["{count}", "({count} + 2 * 10^40)"] {
    expect verdict_of("y", ["a: money", "y = a^(1^{factors} * 1^-{factors})"]) == "money"
    expect verdict_of("y", ["a: money", "y = a^((-1)^{sign}{factors})"]) == by_parity
    expect verdict_of("y", ["a: money", "y = a^(1 + 0^({factors} + 1))"]) == "money"
    expect refusal(["y = a^(0^-({factors} + 1))"]).ends_with("divides by zero")
  }

  expect parse_expression("0.0e{sign}{count}") == parse_expression("0")
}

test "an exponent that isn't constant is never refused for its numbers" {
  report = report_of([
    each(
      "y = 0.5^((1 + 0.05/365)^3650 * n)",
      "y = a^(9^9^9 * n)",
      "y = pow(a, 1/0 + n)",
      "y = a^(1/0 + sqrt(4))",
      "y = a^(1/0 + 2^0.5)",
    ),
  ])

  expect report.variables.all((_, verdict) => "{verdict}" == "1")
}

test "a constant exponent is refused even inside one that isn't" {
  expect refusal([each("y = a^(1/0)", "y = a^(n * 2^(1/0))")]).ends_with("divides by zero")
  expect refusal([each("y = a^(9^9^9)", "y = a^(9^9^9^9 * n)")]).ends_with("more than 5000 digits")
}

// Pieces of an exponent. The first kind aren't constant, the second are but may have no value, and
// the third have a constant exponent of their own that has none.
const variable_pieces: List<Text> = ["n", "sqrt(4)", "2^0.5", "2 [1]", "(1/0)^n", "n^2", "1 < 2"]
const constant_pieces: List<Text> = ["3", "1/0", "0^-1", "9^9^9", "1e4000", "1/7^4000", "(1/0)^2"]
const refused_pieces: List<Text> = ["2^(1/0)", "n^(9^9^9)", "pow(2, 0^-1)"]

fn joined(edit rng: Rng, pieces: [Text]) -> Text {
  if pieces is [only] { return only }
  cut = 1 + rng.below(pieces.size - 1)
  (left, right) = (joined(edit rng, pieces[..cut]), joined(edit rng, pieces[cut..]))
  "({left}) {["+", "-", "*", "/"][rng.below(4)]} ({right})"
}

test "an exponent that isn't constant is accepted or not, whatever its order" (seed: u64) {
  var rng = random.new(seed)
  var pieces =
    List.filled_by(1 + rng.below(4), _ => constant_pieces[rng.below(constant_pieces.size)])
  pieces.push(variable_pieces[rng.below(variable_pieces.size)])
  has_refused_piece = each(false, true)
  if has_refused_piece { pieces.push(refused_pieces[rng.below(refused_pieces.size)]) }
  for power in ["a^(?)", "pow(a, ?)", "a^((?)^2)", "a^(1/0 + 2^(?))"] {
    rng.shuffle(edit pieces)
    formula = "y = {power.replace("?", joined(edit rng, pieces))}"
    if has_refused_piece {
      expect report_of([formula]) fails ModelError { problem: :bad_exponent(_), .. }
    } else {
      expect verdict_of("a", [formula]) == "1"
    }
  }
}
