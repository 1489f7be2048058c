// A flag, such as `ok = a > b`, is the one chain of comparisons that has a meaning.

import dimensions { diagnose, infer, parse_dimension, parse_expression }
import ./models { refusal }
import ./plain { relations }
import ./shop { advice, checked_shop }

test "a flag is pure, and its comparison is checked" {
  sound = infer(checked_shop(["ok = bill > 3 * wage * hours", "same = bill == fee"]))
  expect sound.conflicts.is_empty()
  expect sound.dimension_of(each("ok", "same")) == parse_dimension("1")

  (bare, enclosed) =
    (checked_shop(["ok = bill > 3 * wage"]), checked_shop(["ok = (bill > 3 * wage)"]))
  expect advice(diagnose(bare))
    == ["formula ok: multiply `3 * wage` by time, as it's money / time and needs money"]
  expect infer(bare) == infer(enclosed) and diagnose(bare) == diagnose(enclosed)
}

test "any chain of comparisons but a flag is refused" {
  line = each(
    "a < b < c",
    "a = b = c",
    "ok == a > b",
    "2 * ok = a > b",
    "(ok) = a > b",
    "+ok = a > b",
    "ok = a < b < c",
    "x = if(ok = a > b, 1, 2)",
    "f(p) := p = a > b",
  )

  expect refusal([line]).contains("comparisons don't chain")
}

test "a chain is accepted just where it's a flag, which means what it would in parentheses" {
  (first, second) = (each(relations), each(relations))
  for left in ["ok", " ok.1", "(ok)", "-ok", "ok + 1", "abs(ok)", "2"] {
    chain = "{left} {first} a + 1 {second} (b < c)"
    if left.trim().starts_with("ok") and not left.contains("+") and first == "=" and second != "=" {
      expect parse_expression(chain) == parse_expression("{left} = (a + 1 {second} (b < c))")
      expect refusal([chain]) == "accepted"
    } else {
      expect refusal([chain]).contains("comparisons don't chain")
    }

    for setting in ["? < d", "? = d", "(?)", "x = (?)", "not(?)", "max(1, ?)", "f(ok) := ?"] {
      expect refusal([setting.replace("?", chain)]).contains("comparisons don't chain")
    }
  }
}
