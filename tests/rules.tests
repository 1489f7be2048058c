// Checks every operator and built-in function against the README's table. A helper's signature
// shows all that its body requires and returns, so that's what is compared.

import dimensions { ModelError }
import ./models { report_of, verdict_of }
import ./plain { list_functions, pure_functions, relations }

fn signature_of(body: Str) -> Text { "{report_of(["f(a, b, c) := {body}"]).signatures["f"]}" }

test "every comparison needs sides that match, and is pure" {
  expect signature_of("a {each(relations)} b") == "('a, 'a, 'c) -> 1"
}

test "every transcendental function takes a pure number, and returns one" {
  expect signature_of("{each(pure_functions)}(a)") == "(1, 'b, 'c) -> 1"
  expect signature_of("log(a, b)") == "(1, 1, 'c) -> 1"
}

test "a function of one value keeps its dimension" {
  name = each(list_functions + ["abs", "floor", "ceil", "round"])
  expect signature_of("{name}(a)") == "('a, 'b, 'c) -> 'a"
}

test "a function of a list needs every value to match" {
  name = each(list_functions)
  expect signature_of("{name}(a, b)") == "('a, 'a, 'c) -> 'a"
  expect signature_of("{name}(a, b, c)") == "('a, 'a, 'a) -> 'a"
}

test "a logical function takes anything, and is pure" {
  call = each("sign(a)", "not(a)", "and(a)", "or(a)", "and(a, b, c)", "or(a, b, c)")
  expect signature_of(call) == "('a, 'b, 'c) -> 1"
}

test signature_of {
  "a + b - c"   => "('a, 'a, 'a) -> 'a"
  "-a * b / c"  => "('a, 'b, 'c) -> 'a * 'b / 'c"
  "a^(-2/3)"    => "('a, 'b, 'c) -> 1 / 'a^(2/3)"
  "a^b"         => "(1, 1, 'c) -> 1"
  "a^sqrt(4)"   => "(1, 'b, 'c) -> 1"
  "pow(a, 2^3)" => "('a, 'b, 'c) -> 'a^8"
  "pow(a, b)"   => "(1, 1, 'c) -> 1"
  "sqrt(a)"     => "('a, 'b, 'c) -> 'a^(1/2)"
  "cbrt(a)"     => "('a, 'b, 'c) -> 'a^(1/3)"
  "mod(a, b)"   => "('a, 'a, 'c) -> 'a"
  "round(a, b)" => "('a, 1, 'c) -> 'a"
  "atan2(a, b)" => "('a, 'a, 'c) -> 1"
  "if(a, b, c)" => "('a, 'b, 'b) -> 'b"
  "0 [time]"    => "('a, 'b, 'c) -> time"
}

// `most` is none if there's no limit.
data Arity { name: Text, fewest: Size, most: Size? }

fn arities() -> List<Arity> {
  of_one = pure_functions.filter(name => name != "log")
    + ["abs", "floor", "ceil", "sqrt", "cbrt", "sign", "not"]

  of_one.map(name => Arity { name, fewest: 1, most: 1 })
    + ["log", "round"].map(name => Arity { name, fewest: 1, most: 2 })
    + ["mod", "atan2", "pow"].map(name => Arity { name, fewest: 2, most: 2 })
    + [Arity { name: "if", fewest: 3, most: 3 }]
    + (list_functions + ["and", "or"]).map(name => Arity { name, fewest: 1, most: none })
}

test "every function takes just its own numbers of arguments" {
  arity = each(arities())
  for count in 0..=5 {
    call = "{arity.name}({List.filled_by(count, at => "x{at}").join(", ")})"
    if arity.fewest <= count <= (arity.most else count) {
      expect report_of([call]).variables.size == count
    } else {
      expect report_of([call]) fails ModelError { problem: :wrong_argument_count(_), .. }
    }
  }
}

// The other operands are 0, which fits anything, so that the model has just the one mistake.
fn expect_mistake_found(formula: Str) {
  report = report_of([formula.replace("?", "(1 [length] < 1 [time])")])
  expect report.conflicts.map(conflict => conflict.places.map(place => "{place.expression}"))
    == [["1 [length] < 1 [time]"]]
}

test "a contradiction is found inside any argument of any function" {
  arity = each(arities())
  count = arity.most else 4
  for wrong in 0..count {
    arguments = List.filled_by(count, at => if at == wrong { "?" } else { "0" })
    expect_mistake_found("{arity.name}({arguments.join(", ")})")
  }
}

test "a contradiction is found inside any operand, even one that can't affect the result" {
  expect_mistake_found(each("0 + 0 - ?", "0 * ?", "0 / ?", "-?", "?^0", "0^?"))
}

test "a contradiction is found on either side of any comparison" {
  relation = each(relations)
  expect_mistake_found(each("? {relation} 0", "0 {relation} ?"))
}

test "a number is pure, unless a dimension comes just after it" {
  (formula, expected) = each(
    ("12 = x", "1"),
    ("x = 12 [money]", "money"),
    ("x = 1/3 [time]", "1 / time"),
    ("x = 1 [time] / 3", "time"),
  )

  expect verdict_of("x", [formula]) == expected
}
