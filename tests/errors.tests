import dimensions { parse_expression }
import ./models { report_of, verdict_of }

fn refusal(lines: [Str]) -> Text {
  _ = report_of(lines) catch e { return "{e}" }
  "accepted"
}

test refusal {
  ["x: time", "x: mass"]      => "declaration of x: there's already a different one"
  ["x: lenght"]               => "declaration of x: lenght isn't one of the model's base dimensions"
  ["lgo(x)"]                  => "formula lgo(x): there's no function called lgo"
  ["sqrt()"]                  => "formula sqrt(): sqrt is given the wrong number of arguments"
  ["f(a) := a", "g() := f()"] => "helper g: f is given the wrong number of arguments"
  ["x^(1/0)"]                 => "formula x^(1/0): an exponent divides by zero"
  ["x^2^2^99"]                => "formula x^2^2^99: a number has more than 5000 digits"
  ["f(a, a) := a"]            => "helper f: it has two parameters called a"
  ["f(a) := f(a)"]            => "helper f: it calls itself, directly or through other helpers"
  ["f(a) := a +"]             => "helper f: expected a number, a name or a (, on line 1, column 4"
}

test "a number may have 5,000 digits, and no more" {
  expect refusal(["9".repeat(5000)]) == "accepted"
  expect refusal(["9".repeat(5001)]).contains("a number has more than 5000 digits")
}

test "a sum in a constant exponent is held to 5,000 digits at each step" {
  // The second sum is too large only on its way to a value that would fit.
  exponent =
    each("1/(1e4000 + 1) + 1/(1e4000 + 3)", "1/(1e4000 + 1) + 1/(1e4000 + 3) - 1/(1e4000 + 3)")

  expect refusal(["a: money", "x = a^({exponent})"])
    == "formula x = a^({exponent}): a number has more than 5000 digits"
}

test "a power in a constant exponent is held to 5,000 digits" {
  // These have 4,772 digits and 7,634.
  expect refusal(["x = a^(3^10000)"]) == "accepted"
  expect refusal([each("x = a^(3^16000)", "x = a^(3^-16000)")]).ends_with("more than 5000 digits")
}

test "any chain of comparisons but a flag is refused" {
  line = each(
    "a < b < c",
    "a = b = c",
    "ok == a > b",
    "2 * ok = a > b",
    "(ok) = a > b",
    "+ok = a > b",
    "ok = a < b < c",
    "x = if(ok = a > b, 1, 2)",
    "f(p) := p = a > b",
  )

  expect refusal([line]).contains("comparisons don't chain")
}

const relations: List<Text> = ["=", "==", "!=", "<", "<=", ">", ">="]

test "a chain is accepted just where it's a flag, which means what it would in parentheses" {
  (first, second) = (each(relations), each(relations))
  for left in ["ok", " ok.1", "(ok)", "-ok", "ok + 1", "abs(ok)", "2"] {
    chain = "{left} {first} a + 1 {second} (b < c)"
    if left.trim().starts_with("ok") and not left.contains("+") and first == "=" and second != "=" {
      expect parse_expression(chain) == parse_expression("{left} = (a + 1 {second} (b < c))")
      expect refusal([chain]) == "accepted"
    } else {
      expect refusal([chain]).contains("comparisons don't chain")
    }

    for setting in ["? < d", "? = d", "(?)", "x = (?)", "not(?)", "max(1, ?)", "f(ok) := ?"] {
      expect refusal([setting.replace("?", chain)]).contains("comparisons don't chain")
    }
  }
}

test "an exponent that isn't constant is never refused for its numbers" {
  report = report_of([
    each(
      "y = 0.5^((1 + 0.05/365)^3650 * n)",
      "y = a^(9^9^9 * n)",
      "y = pow(a, 1/0 + n)",
      "y = a^(1/0 + sqrt(4))",
      "y = a^(1/0 + 2^0.5)",
    ),
  ])

  expect report.variables.all((_, verdict) => "{verdict}" == "1")
}

test "a number that's just 1 or 0 is never too large" {
  expect verdict_of("y", ["a: money", each("y = a^(1^20000)", "y = a + 0e99999")]) == "money"
}

test "a constant exponent is refused even inside one that isn't" {
  expect refusal([each("y = a^(1/0)", "y = a^(n * 2^(1/0))")]).ends_with("divides by zero")
  expect refusal([each("y = a^(9^9^9)", "y = a^(9^9^9^9 * n)")]).ends_with("more than 5000 digits")
}
