import random

fn refusal(text: Str) -> Text {
  _ = parse_expression(text) catch e { return "{e.column}: {e.message}" }
  "accepted"
}

test "operators bind as they do in mathematics" {
  a = Expression.variable("a")
  expect parse_expression("a - a/a") == :sum([a, :negate(:product([a, :reciprocal(a)]))])
  expect parse_expression("-a^a^-a") == :negate(:power(a, :power(a, :negate(a))))
  expect parse_expression("a == (+a)") == :compare(:equal, a, a)
}

test "a formula prints as it was written" {
  text = each(
    "profit = (price - cost) * units - 1500 [money / time]",
    "Δx.max_2 <= f() + g(a, b >= 0.25)^(1 / 3)",
    "if(a != b, a / (b * c), -(a + b)) > (a < b)",
  )

  expect "{parse_expression(text)}" == text
}

test "a run of minus signs prints no deeper than it was written" {
  parsed = parse_expression("{"-".repeat(each(2, 130, 255))}a")
  expect parse_expression("{parsed}") == parsed
}

test "a decimal is read exactly" {
  expect parse_expression("0.1") == :number(Fraction(1, 10))
  expect parse_expression(".5") == :number(Fraction(1, 2))
  expect parse_expression("6.25e-3") == :number(Fraction(1, 160))
  expect parse_expression("1.5E+3") == :number(Fraction(1500))
}

test "a dimension is a product of powers" {
  expect "{parse_dimension("(mass*length^2 / time^2)^0.5")}" == "length * mass^(1/2) / time"
  expect parse_dimension(" 1 ") == Dimension.pure()
  expect parse_dimension(each("", "2", "a + b", "a^n", "f(a)", "a^(1/0)")) fails ParseError { .. }
}

test "a refusal says where and why" {
  expect refusal("a + ") == "5: expected a number, a name or a ("
  expect refusal("f(a b)") == "5: expected a , or a )"
  expect refusal("a < b <= c") == "7: comparisons don't chain"
  expect refusal("2e") == "3: expected a digit"
  expect refusal("3 [2 * time]") == "4: expected a dimension, such as length / time^2"
  expect refusal(each("2 x", "a < b < c", "(a", "f(a,)", "")) != "accepted"
}

test "text can't exhaust the stack or the memory" {
  expect refusal("{"(".repeat(255)}a{")".repeat(255)}") == "accepted"
  expect refusal(each("(", "-", "a^", "f(", "1[").repeat(100_000)).ends_with("more than 256 deep")
  expect refusal("1e99999999999") == "14: a number has more than 5000 digits"
  expect refusal("a{" + a".repeat(50_000)}") == "accepted"
}

test "small numbers can't be built up into a huge exponent as a dimension is read" {
  dimension = each(
    "((a^1e4000)^1e4000)^1e4000",
    "a^(1e4000 * 1e4000)",
    "a^(1/7^4000 + 1/3^7000)",
    "a^(1/7^4000) * a^(1/3^7000)",
  )

  expect refusal("1 [{dimension}]").ends_with("a number has more than 5000 digits")
}

// Ways to make a dimension or an exponent from a smaller one, `?`, and a large number, `N`.
const larger_dimensions: List<Text> = ["(?)^(N)", "? * a^(N)", "? / b^(N)", "1 / (?)"]
const larger_exponents: List<Text> = ["(?) * N", "(?) / N", "? + 1/N", "N - (?)", "(?)^2"]

fn grown(
  edit rng: random.Rng,
  start: Str,
  ways: [Text],
  large: fn(edit random.Rng) -> Text,
) -> Text {
  var text: Text = start
  for _ in 0..rng.below(4) {
    text = ways[rng.below(ways.size)].replace("?", text).replace("N", large(edit rng))
  }

  text
}

fn large_number(edit rng: random.Rng) -> Text { "{2 + rng.below(12)}^{1 + rng.below(3000)}" }

test "a dimension that's read has no exponent over the limit, however it's written" (seed: u64) {
  var rng = random.new(seed)
  text = grown(edit rng, "a", larger_dimensions, (edit each) => {
    grown(edit each, large_number(edit each), larger_exponents, large_number)
  })

  parsed = parse_dimension(text) catch e {
    expect e.message == "a number has more than 5000 digits"
    return
  }

  // The limit is counted in bits, and comes to 5,013 digits.
  for power in parsed.powers {
    for number in [power.exponent.numerator, power.exponent.denominator] {
      expect number.magnitude.decimal().size <= 5013
    }
  }
}

const tokens: List<Text> = [
  "a", "f(", "(", ")", "2", "0.5", "1[a]", "+", "-", "*", "/", "^", "<=", ",",
]

test "whatever is accepted reads back the same from its own text" (picks: List<u8>) {
  // Dropping the tokens that don't fit keeps most of the text valid.
  var text = "a"
  for pair in picks.chunks(2) {
    piece = pair.map(pick => tokens[Int(pick) % tokens.size]).join(" ")
    for longer in ["{text} {piece}", "({text}) {piece}", "{piece} ({text})"] {
      parsed = parse_expression(longer) catch _ { continue }
      expect parse_expression("{parsed}") == parsed
      text = longer
    }
  }
}
